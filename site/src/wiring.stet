// The drag that draws a wire, from the press to the drop.
import page
import ./editing
import ./pinch
import ./rules/layout { Point }
import ./rules/wires { Wire, entry_at, point_under }
import ./state

// A press that moves fewer pixels than this is a click.
const slack = 6.0

data Press { wire: Wire, pointer_id: Int, x: F64, y: F64 }

var press: Press? = none

// This is none until the press has become a drag, and while the pointer is outside the diagram.
pub var loose_end: Point? = none

// The browser sends a click at the end of a drag, which shouldn't count as one.
var was_dragged = false

pub live wire = if @was_dragged { @press?.wire } else { none }
pub live targets = @wire?.targets(state.haul) else []
pub live hovered_id = if @loose_end is some(point) { entry_at(state.layout, point) } else { none }

pub fn begin(wire: Wire, event: PointerEvent) {
  if event.button != 0 or pinch.is_crowded { return }

  // The frame round the diagram would otherwise take this for a pan.
  event.stop_propagation()
  @press = Press { wire, pointer_id: event.id, x: event.client_x, y: event.client_y }
  (@loose_end, @was_dragged) = (none, false)
}

// The event has to come from a handler on the diagram itself, since it gives a position in that.
pub fn follow(event: PointerEvent) {
  held = copy (@press else return)
  if event.id != held.pointer_id { return }
  if (event.client_x - held.x).abs() + (event.client_y - held.y).abs() > slack {
    @was_dragged = true
  }

  @loose_end = if @was_dragged and is_over_canvas(event) {
    point_under(state.layout.frame, Point { x: event.x, y: event.y }, event.width, event.height)
  } else {
    none
  }
}

// A diagram that's zoomed in reaches beyond the canvas, where its cards can't be seen.
fn is_over_canvas(event: PointerEvent) -> Bool {
  canvas = page.rect(".canvas") else return false
  0.0 <= event.client_x - canvas.x <= canvas.width
    and 0.0 <= event.client_y - canvas.y <= canvas.height
}

pub fn drop(event: PointerEvent) {
  if @press?.pointer_id != event.id { return }
  (dropped, card_id, is_inside) = (copy @wire, copy @hovered_id, @loose_end is not none)
  cancel()
  let_go = dropped else return
  match card_id {
    some(id) => if id != let_go.held_id() {
      (moved_id, source_id) = let_go.ends(id)
      editing.move(moved_id, source_id)
    }
    none => if is_inside and let_go is :from(source_id) { editing.begin_adding(source_id) }
  }
}

pub fn cancel() { (@press, @loose_end) = (none, none) }

// A press that can't draw a wire still starts afresh, since not every drag ends in a click.
pub fn forget() {
  cancel()
  @was_dragged = false
}

// Returns false for the click that ends a drag.
pub fn take_click() -> Bool { not replace(edit @was_dragged, false) }
