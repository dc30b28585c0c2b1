// Makes any two fingers on the diagram a pinch, whatever they landed on.
import browser
import ./rules/layout { Point }
import ./wiring

// `is_on_canvas` is about where it landed.
data Finger { at: Point, is_on_canvas: Bool }

// Every finger that's on the screen, by its pointer's id.
var down = Map<Int, Finger>()

pub live is_crowded = @down.size > 1

// These listen before any element does, since a + keeps its press to itself.
task follow_fingers {
  document.on_pointerdown(event => if event.pointer_type == "touch" { land(event) }, capture: true)
  document.on_pointermove(
    event => if edit @down.get(event.pointer_id) is some(finger) { finger.at = place_of(event) },
    capture: true,
  )
  document.on_pointerup(event => _ = @down.swap_remove(event.pointer_id), capture: true)
  document.on_pointercancel(event => _ = @down.swap_remove(event.pointer_id), capture: true)
}

fn place_of(event: browser.PointerEvent) -> Point { Point { x: event.client_x, y: event.client_y } }

fn land(event: browser.PointerEvent) {
  // The presses that `hand_to_frame` makes come here too.
  if not event.is_trusted { return }
  if event.is_primary { @down.clear() }
  is_on_canvas = event.target?.as<Element>()?.closest(".canvas") is not none
  @down[event.pointer_id] = Finger { at: place_of(event), is_on_canvas }
  if @is_crowded {
    wiring.cancel()
    hand_to_frame()
  }
}

// The frame that zooms doesn't hear of a finger that lands on a + or a zoom button. So each is
// pressed again on the diagram, where it is now.
action hand_to_frame() {
  queue if running

  diagram = document.get_element_by_id("diagram") else return
  for id in @down.keys() {
    finger = copy (@down.get(id) else continue)
    if not finger.is_on_canvas { continue }
    diagram.set_pointer_capture(id)
    _ = await diagram.dispatch_event(
      browser.PointerEvent(
        "pointerdown",
        pointer_id: id,
        pointer_type: "touch",
        client_x: finger.at.x,
        client_y: finger.at.y,
        bubbles: true,
      )
    )
  }
}
