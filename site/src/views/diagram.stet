// The tree itself: a card for everything that was weighed, joined by ribbons.
import extra/zoomable { Zoom, Zoomable }
import ../rules/layout { Point, Ribbon, end_width }
import ../selection
import ../state
import ../wiring
import ./card_view { CardView }

// A diagram that's taller than this is too small to read when all of it shows.
const legible_height = 850.0

pub view Diagram() {
  var zoom = Zoom.new()
  var last_height = 0.0

  live frame = state.layout.frame
  live legible_scale = max(1.0, @frame.height / legible_height)

  // A tall diagram is zoomed in on its newest card, and stays where it is when it gets shorter.
  task keep_legible {
    restart on @frame.height

    if max(@frame.height, @last_height) > legible_height {
      y = if @frame.height > @last_height { state.layout.newest_position() } else { @zoom.y }
      edge = 0.5 / @legible_scale
      @zoom = Zoom.new(scale: @legible_scale, y: y.clamp(edge, 1.0 - edge))
    }

    @last_height = @frame.height
  }

  <Zoomable label="Sampling tree" fills={true} zoom={edit @zoom} most={8.0 * @legible_scale}>
    <svg
      id="diagram"
      class="diagram"
      role="presentation"
      class.is-wiring={wiring.wire is not none}
      viewBox="{@frame.x} {@frame.y} {@frame.width} {@frame.height}"
      on.click={if event.target_is_self { selection.clear() }}
      on.pointermove={wiring.follow(event)}
      on.pointerup={wiring.drop(event)}
      on.pointercancel={wiring.cancel()}
    >
      <Headings at={state.layout.ends_at}/>
      for ribbon in state.layout.ribbons { <RibbonView ribbon={ribbon}/> }
      for card in state.layout.cards { <CardView card={card}/> }
      <LooseWire/>
    </svg>
  </Zoomable>
}

view Headings(at: Point) {
  <text class="heading" x={at.x + 36.0} y={at.y - 10.0}>"On deck"</text>
  <text class="heading last" x={at.x + end_width - 12.0} y={at.y - 10.0}>"In the haul"</text>
}

view RibbonView(ribbon: Ribbon) {
  <path
    class="ribbon fate-{ribbon.fate.name}"
    class.unidentified={ribbon.subject is :leftover(_)}
    class.dimmed={selection.is_dimmed(ribbon.subject)}
    d={ribbon.outline()}
  />
}

view LooseWire() {
  if wiring.wire is some(wire) and wiring.loose_end is some(point) {
    <path class="loose-wire" d={wire.curve(state.layout, point)}/>
    <circle class="loose-end" cx={point.x} cy={point.y} r="6"/>
  }
}
