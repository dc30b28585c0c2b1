// The tree itself: a card for everything that was weighed, joined by ribbons.
import page
import extra/zoomable { Zoom, Zoomable }
import ../folding
import ../rules/layout { Frame, Point, Ribbon, end_width }
import ../rules/viewport { Viewport }
import ../selection
import ../state
import ../wiring
import ./card_view { CardView }

pub view Diagram() {
  var zoom = Zoom.new()
  var canvas: page.Rect? = none

  // What the zoom was last set for.
  var last_viewport: Viewport? = none
  var last_ids = Set<Int>()
  var last_folded = Set<Int>()

  live frame = state.layout.frame
  live ids = Set.of(state.haul.root.entries().map(entry => entry.id))
  live viewport = if @canvas is some(box) and box.width > 0.0 and box.height > 0.0 {
    Viewport { frame: @frame, width: box.width, height: box.height }
  } else {
    none
  }

  task measure { await page.watch_rect(".canvas", box => @canvas = box) }

  task keep_in_view {
    restart on @viewport, @ids, folding.folded

    now = copy (@viewport else return)
    if @last_viewport is some(earlier) {
      @zoom = now.continuing(earlier, @zoom)
    } else {
      @zoom = now.opening_on(state.layout.cards[0].frame)
      (@last_ids, @last_folded) = (@ids, folding.folded)
    }

    @last_viewport = now

    // A form that closes gives the focus back to a card, and the new card has to come after that.
    await next_draw()
    added = state.layout.cards.first_where(card => not @last_ids.has(card.entry.id))?.frame
    toggled = state.layout.cards.first_where(
      card => @last_folded.has(card.entry.id) != folding.folded.has(card.entry.id)
    )?.frame
    if added is some(card) { show(card) } else if toggled is some(card) { show(card) }
    (@last_ids, @last_folded) = (@ids, folding.folded)
  }

  fn show(card: Frame) {
    if @viewport is some(now) { @zoom = now.showing(card, @zoom) }
  }

  <Zoomable
    label="Sampling tree"
    fills={true}
    zoom={edit @zoom}
    most={8.0 * (@viewport?.legible_zoom() else 1.0)}
  >
    <svg
      id="diagram"
      class="diagram"
      role="presentation"
      class.is-wiring={wiring.wire is not none}
      viewBox="{@frame.x} {@frame.y} {@frame.width} {@frame.height}"
      on.click={if event.target_is_self { selection.clear() }}
      on.pointermove={wiring.follow(event)}
      on.pointerup={wiring.drop(event)}
      on.pointercancel={wiring.cancel()}
    >
      if state.layout.cards.any(card => card.finding is not none) {
        <Headings at={state.layout.ends_at}/>
      }
      for ribbon in state.layout.ribbons { <RibbonView ribbon={ribbon}/> }
      for card in state.layout.cards { <CardView card={card} on.reach={show(card.frame)}/> }
      <LooseWire/>
    </svg>
  </Zoomable>
}

view Headings(at: Point) {
  <text class="heading" x={at.x + 36.0} y={at.y - 10.0}>"On deck"</text>
  <text class="heading last" x={at.x + end_width - 12.0} y={at.y - 10.0}>"In the haul"</text>
}

view RibbonView(ribbon: Ribbon) {
  <path
    class="ribbon fate-{ribbon.fate.name}"
    class.unidentified={ribbon.subject is :leftover(_)}
    class.dimmed={selection.is_dimmed(ribbon.subject)}
    d={ribbon.outline()}
  />
}

view LooseWire() {
  if wiring.wire is some(wire) and wiring.loose_end is some(point) {
    <path class="loose-wire" d={wire.curve(state.layout, point)}/>
    <circle class="loose-end" cx={point.x} cy={point.y} r="6"/>
  }
}
