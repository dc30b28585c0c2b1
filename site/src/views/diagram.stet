// The tree itself: a card for everything that was weighed, joined by ribbons.
import extra/zoomable { Zoomable }
import ../rules/layout { Card, Point, Ribbon, end_width }
import ../selection
import ../state
import ./cards { EndFace, PortionFace }
import ./words { kg }

pub view Diagram() {
  live frame = state.layout.frame

  <Zoomable label="Sampling tree" fills={true}>
    <svg
      id="diagram"
      class="diagram"
      viewBox="{@frame.x} {@frame.y} {@frame.width} {@frame.height}"
      on.click={if event.target_is_self { selection.clear() }}
    >
      <Headings at={state.layout.ends_at}/>
      for ribbon in state.layout.ribbons { <RibbonView ribbon={ribbon}/> }
      for card in state.layout.cards { <CardView card={card}/> }
    </svg>
  </Zoomable>
}

view Headings(at: Point) {
  <text class="heading" x={at.x + 36.0} y={at.y - 10.0}>"On deck"</text>
  <text class="heading last" x={at.x + end_width - 12.0} y={at.y - 10.0}>"In the haul"</text>
}

view RibbonView(ribbon: Ribbon) {
  <path
    class="ribbon fate-{ribbon.fate.name}"
    class.unidentified={ribbon.subject is :leftover(_)}
    class.dimmed={selection.is_dimmed(ribbon.subject)}
    d={ribbon.outline()}
  />
}

view CardView(card: Card) {
  live is_picked = selection.focus == :card(card.subject)

  <g
    class="node fate-{card.fate.name} kind-{card.entry.kind.name}"
    class.end={card.finding is not none}
    class.unidentified={card.subject is :leftover(_)}
    class.dimmed={selection.is_dimmed(card.subject)}
    transform="translate({card.frame.x} {card.frame.y})"
  >
    <g
      class="body"
      role="button"
      tabindex="0"
      aria-label={label_of(card)}
      aria-pressed={@is_picked}
      on.click={selection.pick(:card(card.subject))}
      on.keydown.enter={selection.pick(:card(card.subject))}
      on.keydown.space.prevent={selection.pick(:card(card.subject))}
    >
      if card.finding is some(finding) {
        <EndFace card={card} finding={finding}/>
      } else {
        <PortionFace card={card}/>
      }
    </g>
  </g>
}

fn label_of(card: Card) -> Text {
  match card.subject {
    :entry(_) => "{card.entry.name}, {kg(card.entry.weight)}"
    :leftover(_) => "Unidentified in {card.entry.name}"
  }
}
