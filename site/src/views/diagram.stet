// The tree itself: a card for everything that was weighed, joined by ribbons.
import extra/zoomable { Zoomable }
import ../rules/layout { Card, end_width }
import ../state
import ./cards { EndFace, PortionFace }

pub view Diagram() {
  live frame = state.layout.frame
  live ends_at = state.layout.ends_at

  <Zoomable label="Sampling tree" fills={true}>
    <svg
      id="diagram"
      class="diagram"
      viewBox="{@frame.x} {@frame.y} {@frame.width} {@frame.height}"
    >
      <text class="heading" x={@ends_at.x + 36.0} y={@ends_at.y - 10.0}>"On deck"</text>
      <text class="heading last" x={@ends_at.x + end_width - 12.0} y={@ends_at.y - 10.0}>
        "In the haul"
      </text>
      for ribbon in state.layout.ribbons {
        <path
          class="ribbon fate-{ribbon.fate.name}"
          class.unidentified={ribbon.subject is :leftover(_)}
          d={ribbon.outline()}
        />
      }
      for card in state.layout.cards { <CardView card={card}/> }
    </svg>
  </Zoomable>
}

view CardView(card: Card) {
  <g
    class="node fate-{card.fate.name} kind-{card.entry.kind.name}"
    class.end={card.finding is not none}
    class.unidentified={card.subject is :leftover(_)}
    transform="translate({card.frame.x} {card.frame.y})"
  >
    if card.finding is some(finding) {
      <EndFace card={card} finding={finding}/>
    } else {
      <PortionFace card={card}/>
    }
  </g>
}
