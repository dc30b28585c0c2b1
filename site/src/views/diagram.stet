// The tree itself: a card for everything that was weighed, joined by ribbons.
import extra/zoomable { Zoomable }
import ../editing
import ../rules/haul { haul_id }
import ../rules/layout { Card, Point, Ribbon, end_width }
import ../selection
import ../state
import ../wiring
import ./cards { EndFace, PortionFace }
import ./words { kg }

pub view Diagram() {
  live frame = state.layout.frame

  <Zoomable label="Sampling tree" fills={true}>
    <svg
      id="diagram"
      class="diagram"
      role="presentation"
      class.is-wiring={wiring.wire is not none}
      viewBox="{@frame.x} {@frame.y} {@frame.width} {@frame.height}"
      on.click={if event.target_is_self { selection.clear() }}
      on.pointermove={wiring.follow(event)}
      on.pointerup={wiring.drop(event)}
      on.pointercancel={wiring.cancel()}
    >
      <Headings at={state.layout.ends_at}/>
      for ribbon in state.layout.ribbons { <RibbonView ribbon={ribbon}/> }
      for card in state.layout.cards { <CardView card={card}/> }
      <LooseWire/>
    </svg>
  </Zoomable>
}

view Headings(at: Point) {
  <text class="heading" x={at.x + 36.0} y={at.y - 10.0}>"On deck"</text>
  <text class="heading last" x={at.x + end_width - 12.0} y={at.y - 10.0}>"In the haul"</text>
}

view RibbonView(ribbon: Ribbon) {
  <path
    class="ribbon fate-{ribbon.fate.name}"
    class.unidentified={ribbon.subject is :leftover(_)}
    class.dimmed={selection.is_dimmed(ribbon.subject)}
    d={ribbon.outline()}
  />
}

view LooseWire() {
  if wiring.wire is some(wire) and wiring.loose_end is some(point) {
    <path class="loose-wire" d={wire.curve(state.layout, point)}/>
    <circle class="loose-end" cx={point.x} cy={point.y} r="6"/>
  }
}

view CardView(card: Card) {
  live is_entry = card.subject is :entry(_)
  live is_target = @is_entry and wiring.targets.has(card.entry.id)
  live is_held = @is_entry and wiring.wire?.held_id() == card.entry.id

  <g
    class="node fate-{card.fate.name} kind-{card.entry.kind.name}"
    class.end={card.finding is not none}
    class.unidentified={not @is_entry}
    class.dimmed={
      if wiring.wire is none {
        selection.is_dimmed(card.subject)
      } else {
        not @is_target and not @is_held
      }
    }
    class.hovered={@is_target and wiring.hovered_id == card.entry.id}
    transform="translate({card.frame.x} {card.frame.y})"
  >
    <CardBody card={card}/>
    if card.finding is none { <Port card={card}/> }
  </g>
}

view CardBody(card: Card) {
  live can_move = card.subject is :entry(id) and id != haul_id

  <g
    class="body"
    role="button"
    tabindex="0"
    aria-label={label_of(card)}
    aria-pressed={selection.focus == :card(card.subject)}
    on.click={if wiring.take_click() { selection.pick(:card(card.subject)) }}
    on.keydown.enter={selection.pick(:card(card.subject))}
    on.keydown.space.prevent={selection.pick(:card(card.subject))}
    // A finger on a card pans the diagram, since there's little else to hold on a phone.
    on.pointerdown={
      if @can_move and not event.touch {
        wiring.begin(:to(card.entry.id), event)
      } else {
        wiring.forget()
      }
    }
    on.pointermove={}
  >
    <title>{label_of(card)}</title>
    if card.finding is some(finding) {
      <EndFace card={card} finding={finding}/>
    } else {
      <PortionFace card={card}/>
    }
  </g>
}

// The + on a portion's edge, which is pressed or pulled to take something from it.
view Port(card: Card) {
  <g
    class="port"
    role="button"
    tabindex="0"
    aria-label="Take from {card.entry.name}"
    transform="translate({card.frame.width} {card.frame.height / 2.0})"
    on.click={if wiring.take_click() { editing.begin_adding(card.entry.id) }}
    on.keydown.enter.prevent={editing.begin_adding(card.entry.id)}
    on.keydown.space.prevent={editing.begin_adding(card.entry.id)}
    on.pointerdown={wiring.begin(:from(card.entry.id), event)}
    on.pointermove={}
  >
    <circle class="reach" r="20"/>
    <circle class="knob" r="10"/>
    <path d="M -5 0 H 5 M 0 -5 V 5"/>
  </g>
}

fn label_of(card: Card) -> Text {
  match card.subject {
    :entry(_) => "{card.entry.name}, {kg(card.entry.weight)}"
    :leftover(_) => "Unidentified in {card.entry.name}"
  }
}
