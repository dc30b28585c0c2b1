// One card of the diagram, which can be picked, dragged or taken from.
import page
import ../editing
import ../folding
import ../rules/haul { haul_id }
import ../rules/layout { Card }
import ../selection
import ../wiring
import ./card_faces { EndFace, PortionFace, hidden_in }
import ./words { weight_on_deck }

// `on.reach` is told when the keyboard brings the focus to the card or one of its buttons.
pub view CardView(card: Card, on.reach) {
  live is_entry = card.subject is :entry(_)
  live is_target = @is_entry and wiring.targets.has(card.entry.id)
  live is_held = @is_entry and wiring.wire?.held_id() == card.entry.id

  // The outer group can't listen for this itself, since Chromium would then make it a stop for Tab.
  fn focused() {
    if page.exists(".node :focus-visible") { on.reach() }
  }

  <g
    class="node fate-{card.fate.name} kind-{card.entry.kind.name}"
    class.end={card.finding is not none}
    class.unidentified={not @is_entry}
    class.dimmed={
      if wiring.wire is none {
        selection.is_dimmed(card.subject)
      } else {
        not @is_target and not @is_held
      }
    }
    class.hovered={@is_target and wiring.hovered_id == card.entry.id}
    transform="translate({card.frame.x} {card.frame.y})"
  >
    <CardBody card={card} on.focus={focused()}/>
    if card.finding is none { <Port card={card} on.focus={focused()}/> }
    if card.can_fold { <FoldButton card={card} on.focus={focused()}/> }
  </g>
}

view CardBody(card: Card, on.focus) {
  live can_move = card.subject is :entry(id) and id != haul_id

  <g
    class="body"
    role="button"
    tabindex="0"
    aria-label={label_of(card)}
    aria-pressed={selection.focus == :card(card.subject)}
    on.focus={on.focus()}
    on.click={if wiring.take_click() { selection.pick(:card(card.subject)) }}
    on.keydown.enter={selection.pick(:card(card.subject))}
    on.keydown.space.prevent={selection.pick(:card(card.subject))}
    // A finger on a card pans the diagram, since there's little else to hold on a phone.
    on.pointerdown={
      if @can_move and not event.touch {
        wiring.begin(:to(card.entry.id), event)
      } else {
        wiring.forget()
      }
    }
    on.pointermove={}
  >
    <title>{label_of(card)}</title>
    if card.finding is some(finding) {
      <EndFace card={card} finding={finding}/>
    } else {
      <PortionFace card={card}/>
    }
  </g>
}

// The + on a portion's edge, which is pressed or pulled to take something from it.
view Port(card: Card, on.focus) {
  <g
    class="port"
    role="button"
    tabindex="0"
    aria-label="Take from {card.entry.name}"
    transform="translate({card.frame.width} {card.frame.height / 2.0})"
    on.focus={on.focus()}
    on.click={if wiring.take_click() { editing.begin_adding(card.entry.id) }}
    on.keydown.enter.prevent={editing.begin_adding(card.entry.id)}
    on.keydown.space.prevent={editing.begin_adding(card.entry.id)}
    on.pointerdown={wiring.begin(:from(card.entry.id), event)}
    on.pointermove={}
  >
    <circle class="reach" r="20"/>
    <circle class="knob" r="10"/>
    <path d="M -5 0 H 5 M 0 -5 V 5"/>
  </g>
}

// The arrow on a portion's other edge, which hides or shows all that was taken from it.
view FoldButton(card: Card, on.focus) {
  live is_folded = card.hidden_entries > 0
  live label = if @is_folded {
    "Unfold {card.entry.name}, which hides {hidden_in(card)}"
  } else {
    "Fold {card.entry.name}"
  }

  <g
    class="fold"
    role="button"
    tabindex="0"
    aria-label={@label}
    aria-expanded={not @is_folded}
    transform="translate(0 {card.frame.height / 2.0})"
    on.focus={on.focus()}
    on.click={folding.toggle(card.entry.id)}
    on.keydown.enter.prevent={folding.toggle(card.entry.id)}
    on.keydown.space.prevent={folding.toggle(card.entry.id)}
  >
    <title>{@label}</title>
    <circle class="reach" r="14"/>
    <circle class="knob" r="8"/>
    <path
      d={if @is_folded { "M -1.5 -3.5 L 2 0 L -1.5 3.5" } else { "M -3.5 -1.5 L 0 2 L 3.5 -1.5" }}
    />
  </g>
}

fn label_of(card: Card) -> Text {
  match card.subject {
    :entry(_) => "{card.entry.name}, {weight_on_deck(card.entry)}"
    :leftover(_) => "Unidentified in {card.entry.name}"
  }
}
