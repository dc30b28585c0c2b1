// The line under the diagram, which says what to do next and what the colors mean.
import ../rules/refusals
import ../rules/wires { Wire }
import ../state
import ../wiring

pub view Legend() {
  <footer class="legend">
    <p class="advice" role="status">
      if wiring.wire is some(wire) {
        <b>{drop_advice(wire, wiring.hovered_id)}</b>
      } else if state.haul.root.parts.is_empty() {
        <b>"Press + on the haul to sort it, sample it, or pull out large animals."</b>
      } else {
        "Pick a card for its arithmetic. Press + to take from it"
        <span class="mouse-only">", or drag it onto another to rewire it"</span>
        "."
      }
    </p>
    <ul aria-label="Colors">
      <li class="fate-kept">"Kept"</li>
      <li class="fate-discarded">"Discarded"</li>
      <li class="fate-unrecorded">"No fate"</li>
    </ul>
  </footer>
}

fn drop_advice(wire: Wire, hovered_id: Int?) -> Text {
  if hovered_id is some(card_id) and card_id != wire.held_id() {
    (id, source_id) = wire.ends(card_id)
    joined = wire.join(state.haul, card_id) catch refusal { return refusals.explain(refusal, id) }
    if joined == state.haul {
      return "{name_of(id)} already comes from {name_of(source_id)}."
    }

    return "Let go to take {name_of(id)} from {name_of(source_id)}."
  }

  match wire {
    :from(id) => "Let go to take something new from {name_of(id)}, or drop this on a card."
    :to(id) => "Drop this on the portion that {name_of(id)} came from."
  }
}

fn name_of(id: Int) -> Text { state.haul.find(id)?.entry.name else "it" }
