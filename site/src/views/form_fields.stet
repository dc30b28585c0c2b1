// The fields of the form for an entry.
import widgets/combobox
import ../rules/draft { Field, Problem }
import ../rules/entry { Fate, Kg, Kind }
import ../rules/figures
import ../rules/names
import ./words { KindIcon, fate_label, kg, kind_hint, kind_label }

fn is_at_fault(problem: Problem?, field: Field) -> Bool { problem?.field == field }

pub view KindField(edit kind: Kind, has_parts: Bool) {
  <fieldset class="kinds">
    <legend class="sr-only">"What it is"</legend>
    for choice in Kind.all {
      <label>
        <input
          type="radio"
          name="kind"
          checked={@kind == choice}
          disabled={has_parts and choice.is_tally()}
          on.change={@kind = choice}
        />
        <KindIcon kind={choice}/>
        {kind_label(choice)}
      </label>
    }
  </fieldset>
  <p class="hint">{kind_hint(@kind)}</p>
}

pub view NameField(edit name: Text, usual: Str) {
  <label>
    "Name"
    <input id="field-name" autofocus autocomplete="off" placeholder={usual} value={edit @name}/>
  </label>
}

pub view SpeciesField(edit name: Text, known: List<Text>, problem: Problem?) {
  live list = combobox.choices(names.suggestions(known, @name), on.pick: pick(value))

  fn pick(species: Str) {
    @name = species
    Window.focus("field-weight")
  }

  // The list takes only a plain Enter. Any other may send the form, so it has to pick first,
  // and then close, or it could cover what the form says.
  fn press(key: KeyEvent) {
    if @list.press(key) { return }
    if key.key != "Enter" { return }
    if @list.active is some(at) { @list.pick(at) }
    @list.close()
  }

  <label for="field-name">"Species name"</label>
  <input
    id="field-name"
    type="text"
    role="combobox"
    autofocus
    autocomplete="off"
    aria-invalid={is_at_fault(problem, :name)}
    aria-autocomplete="list"
    aria-expanded={@list.is_showing}
    aria-controls={@list.id}
    aria-activedescendant={@list.active_id}
    value={edit @name}
    on.input={@list.start_over()}
    on.click={@list.open()}
    on.keydown={press(event)}
    on.blur={@list.close()}
  />
  <combobox.Listbox list={@list} no_options={if @name.is_empty() { "" } else { "No matches" }}>
    view row(species) { {species} }
  </combobox.Listbox>
}

// `room` is the most that the source has left to give. The haul itself has no source.
pub view WeightField(edit weight: Text, room: Kg?, is_optional: Bool, problem: Problem?, on.fill) {
  <div>
    <label>
      "Weight in kg"
      <input
        id="field-weight"
        inputmode="decimal"
        autocomplete="off"
        placeholder={if is_optional { "Not weighed" } else { "" }}
        aria-invalid={is_at_fault(problem, :weight)}
        value={edit @weight}
      />
    </label>
    if room is some(left) {
      if left > 0 {
        <button
          type="button"
          class="link"
          tabindex="-1"
          on.click={
            @weight = figures.recorded(left)
            on.fill()
          }
        >
          "Use all {kg(left)} that's left"
        </button>
      } else {
        <p class="hint">"There's nothing left to take."</p>
      }
    }
  </div>
}

pub view CountField(edit count: Text, is_optional: Bool, problem: Problem?) {
  <label>
    "Number of fish"
    <input
      id="field-count"
      inputmode="numeric"
      autocomplete="off"
      placeholder={if is_optional { "Not counted" } else { "" }}
      aria-invalid={is_at_fault(problem, :count)}
      value={edit @count}
    />
  </label>
}

pub view FateField(edit fate: Fate, inherited: Fate) {
  <fieldset class="fate-choice">
    <legend>"Fate"</legend>
    for choice in Fate.all {
      <label>
        <input type="radio" name="fate" checked={@fate == choice} on.change={@fate = choice}/>
        if choice != :unrecorded {
          {fate_label(choice)}
        } else if inherited == :unrecorded {
          "Mixed or not known"
        } else {
          "As its source ({inherited.name})"
        }
      </label>
    }
  </fieldset>
}
