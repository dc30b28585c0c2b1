// The dialog in which an entry is added or corrected.
import widgets/dialog
import widgets/toasts
import ../editing { Form, Job, Submitted }
import ../rules/draft { Draft, Field, Problem }
import ../saving
import ../state
import ./form_fields { CountField, FateField, KindField, NameField, SpeciesField, WeightField }
import ./save_notices { unsaved_warning }
import ./words { raise_notice, weight_on_deck }

pub view EntryForm(form: Form) {
  var draft = form.first_draft
  var problem: Problem? = none
  var last_added: Submitted? = none

  live job = form.job
  live title = match @job {
    :new_haul => "New haul"
    :add(source) => "Take from {source.name}"
    :correct(was) => "Correct {was.name}"
  }

  fn submit(adds_another: Bool) {
    submitted = editing.submit(@job, @draft) catch setback {
      fault = setback.as_problem()
      return_to(fault.field)
      @problem = fault
      return
    }

    if not adds_another {
      if submitted.raise is some(raise) { toasts.show(raise_notice(raise), duration: 10s) }
      return editing.close()
    }

    editing.go_on_after(submitted)
    (@draft, @problem, @last_added) = (Draft { kind: @draft.kind }, none, submitted)
    return_to(:name)
  }

  // A new message takes room from the fields, and may push out one that has the focus already.
  fn return_to(field: Field) {
    Window.focus("field-{field.name}")
    Window.scroll_into_view("field-{field.name}")
    Window.scroll("form-messages", 0, 0)
  }

  <dialog.AlertDialog
    role="dialog"
    class="entry-form"
    aria-label={@title}
    on.close={editing.close()}
  >
    // These stay put while the form scrolls. Lower down, a toast or a phone's keyboard would cover
    // them.
    <div id="form-messages" class="messages">
      if @problem is some(problem) {
        <p id="problem" class="alert danger" role="alert">{problem.message}</p>
      }
      // A raise stays in sight even if a second press sends the empty form.
      if @last_added is some(added) and (@problem is none or added.raise is not none) {
        <p class="alert success" role="status">
          "Added {added.entry.name}, {weight_on_deck(added.entry)}."
          if added.raise is some(raise) { " " <strong>{raise_notice(raise)}</strong> }
        </p>
      }
      // The form may cover the page's own warning.
      if saving.is_unsaved { <p class="alert danger" role="alert">{unsaved_warning}</p> }
    </div>
    <form
      on.submit={submit(false)}
      on.input={@problem = none}
      on.keydown={
        if event.key == "Enter" and event.shift and @job is :add(_) {
          event.prevent_default()
          submit(true)
        }
      }
    >
      <h2>{@title}</h2>
      <Fields job={@job} draft={edit @draft} problem={edit @problem}/>
      <footer>
        <button type="button" class="ghost" on.click={editing.close()}>
          if @last_added is none { "Cancel" } else { "Close" }
        </button>
        if @job is :add(_) {
          <button type="button" on.click={submit(true)}>"Add and go on"</button>
        }
        <button class="primary">
          if @job is :correct(_) { "Save" } else { "Add" }
        </button>
      </footer>
    </form>
  </dialog.AlertDialog>
}

// The fields that apply to the kind of entry that's chosen.
view Fields(job: Job, edit draft: Draft, edit problem: Problem?) {
  live source = match job {
    :new_haul => none
    :add(from) => state.haul.find(from.id)
    :correct(was) => state.haul.source_of(was.id)
  }

  live corrected = if job is :correct(was) { state.haul.find(was.id) } else { none }
  live room = @source.map(it => it.left() + (@corrected?.entry.weight else 0))
  live source_fate = @source.map(it => state.haul.fate_of(it.entry.id)) else :unrecorded

  if @source is not none {
    <KindField kind={edit @draft.kind} has_parts={(@corrected?.parts.size else 0) > 0}/>
  }
  if @draft.kind.is_tally() {
    <SpeciesField name={edit @draft.name} known={editing.known_species(job)} problem={@problem}/>
  } else {
    <NameField name={edit @draft.name} usual={editing.usual_name(job, @draft)}/>
  }
  <div class="pair">
    <WeightField
      weight={edit @draft.weight}
      room={@room}
      is_optional={@draft.kind == :counted}
      problem={@problem}
      on.fill={@problem = none}
    />
    if @draft.kind.is_tally() {
      <CountField
        count={edit @draft.count}
        is_optional={@draft.kind == :species}
        problem={@problem}
      />
    }
  </div>
  if @draft.kind != :sample {
    <FateField fate={edit @draft.fate} inherited={@source_fate}/>
  }
}
