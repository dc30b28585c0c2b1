// The form that's open, and what happens when it's sent.
import widgets/toasts
import ./history
import ./rules/draft { Draft, Problem }
import ./rules/entry { Entry, Kind }
import ./rules/haul { Haul, haul_id }
import ./rules/names
import ./rules/raising { Raise, Recorded, Refused, record }
import ./rules/refusals
import ./selection
import ./state

// A job holds its entry as it was when the form opened, since another tab may change that entry or
// give its id to a new one.
pub type Job = new_haul | add(source: Entry) | correct(was: Entry)
pub data Form { job: Job, first_draft: Draft }

const outdated_message = "Another tab had changed your hauls, so that wasn't done. Look again, and repeat it if it's still right."

pub var form: Form? = none

// A form's ids would mean other things in another haul, as when another tab deletes this one.
task close_with_haul {
  restart on state.sheet_id

  close()
}

pub fn begin_haul() {
  @form = Form { job: :new_haul, first_draft: Draft { kind: :sorted } }
}

// With no `kind`, the form starts on what's likeliest: species in a sample, and otherwise a sample.
pub fn begin_adding(source_id: Int, kind: Kind? = none) {
  source = state.haul.find(source_id) else return
  likeliest: Kind = if source.entry.kind == :sample { :species } else { :sample }
  @form = Form { job: :add(source.entry), first_draft: Draft { kind: kind else likeliest } }
}

pub fn begin_correcting(id: Int) {
  portion = state.haul.find(id) else return
  @form = Form { job: :correct(portion.entry), first_draft: Draft.of(portion.entry) }
}

pub fn close() { @form = none }

// The name that a portion gets if its field is left blank.
pub fn usual_name(job: Job, draft: Draft) -> Text {
  match job {
    :new_haul => names.numbered("Haul", state.sheets.map(sheet => sheet.haul.root.entry.name))
    :add(source) => names.usual_name(state.haul, source.id, draft.kind, draft.fate)
    :correct(was) => was.name
  }
}

pub fn known_species(job: Job) -> List<Text> { names.known_species(state.haul, entry_id(job)) }

fn entry_id(job: Job) -> Int {
  match job {
    :new_haul => haul_id
    :add(_) => state.haul.next_id()
    :correct(was) => was.id
  }
}

// The entry as it was recorded, with any raise of its sample.
pub data Submitted { entry: Entry, raise: Raise? }

// Why a form's change wasn't made.
pub type Setback =
  | mistyped(Problem)
  | refused(Refused, id: Int)
  | stale(seen: Entry)  // Another tab has changed the entry that the form was opened on.
  | outdated            // This tab had missed another's work, and has now caught up.

pub fn submit(job: Job, draft: Draft) -> Submitted fails Setback {
  if job is :add(seen) | :correct(seen) and is_stale(seen) { fail Setback.stale(seen) }
  entry = draft.read(entry_id(job), usual_name(job, draft), known_species(job)) catch problem {
    fail Setback.mistyped(problem)
  }

  changed = changed_by(job, entry) catch refused { fail Setback.refused(refused, entry.id) }
  save(job, changed.haul)
  Submitted {
    entry: changed.haul.find(entry.id)?.entry else panic("it was just recorded"),
    raise: changed.raise,
  }
}

// A worked-out weight may have moved with another entry, and the form doesn't hold that.
fn is_stale(seen: Entry) -> Bool {
  state.haul.find(seen.id)?.entry.as_typed() != seen.as_typed()
}

fn changed_by(job: Job, entry: Entry) -> Recorded fails Refused {
  match job {
    :new_haul => Recorded { haul: Haul(entry.name, entry.weight, fate: entry.fate) }
    :add(source) => record(state.haul, :add(source.id, entry))
    :correct(_) => record(state.haul, :correct(entry))
  }
}

fn save(job: Job, haul: Haul) fails Setback {
  if job is :new_haul { return state.add_haul(haul) }
  sheet_id = state.sheet_id
  state.change_to(haul) catch _ {
    // If catching up took away the haul or its id, the form is about to close, and can't tell her.
    if state.sheet_id != sheet_id { warn_outdated() }
    fail Setback.outdated
  }
}

// What the form says, and the field that it marks and goes back to. A refusal is nearly always
// about the weight. No field is at fault in trouble with another tab, but the focus has to go
// somewhere, and in the weight Enter sends the form again with no suggestion to pick instead.
pub fn Setback.as_problem(self) -> Problem {
  message = match self {
    :mistyped(problem) => return copy problem
    :refused(refused, id) => refusals.explain_recording(refused, id)
    :stale(seen) =>
      "Another tab has changed or removed {seen.name}. Close this form, and look again."
    :outdated => outdated_message
  }

  Problem { field: :weight, message }
}

// Keeps the form open to add another entry. It mustn't take its own raise for another tab's change.
pub fn go_on_after(submitted: Submitted) {
  if submitted.raise is some(raise) and edit @form is some(open) { open.job = :add(raise.raised()) }
}

pub fn move(id: Int, source_id: Int) {
  changed = state.haul.moving(id, source_id) catch refusal {
    return toasts.show(refusals.explain(refusal, id), kind: :warning)
  }

  state.change_to(changed) catch _ { return warn_outdated() }
  selection.pick(:card(:entry(id)))
}

pub fn remove(id: Int) {
  portion = copy (state.haul.find(id) else return)
  changed = state.haul.removing(id) catch refusal {
    return toasts.show(refusals.explain(refusal, id), kind: :warning)
  }

  state.change_to(changed) catch _ { return warn_outdated() }
  selection.clear()
  what = if portion.parts.is_empty() { "" } else { " and all that was taken from it" }
  toasts.show("Removed {portion.entry.name}{what}. Undo brings it back.")
}

pub fn delete_haul() {
  name = Text(state.haul.name())
  state.delete_open_haul() catch _ { return warn_outdated() }
  toasts.show("Deleted {name}. Undo brings it back.")
}

pub fn undo() {
  history.step_back() catch _ { warn_outdated() }
}

pub fn redo() {
  history.step_forward() catch _ { warn_outdated() }
}

fn warn_outdated() { toasts.show(outdated_message, kind: :warning) }
