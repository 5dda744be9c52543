// The open project. Every change to it goes through `change_project`, which saves it or says why
// not.
import locale
import storage
import extra/undo
import widgets/toasts
import ./rules/days { Day }
import ./rules/delays { Comparison }
import ./rules/fixed_kinds { PastDates }
import ./rules/links { Loop, TaskId }
import ./rules/nudges { Nudge }
import ./rules/plan { Plan, Refusal }
import ./rules/project { Project, TooLong, longest_years, read_project }
import ./rules/sample { sample_project }
import ./rules/schedule { Row, Schedule }
import ./rules/tasks { Promise }
import ./wording

// What the panel beside the chart is about.
pub table Topic | label: Str {
  delays        | "Delays"
  task          | "Task"
  calendar      | "Calendar"
}

pub var topic = Topic.delays
pub var today = current_day()
pub var previewed: Nudge? = none  // A drag that's under way. It's shown, but not yet saved.

var history = undo.History<Project>.new(max_steps: 200)
var selected_id: TaskId? = none
var past_dates = PastDates {}  // The picked task's. They outlast its form, which comes and goes.

// Earlier versions saved here, where a crash can undo a minute's work. It's now only read.
live saved_before = storage.slot("project", sample_project(@today), from_text: read_project)

live saved = storage.slot(
  "project",
  @saved_before.value,
  from_text: read_project,
  area: :unsent,
  shows_notice: false,
  on.outside_change: @history.clear(),
)

pub live project = @saved.value
pub live saved_schedule = Schedule(@project.plan)

pub live schedule = if @previewed is some(drag) {
  Schedule(drag.tried_on(@project.plan))
} else {
  @saved_schedule
}

pub live original = @project.original.map(plan => Schedule(plan))
pub live comparison = @original.map(original => Comparison { now: @schedule, original })
pub live selected: Row? = if @selected_id is some(id) { @schedule.rows.get(id) } else { none }
pub live has_work = @saved.found is not none or @saved_before.found is not none

pub live is_unreadable =
  @saved.is_unreadable or (@saved.found is none and @saved_before.is_unreadable)

pub live has_older_project = @saved_before.found is not none
pub live is_unsaved = @saved.has_failed
pub live can_undo = @history.can_undo()
pub live can_redo = @history.can_redo()

task follow_date {
  loop {
    await sleep(1m)
    @today = current_day()
  }
}

task forget_past_dates {
  restart on @selected?.id

  @past_dates = PastDates {}
}

// A clock that's set far wrong still has to leave room for a project on either side of it.
fn current_day() -> Day {
  date = locale.local_date(Clock.now()) else panic("the device has no date")
  date.day_number().clamp(11_000, 47_000)
}

// The saved text that `is_unreadable` is about.
pub fn unreadable_text() -> Text? {
  Storage.get(if @saved.is_unreadable { :unsent } else { :local }, "project")
}

pub fn select(id: TaskId) { (@selected_id, @topic) = (id, :task) }

pub fn show_topic(chosen: Topic) { @topic = chosen }

// Makes the whole change as one step for Undo, or makes none of it and returns false.
pub fn change_project(make_change: fn(edit Project) fails Refusal | Loop) -> ignorable Bool {
  var changed = copy @project
  {
    make_change(edit changed)
    changed.check_length()
  } catch problem {
    explain(match problem {
      Refusal(refusal) => wording.refusal(refusal, @project.plan)
      Loop(found) => wording.loop_refusal(found, @project.plan)
      TooLong(_) => "A project can't run for more than {longest_years} years."
    })

    return false
  }

  if changed.is_same_as(@project) { return true }
  earlier = copy @project
  if not save(changed) { return false }
  @history.record(earlier)
  true
}

// A tab that was frozen may have missed another's work. Its change was then meant for a project
// that's gone, so it's refused.
fn save(changed: Project) -> ignorable Bool {
  shown = copy @project
  @saved.read_again()
  if not @project.is_same_as(shown) {
    explain("Another tab has changed the project. This is how it stands now, so try again.")
    return false
  }

  @past_dates.note(@selected?.task.fixed)

  // A tab whose last save failed doesn't catch up. `set` would then erase the other tab's work,
  // where `change` goes on failing.
  @saved.change(it => it = copy changed)
  true
}

pub fn change(make_change: fn(edit Plan) fails Refusal | Loop) -> ignorable Bool {
  change_project(it => make_change(edit it.plan))
}

// A key that's held down is refused many times a second, so a repeat is dropped for a while.
action explain(reason: Text) {
  skip if running for reason

  toasts.show(reason, kind: :warning, duration: 8s)
  await sleep(3s)
}

pub fn open(other: Project) {
  change_project(it => it = other)
  (@selected_id, @topic) = (none, :delays)
}

// This is called at every frame of a drag, and each write works the schedule out again.
pub fn preview(drag: Nudge?) {
  if drag != @previewed { @previewed = drag }
}

pub fn nudge(made: Nudge) {
  start = copy @saved_schedule.timing.starts.get(made.id)
  if not change(plan => made.apply(edit plan)) { return }
  has_stayed = @saved_schedule.timing.starts.get(made.id) == start
  if made.motion == :move and made.working_days < 0 and has_stayed {
    explain(wording.why_no_sooner(@saved_schedule, made.id))
  }
}

pub fn choose_fixed_kind(kind: Promise?) {
  row = copy @selected else return
  change(plan => plan.fix_keeping_hold(row.id, @past_dates.fixed_date(kind, row.span)))
}

pub fn delete(id: TaskId) {
  name = wording.quoted_name(@project.plan, id)
  if change(plan => plan.remove(id)) { toasts.show("{name} was deleted. Undo brings it back.") }
}

pub fn can_put_back(id: TaskId) -> Bool {
  @project.original is some(baseline) and @project.plan.can_put_back(id, baseline)
}

pub fn put_back(id: TaskId) {
  baseline = copy @project.original else return
  if not change(plan => plan.put_back(id, baseline)) { return }
  for note in wording.not_put_back(@project.plan, baseline, id) { toasts.show(note, duration: 8s) }
}

pub fn undo_change() {
  var earlier = copy @project
  if @history.undo(edit earlier) { save(earlier) }
}

pub fn redo_change() {
  var later = copy @project
  if @history.redo(edit later) { save(later) }
}
