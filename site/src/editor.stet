// Changing the open project. Every change goes through here, and is saved or else explained.
import widgets/toasts
import ./history
import ./past_dates
import ./rules/links { Loop, TaskId }
import ./rules/nudges { Nudge }
import ./rules/plan { Plan, Refusal }
import ./rules/project { Project, TooLong, longest_years }
import ./rules/schedule { Schedule }
import ./rules/tasks { Promise }
import ./saving
import ./selection
import ./wording

pub live project = saving.project
pub live saved_schedule = Schedule(@project.plan)

// Makes the whole change as one step for Undo, or makes none of it and returns false.
pub fn change_project(make_change: fn(edit Project) fails Refusal | Loop) -> ignorable Bool {
  var changed = copy @project
  {
    make_change(edit changed)
    changed.check_length()
  } catch problem {
    explain(match problem {
      Refusal(refusal) => wording.refusal(refusal, @project.plan)
      Loop(found) => wording.loop_refusal(found, @project.plan)
      TooLong(_) => "A project can't run for more than {longest_years} years."
    })

    return false
  }

  if changed.is_same_as(@project) { return true }
  earlier = copy @project
  if not replace_project(changed) { return false }
  history.record(earlier)
  true
}

// An edit, Undo and Redo all end here.
fn replace_project(changed: Project) -> ignorable Bool {
  fixed = copy selection.row?.task.fixed
  if not saving.save(changed) {
    explain("Another tab has changed the project. This is how it stands now, so try again.")
    return false
  }

  // Any of them may have taken away the picked task's fixed date, which its kind has to bring back.
  past_dates.note(fixed)
  true
}

pub fn change(make_change: fn(edit Plan) fails Refusal | Loop) -> ignorable Bool {
  change_project(it => make_change(edit it.plan))
}

// A key that's held down is refused many times a second, so a repeat is dropped for a while.
action explain(reason: Text) {
  skip if running for reason

  toasts.show(reason, kind: :warning, duration: 8s)
  await sleep(3s)
}

pub fn open(other: Project) {
  change_project(it => it = other)
  selection.reset()
}

pub fn nudge(made: Nudge) {
  start = copy @saved_schedule.timing.starts.get(made.id)
  if not change(plan => made.apply(edit plan)) { return }
  has_stayed = @saved_schedule.timing.starts.get(made.id) == start
  if made.motion == :move and made.working_days < 0 and has_stayed {
    explain(wording.why_no_sooner(@saved_schedule, made.id))
  }
}

pub fn choose_fixed_kind(kind: Promise?) {
  row = copy selection.row else return
  change(plan => plan.fix_keeping_hold(row.id, past_dates.fixed_date(kind, row.span)))
}

pub fn delete(id: TaskId) {
  name = wording.quoted_name(@project.plan, id)
  if change(plan => plan.remove(id)) { toasts.show("{name} was deleted. Undo brings it back.") }
}

pub fn can_put_back(id: TaskId) -> Bool {
  @project.original is some(baseline) and @project.plan.can_put_back(id, baseline)
}

pub fn put_back(id: TaskId) {
  baseline = copy @project.original else return
  if not change(plan => plan.put_back(id, baseline)) { return }
  for note in wording.not_put_back(@project.plan, baseline, id) { toasts.show(note, duration: 8s) }
}

pub fn undo_change() {
  var earlier = copy @project
  if history.step_back(edit earlier) { replace_project(earlier) }
}

pub fn redo_change() {
  var later = copy @project
  if history.step_forward(edit later) { replace_project(later) }
}
