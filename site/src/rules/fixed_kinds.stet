// Choosing among the kinds of fixed date, which can be done just to have a look.
import ./days { Day, Span }
import ./links { TaskId }
import ./plan { Plan, checked_day }
import ./tasks { FixedDate, Promise }

// The date that each kind last had, for one task.
pub data PastDates { days: Map<Promise, Day> = Map() }

pub fn PastDates.note(edit self, fixed: FixedDate?) {
  if fixed is some(it) { @days[it.promise] = it.day }
}

// A kind that's new to the task begins where its bar is, so that choosing it breaks nothing.
pub fn PastDates.fixed_date(self, kind: Promise?, bar: Span) -> FixedDate? {
  promise = try kind
  if @days.get(promise) is some(day) { return FixedDate { promise, day } }
  day = if promise == :starts_on { bar.first_day() } else { bar.last_day() }
  FixedDate { promise, day: checked_day(day) }
}

// Choosing another kind, and going straight back, leaves the plan as it was, wherever the bar goes
// meanwhile. Nothing runs this but the prover and the tests.
pub fn going_back_changes_nothing(
  plan: Plan,
  id: TaskId,
  take past: PastDates,
  other: Promise?,
  bars: (Span, Span),
) -> Bool {
  claim succeeds and result

  var tried = copy plan
  fixed = (plan.tasks.get(id) else return true).fixed
  (tried.fix_keeping_hold(id, past.fixed_date(other, bars.0))) catch _ { return tried == plan }
  past.note(fixed)
  tried.fix_keeping_hold(id, past.fixed_date(fixed?.promise, bars.1))
  tried == plan
}
