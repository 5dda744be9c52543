// The date that each kind of fixed date last had, for the task that's picked. They're kept here
// because they outlast its form, which comes and goes.
import ./rules/days { Span }
import ./rules/fixed_kinds { PastDates }
import ./rules/tasks { FixedDate, Promise }
import ./selection

var dates = PastDates {}

task forget {
  restart on selection.row?.id

  @dates = PastDates {}
}

pub fn note(fixed: FixedDate?) { @dates.note(fixed) }

pub fn fixed_date(kind: Promise?, bar: Span) -> FixedDate? { @dates.fixed_date(kind, bar) }
