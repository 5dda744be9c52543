// How the page writes dates and counts of days.
import locale
import ./rules/days { Span, date_of }
import ./rules/schedule { Row }

// As in "Mar 4".
pub fn short_date(day: Int) -> Text { locale.date(date_of(day), :month_and_day) }

// As in "Thu, Mar 4, 2027".
pub fn full_date(day: Int) -> Text {
  "{locale.date(date_of(day), :short_weekday)}, {locale.date(date_of(day))}"
}

pub fn date_range(span: Span) -> Text {
  (first, last) = (span.first_day(), span.last_day())
  if first == last { short_date(first) } else { "{short_date(first)} – {short_date(last)}" }
}

pub fn days(count: Int) -> Text { count.with_noun("day", "days") }

pub fn working_days(count: Int) -> Text { count.with_noun("working day", "working days") }

pub table Standing | label: Str {
  critical         | "Controls the finish"
  flexible         | "Other task"
  finished         | "Finished"
}

pub fn standing(row: Row) -> Standing {
  if row.task.is_finished() { :finished } else if row.is_critical { :critical } else { :flexible }
}

// A few words on how free a task is to slip.
pub fn status(row: Row) -> Text {
  slack = row.slack else return "Finished"
  if row.overrun > 0 { return "Misses its date by {days(row.overrun)}" }
  if row.is_critical { return "Controls the finish" }
  if slack == 0 { "No slack: fixed date" } else { "{days(slack)} slack" }
}
