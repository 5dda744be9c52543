// How the page words dates, counts of days and refusals.
import locale
import ./rules/days { Span, date_of }
import ./rules/links { Loop, TaskId }
import ./rules/plan { Plan, Refusal }
import ./rules/progress { Progress }
import ./rules/schedule { Row, Schedule }

// As in "Mar 4".
pub fn short_date(day: Int) -> Text { locale.date(date_of(day), :month_and_day) }

// As in "Thu, Mar 4, 2027".
pub fn full_date(day: Int) -> Text {
  "{locale.date(date_of(day), :short_weekday)}, {locale.date(date_of(day))}"
}

pub fn date_range(span: Span) -> Text {
  (first, last) = (span.first_day(), span.last_day())
  if date_of(first).year != date_of(last).year {
    return "{locale.date(date_of(first))} – {locale.date(date_of(last))}"
  }

  if first == last { short_date(first) } else { "{short_date(first)} – {short_date(last)}" }
}

pub fn days(count: Int) -> Text { count.with_noun("day", "days") }

pub fn working_days(count: Int) -> Text { count.with_noun("working day", "working days") }

pub type Standing = critical | flexible | finished

pub fn standing(row: Row) -> Standing {
  if row.task.is_finished() { :finished } else if row.is_critical { :critical } else { :flexible }
}

// A few words on how free a task is to slip.
pub fn status(row: Row) -> Text {
  if row.overrun == 0 { return freedom(row) }
  if row.task.is_date_settled() {
    return "{freedom(row)}, missed its date by {days(row.overrun)}"
  }

  "{days(row.overrun)} past its date"
}

fn freedom(row: Row) -> Text {
  slack = row.slack else return "Finished"
  if row.is_critical { return "Controls the finish" }
  if slack == 0 { "No slack: fixed date" } else { "{days(slack)} slack" }
}

pub fn progress(reported: Progress) -> Text {
  match reported {
    :finished => "Finished"
    :days_left(count) => "{days(count)} left"
    :should_have_started => "Should have started"
    :not_started => "Not started"
  }
}

pub fn signed(count: Int) -> Text {
  if count > 0 { "+{count}" } else if count < 0 { "−{-count}" } else { "0" }
}

pub fn slip(count: Int) -> Text {
  if count == 0 { return "On time" }
  "{working_days(count.abs())} {if count > 0 { "late" } else { "early" }}"
}

pub fn refusal(reason: Refusal, plan: Plan) -> Text {
  match reason {
    :no_such_task => "That task has been deleted."
    :is_finished => "A finished task never moves. Untick it first to change it."
    :already_linked => "Those two ends are linked already."
    :out_of_range => "Dates have to be from 2000 to 2099."
    :needs_actual_dates => "With a status date, a tick needs the task's actual dates."
    :no_status_date => "Set a status date first, under Calendar."
    :day_off(day) => "{full_date(day)} isn't a working day."
    :after_status_date(day) => "{full_date(day)} is after the status date."
    :ends_before_start => "The last day can't be sooner than the first."
    :is_milestone => "A milestone can't be under way. Tick it when it's reached."
    :days_left_out_of_range => "Enter from 1 to 365 working days left, or tick it if it's finished."
    :is_under_way(id) => {
      start = plan.tasks[id].under_way?.start else panic("it's under way")
      "{quoted_name(plan, id)} has been under way since {full_date(start)}, so there has to be a status date, no sooner than that."
    }
    :not_under_way => "That task's progress has been cleared."
    :not_in_original => "That task isn't in the original."
    :was_milestone(id) => "{quoted_name(plan, id)} is a milestone in the original, and a milestone can't be under way. Clear its progress first."
  }
}

pub fn loop_refusal(found: Loop, plan: Plan) -> Text {
  names = found.route.map(id => plan.tasks[id].name)
  "That link would make a loop: {names.join(" → ")} → {names[0]}."
}

pub fn quoted_name(plan: Plan, id: TaskId) -> Text { "“{plan.tasks[id].name}”" }

// What a task that has been put back didn't get from the original.
pub fn not_put_back(plan: Plan, original: Plan, id: TaskId) -> List<Text> {
  name = quoted_name(plan, id)
  deleted = plan.deleted_leaders(id, original).map(leader => quoted_name(original, leader))
  var notes = List<Text>()
  if not deleted.is_empty() {
    verb = if deleted.size == 1 { "has" } else { "have" }
    notes.push("{name} can't wait for {locale.list(deleted)}, which {verb} been deleted.")
  }

  if plan.tasks[id].is_under_way() {
    notes.push("{name} is under way, so it keeps its actual start and its days left.")
  }

  notes
}

pub fn why_no_sooner(schedule: Schedule, id: TaskId) -> Text {
  is_under_way = schedule.plan.tasks[id].is_under_way()
  reason = if schedule.links_holding(id).first() is some(link) {
    "it waits for {quoted_name(schedule.plan, link.from.id)}"
  } else if not is_under_way and schedule.fixed_start(id) == schedule.timing.starts[id] {
    "its start is fixed"
  } else if schedule.start_after_status(id) == schedule.timing.starts[id] {
    "work that's still to do comes after the status date"
  } else {
    "that's when the project starts"
  }

  verb = if is_under_way { "resume" } else { "start" }
  "{quoted_name(schedule.plan, id)} can't {verb} sooner, because {reason}."
}
