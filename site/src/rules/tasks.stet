// A task, as the project lead describes it.
import json { Json }
import ./calendar { Calendar, number_of }
import ./days { Day, ScheduledDay, Span }
import ./network { Node }

pub const longest_task = 365

// A task of no days is a milestone.
pub type Length = Int where 0 <= it <= longest_task, "Enter from 0 to 365 working days."

pub type DaysLeft = Int where 1 <= it <= longest_task

// Work can take longer than any that can be planned, though not longer than from 2000 to 2099.
pub type Overlong = Int where longest_task < it <= 36_525

pub table Promise | label: Str {
  starts_on       | "Must start on"
  due_by          | "Must finish by"
}

pub data FixedDate { promise: Promise, day: Day }

// When a finished task was done, up to but not including `end`. These are dates and not working
// days, so that no change to the calendar can move it.
pub data Worked {
  start: ScheduledDay,
  end: ScheduledDay,
  length: Overlong? = none,  // The working days that it took, if its task's length can't hold them.
} where start <= end

// A task that has started. `as_of` was the status date when its days left were last entered. It
// moves nothing, and only helps a tick to offer a likely last day.
pub data UnderWay { start: Day, days_left: DaysLeft, as_of: Day }

pub data Task {
  name: Text,
  length: Length,
  hold: Day? = none,  // Where its bar was dragged to. Its days to do start no sooner.
  fixed: FixedDate? = none,
  finished: Worked? = none,
  under_way: UnderWay? = none,
}

pub Task is Json

pub fn Task.is_finished(self) -> Bool { @finished is not none }

pub fn Task.is_under_way(self) -> Bool { @under_way is not none }

pub fn Task.has_started(self) -> Bool { @is_finished() or @is_under_way() }

// The working days that are still to be scheduled, for an unfinished task.
pub fn Task.days_to_do(self) -> Length {
  if @under_way is some(begun) { begun.days_left } else { @length }
}

// Whether its fixed date is about a day that has been recorded, and so holds up nothing.
pub fn Task.is_date_settled(self) -> Bool {
  @is_finished() or (@is_under_way() and @fixed?.promise == :starts_on)
}

pub fn Task.is_milestone(self) -> Bool { @length == 0 }

// The same task, with what was planned for another in place of its own. A hold on days left isn't
// one on a whole task, so neither stands in for the other.
pub fn Task.planned_as(self, other: Task) -> Task {
  hold = if @is_under_way() == other.is_under_way() { other.hold } else { none }
  Task { ..self, length: other.length, hold, fixed: other.fixed }
}

// A task starts in the morning of its first day, but a milestone falls in the evening.
pub fn Task.start_offset(self) -> Int {
  if @is_milestone() { 1 } else { 0 }
}

pub fn Task.node(self, calendar: Calendar, project_start: Day, status_date: Day?) -> Node {
  // Links aside, nothing but one of these four dates keeps an unfinished task from starting.
  spec soonest = result.floor - if @length == 0 { 1 } else { 0 }
  claim @finished is not none
    or soonest == number_of(calendar, project_start)
    or (status_date is some(day) and soonest == number_of(calendar, day + 1))
    or (@hold is some(day) and soonest == number_of(calendar, day))
    or (@under_way is none
      and @fixed is some(FixedDate { promise: :starts_on, day })
      and soonest == number_of(calendar, day))

  if @finished is some(worked) {
    start = calendar.workday(worked.start)
    return Node { floor: start, length: calendar.workday(worked.end) - start, is_finished: true }
  }

  var first = calendar.workday(project_start)
  if status_date is some(day) { first = max(first, calendar.workday(day + 1)) }
  if @hold is some(day) { first = max(first, calendar.workday(day)) }
  if @fixed is some(fixed) and fixed.promise == :starts_on and not @is_under_way() {
    first = max(first, calendar.workday(fixed.day))
  }

  Node {
    floor: first + @start_offset(),
    length: @days_to_do(),
    limit: @limit(calendar),
    started: @under_way.map(begun => calendar.workday(begun.start)),
  }
}

// The latest start that keeps the task's fixed date.
fn Task.limit(self, calendar: Calendar) -> Int? {
  fixed = try @fixed
  if @is_date_settled() { return none }
  day_after = calendar.workday(fixed.day + 1)
  match fixed.promise {
    :starts_on => day_after - 1 + @start_offset()
    :due_by => day_after - @days_to_do()
  }
}

// The working days by which a bar on these dates misses the task's fixed date, or 0 if it doesn't.
pub fn Task.overrun(self, span: Span, calendar: Calendar) -> Int {
  fixed = @fixed else return 0
  day = if fixed.promise == :starts_on { span.first_day() } else { span.last_day() }
  if day <= fixed.day { return 0 }

  // A recorded day was still late, even if all those days have since become days off.
  max(calendar.workday(day + 1) - calendar.workday(fixed.day + 1), 1)
}
