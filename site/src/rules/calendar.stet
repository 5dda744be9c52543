// Which days are worked. The working days are numbered in order, so that the rest of the rules can
// add and subtract them without thinking of weekends or holidays.
import json { Json }
import ./days { Day, weekday_of }

// Whether each day of the week is worked, from Monday.
pub type Week = [Bool; 7] where it.has(true), "must have a working day"

pub data Calendar {
  week: Week = [true, true, true, true, true, false, false],
  holidays: Map<Day, Text> = Map(),
}

pub Calendar is Json

pub fn Calendar.with_holiday(take self, day: Day, name: Str) -> Calendar {
  @holidays[day] = name
  self
}

pub fn Calendar.without_holiday(take self, day: Day) -> Calendar {
  @holidays.swap_remove(day)
  self
}

// Returns none if that would leave no working day.
pub fn Calendar.with_weekday_toggled(self, weekday: Int) -> Calendar? {
  var week: [Bool; 7] = @week
  week[weekday] = not week[weekday]
  Calendar { ..self, week: try Week.of(week) }
}

// These two are for proofs, whose numbers can't overflow.
pub spec fn is_worked(calendar: Calendar, day: Int) -> Bool {
  calendar.week[(day + 3).floor_mod(7)] and not calendar.holidays.keys().any(it => it == day)
}

pub spec fn number_of(calendar: Calendar, day: Int) -> Int {
  opaque

  week = calendar.week
  (day + 3).floor_div(7) * week.count(it => it)
    + week[..(day + 3).floor_mod(7)].count(it => it)
    - calendar.holidays.keys().count(holiday => holiday < day and week[weekday_of(holiday)])
}

pub fn Calendar.is_working(self, day: Int) -> Bool {
  claim result == is_worked(self, day)

  @week[weekday_of(day)] and not @holidays.keys().any(holiday => holiday == day)
}

// The number of this working day. A day off has the number of the next working day.
pub fn Calendar.workday(self, day: Int) -> Int {
  claim result == number_of(self, day)

  lost = @holidays.keys().count(holiday => holiday < day and @week[weekday_of(holiday)])
  weekdays_before(@week, day) - lost
}

fn weekdays_before(week: Week, day: Int) -> Int {
  whole_weeks = (day + 3).floor_div(7)
  whole_weeks * week.count(it => it) + week[..weekday_of(day)].count(it => it)
}

// The numbers go up by one after each working day, and never after a day off.
pub proof fn counts_working_days(calendar: Calendar, day: Int, next: Int) {
  require next == day + 1
  claim number_of(calendar, next)
    == number_of(calendar, day) + if is_worked(calendar, day) { 1 } else { 0 }
}

// A later date never has a lower number.
pub proof fn keeps_order(calendar: Calendar, day: Int, later: Int) {
  about number_of(calendar, day), number_of(calendar, later)
  claim if day <= later { number_of(calendar, day) <= number_of(calendar, later) }

  decreases max(later - day, 0)

  if day < later {
    keeps_order(calendar, day, later - 1)
    counts_working_days(calendar, later - 1, later)
  }
}

// There are no more working days between two dates than there are days.
pub proof fn skips_no_number(calendar: Calendar, day: Int, later: Int) {
  require day <= later
  claim number_of(calendar, later) - number_of(calendar, day) <= later - day

  decreases later - day

  if day < later {
    skips_no_number(calendar, day, later - 1)
    counts_working_days(calendar, later - 1, later)
  }
}

// This date is the working day that has this number.
pub spec fn is_day_of(calendar: Calendar, day: Int, number: Int) -> Bool {
  number_of(calendar, day) == number and number_of(calendar, day + 1) == number + 1
}

// The date of the working day that has this number.
pub fn Calendar.day_of(self, workday: Int) -> Int {
  claim @is_working(result) and @workday(result) == workday
  claim is_day_of(self, result, workday)

  // This guess ignores holidays, so widen it until it has the day, and then halve it.
  var low = workday * 7 / @week.count(it => it) - 7, high = low + 14
  while not (@workday(low) <= workday < @workday(high)) {
    invariant low < high

    (low, high) = (low - (high - low), high + (high - low))
  }

  while high - low > 1 {
    invariant low < high and @workday(low) <= workday < @workday(high)

    middle = low + (high - low) / 2
    if @workday(middle) <= workday { low = middle } else { high = middle }
  }

  proof counts_working_days(self, low, high)
  low
}
