import ./days { date_of }
import ./helpers { march }

test "the working day after a Friday is the Monday" {
  calendar = Calendar {}
  expect calendar.day_of(calendar.workday(march(5)) + 1) == march(8)
  expect calendar.day_of(calendar.workday(march(6))) == march(8)
}

test "a holiday is skipped, and one on a weekend costs nothing" {
  var calendar = Calendar {}
  calendar.holidays[march(6)] = "A Saturday"
  calendar.holidays[march(8)] = "A Monday"
  expect calendar.day_of(calendar.workday(march(5)) + 1) == march(9)
}

test "a shutdown of months is skipped" {
  var calendar = Calendar {}
  for day in 2..=200 { calendar.holidays[march(day)] = "Shutdown" }
  expect calendar.day_of(calendar.workday(march(1)) + 1) == march(201)
}

test "weekdays agree with the standard library" (day: Day) {
  expect weekday_of(day) + 1 == date_of(day).weekday()
}

test "numbering agrees with walking a day at a time" (week: Week, holidays: List<u8>) {
  calendar = Calendar { week, holidays: Map.of(holidays, day => (march(day % 60), "")) }
  var workday = calendar.workday(march(0))
  for day in 0..70 {
    if week[(day + 6) % 7] and not holidays.any(holiday => holiday % 60 == day) {
      expect calendar.day_of(workday) == march(day)
      workday += 1
    }
  }
}
