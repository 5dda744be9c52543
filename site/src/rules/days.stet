// Dates, as counts of days from 1 January 1970.
import time { Date }

// A date that a plan stores. The range rules out a year that's mistyped or only half typed.
pub type Day = Int where 10_957 <= it <= 47_481, "must be a date from 2000 to 2099"

// A date that a bar can reach, since a project may run for ten years from the last `Day`.
pub type ScheduledDay = Int where 10_957 <= it <= 51_141

// 31 December 2099. Claims use this, so that narrowing `Day` would break them.
pub const latest_day = 47_481

// The days from `start` up to, but not including, `end`. A milestone's span is empty, and sits at
// the end of its day.
pub data Span { start: Int, end: Int }

pub fn Span.first_day(self) -> Int { min(@start, @last_day()) }

pub fn Span.last_day(self) -> Int { @end - 1 }

// The shortest span that has the days of both.
pub fn Span.joined(self, other: Span) -> Span {
  Span { start: min(@first_day(), other.first_day()), end: max(@end, other.end) }
}

// Returns 0 for a Monday, up to 6 for a Sunday.
pub fn weekday_of(day: Int) -> Int { (day + 3).floor_mod(7) }

pub fn monday_of(day: Int) -> Int { day - weekday_of(day) }

pub fn date_of(day: Int) -> Date {
  Date.from_day_number(time.DayNumber.of(day) else panic("a plan has run past the year 9999"))
}
