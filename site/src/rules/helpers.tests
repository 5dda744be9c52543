import time { Date }
import ./days { Day }

// A day in March 2027, which begins on a Monday. Larger numbers run on into April.
pub fn march(day: Int) -> Day { Date { year: 2027, month: 3, day: 1 }.day_number() + day - 1 }
