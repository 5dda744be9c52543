// Where days and rows are on the chart, in pixels.
import ../rules/calendar { Calendar }
import ../rules/days { Span, date_of }

pub const row_height = 38
pub const widest_day = 60

const days_before = 2   // These leave room for an arrow to turn in, before the first bar.
const note_width = 136  // A note follows the last bar.

pub type DayWidth = Int where 1 <= it <= widest_day

pub data Scale { first_day: Int, day_width: DayWidth }

pub fn Scale.showing(extent: Span, day_width: DayWidth) -> Scale {
  Scale { first_day: extent.start - max(days_before, 20 / day_width), day_width }
}

// The left edge of a day.
pub fn Scale.x(self, day: Int) -> Int { (day - @first_day) * @day_width }

pub fn Scale.width(self, span: Span) -> Int { (span.end - span.start) * @day_width }

// The nearest whole number of days to a distance, which may be to the left.
pub fn Scale.days_across(self, distance: Int) -> Int {
  (distance + @day_width / 2).floor_div(@day_width)
}

// How wide the chart has to be, to show everything up to this day.
pub fn Scale.width_until(self, day: Int) -> Int { @x(day) + note_width }

// The days that fill this many pixels.
pub fn Scale.days_in(self, width: Int) -> Span {
  Span { start: @first_day, end: @first_day + width.ceil_div(@day_width) }
}

// The middle of the bar in this row. It's a little high, to leave room for the original under it.
pub fn bar_y(index: Int) -> Int { index * row_height + 17 }

pub fn fitting_width(extent: Span, room: Int) -> DayWidth {
  ((room - note_width) / (extent.end - extent.start + days_before)).clamp(1, 28)
}

// The parts of a span that are in each month.
pub fn months_in(span: Span) -> List<Span> {
  var months = List<Span>()
  for day in span.start..span.end {
    if day > span.start and date_of(day).day > 1 {
      months[months.size - 1].end += 1
    } else {
      months.push(Span { start: day, end: day + 1 })
    }
  }

  months
}

// Each run of days that aren't worked.
pub fn breaks_in(span: Span, calendar: Calendar) -> List<Span> {
  var breaks = List<Span>()
  for day in span.start..span.end {
    if calendar.is_working(day) { continue }
    if breaks.last()?.end == day {
      breaks[breaks.size - 1].end += 1
    } else {
      breaks.push(Span { start: day, end: day + 1 })
    }
  }

  breaks
}
