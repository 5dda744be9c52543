// The months and days along the top of the chart.
import locale
import ../editor
import ../rules/days { Span, date_of, weekday_of }
import ./frame
import ./scale { months_in }

pub view Ruler() {
  live shows_every_day = frame.scale.day_width >= 15
  live shows_mondays = frame.scale.day_width >= 3

  <div class="ruler" aria-hidden="true">
    for month in months_in(frame.days) key month.start {
      width = frame.scale.width(month)
      <div class="month" style.left="{frame.scale.x(month.start)}px" style.width="{width}px">
        <span>{month_label(month, width)}</span>
      </div>
    }
    for day in frame.days.start..frame.days.end {
      if @shows_every_day or (@shows_mondays and weekday_of(day) == 0) {
        <span
          class="day"
          class.week={not @shows_every_day}
          class.off={not editor.project.plan.calendar.is_working(day)}
          style.left="{frame.scale.x(day)}px"
          style.width="{frame.scale.day_width}px"
        >
          "{date_of(day).day}"
        </span>
      }
    }
  </div>
}

fn month_label(month: Span, width: Int) -> Text {
  date = date_of(month.start)
  if width >= 125 { return locale.date(date, :month_and_year) }
  if width < 28 {
    ""
  } else if date.month == 1 {
    "{date.year}"
  } else {
    locale.date(date, :short_month)
  }
}
