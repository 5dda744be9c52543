// What's behind the bars: the days off, and the lines for today, the status date and the finish.
import ../clock
import ../editor
import ../shown
import ./frame
import ./scale { breaks_in }

const label_room = 56  // In pixels, for the label of today or the finish.

pub view Backdrop() {
  live calendar = editor.project.plan.calendar
  live today_x = frame.scale.x(clock.today) + frame.scale.day_width / 2
  live is_today_near_finish = shown.schedule.finish_day() is some(day)
    and (frame.scale.x(day + 1) - @today_x).abs() < label_room

  <div aria-hidden="true">
    for days in breaks_in(frame.days, @calendar) key days.start {
      <div
        class="days-off"
        style.left="{frame.scale.x(days.start)}px"
        style.width="{frame.scale.width(days)}px"
      ></div>
    }
    for day, name in @calendar.holidays {
      if frame.days.start <= day < frame.days.end {
        <div
          class="holiday"
          style.left="{frame.scale.x(day)}px"
          style.width="{frame.scale.day_width}px"
        >
          if frame.scale.day_width >= 10 { {name} }
        </div>
      }
    }
    if shown.schedule.finish_day() is some(day) {
      if shown.original?.finish_day() is some(planned) and planned < day {
        <div
          class="slipped"
          style.left="{frame.scale.x(planned + 1)}px"
          style.width="{(day - planned) * frame.scale.day_width}px"
        ></div>
      }
      <div class="line finish" style.left="{frame.scale.x(day + 1)}px"><span>"Finish"</span></div>
    }
    if frame.days.start <= clock.today < frame.days.end {
      <div class="line today" class.raised={@is_today_near_finish} style.left="{@today_x}px">
        <span>"Today"</span>
      </div>
    }
    if editor.project.plan.status_date is some(day) and frame.days.start <= day < frame.days.end {
      <div class="line status-date" style.left="{frame.scale.x(day + 1)}px">
        <span>"Status date"</span>
      </div>
    }
  </div>
}
