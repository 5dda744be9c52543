// When the project starts, which days are worked, and the date that progress is as of.
import icons { Icon }
import locale
import time { Date }
import ../clock
import ../editor
import ../rules/days { Day }
import ../rules/plan { checked_day }
import ../wording { full_date }
import ./date_field { DateField }

live calendar = editor.project.plan.calendar

pub view CalendarPanel() {
  <StatusDate/>
  <label>
    "Project start"
    <DateField
      day={editor.project.plan.start}
      on.pick={editor.change(plan => plan.set_start(value))}
    />
  </label>
  <WorkingWeek/>
  <section class="stack">
    <h2>"Holidays"</h2>
    <NewHoliday/>
    if @calendar.holidays.is_empty() {
      <p class="muted">"There are none yet. Work skips any that you add."</p>
    }
    <ul class="list" tabindex="-1">
      for day in @calendar.holidays.keys().sorted() {
        <Holiday day={day} name={@calendar.holidays[day]}/>
      }
    </ul>
  </section>
}

view StatusDate() {
  live day = editor.project.plan.status_date

  fn set_date(chosen: Day?) { editor.change(plan => plan.set_status_date(chosen)) }

  <section class="stack">
    <div class="status-date">
      <label>"Status date" <DateField day={@day} on.pick={set_date(value)}/></label>
      <button aria-label="Today, as the status date" on.click={set_date(clock.today)}>
        "Today"
      </button>
      <button aria-label="Clear the status date" disabled={@day is none} on.click={set_date(none)}>
        "Clear"
      </button>
    </div>
    <p class="muted">
      "Progress is as of that day's end, and all work that's still to do comes after it."
    </p>
  </section>
}

view WorkingWeek() {
  <section class="stack">
    <h2>"Working week"</h2>
    <div class="week">
      for weekday in 0..7 {
        toggled = @calendar.with_weekday_toggled(weekday)
        <label>
          <input
            type="checkbox"
            checked={@calendar.week[weekday]}
            disabled={toggled is none}
            on.change={
              if toggled is some(changed) { editor.change(plan => plan.set_calendar(changed)) }
            }
          />
          {locale.weekday_name(weekday + 1, short: true)}
        </label>
      }
    </div>
  </section>
}

view Holiday(day: Day, name: Str) {
  <li>
    <div><span>{name}</span><small>{full_date(day)}</small></div>
    <button
      class="ghost icon small"
      aria-label="Remove {name}, {full_date(day)}"
      on.click={editor.change(plan => plan.set_calendar(plan.calendar.without_holiday(day)))}
    >
      <Icon name={icons.x}/>
    </button>
  </li>
}

view NewHoliday() {
  var date: Date? = none
  var name = ""

  fn add_holiday() {
    day = @date?.day_number() else return
    title: Text = if @name.is_blank() { "Holiday" } else { @name.trim() }
    if editor.change(
      plan => plan.set_calendar(plan.calendar.with_holiday(checked_day(day), title))
    ) {
      (@date, @name) = (none, "")
    }
  }

  <form on.submit={add_holiday()}>
    <input type="date" aria-label="Holiday date" required value={edit @date}/>
    <input aria-label="Holiday name" placeholder="Name" maxlength="40" value={edit @name}/>
    <button class="icon" aria-label="Add holiday"><Icon name={icons.plus}/></button>
  </form>
}
