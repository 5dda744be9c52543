// The form for the task that's picked. Each field is saved as soon as it's changed.
import icons { Icon }
import ../editor
import ../rules/nudges { Nudge }
import ../rules/schedule { Row }
import ../rules/tasks { FixedDate, Promise }
import ../selection
import ../shown
import ../wording { date_range, short_date, standing, status, working_days }
import ./causes { Causes }
import ./date_field { DateField }
import ./progress_fields { ProgressFields }
import ./task_links { Followers, Leaders }

pub view TaskPanel() {
  if selection.row is some(row) {
    <TaskForm key={row.id} row={row}/>
  } else {
    <p class="empty">"Pick a bar or a name, to see and change that task."</p>
  }
}

view TaskForm(row: Row) {
  <section class="stack">
    <div class="title">
      <input
        aria-label="Task name"
        maxlength="80"
        value={row.task.name}
        on.change={
          if not value.is_blank() { editor.change(plan => plan.rename(row.id, value.trim())) }
        }
      />
      <button
        class="ghost icon"
        aria-label="Delete task"
        data-tip="Delete task"
        on.click={editor.delete(row.id)}
      >
        <Icon name={icons.trash_2}/>
      </button>
    </div>
    <p class="verdict tone-{standing(row).name}" class.broken={row.overrun > 0}>
      <strong>"{date_range(row.span)} · {status(row)}"</strong>
      <span>{advice(row)}</span>
    </p>
    <Dates row={row}/>
    <FixedDateFields row={row}/>
  </section>
  <ProgressFields row={row}/>
  <Leaders id={row.id}/>

  // This comes and goes as the fields are changed, so it's below them, where it moves none.
  if editor.can_put_back(row.id) {
    <button on.click={editor.put_back(row.id)}>"Put back as in the original"</button>
  }
  <Followers id={row.id}/>
  if shown.comparison is some(comparison) and comparison.delay(row.id) is some(delay) {
    <section class="stack">
      <h2>"Why it's late"</h2>
      <Causes delay={delay} comparison={comparison}/>
    </section>
  }
}

fn advice(row: Row) -> Text {
  slack = row.slack else return "It never moves. Untick it in the list to change its dates."
  if row.overrun > 0 and not row.task.is_date_settled() { return advice_when_broken(row) }
  if row.is_critical { return "Each day that it slips moves the finish by a day." }
  if slack == 0 {
    return "Any slip would break a fixed date, or miss one by more."
  }

  last_day = short_date(shown.schedule.slack_span(row).last_day())
  "It can slip {working_days(slack)} harmlessly, and end as late as {last_day}."
}

fn advice_when_broken(row: Row) -> Text {
  if row.task.fixed is some(FixedDate { promise: :starts_on, day }) {
    if not editor.project.plan.calendar.is_working(day) {
      return "{short_date(day)} isn't a working day."
    }
  }

  "Its fixed date is broken. Bring the work forward, or change the date."
}

view Dates(row: Row) {
  <div class="pair">
    <label>
      if row.task.is_milestone() {
        "Date"
      } else if row.task.is_under_way() {
        "Resumes"
      } else {
        "Start"
      }
      <DateField
        day={row.to_do.first_day()}
        disabled={row.task.is_finished()}
        on.pick={editor.nudge(Nudge.to_day(shown.schedule, row, value))}
      />
    </label>
    <label>
      "Working days"
      if row.task.has_started() {
        <input disabled value={row.length}/>
      } else {
        <input
          inputmode="numeric"
          value={row.task.length}
          on.change={editor.change(plan => plan.set_days_to_do(row.id, value))}
        />
      }
    </label>
  </div>
  if row.task.hold is some(day) and not row.task.is_finished() {
    <p class="held">
      "It's held, and {if row.task.is_under_way() { "resumes" } else { "starts" }} no sooner than {short_date(day)}. "
      <button class="link" on.click={editor.change(plan => plan.release(row.id))}>
        "Release it"
      </button>
    </p>
  }
}

view FixedDateFields(row: Row) {
  fn fix(date: FixedDate) {
    editor.change(plan => plan.fix_overriding_hold(row.id, date))
  }

  <div class="pair">
    <select
      aria-label="Kind of fixed date"
      disabled={row.task.is_finished()}
      value={row.task.fixed?.promise}
      on.change={editor.choose_fixed_kind(value)}
    >
      <option value="">"No fixed date"</option>
      for promise in Promise.all { <option value={promise.name}>{promise.label}</option> }
    </select>
    if row.task.fixed is some(fixed) {
      <DateField
        aria-label="Fixed date"
        day={fixed.day}
        disabled={row.task.is_finished()}
        on.pick={fix(FixedDate { ..fixed, day: value })}
      />
    }
  </div>
}
