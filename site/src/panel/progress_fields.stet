// The actual start and the days left of the task that's picked.
import time { Date }
import ../editor
import ../rules/links { TaskId }
import ../rules/plan { checked_day }
import ../rules/schedule { Row }
import ../rules/tasks { UnderWay }
import ./date_field { DateField }

pub view ProgressFields(row: Row) {
  if editor.project.plan.status_date is none { return }
  if row.task.is_finished() or row.task.is_milestone() { return }
  <section class="stack">
    <h2>"Progress"</h2>
    if row.task.under_way is some(begun) {
      <Corrections key={row.id} id={row.id} begun={begun}/>
    } else {
      <FirstReport key={row.id} id={row.id}/>
    }
  </section>
}

view FirstReport(id: TaskId) {
  var start: Date? = none
  var days_left: Int? = none

  fn report() {
    day = @start?.day_number() else return
    days = @days_left else return
    if editor.change(plan => plan.set_progress(id, checked_day(day), days)) {
      Window.focus("days-left")
    }
  }

  <form class="pair" on.submit={report()}>
    <label>
      "Actual start" <input id="actual-start" type="date" required value={edit @start}/>
    </label>
    <label>"Days left" <input inputmode="numeric" required value={edit @days_left}/></label>
    <button>"Mark as under way"</button>
  </form>
}

view Corrections(id: TaskId, begun: UnderWay) {
  var is_typed = false

  fn enter(days_left: Int) {
    @is_typed = false
    editor.change(plan => plan.set_progress(id, begun.start, days_left))
  }

  // The same number is a new report too, though the browser calls it no change.
  fn confirm(text: Str) {
    if text == "{begun.days_left}" { enter(begun.days_left) }
  }

  fn clear() {
    if editor.change(plan => plan.clear_progress(id)) { Window.focus("actual-start") }
  }

  <div class="pair">
    <label>
      "Actual start"
      <DateField
        day={begun.start}
        on.pick={editor.change(plan => plan.set_actual_start(id, value))}
      />
    </label>

    // The label hears even text that isn't a number, which the field's own handlers don't.
    <label on.input={@is_typed = true} on.change={@is_typed = false}>
      "Days left"
      <input
        id="days-left"
        inputmode="numeric"
        value={Int(begun.days_left)}
        on.change={enter(value)}
        on.keydown.enter={confirm(value)}
        on.blur={if @is_typed { confirm(value) }}
      />
    </label>
    <button on.click={clear()}>"Clear its progress"</button>
  </div>
}
