// The actual start and the days left of the task that's picked.
import time { Date }
import ../editor
import ../rules/links { TaskId }
import ../rules/plan { checked_day }
import ../rules/schedule { Row }
import ../rules/tasks { UnderWay }
import ./date_field { DateField }

pub view ProgressFields(row: Row) {
  if editor.project.plan.status_date is none { return }
  if row.task.is_finished() or row.task.is_milestone() { return }
  <section class="stack">
    <h2>"Progress"</h2>
    if row.task.under_way is some(begun) {
      <Corrections key={row.id} id={row.id} begun={begun}/>
    } else {
      <FirstReport key={row.id} id={row.id}/>
    }
  </section>
}

view FirstReport(id: TaskId) {
  var start: Date? = none
  var days_left: Int? = none

  fn report() {
    day = @start?.day_number() else return
    days = @days_left else return
    if editor.change(plan => plan.set_progress(id, checked_day(day), days)) {
      Window.focus("days-left")
    }
  }

  <form class="pair" on.submit={report()}>
    <label>
      "Actual start" <input id="actual-start" type="date" required value={edit @start}/>
    </label>
    <label>"Days left" <input inputmode="numeric" required value={edit @days_left}/></label>
    <button>"Mark as under way"</button>
  </form>
}

view Corrections(id: TaskId, begun: UnderWay) {
  fn clear() {
    if editor.change(plan => plan.clear_progress(id)) { Window.focus("actual-start") }
  }

  <div class="pair">
    <label>
      "Actual start"
      <DateField
        day={begun.start}
        on.pick={editor.change(plan => plan.set_progress(id, value, begun.days_left))}
      />
    </label>
    <label>
      "Days left"
      <input
        id="days-left"
        inputmode="numeric"
        value={Int(begun.days_left)}
        on.change={editor.change(plan => plan.set_progress(id, begun.start, value))}
      />
    </label>
    <button on.click={clear()}>"Clear its progress"</button>
  </div>
}
