// Ticking a task. With a status date, that asks for the days on which it was really done.
import time { Date }
import widgets/dialog
import ./editor
import ./rules/days { date_of }
import ./rules/links { TaskId }
import ./rules/plan { checked_day }
import ./rules/progress { likely_days }
import ./rules/schedule { Row }
import ./shown
import ./wording { full_date }

pub var asked_id: TaskId? = none

live asked = if @asked_id is some(id) { shown.schedule.rows.get(id) } else { none }

// Another tab may tick or delete the task, or clear the status date.
task drop_stale_question {
  run while @asked_id is not none
    and (@asked?.task.is_finished() != false or editor.project.plan.status_date is none)

  @asked_id = none
}

pub fn set_finished(id: TaskId, is_finished: Bool) {
  if is_finished and editor.project.plan.status_date is not none {
    @asked_id = id
  } else {
    editor.change(plan => if is_finished { plan.finish_as_scheduled(id) } else { plan.reopen(id) })
  }
}

pub view TickDialog() {
  if @asked is some(row) and editor.project.plan.status_date is some(status_date) {
    <dialog.Dialog aria-label="Finish a task" on.close={@asked_id = none}>
      <ActualDays key={row.id} row={row} status_date={status_date}/>
    </dialog.Dialog>
  }
}

view ActualDays(row: Row, status_date: Int) {
  live likely = likely_days(editor.project.plan, editor.project.original, row.id, status_date)
  var first: Date? = date_of(@likely.0)
  var last: Date? = date_of(@likely.1)

  fn accept() {
    end = @last?.day_number() else return
    start = if row.task.is_milestone() { end } else { @first?.day_number() else return }
    if editor.change(
      plan => plan.finish_as_reported(row.id, checked_day(start), checked_day(end))
    ) {
      @asked_id = none
    }
  }

  <form on.submit={accept()}>
    <h2>
      "When was “{row.task.name}” {if row.task.is_milestone() { "reached" } else { "done" }}?"
    </h2>
    <p class="muted">"The status date is {full_date(status_date)}."</p>
    if row.task.is_milestone() {
      <label>"Actual day" <input type="date" required value={edit @last}/></label>
    } else {
      <label>"Actual first day" <input type="date" required value={edit @first}/></label>
      <label>"Actual last day" <input type="date" required value={edit @last}/></label>
    }
    <footer>
      <button type="button" on.click={@asked_id = none}>"Cancel"</button>
      <button class="primary" autofocus>"Mark as finished"</button>
    </footer>
  </form>
}
