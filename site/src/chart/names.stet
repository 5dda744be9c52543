// The column of task names down the left of the chart, where tasks are added, ticked and reordered.
import icons { Icon }
import extra/sortable { Move, Sortable }
import ../editor
import ../rules/links { TaskId }
import ../rules/progress { progress_of }
import ../rules/schedule { Row }
import ../rules/tasks { Length }
import ../selection
import ../shown
import ../ticking
import ../wording

pub view Names() {
  <div class="names">
    <Sortable
      items={shown.schedule.rows.values()}
      id={row => row.id}
      name={row => row.task.name}
      label="Tasks"
      by_handle_only={true}
      on.move={reorder(value)}
    >
      view row(row) { <Name row={row}/> }
    </Sortable>
    <NewTask/>
  </div>
}

fn reorder(move: Move<TaskId>) {
  var order = editor.project.plan.tasks.keys()
  move.apply(edit order, id => id)
  editor.change(plan => plan.reorder(order))
}

view Name(row: Row) {
  live progress = progress_of(shown.schedule, row)

  <div class="entry">
    <input
      type="checkbox"
      aria-label="{row.task.name} is finished"
      data-tip="Finished"
      checked={row.task.is_finished()}
      on.change={ticking.set_finished(row.id, checked)}
    />
    <div class="title">
      <button
        class="plain name"
        class.muted={row.task.is_finished()}
        aria-current={selection.row?.id == row.id}
        on.click={selection.pick(row.id)}
      >
        {row.task.name}
      </button>
      if @progress is some(mark) and mark is :days_left(_) | :should_have_started {
        <span class="mark" class.late={mark == :should_have_started}>{wording.progress(mark)}</span>
      }
    </div>
    if shown.comparison?.slip(row.id) is some(slip) and slip != 0 {
      <span class="slip" class.late={slip > 0} data-tip={wording.slip(slip)}>
        {wording.signed(slip)}
      </span>
    }
  </div>
}

view NewTask() {
  var name = ""
  var length: Length? = 3

  fn add_task() {
    days = @length else return
    title = copy @name.trim()
    if editor.change(plan => _ = plan.add(title, days)) { @name = "" }
    Window.focus("new-task")
    Window.scroll_into_view("new-task")
  }

  <form on.submit={add_task()}>
    <input
      id="new-task"
      aria-label="New task"
      placeholder="New task"
      maxlength="80"
      autocomplete="off"
      value={edit @name}
    />
    <input
      aria-label="Its length in working days"
      data-tip="Working days, or 0 for a milestone"
      inputmode="numeric"
      required
      value={edit @length}
    />
    <button class="icon small" aria-label="Add task" disabled={@name.is_blank()}>
      <Icon name={icons.plus}/>
    </button>
  </form>
}
