// The column of task names, down the left of the chart.
import ../editor

pub view Names() {
  <div class="names">
    for _, row in editor.schedule.rows { <div class="name">{row.task.name}</div> }
  </div>
}
