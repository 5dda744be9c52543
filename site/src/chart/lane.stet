// One task's row of the chart: its bar, its slack, its original place and its fixed date.
import ../rules/schedule { Row }
import ../rules/tasks { FixedDate }
import ../selection
import ../shown
import ../wording { short_date, standing, status }
import ./bar { Bar }
import ./day_box { DayBox }
import ./frame

pub view Lane(row: Row) {
  live slack = shown.schedule.slack_span(row)

  <div
    class="lane tone-{standing(row).name}"
    class.chosen={selection.row?.id == row.id}
    class.lifted={shown.previewed?.id == row.id}
    data-task="{row.id}"
  >
    if shown.original?.rows.get(row.id) is some(original) {
      <DayBox class="original" class.milestone={original.task.is_milestone()} days={original.span}/>
    }
    if @slack.end > @slack.start { <DayBox class="slack" days={@slack}/> }
    <Bar row={row}/>
    if row.task.fixed is some(fixed) {
      <Flag fixed={fixed} row={row}/>
    }
    if standing(row) == :flexible or row.overrun > 0 {
      <span
        class="note"
        class.broken={row.overrun > 0}
        class.settled={row.task.is_date_settled()}
        style.left="{frame.scale.x(@slack.end)}px"
      >
        {status(row)}
      </span>
    }
  </div>
}

view Flag(fixed: FixedDate, row: Row) {
  live is_in_evening = fixed.promise == :due_by or row.task.is_milestone()
  live words = "{fixed.promise.label} {short_date(fixed.day)}"

  <span
    class="flag"
    class.broken={row.overrun > 0}
    role="img"
    aria-label={@words}
    data-tip={@words}
    style.left="{frame.scale.x(fixed.day + if @is_in_evening { 1 } else { 0 })}px"
  ></span>
}
