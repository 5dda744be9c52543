// The schedule as a table, on the page or in a spreadsheet.
import csv
import fields
import time { Date }
import extra/data_table { column }
import ./editor
import ./files
import ./rules/days { date_of }
import ./rules/links { TaskId }
import ./rules/progress { progress_of }
import ./rules/schedule { Row }
import ./selection
import ./shown
import ./wording { Standing, full_date, signed }

data Line {
  id: TaskId,
  task: Text,
  start: Date,
  finish: Date,
  days: Int,
  slack: Int?,
  slip: Int?,
  status: Text,
  standing: Standing,
  progress: Text?,
}

pub Line is fields.Fields

live lines = shown.schedule.rows.map((_, row) => line_of(row))

fn line_of(row: Row) -> Line {
  Line {
    id: row.id,
    task: row.task.name,
    start: date_of(row.span.first_day()),
    finish: date_of(row.span.last_day()),
    days: row.length,
    slack: row.slack,
    slip: shown.comparison?.slip(row.id),
    status: wording.status(row),
    standing: wording.standing(row),
    progress: progress_of(shown.schedule, row).map(it => wording.progress(it)),
  }
}

live has_progress = editor.project.plan.status_date is not none

live columns = {
  // The others make room for Progress, so that a laptop shows it without scrolling.
  (date, number, status) = if @has_progress { (138, 72, 168) } else { (150, 90, 200) }
  var shown: List<data_table.Column> = [
    column("task", "Task"),
    column("start", "Start", width: date),
    column("finish", "Finish", width: date),
    column("days", "Days", width: number, numeric: true),
    column("slack", "Slack", width: number, numeric: true),
    column("slip", "Slip", width: number, numeric: true),
    column("status", "Status", width: status, cell_class: "wrap"),
  ]

  if @has_progress {
    shown.push(column("progress", "Progress", width: 102, cell_class: "wrap"))
  }

  shown
}

pub view Report() {
  live table = data_table.table(@lines, line => "{line.id}", @columns, is_paged: false)

  <div class="report" class.crowded={@has_progress}>
    <data_table.Search table={@table} label="Search the tasks"/>
    <data_table.Table table={@table} label="Schedule" class="in-pane">
      view cell(line, field) {
        match field {
          "task" => <button class="link" on.click={selection.pick(line.id)}>{line.task}</button>
          "start" => "{full_date(line.start.day_number())}"
          "finish" => "{full_date(line.finish.day_number())}"
          "slip" => if line.slip is some(slip) { {signed(slip)} }
          "status" => <span class="standing tone-{line.standing.name}">{line.status}</span>
          else => "{@table.cell_text(line, field)}"
        }
      }
    </data_table.Table>
  </div>
}

pub fn download_csv() {
  var sheet = csv.Writer.for_people(',', [:words])
  sheet.write_row(@columns.map(it => it.label))
  for line in @lines {
    var cells: List<Text> = [
      line.task,
      "{line.start}",
      "{line.finish}",
      "{line.days}",
      cell(line.slack),
      cell(line.slip),
      line.status,
    ]

    if line.progress is some(progress) { cells.push(progress) }
    sheet.write_row(cells)
  }

  // Without the mark at the front, Excel doesn't read the file as UTF-8.
  files.download("\u{feff}{sheet.take_text()}", "csv")
}

fn cell(number: Int?) -> Text { number.map(it => "{it}") else "" }
