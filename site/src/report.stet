// The schedule as a table, on the page or in a spreadsheet.
import csv
import fields
import time { Date }
import extra/data_table { column }
import ./editor
import ./files
import ./rules/days { date_of }
import ./rules/links { TaskId }
import ./rules/schedule { Row }
import ./wording { Standing, full_date, signed }

data Line {
  id: TaskId,
  task: Text,
  start: Date,
  finish: Date,
  days: Int,
  slack: Int?,
  slip: Int?,
  status: Text,
  standing: Standing,
}

pub Line is fields.Fields

live lines = editor.schedule.rows.map((_, row) => line_of(row))

fn line_of(row: Row) -> Line {
  Line {
    id: row.id,
    task: row.task.name,
    start: date_of(row.span.first_day()),
    finish: date_of(row.span.last_day()),
    days: row.length,
    slack: row.slack,
    slip: editor.comparison?.slip(row.id),
    status: wording.status(row),
    standing: wording.standing(row),
  }
}

live columns = [
  column("task", "Task"),
  column("start", "Start", width: 150),
  column("finish", "Finish", width: 150),
  column("days", "Days", width: 90, numeric: true),
  column("slack", "Slack", width: 90, numeric: true),
  column("slip", "Slip", width: 90, numeric: true),
  column("status", "Status", width: 200, cell_class: "wrap"),
]

pub view Report() {
  live table = data_table.table(@lines, line => "{line.id}", @columns, is_paged: false)

  <div class="report">
    <data_table.Search table={@table} label="Search the tasks"/>
    <data_table.Table table={@table} label="Schedule" class="in-pane">
      view cell(line, field) {
        match field {
          "task" => <button class="link" on.click={editor.select(line.id)}>{line.task}</button>
          "start" => "{full_date(line.start.day_number())}"
          "finish" => "{full_date(line.finish.day_number())}"
          "slip" => if line.slip is some(slip) { {signed(slip)} }
          "status" => <span class="standing tone-{line.standing.name}">{line.status}</span>
          else => "{@table.cell_text(line, field)}"
        }
      }
    </data_table.Table>
  </div>
}

pub fn download_csv() {
  var sheet = csv.Writer.for_people(',', [:words])
  sheet.write_row(@columns.map(it => it.label))
  for line in @lines {
    sheet.write_row([
      line.task,
      "{line.start}",
      "{line.finish}",
      "{line.days}",
      cell(line.slack),
      cell(line.slip),
      line.status,
    ])
  }

  // Without the mark at the front, Excel doesn't read the file as UTF-8.
  files.download("\u{feff}{sheet.take_text()}", "csv")
}

fn cell(number: Int?) -> Text { number.map(it => "{it}") else "" }
