// The four things that a project lead wants to know first. They follow a bar as it's dragged.
import ./editor
import ./selection
import ./shown
import ./wording { full_date, working_days }

pub view Summary() {
  <dl class="summary" aria-live="polite">
    <Finish/>
    <Slip/>
    <Chain/>
    <FixedDates/>
    if editor.project.plan.status_date is some(day) { <StatusDate day={day}/> }
  </dl>
}

view Figure(label: Str, figure: Str, children: view(), ...div) {
  <div ...>
    <dt>{label}</dt>
    <dd class="figure">{figure}</dd>
    <dd class="detail">children()</dd>
  </div>
}

view StatusDate(day: Int) {
  <div id="status-date">
    <dt>"Status date"</dt>
    <dd>
      <button class="link" on.click={selection.show_topic(:calendar)}>{full_date(day)}</button>
    </dd>
  </div>
}

view Finish() {
  if shown.schedule.finish_day() is some(day) {
    <Figure id="finish" label="Finish" figure={full_date(day)}>
      "{working_days(shown.schedule.length())} in all"
    </Figure>
  } else {
    <Figure id="finish" label="Finish" figure="No date yet">"Add a task to get one"</Figure>
  }
}

view Slip() {
  if shown.comparison?.finish_slip() is some(slip) and shown.original?.finish_day() is some(day) {
    <Figure
      id="slip"
      class.late={slip > 0}
      label="Against the original"
      figure={wording.slip(slip)}
    >
      "It was {full_date(day)}"
    </Figure>
  } else {
    <Figure id="slip" label="Against the original" figure="Nothing to compare">
      "Save one under Delays"
    </Figure>
  }
}

view Chain() {
  live critical = shown.schedule.critical_rows()
  live unfinished = shown.schedule.rows.count((_, row) => not row.task.is_finished())

  <Figure
    id="chain"
    label="Controlling the finish"
    figure="{@critical.size} of {@unfinished.with_noun("open task", "open tasks")}"
  >
    if @critical.first() is some(row) {
      "First: " <button class="link" on.click={selection.pick(row.id)}>"“{row.task.name}”"</button>
    } else {
      "No open task ends last"
    }
  </Figure>
}

view FixedDates() {
  live broken = shown.schedule.broken_rows()
  live count = shown.schedule.rows.count((_, row) => row.task.fixed is not none)

  if shown.schedule.worst_broken_row() is some(worst) {
    <Figure
      id="fixed"
      class="broken"
      label="Fixed dates"
      figure="{@broken.size} of {@count} broken"
    >
      <button class="link" on.click={selection.pick(worst.id)}>
        "“{worst.task.name}” by {wording.days(worst.overrun)}"
      </button>
    </Figure>
  } else if @count > 0 {
    <Figure id="fixed" label="Fixed dates" figure="{@count} of {@count} kept">
      "None is broken"
    </Figure>
  } else {
    <Figure id="fixed" label="Fixed dates" figure="None">"Pick a task to give it one"</Figure>
  }
}
