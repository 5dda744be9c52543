// How far the plan has slipped from the original, and why.
import widgets/dialog
import ../editor
import ../rules/delays { Comparison }
import ../shown
import ../wording { days, signed }
import ./causes { Causes, describe }
import ./task_list { TaskList }

pub view DelaysPanel() {
  if shown.comparison is some(comparison) {
    <FinishDelay comparison={comparison}/>
    <LateTasks comparison={comparison}/>
    <button disabled={editor.project.original == editor.project.plan} on.click={replace_original()}>
      "Make this plan the original"
    </button>
  } else {
    <section class="stack">
      <h2>"No original plan yet"</h2>
      <p class="muted">
        "Save the plan once it's agreed. It then stays under the bars in gray, and each later delay is traced to its cause here."
      </p>
      <button
        class="primary"
        disabled={editor.project.plan.tasks.is_empty()}
        on.click={save_original()}
      >
        "Save as the original"
      </button>
    </section>
  }
}

fn save_original() { editor.change_project(it => it.original = copy it.plan) }

action replace_original() {
  skip if running

  detail = "Delays will be measured from the plan as it is now."
  if await dialog.confirm("Replace the original plan?", detail: detail, accept: "Replace") {
    save_original()
  }
}

view FinishDelay(comparison: Comparison) {
  <section id="finish-delay" class="stack">
    if comparison.finish_delay() is some(delay) {
      <h2>"Why the finish is late"</h2>
      <Causes delay={delay} comparison={comparison}/>
    } else {
      <h2>"The finish hasn't slipped"</h2>
      <p class="muted">"If it does, the causes will be listed here."</p>
    }
  </section>
}

view LateTasks(comparison: Comparison) {
  live groups = comparison.late_tasks()
  live count = @groups.values().sum(ids => ids.size)

  if @count > 0 {
    <section id="late-tasks" class="stack">
      <h2>{@count.with_noun("late task", "late tasks")}</h2>
      <ul>
        for causes, ids in @groups key ids[0] {
          <li>
            <b>{signed(causes.sum(cause => cause.days))}</b>
            <div>
              for cause in causes.filter(it => it.days > 0) key cause.reason {
                <p class="reason">{describe(cause, comparison)}</p>
              }
              for cause in causes.filter(it => it.is_won_back()) key cause.reason {
                <p class="reason saved">
                  "{describe(cause, comparison)}, which won back {days(-cause.days)}"
                </p>
              }
              <TaskList ids={ids} separator=", "/>
            </div>
          </li>
        }
      </ul>
    </section>
  }
}
