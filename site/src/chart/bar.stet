// A task's bar, with the handles that stretch it and link it.
import icons { Icon }
import widgets/shortcuts { Command }
import ../editor
import ../rules/links { Edge, End, TaskId }
import ../rules/nudges { Motion, Nudge }
import ../rules/progress { done_days, paused_days }
import ../rules/schedule { Row }
import ../selection
import ../shown
import ../wording { date_range, status }
import ./day_box { DayBox }
import ./frame
import ./gestures

pub type BarAction = nudge(Motion, Int) | step(Int) | delete

pub const bar_commands: List<Command<BarAction>> = [
  Command { id: :nudge(:move, 1), label: "Start a day later", keys: "right" },
  Command { id: :nudge(:move, -1), label: "Start a day sooner", keys: "left" },
  Command { id: :nudge(:stretch, 1), label: "Make it a day longer", keys: "shift+right" },
  Command { id: :nudge(:stretch, -1), label: "Make it a day shorter", keys: "shift+left" },
  Command { id: :step(-1), label: "Go to the bar above", keys: "up" },
  Command { id: :step(1), label: "Go to the bar below", keys: "down" },
  Command { id: :delete, label: "Delete it", keys: "delete" },
]

pub view Bar(row: Row) {
  var listener = shortcuts.Listener()
  live width = frame.scale.width(row.span)
  live is_dragged = shown.previewed?.id == row.id

  <div
    class="place"
    class.milestone={row.task.is_milestone()}
    class.chosen={selection.row?.id == row.id}
    class.aimed={gestures.aimed_link?.to.id == row.id}
    class.dragged={@is_dragged}
    style.left="{frame.scale.x(row.span.start)}px"
    style.width="{@width}px"
  >
    <button
      id="bar-{row.id}"
      class="plain bar"
      class.movable={not row.task.is_finished()}
      aria-label="{row.task.name}: {date_range(row.span)}. {status(row)}."
      on.pointerdown={gestures.press(:bar(row.id, :move), event)}
      on.click={selection.pick(row.id)}
      on.keydown={
        action = @listener.press(event, bar_commands) else return
        event.stop_propagation()
        act(row.id, action)
      }
    >
      if row.task.is_under_way() {
        if done_days(editor.project.plan, row) is some(days) {
          <DayBox class="done" days={days} inside={row.span}/>
        }
        if paused_days(editor.project.plan, row) is some(days) {
          <DayBox class="pause" days={days} inside={row.span}/>
        }
      }
      if @width >= 24 {
        if row.task.is_finished() {
          <Icon name={icons.check}/>
        } else {
          <span class="length">"{row.length}d"</span>
        }
      }
    </button>
    if not row.task.is_finished() and not row.task.is_milestone() {
      <span class="end-grip" on.pointerdown={gestures.press(:bar(row.id, :stretch), event)}></span>
    }
    for edge in Edge.all {
      end = End { id: row.id, edge }
      <span
        class="dot dot-{edge.name}"
        class.aimed={gestures.aimed_link?.to == end}
        on.pointerdown={gestures.press(:dot(end), event)}
      ></span>
    }
    if @is_dragged { <span class="dates">{date_range(row.span)}</span> }
  </div>
}

fn act(id: TaskId, action: BarAction) {
  if gestures.held is not none { return }
  match action {
    :nudge(motion, working_days) => {
      editor.nudge(Nudge { id, motion, working_days })
      Window.scroll_into_view("bar-{id}")
    }
    :step(rows) => {
      ids = shown.schedule.rows.keys()
      next = ids.get((ids.find(id) else return) + rows) else return
      selection.pick(next)
      Window.focus("bar-{next}")
    }
    :delete => editor.delete(id)
  }
}
