// The keys that work anywhere on the page, and the help that lists them.
import widgets/dialog
import widgets/shortcuts { Command }
import ./chart/bar { bar_commands }
import ./chart/gestures
import ./editor
import ./layout
import ./selection
import ./ticking

type Action = new_task | delete | undo | redo | zoom_in | zoom_out | fit | help

const page_commands: List<Command<Action>> = [
  Command { id: :new_task, label: "Add a task", keys: "n" },
  Command { id: :delete, label: "Delete the picked task", keys: "delete" },
  Command { id: :undo, label: "Undo", keys: "mod+z" },
  Command { id: :redo, label: "Redo", keys: "mod+shift+z" },
  Command { id: :zoom_in, label: "Zoom in", keys: "=" },
  Command { id: :zoom_out, label: "Zoom out", keys: "-" },
  Command { id: :fit, label: "Show the whole project", keys: "0" },
  Command { id: :help, label: "Show this help", keys: "?" },
]

var listener = shortcuts.Listener()
var shows_help = false

pub fn show_help() { @shows_help = true }

pub fn press(key: KeyEvent) {
  // Each of these would change the plan or its scale under a bar that's being dragged, or behind
  // a tick's question.
  if gestures.held is not none or ticking.asked_id is not none { return }
  match @listener.press(key, page_commands) else return {
    :new_task => layout.go_to_new_task()
    :delete => if not key.repeat { editor.delete(selection.row?.id else return) }
    :undo => editor.undo_change()
    :redo => editor.redo_change()
    :zoom_in => layout.zoom_in()
    :zoom_out => layout.zoom_out()
    :fit => layout.fit()
    :help => show_help()
  }
}

pub view Help() {
  if not @shows_help { return }
  <dialog.Dialog class="help" aria-label="How it works" on.close={@shows_help = false}>
    <h2 tabindex="-1" autofocus>"How it works"</h2>
    <ul>
      <li>
        <b>"Drag a bar"</b>
        " to move it, or its right end to stretch it. Its followers are pushed past weekends and holidays. With a finger, rest on the bar first. Escape calls a drag off."
      </li>
      <li>
        <b>"Drag a dot"</b>
        " from either end of a bar onto another task, to make that one wait for it. Set how long it waits under Task."
      </li>
      <li>
        <b>"Orange bars control the finish."</b>
        " The hatching after any other bar is its slack: the working days that it can slip without moving the finish or breaking a fixed date. Linked tasks share their slack, so using one's shortens the others'."
      </li>
      <li>
        <b>"Tick a task"</b>
        " when it's finished, and it never moves again. If it ran late, stretch it first, or set a status date so that the tick asks for its actual dates."
      </li>
      <li>
        <b>"Set a status date"</b>
        " under Calendar to report progress. Work that's still to do moves after it. Pick a task that's under way to give it an actual start and its days left."
      </li>
      <li>
        <b>"Your project is kept in this browser."</b>
        " To back it up or pass it on, save it to a file from the Project menu."
      </li>
    </ul>
    <div class="columns">
      <section><h3>"On a bar"</h3><shortcuts.Sheet commands={bar_commands}/></section>
      <section><h3>"Anywhere"</h3><shortcuts.Sheet commands={page_commands}/></section>
    </div>
    <footer><button class="primary" on.click={@shows_help = false}>"Close"</button></footer>
  </dialog.Dialog>
}
