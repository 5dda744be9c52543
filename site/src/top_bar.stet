// The project's name, and the buttons that act on all of it.
import icons { Icon }
import ./commands
import ./editor

pub view TopBar() {
  <header>
    <h1><img src="/icon.svg" alt="Project Bars and Slack" width="28" height="28"/></h1>
    <input
      aria-label="Project name"
      maxlength="80"
      value={editor.project.name}
      on.change={if not value.is_blank() { editor.change_project(it => it.name = value.trim()) }}
    />
    <button
      class="ghost icon"
      aria-label="Undo"
      data-tip="Undo"
      disabled={not editor.can_undo}
      on.click={editor.undo_change()}
    >
      <Icon name={icons.undo_2}/>
    </button>
    <button
      class="ghost icon"
      aria-label="Redo"
      data-tip="Redo"
      disabled={not editor.can_redo}
      on.click={editor.redo_change()}
    >
      <Icon name={icons.redo_2}/>
    </button>
    <button
      class="ghost icon"
      aria-label="Help"
      data-tip="How it works"
      on.click={commands.show_help()}
    >
      <Icon name={icons.circle_question_mark}/>
    </button>
  </header>
}
