// The project's name, and the buttons that act on all of it.
import icons { Icon }
import uploads
import widgets/menus
import ./commands
import ./editor
import ./files
import ./history
import ./layout
import ./report

pub view TopBar() {
  <header>
    <h1><img src="/icon.svg" alt="Project Bars and Slack" width="28" height="28"/></h1>
    <input
      aria-label="Project name"
      maxlength="80"
      value={editor.project.name}
      on.change={if not value.is_blank() { editor.change_project(it => it.name = value.trim()) }}
    />
    <ViewSwitch/>
    <button
      class="ghost icon"
      aria-label="Undo"
      data-tip="Undo"
      disabled={not history.can_undo}
      on.click={editor.undo_change()}
    >
      <Icon name={icons.undo_2}/>
    </button>
    <button
      class="ghost icon"
      aria-label="Redo"
      data-tip="Redo"
      disabled={not history.can_redo}
      on.click={editor.redo_change()}
    >
      <Icon name={icons.redo_2}/>
    </button>
    <button
      class="ghost icon"
      aria-label="Help"
      data-tip="How it works"
      on.click={commands.show_help()}
    >
      <Icon name={icons.circle_question_mark}/>
    </button>
    <uploads.FileButton
      class="ghost icon"
      aria-label="Open a file"
      data-tip="Open a file"
      accept=".json"
      multiple={false}
      on.files={files.open(value.first() else return)}
    >
      <Icon name={icons.folder_open}/>
    </uploads.FileButton>
    <ProjectMenu/>
  </header>
}

view ViewSwitch() {
  <div class="segmented" role="group" aria-label="View">
    <button aria-pressed={not layout.shows_table} on.click={layout.show_table(false)}>
      "Chart"
    </button>
    <button aria-pressed={layout.shows_table} on.click={layout.show_table(true)}>"Table"</button>
  </div>
}

view ProjectMenu() {
  <menus.Menu aria-label="Project">
    view label() {
      <span class="wide-only">"Project"</span>
      <Icon name={icons.menu}/>
    }
    <menus.MenuItem on.click={files.start_empty()}>"New project"</menus.MenuItem>
    <menus.MenuItem on.click={files.start_sample()}>"Sample project"</menus.MenuItem>
    <menus.MenuItem on.click={files.save()}>"Save to a file"</menus.MenuItem>
    <menus.MenuItem on.click={report.download_csv()}>"Export a spreadsheet (CSV)"</menus.MenuItem>
  </menus.Menu>
}
