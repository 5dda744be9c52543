import browser
import uploads
import extra/panes { Pane, Panes }
import widgets/dialog
import widgets/toasts
import widgets/tooltips
import ./chart/chart { Chart }
import ./chart/footer { Footer }
import ./commands { Help }
import ./files
import ./layout
import ./panel/panel { Panel }
import ./report { Report }
import ./saving
import ./summary { Summary }
import ./ticking { TickDialog }
import ./top_bar { TopBar }

const side_by_side = [
  Pane { label: "Chart", least: 480 },
  Pane { label: "Details", size: layout.usual_panel_width, least: 320 },
]

const stacked = [Pane { label: "Chart", least: 200 }, Pane { label: "Details", size: 200 }]

// A field is saved when the focus leaves it, which closing or reloading the page doesn't do.
fn save_last_entry() {
  if browser.document.active_element is some(field) { field.blur() }
}

task guard_leaving {
  // The last entry may be the save that fails. Its field's handler runs only once the first
  // listener has ended, so it takes a second one to ask.
  browser.window.on_beforeunload(_ => save_last_entry())
  browser.window.on_beforeunload(event => {
    if saving.is_unsaved { event.prevent_default() }
  })

  // A phone may leave the page with no chance to ask.
  loop {
    await Window.wait_for(["pagehide"])
    save_last_entry()
  }
}

task warn_of_unsaved_work {
  run while saving.is_unsaved

  warning = "Your changes couldn't be saved in this browser. To keep them, choose “Save to a file” in the Project menu."
  if await toasts.show_with_button(warning, "Save to a file", kind: :error, duration: 0s) {
    files.save()
  }
}

view Page() {
  <div class="app" on.keydown={commands.press(event)}>
    <TopBar/>
    if saving.is_unreadable { <Unreadable/> }
    <uploads.DropZone class="workspace" on.files={files.open(value.first() else return)}>
      <Workspace/>
    </uploads.DropZone>
    <Help/>
    <TickDialog/>
    <dialog.ConfirmDialog/>
    <toasts.ToastList/>
    <tooltips.Tooltips/>
  </div>
}

view Unreadable() {
  live stand_in = if saving.has_older_project { "an older one" } else { "the sample" }

  <div class="alert warning unreadable" role="alert">
    <p>
      "The project that's saved in this browser couldn't be read, so this is {@stand_in}. "
      "Download the saved text before you change anything."
    </p>
    <button class="small" on.click={files.download_unreadable()}>"Download the saved text"</button>
  </div>
}

view Workspace() {
  <main>
    <Panes
      key={layout.is_narrow}
      panes={if layout.is_narrow { stacked } else { side_by_side }}
      is_stacked={layout.is_narrow}
      on.resize={if value is [_, size] { layout.note_panel_size(size) }}
    >
      view pane(index) {
        if index == 0 { <Overview/> } else { <Panel/> }
      }
    </Panes>
  </main>
}

view Overview() {
  <div class="overview">
    <Summary/>
    if layout.shows_table {
      <Report/>
    } else {
      <Chart/>
      <Footer/>
    }
  </div>
}
