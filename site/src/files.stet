// Starting another project, and moving one in or out of the browser.
import browser
import json
import widgets/dialog
import widgets/toasts
import ./clock
import ./editor
import ./layout
import ./rules/plan { Plan }
import ./rules/project { Project, read_file }
import ./rules/sample { sample_project }
import ./saving

const largest_file = 2_000_000

pub action start_empty() {
  skip if running

  if await switch_to(Project { name: "New project", plan: Plan(clock.today) }) {
    layout.go_to_new_task()
  }
}

pub action start_sample() {
  skip if running

  _ = await switch_to(sample_project(clock.today))
}

pub action open(file: File) {
  skip if running

  text = if Files.size(file) <= largest_file { await Files.read_text(file) } else { none }
  if text is some(contents) and read_file(contents) is some(project) {
    _ = await switch_to(project)
  } else {
    toasts.show("{Files.name(file)} isn't a project that this page can open.", kind: :error)
  }
}

pub fn save() { download(json.encode(editor.project), "json") }

pub fn download(text: Str, extension: Str) {
  Files.download(File([text], "{editor.project.name}.{extension}"))
}

pub fn download_unreadable() {
  text = saving.unreadable_text() else return
  Files.download(File([text], "Unreadable project.json"))
}

// This asks first, because Undo doesn't outlast a reload.
fn switch_to(project: Project) -> Bool {
  if saving.has_work {
    detail = "This browser keeps one project at a time. To keep this one, save it to a file first."
    question = "Replace “{editor.project.name}”?"
    if not await dialog.confirm(question, detail: detail, accept: "Replace", is_destructive: true) {
      return false
    }
  }

  editor.open(project)
  layout.reset_zoom()
  true
}
