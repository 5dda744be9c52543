// Starting another project, and moving one in or out of the browser.
import browser
import json
import widgets/dialog
import widgets/toasts
import ./editor
import ./layout
import ./rules/plan { Plan }
import ./rules/project { Project, read_project }
import ./rules/sample { sample_project }

const largest_file = 2_000_000

pub action start_empty() {
  skip if running

  if await replace(Project { name: "New project", plan: Plan(editor.today) }) {
    Window.focus("new-task")
  }
}

pub action start_sample() {
  skip if running

  _ = await replace(sample_project(editor.today))
}

pub action open(file: File) {
  skip if running

  text = if Files.size(file) <= largest_file { await Files.read_text(file) } else { none }
  if text is some(contents) and read_project(contents) is some(project) {
    _ = await replace(project)
  } else {
    toasts.show("{Files.name(file)} isn't a project that this page can open.", kind: :error)
  }
}

pub fn save() {
  Files.download(File([json.encode(editor.project)], "{editor.project.name}.json"))
}

// This asks first, because Undo doesn't outlast a reload.
fn replace(project: Project) -> Bool {
  if editor.has_work {
    detail = "This browser keeps one project at a time. To keep this one, save it to a file first."
    question = "Replace “{editor.project.name}”?"
    if not await dialog.confirm(question, detail: detail, accept: "Replace", is_destructive: true) {
      return false
    }
  }

  editor.open(project)
  layout.fit()
  true
}
