// The project that the browser keeps, and that all its tabs share.
import storage
import ./clock
import ./history
import ./rules/project { Project, read_project }
import ./rules/sample { sample_project }

// Earlier versions saved here, where a crash can undo a minute's work. It's now only read.
live saved_before = storage.slot("project", sample_project(clock.today), from_text: read_project)

live saved = storage.slot(
  "project",
  @saved_before.value,
  from_text: read_project,
  area: :unsent,
  shows_notice: false,
  on.outside_change: history.clear(),  // Undo would erase the other tab's work.
)

pub live project = @saved.value
pub live has_work = @saved.found is not none or @saved_before.found is not none

pub live is_unreadable =
  @saved.is_unreadable or (@saved.found is none and @saved_before.is_unreadable)

pub live has_older_project = @saved_before.found is not none
pub live is_unsaved = @saved.has_failed

// The saved text that `is_unreadable` is about.
pub fn unreadable_text() -> Text? {
  Storage.get(if @saved.is_unreadable { :unsent } else { :local }, "project")
}

// A tab that was frozen may have missed another's work. Its change was then meant for a project
// that's gone, so this catches up instead, and returns false.
pub fn save(changed: Project) -> Bool {
  seen = copy @project
  @saved.read_again()
  if not @project.is_same_as(seen) { return false }

  // A tab whose last save failed doesn't catch up. `set` would then erase the other tab's work,
  // where `change` goes on failing.
  @saved.change(it => it = copy changed)
  true
}
