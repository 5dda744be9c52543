// The projects that Undo and Redo can go to.
import extra/undo
import ./rules/project { Project }

var steps = undo.History<Project>.new(max_steps: 200)

pub live can_undo = @steps.can_undo()
pub live can_redo = @steps.can_redo()

pub fn record(take earlier: Project) { @steps.record(earlier) }

// Each of these returns false if there's no step that way.
pub fn step_back(edit project: Project) -> Bool { @steps.undo(edit project) }

pub fn step_forward(edit project: Project) -> Bool { @steps.redo(edit project) }

pub fn clear() { @steps.clear() }
