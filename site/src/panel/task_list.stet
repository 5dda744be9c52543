import ../editor
import ../rules/links { TaskId }
import ../selection

// Some tasks' names in a line. Each one picks its task.
pub view TaskList(ids: [TaskId], separator: Str) {
  <p class="task-list">
    for index, id in ids key id {
      name = editor.project.plan.tasks[id].name
      if index > 0 { {separator} }
      <button class="link" aria-label="Go to {name}" on.click={selection.pick(id)}>{name}</button>
    }
  </p>
}
