// The plain edits: to the project's start and calendar, and to a task's row, name and length.
part of plan

pub fn Plan.set_start(edit self, start: Day) {
  claim identical(self, Plan { ..old self, start })

  @start = start
}

pub fn Plan.set_calendar(edit self, take calendar: Calendar) {
  claim identical(self, Plan { ..old self, calendar: old calendar })

  @calendar = calendar
}

pub fn Plan.add(edit self, name: Str, length: Length) -> ignorable TaskId {
  claim not (old @tasks).has(result) and @tasks[result] == Task { name, length }
  claim keeps_other_tasks(old self, self, result) and identical(@links, old @links)

  id = @next_id
  @next_id += 1
  @tasks[id] = Task { name, length }
  id
}

pub fn Plan.remove(edit self, id: TaskId) {
  claim not @tasks.has(id) and keeps_other_tasks(old self, self, id)
  claim @links.all == (old @links.all).filter(link => link.from.id != id and link.to.id != id)

  @links.remove_task(id)
  @tasks.retain((other, _) => other != id)
}

// Puts these tasks in the first rows, in this order.
pub fn Plan.reorder(edit self, order: [TaskId]) {
  claim self == old self  // `==` ignores the order of the rows.

  var sorted = Map<TaskId, Task>()
  for id in order {
    if @tasks.get(id) is some(task) { sorted[id] = task }
  }

  for id, task in @tasks { sorted[id] = task }
  @tasks = sorted
}

pub fn Plan.rename(edit self, id: TaskId, name: Str) {
  claim succeeds == (old @tasks).has(id)
  claim if succeeds {
    changes_only(old self, self, id) and @tasks[id] == Task { ..(old @tasks)[id], name }
  }

  if not @tasks.has(id) { fail Refusal.no_such_task }
  @tasks[id].name = name
}

// Sets a task's length, or enters its days left if it's under way.
pub fn Plan.set_days_to_do(edit self, id: TaskId, length: Length) {
  claim succeeds == (is_open(old self, id) and (length > 0 or (old @tasks)[id].under_way is none))
  claim if succeeds {
    changes_only(old self, self, id)
      and is_resized((old @tasks)[id], @tasks[id], length)
      and @tasks[id].hold == (old @tasks)[id].hold
  }

  @check_unfinished(id)
  if @tasks[id].under_way is some(begun) { return @set_progress(id, copy begun.start, length) }
  @tasks[id].length = length
}
