// What the claims about a plan and its edits mean. They're kept apart from the code that they
// check, so that one slip can't change both.
part of plan

spec fn can_be_under_way(task: Task, status_date: Day?) -> Bool {
  begun = task.under_way else return true
  task.finished is none and task.length > 0 and status_date is some(day) and begun.start <= day
}

// Plan's `every method` claims use these three. They're pub only because `stet check` calls them
// unused when all of those methods are in parts.
pub spec fn keeps_actual_starts(was: Map<TaskId, Task>, now: Map<TaskId, Task>) -> Bool {
  every id, task in was {
    now.has(id) and now[id].under_way?.start == task.under_way?.start
  }
}

pub spec fn keeps_days_left(was: Map<TaskId, Task>, now: Map<TaskId, Task>) -> Bool {
  every id, task in was {
    now.has(id)
      and now[id].under_way?.days_left == task.under_way?.days_left
      and now[id].under_way?.as_of == task.under_way?.as_of
  }
}

pub spec fn keeps_finished(was: Map<TaskId, Task>, now: Map<TaskId, Task>) -> Bool {
  every id, task in was {
    task.finished is none or (now.has(id) and now[id].finished == task.finished)
  }
}

pub spec fn describes(network: Network, plan: Plan) -> Bool {
  identical(network.links, plan.links)
    and (every id, _ in network.nodes { plan.tasks.has(id) })
    and every id, task in plan.tasks {
      network.nodes.has(id)
        and network.nodes[id] == task.node(plan.calendar, plan.start, plan.status_date)
    }
}

pub spec fn is_span_of(span: Span, task: Task, calendar: Calendar, start: Int) -> Bool {
  if task.finished is some(worked) { return span.start == worked.start and span.end == worked.end }
  is_day_of(calendar, span.end - 1, start + task.days_to_do() - 1)
    and if task.length == 0 {
      span.start == span.end
    } else {
      is_day_of(calendar, span.start, start)
    }
}

pub proof fn span_is_unique(span: Span, other: Span, task: Task, calendar: Calendar, start: Int) {
  require is_span_of(span, task, calendar, start) and is_span_of(other, task, calendar, start)
  claim span == other
}

spec fn is_open(plan: Plan, id: TaskId) -> Bool {
  plan.tasks.get(id) is some(task) and task.finished is none
}

// The start, the status date, the calendar and every task but this one are as they were.
pub spec fn keeps_other_tasks(was: Plan, now: Plan, id: TaskId) -> Bool {
  now.start == was.start
    and now.status_date == was.status_date
    and identical(now.calendar, was.calendar)
    and every other: TaskId { other == id or now.tasks.get(other) == was.tasks.get(other) }
}

// Nothing but this task has changed.
pub spec fn changes_only(was: Plan, now: Plan, id: TaskId) -> Bool {
  keeps_other_tasks(was, now, id)
    and identical(now.links, was.links)
    and was.tasks.has(id)
    and now.tasks.has(id)
}

// The only change is to one unfinished task's hold.
pub spec fn changes_hold(was: Plan, now: Plan, id: TaskId) -> Bool {
  changes_only(was, now, id)
    and was.tasks[id].finished is none
    and now.tasks[id] == Task { ..was.tasks[id], hold: now.tasks[id].hold }
}

// The only change is that one unfinished task is held until this working day.
pub spec fn is_held_at(was: Plan, now: Plan, id: TaskId, start: Int) -> Bool {
  hold = now.tasks.get(id)?.hold else return false
  changes_hold(was, now, id)
    and number_of(was.calendar, hold) + was.tasks[id].start_offset() == start
}

// Its hold aside, only its length has changed, or else only its days left.
spec fn is_resized(was: Task, now: Task, length: Length) -> Bool {
  begun = was.under_way else return now == Task { ..was, length, hold: now.hold }
  now == Task { ..was, under_way: now.under_way, hold: now.hold }
    and now.under_way?.start == begun.start
    and now.under_way?.days_left == length
}

spec fn can_be_actual(plan: Plan, day: Int) -> Bool {
  plan.status_date is some(status_date) and day <= status_date and is_worked(plan.calendar, day)
}

// An actual start that's been recorded can stay, even if it has since become a day off.
spec fn can_start_on(plan: Plan, id: TaskId, day: Int) -> Bool {
  can_be_actual(plan, day) or plan.tasks.get(id)?.under_way?.start == day
}

// The task has the original's length and fixed date, and just the original's links into it, less
// any from a task that has been deleted. It has the original's hold if it's under way in both plans
// or in neither, and otherwise none.
spec fn is_as_in(original: Plan, plan: Plan, id: TaskId) -> Bool {
  was = original.tasks.get(id) else return false
  now = plan.tasks.get(id) else return false
  now.length == was.length
    and now.hold
      == (if (now.under_way is none) == (was.under_way is none) { was.hold } else { none })
    and now.fixed == was.fixed
    and every link: Link {
      link.to.id != id
        or plan.links.all.has(link)
          == (original.links.all.has(link) and plan.tasks.has(link.from.id))
    }
}
