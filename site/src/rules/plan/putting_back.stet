// Putting one task back as it was in the original.
part of plan

// Gives a task the length, the fixed date and the links into it that it has in the original, and
// its hold if that's on the same work. Its progress is a record of what happened, so that stays.
pub fn Plan.put_back(edit self, id: TaskId, original: Plan) {
  claim if fails { identical(self, old self) }
  claim if succeeds { is_open(old self, id) and is_as_in(original, self, id) }
  claim if succeeds {
    (was, now) = ((old @tasks)[id], @tasks[id])
    now == Task { ..was, length: now.length, hold: now.hold, fixed: now.fixed }
  }

  // Nothing that was entered for another task changes, and no row moves.
  claim keeps_other_tasks(old self, self, id) and @tasks.keys() == (old @tasks).keys()
  claim every link: Link {
    link.to.id == id or @links.all.has(link) == (old @links.all).has(link)
  }

  // It's refused only if it would leave a milestone under way, or make a loop.
  claim if fails and is_open(old self, id) and original.tasks.has(id) {
    (@tasks[id].under_way is not none and original.tasks[id].length == 0)
      or any link in original.links.all {
        link.to.id == id and any route: List<TaskId> { leads(@links.all, route, id, link.from.id) }
      }
  }

  @check_unfinished(id)
  planned = original.tasks.get(id) else fail Refusal.not_in_original
  if planned.is_milestone() and @tasks[id].is_under_way() { fail Refusal.was_milestone(id) }
  if not @waits_as_in(original, id) { @links.set_into(id, @links_to_put_back(id, original)) }
  @tasks[id] = @tasks[id].planned_as(planned)
}

pub fn Plan.can_put_back(self, id: TaskId, original: Plan) -> Bool {
  claim result
    == (is_open(self, id) and original.tasks.has(id) and not is_as_in(original, self, id))

  task = @tasks.get(id) else return false
  planned = original.tasks.get(id) else return false
  not task.is_finished() and (task != task.planned_as(planned) or not @waits_as_in(original, id))
}

// The tasks that this one waits for in the original, and that have since been deleted.
pub fn Plan.deleted_leaders(self, id: TaskId, original: Plan) -> List<TaskId> {
  claim every leader: TaskId {
    result.has(leader)
      == (not @tasks.has(leader)
        and any link in original.links.all { link.from.id == leader and link.to.id == id })
  }

  links = original.links.all.filter(link => link.to.id == id and not @tasks.has(link.from.id))
  original.tasks.keys().filter(leader => links.any(link => link.from.id == leader))
}

fn Plan.links_to_put_back(self, id: TaskId, original: Plan) -> List<Link> {
  original.links.all.filter(link => link.to.id == id and @tasks.has(link.from.id))
}

fn Plan.waits_as_in(self, original: Plan, id: TaskId) -> Bool {
  wanted = @links_to_put_back(id, original)
  wanted.all(link => @links.all.has(link))
    and @links.all.all(link => link.to.id != id or wanted.has(link))
}
