// Moving and stretching a task, and the holds that those leave.
part of plan

// Moves a task by some working days, and holds it there. If it's moved as early as it can go, it's
// no longer held, and goes back to following its links. One that can't go any sooner is left alone.
pub fn Plan.shift(edit self, id: TaskId, days: Int) {
  claim if succeeds and days > 0 {
    is_held_at(old self, self, id, (old self).start_of(id) + days)
  }

  claim if days == 0 { identical(self, old self) }
  claim if succeeds and days < 0 {
    is_held_at(old self, self, id, (old self).start_of(id) + days)
      or (identical(self, old self) and @without_hold(id).start_of(id) == @start_of(id))
      or (changes_hold(old self, self, id)
        and @tasks[id].hold is none
        and @start_of(id) >= (old self).start_of(id) + days)
  }

  claim if fails and (old @tasks).get(id) is some(task) and task.finished is none {
    days != 0
      and (old self).start_of(id) returns _
      and (old self).start_of(id) + days - task.start_offset()
        >= number_of(old @calendar, latest_day + 1)
  }

  @check_unfinished(id)
  if days == 0 { return }
  start = @start_of(id)
  target = start + days
  if days < 0 {
    free = @without_hold(id)
    soonest = free.start_of(id)
    if soonest >= target {
      if soonest != start { self = free }
      return
    }
  }

  @tasks[id].hold = checked_day(@calendar.day_of(target - @tasks[id].start_offset()))
}

// Changes a task's length by its finishing end. A link to that end would let a longer task start
// sooner, so that the end wouldn't move at all. Such a task is held where it was.
pub fn Plan.stretch(edit self, id: TaskId, length: Length) {
  claim if succeeds {
    changes_only(old self, self, id) and is_resized((old @tasks)[id], @tasks[id], length)
  }

  // It enters the days left, unless it ends where it began.
  claim if (old @tasks).get(id)?.days_to_do() == length {
    identical(self, old self)
  } else if succeeds and @tasks[id].under_way is some(begun) {
    begun.as_of == @status_date
  }

  // A milestone has no start of its own to keep, so it's as if its length had been typed.
  claim if succeeds and (old @tasks)[id].length == 0 { @tasks[id].hold == (old @tasks)[id].hold }

  @check_unfinished(id)
  if length == @tasks[id].days_to_do() { return }
  if @tasks[id].is_milestone() { return @set_days_to_do(id, length) }
  start = @start_of(id)
  @set_days_to_do(id, length)
  @shift(id, max(start - @start_of(id), 0))
}

pub fn Plan.release(edit self, id: TaskId) {
  claim succeeds == is_open(old self, id)
  claim if succeeds { changes_hold(old self, self, id) and @tasks[id].hold is none }

  @check_unfinished(id)
  @tasks[id].hold = none
}

pub fn Plan.without_hold(self, id: TaskId) -> Plan {
  claim if @tasks[id].finished is none {
    changes_hold(self, result, id) and result.tasks[id].hold is none
  }

  var free = copy self
  free.tasks[id].hold = none
  free
}
