// Giving a task a fixed date, or taking it away.
part of plan

// For a date that's been typed. A fixed start releases a hold that would keep the task from it.
pub fn Plan.fix_overriding_hold(edit self, id: TaskId, fixed: FixedDate?) {
  claim succeeds == is_open(old self, id)
  claim if fails { identical(self, old self) } else { changes_only(old self, self, id) }

  // A task keeps its hold, unless it has yet to start, and is told to start sooner than that.
  claim if succeeds {
    was = (old @tasks)[id]
    is_sooner = was.under_way is none
      and fixed is some(FixedDate { promise: :starts_on, day })
      and day < (was.hold else day)
    @tasks[id] == Task { ..was, fixed, hold: if is_sooner { none } else { was.hold } }
  }

  @fix_keeping_hold(id, fixed)
  if fixed is some(FixedDate { promise: :starts_on, day }) and @tasks[id].hold is some(hold) {
    if hold > day and not @tasks[id].is_under_way() { @tasks[id].hold = none }
  }
}

// For a date that comes with a choice of kind. Nobody has typed that day, so it releases no hold.
pub fn Plan.fix_keeping_hold(edit self, id: TaskId, fixed: FixedDate?) {
  claim succeeds == is_open(old self, id)
  claim if fails { identical(self, old self) } else { changes_only(old self, self, id) }
  claim if succeeds { @tasks[id] == Task { ..(old @tasks)[id], fixed } }

  @check_unfinished(id)
  @tasks[id].fixed = fixed
}
