// Ticking a task as finished, and unticking it.
part of plan

// Records that a task was done on the dates that it has now. With a status date, those are still
// to come.
pub fn Plan.finish_as_scheduled(edit self, id: TaskId) {
  claim if fails { identical(self, old self) } else { changes_only(old self, self, id) }
  claim if succeeds {
    @tasks[id] == Task { ..(old @tasks)[id], finished: @tasks[id].finished }
  }

  @check_unfinished(id)
  if @status_date is not none { fail Refusal.needs_actual_dates }
  span = @span(id, @start_of(id))
  end = ScheduledDay.of(span.end) else fail Refusal.out_of_range
  @tasks[id].finished = Worked { start: span.start, end }
}

// Records that a task was done from one day to another, which releases it. A milestone has just the
// last.
pub fn Plan.finish_as_reported(edit self, id: TaskId, first: Day, last: Day) {
  claim succeeds
    == (is_open(old self, id)
      and can_start_on(old self, id, first)
      and can_be_actual(old self, last)
      and first <= last)
  claim if fails { identical(self, old self) } else { changes_only(old self, self, id) }

  spec was = (old @tasks).get(id)
  spec start_day = if was?.length == 0 { last + 1 } else { first }
  spec covered = number_of(old @calendar, last + 1) - number_of(old @calendar, start_day)
  claim if succeeds {
    now = @tasks[id]
    now == Task {
      ..(old @tasks)[id],
      length: now.length,
      hold: none,
      finished: now.finished,
      under_way: none,
    }
  }

  claim if succeeds {
    @tasks[id].finished?.start == start_day and @tasks[id].finished?.end == last + 1
  }

  claim if succeeds { @tasks[id].length == min(covered, 365) }
  claim if succeeds { (@tasks[id].length == 0) == (was?.length == 0) }
  claim if succeeds {
    if covered > 365 {
      @tasks[id].finished?.length == covered
    } else {
      @tasks[id].finished?.length is none
    }
  }

  @check_unfinished(id)
  @check_actual_start(id, first)
  @check_actual(last)
  if last < first { fail Refusal.ends_before_start }
  start = if @tasks[id].is_milestone() { last + 1 } else { first }
  days = @calendar.workday(last + 1) - @calendar.workday(start)
  proof skips_no_number(@calendar, start, last + 1)
  proof counts_working_days(@calendar, last, last + 1)
  finished = Worked { start, end: last + 1, length: Overlong.of(days) }
  @tasks[id] = Task {
    ..@tasks[id],
    length: min(days, longest_task),
    hold: none,
    finished,
    under_way: none,
  }
}

pub fn Plan.reopen(edit self, id: TaskId) {
  claim succeeds == (old @tasks).has(id)
  claim if fails { identical(self, old self) } else { changes_only(old self, self, id) }
  claim if succeeds { @tasks[id] == Task { ..(old @tasks)[id], finished: none } }

  if not @tasks.has(id) { fail Refusal.no_such_task }
  @tasks[id].finished = none
}
