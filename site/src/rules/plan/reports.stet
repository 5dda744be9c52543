// Reporting progress: the status date, and a task's actual start and days left.
part of plan

pub fn Plan.set_status_date(edit self, status_date: Day?) {
  claim fails == any _, task in old @tasks {
    task.under_way is some(begun) and not (status_date is some(day) and begun.start <= day)
  }

  claim identical(self, if fails { old self } else { Plan { ..old self, status_date } })

  for id, task in @tasks {
    if task.under_way is some(begun) and begun.start > (status_date else 0) {
      fail Refusal.is_under_way(id)
    }
  }

  @status_date = status_date
}

// Records that a task is under way, with these days left as of the status date.
pub fn Plan.set_progress(edit self, id: TaskId, start: Day, days_left: Int) {
  claim succeeds
    == (is_open(old self, id)
      and (old @tasks)[id].length > 0
      and can_start_on(old self, id, start)
      and 1 <= days_left <= 365)
  claim if fails { identical(self, old self) } else { changes_only(old self, self, id) }
  claim if succeeds {
    (was, now) = ((old @tasks)[id], @tasks[id])
    now == Task { ..was, under_way: now.under_way, hold: now.hold }
      and now.hold == (if was.under_way is none { none } else { was.hold })
      and now.under_way?.start == start
      and now.under_way?.days_left == days_left
      and now.under_way?.as_of == @status_date
  }

  @check_unfinished(id)
  if @tasks[id].is_milestone() { fail Refusal.is_milestone }
  as_of = @status_date else fail Refusal.no_status_date
  @check_actual_start(id, start)
  entry = UnderWay {
    start,
    days_left: DaysLeft.of(days_left) else fail Refusal.days_left_out_of_range,
    as_of,
  }

  if not @tasks[id].is_under_way() { @tasks[id].hold = none }
  @tasks[id].under_way = entry
}

// Corrects an actual start. That says nothing new of the days left.
pub fn Plan.set_actual_start(edit self, id: TaskId, start: Day) {
  claim succeeds
    == ((old @tasks).get(id)?.under_way is not none and can_start_on(old self, id, start))
  claim if fails { identical(self, old self) } else { changes_only(old self, self, id) }
  claim if succeeds {
    @tasks[id] == Task { ..(old @tasks)[id], under_way: @tasks[id].under_way }
      and @tasks[id].under_way?.start == start
  }

  @check_unfinished(id)
  begun = @tasks[id].under_way else fail Refusal.not_under_way
  @check_actual_start(id, start)
  @tasks[id].under_way = UnderWay { ..begun, start }
}

// A hold on its days left goes with them.
pub fn Plan.clear_progress(edit self, id: TaskId) {
  claim succeeds == is_open(old self, id)
  claim if fails { identical(self, old self) } else { changes_only(old self, self, id) }
  claim if succeeds {
    was = (old @tasks)[id]
    @tasks[id]
      == if was.under_way is none { was } else { Task { ..was, under_way: none, hold: none } }
  }

  @check_unfinished(id)
  if @tasks[id].is_under_way() {
    @tasks[id] = Task { ..@tasks[id], under_way: none, hold: none }
  }
}

fn Plan.check_actual_start(self, id: TaskId, day: Day) {
  if @tasks[id].under_way?.start != day { @check_actual(day) }
}

fn Plan.check_actual(self, day: Day) {
  status_date = @status_date else fail Refusal.no_status_date
  if day > status_date { fail Refusal.after_status_date(day) }
  if not @calendar.is_working(day) { fail Refusal.day_off(day) }
}
