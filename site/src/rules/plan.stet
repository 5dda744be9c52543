// A plan is what the project lead has entered. The dates follow from it, in schedule.stet.
import json { Json }
import ./calendar {
  Calendar, counts_working_days, is_day_of, is_worked, number_of, skips_no_number,
}
import ./days { Day, ScheduledDay, Span, latest_day }
import ./links { Link, Links, TaskId, leads }
import ./network { Network, Node }
import ./tasks { DaysLeft, FixedDate, Length, Overlong, Task, UnderWay, Worked, longest_task }

// Why a change wasn't made. A link may also be refused with a `Loop`.
pub type Refusal =
  | no_such_task
  | is_finished
  | already_linked
  | out_of_range
  | needs_actual_dates
  | no_status_date
  | day_off(Day)
  | after_status_date(Day)
  | ends_before_start
  | is_milestone
  | days_left_out_of_range
  | is_under_way(TaskId)
  | not_under_way
  | not_in_original
  | was_milestone(TaskId)

pub type Plan {
  pub readonly start: Day,
  pub readonly calendar: Calendar = Calendar {},
  pub readonly tasks: Map<TaskId, Task> = Map(),  // In the order of the chart's rows.
  pub readonly links: Links = Links(),
  pub readonly next_id: TaskId = 1,
  pub readonly status_date: Day? = none,  // Progress is as of this day's end.
}
  claim every link in @links.all { @tasks.has(link.from.id) and @tasks.has(link.to.id) }
  claim every id, _ in @tasks { id < @next_id }
  claim every _, task in @tasks { can_be_under_way(task, @status_date) }
  // An actual start changes only by an edit that's about it.
  claim every method except [
    set_progress,
    set_actual_start,
    clear_progress,
    finish_as_reported,
    remove,
  ] { keeps_actual_starts(old @tasks, @tasks) }
  // It's the same for days left, and for the status date that they count from.
  claim every method except [
    set_progress,
    set_days_to_do,
    stretch,
    clear_progress,
    finish_as_reported,
    remove,
  ] { keeps_days_left(old @tasks, @tasks) }
  // Finished tasks never move, whatever edits are added here later.
  claim every method except [reopen, remove] { keeps_finished(old @tasks, @tasks) }

pub Plan is Json

spec fn keeps_finished(was: Map<TaskId, Task>, now: Map<TaskId, Task>) -> Bool {
  every id, task in was {
    task.finished is none or (now.has(id) and now[id].finished == task.finished)
  }
}

spec fn can_be_under_way(task: Task, status_date: Day?) -> Bool {
  begun = task.under_way else return true
  task.finished is none and task.length > 0 and status_date is some(day) and begun.start <= day
}

spec fn keeps_actual_starts(was: Map<TaskId, Task>, now: Map<TaskId, Task>) -> Bool {
  every id, task in was {
    now.has(id) and now[id].under_way?.start == task.under_way?.start
  }
}

spec fn keeps_days_left(was: Map<TaskId, Task>, now: Map<TaskId, Task>) -> Bool {
  every id, task in was {
    now.has(id)
      and now[id].under_way?.days_left == task.under_way?.days_left
      and now[id].under_way?.as_of == task.under_way?.as_of
  }
}

pub fn Plan.new(start: Day) -> Plan { Plan { start } }

pub spec fn describes(network: Network, plan: Plan) -> Bool {
  identical(network.links, plan.links)
    and (every id, _ in network.nodes { plan.tasks.has(id) })
    and every id, task in plan.tasks {
      network.nodes.has(id)
        and network.nodes[id] == task.node(plan.calendar, plan.start, plan.status_date)
    }
}

pub fn Plan.network(self) -> Network {
  claim describes(result, self)

  var nodes = Map<TaskId, Node>()
  for id, task in @tasks { nodes[id] = task.node(@calendar, @start, @status_date) }
  Network(nodes, @links)
}

pub spec fn is_span_of(span: Span, task: Task, calendar: Calendar, start: Int) -> Bool {
  if task.finished is some(worked) { return span.start == worked.start and span.end == worked.end }
  is_day_of(calendar, span.end - 1, start + task.days_to_do() - 1)
    and if task.length == 0 {
      span.start == span.end
    } else {
      is_day_of(calendar, span.start, start)
    }
}

pub proof fn span_is_unique(span: Span, other: Span, task: Task, calendar: Calendar, start: Int) {
  require is_span_of(span, task, calendar, start) and is_span_of(other, task, calendar, start)
  claim span == other
}

// The dates of a task, or of its days left, if they start on this working day.
pub fn Plan.span(self, id: TaskId, start: Int) -> Span {
  claim @tasks.has(id) and is_span_of(result, @tasks[id], @calendar, start)

  task = @tasks[id]
  if task.finished is some(worked) { return Span { start: worked.start, end: worked.end } }
  end = @calendar.day_of(start + task.days_to_do() - 1) + 1
  Span { start: if task.is_milestone() { end } else { @calendar.day_of(start) }, end }
}

fn Plan.start_of(self, id: TaskId) -> Int { @network().earliest_starts()[id] }

spec fn is_open(plan: Plan, id: TaskId) -> Bool {
  plan.tasks.get(id) is some(task) and task.finished is none
}

fn Plan.check_unfinished(self, id: TaskId) {
  task = @tasks.get(id) else fail Refusal.no_such_task
  if task.is_finished() { fail Refusal.is_finished }
}

pub fn checked_day(day: Int) -> Day { Day.of(day) else fail Refusal.out_of_range }

pub fn Plan.set_start(edit self, start: Day) {
  claim identical(self, Plan { ..old self, start })

  @start = start
}

pub fn Plan.set_status_date(edit self, status_date: Day?) {
  claim fails == any _, task in old @tasks {
    task.under_way is some(begun) and not (status_date is some(day) and begun.start <= day)
  }

  claim identical(self, if fails { old self } else { Plan { ..old self, status_date } })

  for id, task in @tasks {
    if task.under_way is some(begun) and begun.start > (status_date else 0) {
      fail Refusal.is_under_way(id)
    }
  }

  @status_date = status_date
}

pub fn Plan.set_calendar(edit self, take calendar: Calendar) {
  claim identical(self, Plan { ..old self, calendar: old calendar })

  @calendar = calendar
}

pub fn Plan.add(edit self, name: Str, length: Length) -> ignorable TaskId {
  claim not (old @tasks).has(result) and @tasks[result] == Task { name, length }
  claim keeps_other_tasks(old self, self, result) and identical(@links, old @links)

  id = @next_id
  @next_id += 1
  @tasks[id] = Task { name, length }
  id
}

pub fn Plan.remove(edit self, id: TaskId) {
  claim not @tasks.has(id) and keeps_other_tasks(old self, self, id)
  claim @links.all == (old @links.all).filter(link => link.from.id != id and link.to.id != id)

  @links.remove_task(id)
  @tasks.retain((other, _) => other != id)
}

// Puts these tasks in the first rows, in this order.
pub fn Plan.reorder(edit self, order: [TaskId]) {
  claim self == old self  // `==` ignores the order of the rows.

  var sorted = Map<TaskId, Task>()
  for id in order {
    if @tasks.get(id) is some(task) { sorted[id] = task }
  }

  for id, task in @tasks { sorted[id] = task }
  @tasks = sorted
}

pub fn Plan.rename(edit self, id: TaskId, name: Str) {
  claim succeeds == (old @tasks).has(id)
  claim if succeeds {
    changes_only(old self, self, id) and @tasks[id] == Task { ..(old @tasks)[id], name }
  }

  if not @tasks.has(id) { fail Refusal.no_such_task }
  @tasks[id].name = name
}

// Sets a task's length, or enters its days left if it's under way.
pub fn Plan.set_days_to_do(edit self, id: TaskId, length: Length) {
  claim succeeds == (is_open(old self, id) and (length > 0 or (old @tasks)[id].under_way is none))
  claim if succeeds {
    changes_only(old self, self, id)
      and is_resized((old @tasks)[id], @tasks[id], length)
      and @tasks[id].hold == (old @tasks)[id].hold
  }

  @check_unfinished(id)
  if @tasks[id].under_way is some(begun) { return @set_progress(id, copy begun.start, length) }
  @tasks[id].length = length
}

// Its hold aside, only its length has changed, or else only its days left.
spec fn is_resized(was: Task, now: Task, length: Length) -> Bool {
  begun = was.under_way else return now == Task { ..was, length, hold: now.hold }
  now == Task { ..was, under_way: now.under_way, hold: now.hold }
    and now.under_way?.start == begun.start
    and now.under_way?.days_left == length
}

// Records that a task is under way, with these days left as of the status date.
pub fn Plan.set_progress(edit self, id: TaskId, start: Day, days_left: Int) {
  claim succeeds
    == (is_open(old self, id)
      and (old @tasks)[id].length > 0
      and can_start_on(old self, id, start)
      and 1 <= days_left <= 365)
  claim if fails { identical(self, old self) } else { changes_only(old self, self, id) }
  claim if succeeds {
    (was, now) = ((old @tasks)[id], @tasks[id])
    now == Task { ..was, under_way: now.under_way, hold: now.hold }
      and now.hold == (if was.under_way is none { none } else { was.hold })
      and now.under_way?.start == start
      and now.under_way?.days_left == days_left
      and now.under_way?.as_of == @status_date
  }

  @check_unfinished(id)
  if @tasks[id].is_milestone() { fail Refusal.is_milestone }
  as_of = @status_date else fail Refusal.no_status_date
  @check_actual_start(id, start)
  entry = UnderWay {
    start,
    days_left: DaysLeft.of(days_left) else fail Refusal.days_left_out_of_range,
    as_of,
  }

  if not @tasks[id].is_under_way() { @tasks[id].hold = none }
  @tasks[id].under_way = entry
}

// Corrects an actual start. That says nothing new of the days left.
pub fn Plan.set_actual_start(edit self, id: TaskId, start: Day) {
  claim succeeds
    == ((old @tasks).get(id)?.under_way is not none and can_start_on(old self, id, start))
  claim if fails { identical(self, old self) } else { changes_only(old self, self, id) }
  claim if succeeds {
    @tasks[id] == Task { ..(old @tasks)[id], under_way: @tasks[id].under_way }
      and @tasks[id].under_way?.start == start
  }

  @check_unfinished(id)
  begun = @tasks[id].under_way else fail Refusal.not_under_way
  @check_actual_start(id, start)
  @tasks[id].under_way = UnderWay { ..begun, start }
}

// A hold on its days left goes with them.
pub fn Plan.clear_progress(edit self, id: TaskId) {
  claim succeeds == is_open(old self, id)
  claim if fails { identical(self, old self) } else { changes_only(old self, self, id) }
  claim if succeeds {
    was = (old @tasks)[id]
    @tasks[id]
      == if was.under_way is none { was } else { Task { ..was, under_way: none, hold: none } }
  }

  @check_unfinished(id)
  if @tasks[id].is_under_way() {
    @tasks[id] = Task { ..@tasks[id], under_way: none, hold: none }
  }
}

// For a date that's been typed. A fixed start releases a hold that would keep the task from it.
pub fn Plan.fix_overriding_hold(edit self, id: TaskId, fixed: FixedDate?) {
  claim succeeds == is_open(old self, id)
  claim if fails { identical(self, old self) } else { changes_only(old self, self, id) }

  // A task keeps its hold, unless it has yet to start, and is told to start sooner than that.
  claim if succeeds {
    was = (old @tasks)[id]
    is_sooner = was.under_way is none
      and fixed is some(FixedDate { promise: :starts_on, day })
      and day < (was.hold else day)
    @tasks[id] == Task { ..was, fixed, hold: if is_sooner { none } else { was.hold } }
  }

  @fix_keeping_hold(id, fixed)
  if fixed is some(FixedDate { promise: :starts_on, day }) and @tasks[id].hold is some(hold) {
    if hold > day and not @tasks[id].is_under_way() { @tasks[id].hold = none }
  }
}

// For a date that comes with a choice of kind. Nobody has typed that day, so it releases no hold.
pub fn Plan.fix_keeping_hold(edit self, id: TaskId, fixed: FixedDate?) {
  claim succeeds == is_open(old self, id)
  claim if fails { identical(self, old self) } else { changes_only(old self, self, id) }
  claim if succeeds { @tasks[id] == Task { ..(old @tasks)[id], fixed } }

  @check_unfinished(id)
  @tasks[id].fixed = fixed
}

// Moves a task by some working days, and holds it there. If it's moved as early as it can go, it's
// no longer held, and goes back to following its links. One that can't go any sooner is left alone.
pub fn Plan.shift(edit self, id: TaskId, days: Int) {
  claim if succeeds and days > 0 {
    is_held_at(old self, self, id, (old self).start_of(id) + days)
  }

  claim if days == 0 { identical(self, old self) }
  claim if succeeds and days < 0 {
    is_held_at(old self, self, id, (old self).start_of(id) + days)
      or (identical(self, old self) and @without_hold(id).start_of(id) == @start_of(id))
      or (changes_hold(old self, self, id)
        and @tasks[id].hold is none
        and @start_of(id) >= (old self).start_of(id) + days)
  }

  claim if fails and (old @tasks).get(id) is some(task) and task.finished is none {
    days != 0
      and (old self).start_of(id) returns _
      and (old self).start_of(id) + days - task.start_offset()
        >= number_of(old @calendar, latest_day + 1)
  }

  @check_unfinished(id)
  if days == 0 { return }
  start = @start_of(id)
  target = start + days
  if days < 0 {
    free = @without_hold(id)
    soonest = free.start_of(id)
    if soonest >= target {
      if soonest != start { self = free }
      return
    }
  }

  @tasks[id].hold = checked_day(@calendar.day_of(target - @tasks[id].start_offset()))
}

// Nothing but this task has changed.
pub spec fn changes_only(was: Plan, now: Plan, id: TaskId) -> Bool {
  keeps_other_tasks(was, now, id)
    and identical(now.links, was.links)
    and was.tasks.has(id)
    and now.tasks.has(id)
}

// The start, the status date, the calendar and every task but this one are as they were.
pub spec fn keeps_other_tasks(was: Plan, now: Plan, id: TaskId) -> Bool {
  now.start == was.start
    and now.status_date == was.status_date
    and identical(now.calendar, was.calendar)
    and every other: TaskId { other == id or now.tasks.get(other) == was.tasks.get(other) }
}

// The only change is to one unfinished task's hold.
pub spec fn changes_hold(was: Plan, now: Plan, id: TaskId) -> Bool {
  changes_only(was, now, id)
    and was.tasks[id].finished is none
    and now.tasks[id] == Task { ..was.tasks[id], hold: now.tasks[id].hold }
}

// The only change is that one unfinished task is held until this working day.
pub spec fn is_held_at(was: Plan, now: Plan, id: TaskId, start: Int) -> Bool {
  hold = now.tasks.get(id)?.hold else return false
  changes_hold(was, now, id)
    and number_of(was.calendar, hold) + was.tasks[id].start_offset() == start
}

pub fn Plan.release(edit self, id: TaskId) {
  claim succeeds == is_open(old self, id)
  claim if succeeds { changes_hold(old self, self, id) and @tasks[id].hold is none }

  @check_unfinished(id)
  @tasks[id].hold = none
}

pub fn Plan.without_hold(self, id: TaskId) -> Plan {
  claim if @tasks[id].finished is none {
    changes_hold(self, result, id) and result.tasks[id].hold is none
  }

  var free = copy self
  free.tasks[id].hold = none
  free
}

// Changes a task's length by its finishing end. A link to that end would let a longer task start
// sooner, so that the end wouldn't move at all. Such a task is held where it was.
pub fn Plan.stretch(edit self, id: TaskId, length: Length) {
  claim if succeeds {
    changes_only(old self, self, id) and is_resized((old @tasks)[id], @tasks[id], length)
  }

  // It enters the days left, unless it ends where it began.
  claim if (old @tasks).get(id)?.days_to_do() == length {
    identical(self, old self)
  } else if succeeds and @tasks[id].under_way is some(begun) {
    begun.as_of == @status_date
  }

  // A milestone has no start of its own to keep, so it's as if its length had been typed.
  claim if succeeds and (old @tasks)[id].length == 0 { @tasks[id].hold == (old @tasks)[id].hold }

  @check_unfinished(id)
  if length == @tasks[id].days_to_do() { return }
  if @tasks[id].is_milestone() { return @set_days_to_do(id, length) }
  start = @start_of(id)
  @set_days_to_do(id, length)
  @shift(id, max(start - @start_of(id), 0))
}

// Records that a task was done on the dates that it has now. With a status date, those are still
// to come.
pub fn Plan.finish_as_scheduled(edit self, id: TaskId) {
  claim if fails { identical(self, old self) } else { changes_only(old self, self, id) }
  claim if succeeds {
    @tasks[id] == Task { ..(old @tasks)[id], finished: @tasks[id].finished }
  }

  @check_unfinished(id)
  if @status_date is not none { fail Refusal.needs_actual_dates }
  span = @span(id, @start_of(id))
  end = ScheduledDay.of(span.end) else fail Refusal.out_of_range
  @tasks[id].finished = Worked { start: span.start, end }
}

// Records that a task was done from one day to another, which releases it. A milestone has just the
// last.
pub fn Plan.finish_as_reported(edit self, id: TaskId, first: Day, last: Day) {
  claim succeeds
    == (is_open(old self, id)
      and can_start_on(old self, id, first)
      and can_be_actual(old self, last)
      and first <= last)
  claim if fails { identical(self, old self) } else { changes_only(old self, self, id) }

  spec was = (old @tasks).get(id)
  spec start_day = if was?.length == 0 { last + 1 } else { first }
  spec covered = number_of(old @calendar, last + 1) - number_of(old @calendar, start_day)
  claim if succeeds {
    now = @tasks[id]
    now == Task {
      ..(old @tasks)[id],
      length: now.length,
      hold: none,
      finished: now.finished,
      under_way: none,
    }
  }

  claim if succeeds {
    @tasks[id].finished?.start == start_day and @tasks[id].finished?.end == last + 1
  }

  claim if succeeds { @tasks[id].length == min(covered, 365) }
  claim if succeeds { (@tasks[id].length == 0) == (was?.length == 0) }
  claim if succeeds {
    if covered > 365 {
      @tasks[id].finished?.length == covered
    } else {
      @tasks[id].finished?.length is none
    }
  }

  @check_unfinished(id)
  @check_actual_start(id, first)
  @check_actual(last)
  if last < first { fail Refusal.ends_before_start }
  start = if @tasks[id].is_milestone() { last + 1 } else { first }
  days = @calendar.workday(last + 1) - @calendar.workday(start)
  proof skips_no_number(@calendar, start, last + 1)
  proof counts_working_days(@calendar, last, last + 1)
  finished = Worked { start, end: last + 1, length: Overlong.of(days) }
  @tasks[id] = Task {
    ..@tasks[id],
    length: min(days, longest_task),
    hold: none,
    finished,
    under_way: none,
  }
}

spec fn can_be_actual(plan: Plan, day: Int) -> Bool {
  plan.status_date is some(status_date) and day <= status_date and is_worked(plan.calendar, day)
}

// An actual start that's been recorded can stay, even if it has since become a day off.
spec fn can_start_on(plan: Plan, id: TaskId, day: Int) -> Bool {
  can_be_actual(plan, day) or plan.tasks.get(id)?.under_way?.start == day
}

fn Plan.check_actual_start(self, id: TaskId, day: Day) {
  if @tasks[id].under_way?.start != day { @check_actual(day) }
}

fn Plan.check_actual(self, day: Day) {
  status_date = @status_date else fail Refusal.no_status_date
  if day > status_date { fail Refusal.after_status_date(day) }
  if not @calendar.is_working(day) { fail Refusal.day_off(day) }
}

pub fn Plan.reopen(edit self, id: TaskId) {
  claim succeeds == (old @tasks).has(id)
  claim if fails { identical(self, old self) } else { changes_only(old self, self, id) }
  claim if succeeds { @tasks[id] == Task { ..(old @tasks)[id], finished: none } }

  if not @tasks.has(id) { fail Refusal.no_such_task }
  @tasks[id].finished = none
}

pub fn Plan.link(edit self, link: Link) {
  claim identical(self, Plan { ..old self, links: @links })
  claim if fails { identical(self, old self) }
  claim if succeeds { is_permutation(@links.all, old @links.all + [link]) }

  // A new link between two tasks is refused only if it would make a loop.
  claim if fails and @tasks.has(link.from.id) and @tasks.has(link.to.id) {
    (any other in @links.all { other.from == link.from and other.to == link.to })
      or any route: List<TaskId> { leads(@links.all, route, link.to.id, link.from.id) }
  }

  if not @tasks.has(link.from.id) or not @tasks.has(link.to.id) { fail Refusal.no_such_task }
  if @links.all.any(other => other.has_same_ends(link)) { fail Refusal.already_linked }
  @links.add(link)
}

pub fn Plan.unlink(edit self, link: Link) {
  claim identical(self, Plan { ..old self, links: @links })
  claim @links.all
    == (old @links.all).filter(other => other.from != link.from or other.to != link.to)

  @links.remove(link)
}

// Gives a task the length, the fixed date and the links into it that it has in the original, and
// its hold if that's on the same work. Its progress is a record of what happened, so that stays.
pub fn Plan.put_back(edit self, id: TaskId, original: Plan) {
  claim if fails { identical(self, old self) }
  claim if succeeds { is_open(old self, id) and is_as_in(original, self, id) }
  claim if succeeds {
    (was, now) = ((old @tasks)[id], @tasks[id])
    now == Task { ..was, length: now.length, hold: now.hold, fixed: now.fixed }
  }

  // Nothing that was entered for another task changes, and no row moves.
  claim keeps_other_tasks(old self, self, id) and @tasks.keys() == (old @tasks).keys()
  claim every link: Link {
    link.to.id == id or @links.all.has(link) == (old @links.all).has(link)
  }

  // It's refused only if it would leave a milestone under way, or make a loop.
  claim if fails and is_open(old self, id) and original.tasks.has(id) {
    (@tasks[id].under_way is not none and original.tasks[id].length == 0)
      or any link in original.links.all {
        link.to.id == id and any route: List<TaskId> { leads(@links.all, route, id, link.from.id) }
      }
  }

  @check_unfinished(id)
  planned = original.tasks.get(id) else fail Refusal.not_in_original
  if planned.is_milestone() and @tasks[id].is_under_way() { fail Refusal.was_milestone(id) }
  if not @waits_as_in(original, id) { @links.set_into(id, @links_to_put_back(id, original)) }
  @tasks[id] = @tasks[id].planned_as(planned)
}

pub fn Plan.can_put_back(self, id: TaskId, original: Plan) -> Bool {
  claim result
    == (is_open(self, id) and original.tasks.has(id) and not is_as_in(original, self, id))

  task = @tasks.get(id) else return false
  planned = original.tasks.get(id) else return false
  not task.is_finished() and (task != task.planned_as(planned) or not @waits_as_in(original, id))
}

// The task has the original's length and fixed date, and just the original's links into it, less
// any from a task that has been deleted. It has the original's hold if it's under way in both plans
// or in neither, and otherwise none.
spec fn is_as_in(original: Plan, plan: Plan, id: TaskId) -> Bool {
  was = original.tasks.get(id) else return false
  now = plan.tasks.get(id) else return false
  now.length == was.length
    and now.hold
      == (if (now.under_way is none) == (was.under_way is none) { was.hold } else { none })
    and now.fixed == was.fixed
    and every link: Link {
      link.to.id != id
        or plan.links.all.has(link)
          == (original.links.all.has(link) and plan.tasks.has(link.from.id))
    }
}

// The tasks that this one waits for in the original, and that have since been deleted.
pub fn Plan.deleted_leaders(self, id: TaskId, original: Plan) -> List<TaskId> {
  claim every leader: TaskId {
    result.has(leader)
      == (not @tasks.has(leader)
        and any link in original.links.all { link.from.id == leader and link.to.id == id })
  }

  links = original.links.all.filter(link => link.to.id == id and not @tasks.has(link.from.id))
  original.tasks.keys().filter(leader => links.any(link => link.from.id == leader))
}

fn Plan.links_to_put_back(self, id: TaskId, original: Plan) -> List<Link> {
  original.links.all.filter(link => link.to.id == id and @tasks.has(link.from.id))
}

fn Plan.waits_as_in(self, original: Plan, id: TaskId) -> Bool {
  wanted = @links_to_put_back(id, original)
  wanted.all(link => @links.all.has(link))
    and @links.all.all(link => link.to.id != id or wanted.has(link))
}
