// Putting a task back as it was in the original. Its button is tested in ../put_back.tests.
import ./helpers { History, build, design, edited, link, manual, march, ship, small_plan }
import ./links { Link, Loop, TaskId }
import ./plan { Plan, Refusal }
import ./schedule { Schedule }
import ./tasks { Task }

test "each thing that can differ is noticed by itself, and put back" {
  var plan = edited(small_plan(), [
    each(
      :days_to_do(build, 0),
      :shift(build, 2),
      :fix(build, :due_by, 12),
      :unlink(build),
      :relink(build, :start, :start, 0),
      :relink(build, :finish, :finish, 0),
      :relink(build, :finish, :start, 1),
      :join(manual, :finish, build, :start, 0),
    ),
  ])
  expect plan.tasks.keys().filter(id => plan.can_put_back(id, small_plan())) == [build]
  plan.put_back(build, small_plan())
  expect plan.tasks == small_plan().tasks
  expect Set.of(plan.links.all) == Set.of(small_plan().links.all)
}

test "a link that would now make a loop stops all of it" {
  var plan = small_plan()
  plan.unlink(link(manual, ship))
  plan.link(link(ship, manual))
  plan.set_days_to_do(ship, 4)
  before = copy plan
  expect plan.put_back(ship, small_plan()) fails Loop { route: [ship, manual] }
  expect plan == before
}

test "a finished task, a new one and a deleted one can't be put back" {
  var plan = edited(small_plan(), [
    :days_to_do(design, 4),
    :finish_as_scheduled(design),
    :add(1),
    :remove(manual),
  ])
  expect [design, 5, manual].all(id => not plan.can_put_back(id, small_plan()))
  expect plan.put_back(design, small_plan()) fails Refusal.is_finished
  expect plan.put_back(5, small_plan()) fails Refusal.not_in_original
  expect plan.put_back(manual, small_plan()) fails Refusal.no_such_task
}

test "a task that the original had finished isn't ticked again" {
  original = edited(small_plan(), [:finish_as_scheduled(design)])
  var plan = edited(original, [:reopen(design)])
  expect not plan.can_put_back(design, original)
  plan.set_days_to_do(design, 9)
  plan.put_back(design, original)
  expect plan == small_plan()
}

test "a task that's under way keeps its progress, and gets no hold from before it started" {
  original = edited(small_plan(), [:shift(manual, 3)])
  var plan = edited(original, [:days_to_do(manual, 6), :status(2), :progress(manual, 1, 1)])
  plan.put_back(manual, original)
  expect plan.tasks[manual].hold is none
  row = Schedule(plan).rows[manual]
  expect (row.span.start, row.to_do.start, row.span.last_day()) == (march(1), march(8), march(8))
  plan.clear_progress(manual)
  expect plan.tasks[manual].length == 2
}

test "it matches putting the task back by hand, one link at a time" (history: History) {
  (original, before) = history.plans()
  for id, task in before.tasks {
    var plan = copy before
    plan.put_back(id, original) catch _ {}
    links = relinked_by_hand(before, original, id)
    was = original.tasks.get(id) else task
    if task.is_finished() or not original.tasks.has(id) {
      expect plan == before and not before.can_put_back(id, original)
    } else if links is none or (task.is_under_way() and was.length == 0) {
      expect plan == before and before.can_put_back(id, original)
    } else {
      var tasks = copy before.tasks
      tasks[id] = Task { ..was, name: task.name, finished: none, under_way: task.under_way }
      if task.is_under_way() != was.is_under_way() { tasks[id].hold = none }
      expect plan.tasks.values() == tasks.values() and Set.of(plan.links.all) == links
      expect not plan.links.has_repeat() and not plan.can_put_back(id, original)
      expect before.can_put_back(id, original) == (plan != before)
    }
  }
}

// Returns none if a link is refused.
fn relinked_by_hand(take plan: Plan, original: Plan, id: TaskId) -> Set<Link>? {
  for it in plan.links.into(id) { plan.unlink(it) }
  for it in original.links.into(id) {
    if plan.tasks.has(it.from.id) {
      plan.link(it) catch _ { return none }
    }
  }

  Set.of(plan.links.all)
}
