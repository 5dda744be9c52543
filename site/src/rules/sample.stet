// The project that a first visit shows. It's a little under way, and has begun to slip.
import ./days { Day, monday_of }
import ./links { Edge, End, Lag, Link, TaskId }
import ./plan { Plan }
import ./project { Project }
import ./tasks { FixedDate, Length }

pub fn sample_project(today: Day) -> Project {
  bakery(monday_of(today) - 14) catch _ { panic("the sample breaks a rule") }
}

fn bakery(start: Day) -> Project {
  var plan = Plan(start)
  plan.set_calendar(plan.calendar.with_holiday(start + 28, "Town holiday"))
  lease = add(edit plan, "Sign the lease", 2, [])
  strip = add(edit plan, "Strip out the old shop", 5, [lease])
  drawings = add(edit plan, "Draw the floor plan", 4, [lease])
  permit = add(edit plan, "Get the building permit", 6, [drawings])
  oven = add(edit plan, "Have the oven built", 12, [drawings])
  plumbing = add(edit plan, "Plumbing and wiring", 4, [permit, strip])
  counter = add(edit plan, "Make the counter", 7, [])
  join(edit plan, plumbing, :start, counter, lag: 2)
  plaster = add(edit plan, "Plaster and tile", 4, [plumbing])
  kitchen = add(edit plan, "Install the kitchen", 2, [plaster, oven])
  inspection = add(edit plan, "Health inspection", 1, [kitchen])
  plan.fix_overriding_hold(inspection, FixedDate { promise: :due_by, day: start + 42 })
  paint = add(edit plan, "Paint", 3, [])
  join(edit plan, plaster, :finish, paint, lag: 2)
  furnish = add(edit plan, "Furnish the shop", 3, [paint, counter])
  hire = add(edit plan, "Hire the team", 8, [permit])
  train = add(edit plan, "Train the team", 5, [hire])
  _ = add(edit plan, "Ready to open", 0, [furnish, train, inspection])

  original = copy plan
  plan.set_days_to_do(drawings, 6)
  plan.set_days_to_do(plumbing, 5)
  for id in [lease, strip, drawings] { plan.finish_as_scheduled(id) }
  Project { name: "Opening the corner bakery", plan, original }
}

fn add(edit plan: Plan, name: Str, length: Length, leaders: [TaskId]) -> TaskId {
  id = plan.add(name, length)
  for leader in leaders { join(edit plan, leader, :finish, id) }
  id
}

fn join(edit plan: Plan, leader: TaskId, edge: Edge, follower: TaskId, lag: Lag = 0) {
  plan.link(Link { from: End { id: leader, edge }, to: End { id: follower, edge: :start }, lag })
}
