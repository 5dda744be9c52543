import ./helpers { build, design, link, march, ship, small_plan }

test "a project's length counts from a task that was finished before its start" {
  var plan = small_plan()
  plan.finish_as_scheduled(design)
  plan.set_start(march(8))
  expect Schedule(plan).length() == 12
}

test "a link with days to spare isn't on the chain, even if both its tasks are" {
  var plan = small_plan()
  plan.link(link(design, ship))
  schedule = Schedule(plan)
  expect plan.links.all.filter(it => schedule.is_critical(it))
    == [link(design, build), link(build, ship)]
}

test "the chain runs through days left, in their order, and never from an actual start" {
  var plan = small_plan()
  plan.set_status_date(march(5))
  plan.set_progress(design, march(2), 2)
  plan.set_progress(build, march(1), 4)
  plan.link(link(design, ship, lag: 10, from: :start))
  schedule = Schedule(plan)
  expect schedule.critical_rows().map(row => row.id) == [design, build, ship]
  expect plan.links.all.filter(it => schedule.is_critical(it))
    == [link(design, build), link(build, ship)]
}
