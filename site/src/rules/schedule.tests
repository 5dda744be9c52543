import ./helpers { build, design, link, march, ship, small_plan }

test "a project's length counts from a task that was finished before its start" {
  var plan = small_plan()
  plan.finish(design)
  plan.set_start(march(8))
  expect Schedule(plan).length() == 12
}

test "a link with days to spare isn't on the chain, even if both its tasks are" {
  var plan = small_plan()
  plan.link(link(design, ship))
  schedule = Schedule(plan)
  expect plan.links.all.filter(it => schedule.is_critical(it))
    == [link(design, build), link(build, ship)]
}
