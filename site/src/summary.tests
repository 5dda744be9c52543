import test_tabs { css }
import ./page_helpers { finish, open_plan, slip }
import ./rules/helpers { design, manual, march, ship, small_plan }
import ./rules/plan { Plan }
import ./rules/tasks { FixedDate }

with test_tabs

test "the summary has the finish, the slip, the chain and the fixed dates" {
  var plan = small_plan()
  plan.set_days_to_do(design, 5)
  for (id, day) in [(design, 2), (manual, 12), (ship, 15)] {
    plan.fix_overriding_hold(id, FixedDate { promise: :due_by, day: march(day) })
  }

  plan.finish_as_scheduled(design)
  tab = open_plan(plan, original: small_plan())
  expect tab.texts(css("#finish dd")) == ["Tue, Mar 16, 2027", "12 working days in all"]
  expect tab.texts(css("#slip dd")) == ["2 working days late", "It was Fri, Mar 12, 2027"]
  expect tab.texts(css("#chain dd")) == ["2 of 3 open tasks", "First: “Build”"]
  expect tab.texts(css("#fixed dd")) == ["2 of 3 broken", "“Ship” by 1 day"]
}

test "an empty project has a summary too" {
  tab = open_plan(Plan(march(1)))
  expect tab.texts(css(".figure"))
    == ["No date yet", "Nothing to compare", "0 of 0 open tasks", "None"]
}

test "if just the last task is finished, no open task controls the finish" {
  tab = open_plan(original: small_plan())
  for target in ["Ship is finished", "Ship"] { tab.click(target) }
  expect finish(tab) == "Fri, Mar 12, 2027"
  expect tab.texts(css("#chain dd")) == ["0 of 3 open tasks", "No open task ends last"]
  expect tab.texts(css(".note")) == ["2 days slack", "2 days slack", "5 days slack"]
  expect tab.is_visible("It never moves. Untick it in the list to change its dates.")
}

test "an early finish is called early, and the worst of the broken dates is named" {
  var plan = small_plan()
  plan.set_days_to_do(design, 2)
  for (id, day) in [(design, 1), (manual, 1), (ship, 9)] {
    plan.fix_overriding_hold(id, FixedDate { promise: :due_by, day: march(day) })
  }

  tab = open_plan(plan, original: small_plan())
  expect slip(tab) == "1 working day early"
  expect tab.texts(css("#fixed dd")) == ["3 of 3 broken", "“Manual” by 3 days"]
}

test "a long slip is shown whole, and so are the figures beside it" {
  set_time_limit(120s)
  (width, days) = each((1280, 151), (1280, 2500), (1080, 151), (390, 151))
  var plan = small_plan()
  plan.fix_overriding_hold(ship, FixedDate { promise: :due_by, day: march(12) })
  plan.shift(design, days)
  tab = open_plan(plan, original: small_plan())
  tab.resize(width, 800)
  expect slip(tab) == "{days.with_commas()} working days late"
  for figure in ["finish", "slip", "chain", "fixed"] {
    expect not tab.overflows_horizontally(css("#{figure} .figure"))
  }
}
