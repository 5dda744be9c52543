import test_tabs { css, open_tab }
import ../page_helpers { bar_days, bill, causes, days_under, enter, finish, open_plan, part, slip }
import ../rules/helpers { build, design, link, manual, march, ship, small_plan }

with test_tabs

test "once an original is saved, a delay is traced to its cause" {
  tab = open_plan()
  tab.click("Save as the original")
  expect tab.is_visible("On time") and tab.count(css(".lane .original")) == 4
  tab.press_in(css("#bar-3"), "right")
  expect tab.is_visible("The finish hasn't slipped") and tab.is_visible("1 late task")
  for _ in 0..4 { tab.press("shift+right") }
  expect bill(tab) == [
    "“Manual” starts later than it had to", "+1",
    "“Manual” got longer", "+4",
    "Slack took up some of it", "−3",
    "Working days late", "2",
  ]
  expect tab.texts(css(".route button")) == ["Manual", "Ship"]
  expect tab.texts(css("#late-tasks :is(b, button)")) == ["+5", "Manual", "+2", "Ship"]
  expect tab.texts(css("#late-tasks li:last-child .reason"))
    == ["“Manual” starts later than it had to", "“Manual” got longer"]
}

test "changes to the start, the calendar and the links are put in words" {
  var plan = small_plan()
  plan.set_start(march(2))
  plan.set_calendar(plan.calendar.with_holiday(march(9), "Fair"))
  plan.link(link(manual, build))
  plan.set_days_to_do(ship, 1)
  tab = open_plan(plan, original: small_plan())
  expect bill(tab) == [
    "There are more days off", "+1",
    "The project starts later", "+1",
    "“Build” now waits for “Manual”", "+2",
    "“Ship” got shorter", "−1",
    "Working days late", "3",
  ]
}

test "a longer wait is the whole cause" {
  tab = open_plan(original: small_plan())
  tab.click("Ship")
  enter(tab, "Working days after Build", "2")
  expect finish(tab) == "Tue, Mar 16, 2027"
  expect causes(tab) == ["The wait after “Build” got longer", "+2"]
}

test "a holiday that's removed from a finished task leaves its dates, and is the whole cause" {
  set_time_limit(120s)
  tab = open_plan(original: small_plan())
  tab.click("Calendar")
  tab.type("Holiday date", "2027-03-09")
  for target in ["Add holiday", "Build is finished", "Remove Holiday, Tue, Mar 9, 2027"] {
    tab.click(target)
  }

  expect bar_days(tab, build) == (4, 11) and finish(tab) == "Mon, Mar 15, 2027"
  expect causes(tab) == ["The days off during “Build” changed after it was finished", "+1"]
}

test "a late task has its own causes, which needn't be those of the finish" {
  var plan = small_plan()
  plan.set_days_to_do(design, 4)
  plan.set_days_to_do(build, 9)
  tab = open_plan(plan, original: small_plan())
  tab.click(css("#bar-3"))
  expect bill(tab) == ["“Design” got longer", "+1", "Working days late", "1"]
}

test "a small drag in the sample adds its own line, wherever causes are shown" {
  tab = open_tab("/")
  tab.press_in(css("#bar-12"), "right")
  (drawings, plumbing, furnish) = (
    "“Draw the floor plan” got longer",
    "“Plumbing and wiring” got longer",
    "“Furnish the shop” starts later than it had to",
  )
  lines: List<Text> = [drawings, "+2", plumbing, "+1", furnish, "+1", "Working days late", "4"]
  expect tab.is_visible("Why the finish is late") and bill(tab) == lines
  expect tab.texts(css(".route button")).first() == "Draw the floor plan"
  expect tab.texts(css("#late-tasks li:last-child .reason")) == [drawings, plumbing, furnish]
  tab.click(css("#bar-12"))
  expect tab.is_visible("Why it's late") and bill(tab) == lines
}

test "a finished task that a new working day has left behind isn't said to have been moved" {
  var plan = small_plan()
  plan.set_days_to_do(design, 5)
  for id in [design, build, manual] { plan.finish_as_scheduled(id) }
  tab = open_plan(plan, original: small_plan())
  for target in ["Calendar", "Sat"] { tab.click(target) }
  expect finish(tab) == "Mon, Mar 15, 2027" and slip(tab) == "2 working days late"
  expect causes(tab) == [
    "“Design” got longer", "+2",
    "“Build” started later than it had to", "+1",
    "There are fewer days off", "−1",
  ]
}

test "nor is a task that a stretch has held, which can still be released" {
  var original = small_plan()
  original.link(link(build, manual, to: :finish))
  var plan = copy original
  plan.set_days_to_do(build, 10)
  tab = open_plan(plan, original: original)
  for _ in 0..2 { tab.press_in(css("#bar-3"), "shift+right") }
  expect finish(tab) == "Tue, Mar 23, 2027" and slip(tab) == "7 working days late"
  expect causes(tab) == ["“Build” got longer", "+5", "“Manual” starts later than it had to", "+2"]

  held = "It's held, and starts no sooner than Mar 16. Release it"
  tab.click(css(".name", text: "Manual"))
  expect tab.texts(css(".held")) == [held]
  for _ in 0..2 { tab.press_in(css("#bar-3"), "shift+left") }
  expect tab.value("Working days") == "2" and tab.texts(css(".held")) == [held]
  tab.click("Release it")
  expect tab.count(css(".held")) == 0
}

test "days that a deletion won back have their line, wherever causes are shown" {
  var plan = small_plan()
  plan.remove(build)
  added = plan.add("Buy in", 6)
  plan.link(link(design, added))
  plan.link(link(added, ship))
  tab = open_plan(plan, original: small_plan())
  lines: List<Text> = [
    "“Buy in” was added",
    "+6",
    "“Build” was deleted",
    "−5",
    "Working days late",
    "1",
  ]
  expect tab.is_visible("Why the finish is late") and bill(tab) == lines
  expect tab.texts(css("#late-tasks :is(b, .reason, button)"))
    == ["+1", "“Buy in” was added", "“Build” was deleted, which won back 5 days", "Ship"]
  tab.click(css("#bar-4"))
  expect tab.is_visible("Why it's late") and bill(tab) == lines
}

test "the original is replaced only after asking" {
  var plan = small_plan()
  plan.set_days_to_do(design, 4)
  tab = open_plan(plan, original: small_plan())
  tab.click("Make this plan the original")
  tab.click("Cancel")
  expect days_under(tab, part(design, "original")) == (1, 3)
  tab.click("Make this plan the original")
  tab.click("Replace")
  expect days_under(tab, part(design, "original")) == (1, 4) and tab.is_visible("On time")
}
