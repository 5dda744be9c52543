// A finished task's fixed date, in each place where the page shows it.
import test_tabs { BrowserTab, css }
import ./page_helpers { bar_days, day_at, enter, finish, open_plan, part }
import ./rules/helpers { build, manual, march, ship, small_plan }
import ./rules/tasks { FixedDate }

with test_tabs

// Build is due on 10 March, and Ship on the 19th. Build runs until the 15th, and is then ticked.
fn open_after_late_build() -> BrowserTab {
  var plan = small_plan()
  plan.fix_overriding_hold(build, FixedDate { promise: :due_by, day: march(10) })
  plan.fix_overriding_hold(ship, FixedDate { promise: :due_by, day: march(19) })
  plan.set_days_to_do(build, 8)
  tab = open_plan(plan, original: small_plan())
  for target in ["Design is finished", "Build is finished"] { tab.click(target) }
  tab
}

test "a task that finished late still breaks its date, and holds up nothing more" {
  tab = open_after_late_build()
  expect tab.texts(css("#fixed dd")) == ["1 of 2 broken", "“Build” by 3 days"]
  expect bar_days(tab, build) == (4, 15) and day_at(tab, part(build, "flag.broken")) == 11
  expect tab.texts(css(part(manual, "note"))) == ["6 days slack"]
  expect tab.texts(css("#chain dd")) == ["1 of 2 open tasks", "First: “Ship”"]
  expect finish(tab) == "Wed, Mar 17, 2027"
}

test "its status says so on the chart, in its panel, in the table and in the spreadsheet" {
  set_time_limit(120s)
  status = "Finished, missed its date by 3 days"
  tab = open_after_late_build()
  expect tab.texts(css(part(build, "note"))) == [status]
  expect tab.name_of(css("#bar-2")) == "Build: Mar 4 – Mar 15. {status}."
  tab.click("“Build” by 3 days")
  expect tab.texts(css(".verdict.broken strong")) == ["Mar 4 – Mar 15 · {status}"]
  tab.click("Table")
  expect tab.texts(css(".standing")) == ["Finished", status, "6 days slack", "Controls the finish"]
  for target in ["Project", "Export a spreadsheet (CSV)"] { tab.click(target) }
  expect tab.downloads()[0].text().lines()[2] == "Build,2027-03-04,2027-03-15,8,,3,\"{status}\""
}

test "the summary names an unfinished task before a finished one that missed by more" {
  tab = open_after_late_build()
  tab.click("Ship")
  enter(tab, "Fixed date", "2027-03-16")
  expect tab.texts(css("#fixed dd")) == ["2 of 2 broken", "“Ship” by 1 day"]
  tab.click("Ship is finished")
  expect tab.texts(css("#fixed dd")) == ["2 of 2 broken", "“Build” by 3 days"]
}

test "the miss is counted in the present working days, and is at least one" {
  tab = open_after_late_build()
  tab.click("Calendar")
  for (day, miss) in [(11, "2 days"), (12, "1 day"), (15, "1 day")] {
    tab.type("Holiday date", "2027-03-{day}")
    tab.click("Add holiday")
    expect tab.texts(css(part(build, "note"))) == ["Finished, missed its date by {miss}"]
    expect bar_days(tab, build) == (4, 15)
  }
}

test "a date that was kept still counts, and so does a fixed start on a day off" {
  var plan = small_plan()
  plan.fix_overriding_hold(build, FixedDate { promise: :due_by, day: march(10) })
  tab = open_plan(plan, original: small_plan())
  for target in ["Build", "Build is finished"] { tab.click(target) }
  expect tab.texts(css("#fixed dd")) == ["1 of 1 kept", "None is broken"]
  expect tab.texts(css(".verdict strong")) == ["Mar 4 – Mar 10 · Finished"]
  expect day_at(tab, part(build, "flag:not(.broken)")) == 11

  tab.click("Ship")
  tab.type("Kind of fixed date", "Must start on")
  enter(tab, "Fixed date", "2027-03-13")
  tab.click("Ship is finished")
  expect tab.texts(css("#fixed dd")) == ["1 of 2 broken", "“Ship” by 1 day"]
  expect tab.texts(css(".verdict strong"))
    == ["Mar 15 – Mar 16 · Finished, missed its date by 1 day"]
}

test "a long status isn't cut off, at the end of the chart or in the table" {
  set_time_limit(120s)
  var plan = small_plan()
  plan.fix_overriding_hold(ship, FixedDate { promise: :due_by, day: march(19) })
  plan.set_days_to_do(ship, 365)
  plan.finish_as_scheduled(ship)
  tab = open_plan(plan)
  tab.click("Zoom in")
  (lane, note) =
    (tab.bounding_box(css(".tone-finished.lane")), tab.bounding_box(css(".note.broken")))
  expect note.x + note.width <= lane.x + lane.width and note.y + note.height <= lane.y + lane.height
  expect not tab.overflows_horizontally(css(".note.broken"))
  tab.click("Table")
  expect not tab.overflows_horizontally(css("td:has(.standing), td:has(.standing) > *"))
}
