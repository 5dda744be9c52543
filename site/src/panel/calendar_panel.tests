import test_tabs
import ../page_helpers { bar_days, open_plan }
import ../rules/helpers { build, design, ship }

with test_tabs

test "a holiday pushes the work after it, until it's removed" {
  tab = open_plan()
  tab.click("Calendar")
  tab.type("Holiday date", "2027-03-09")
  tab.click("Add holiday")
  expect bar_days(tab, ship) == (12, 15) and tab.value("Holiday date") == ""
  tab.click("Remove Holiday, Tue, Mar 9, 2027")
  expect bar_days(tab, ship) == (11, 12)
}

test "a holiday needs a date in range, and its name is kept until it has one" {
  tab = open_plan()
  tab.click("Calendar")
  tab.type("Holiday name", "Fair")
  tab.type("Holiday date", each("", "1927-03-09"))
  tab.click("Add holiday")
  expect tab.is_disabled("Undo") and tab.value("Holiday name") == "Fair"
}

test "the working week can change, but keeps at least one day" {
  tab = open_plan()
  tab.click("Calendar")
  tab.click("Sat")
  expect bar_days(tab, build) == (4, 9)
  for day in ["Tue", "Wed", "Thu", "Fri", "Sat"] { tab.click(day) }
  expect bar_days(tab, design) == (1, 15) and tab.is_disabled("Mon")
}

test "a later start and a shorter week move everything but the finished tasks" {
  tab = open_plan()
  tab.click("Design is finished")
  tab.click("Calendar")
  tab.type("Project start", "2027-03-08")
  tab.click("Tue")
  expect bar_days(tab, design) == (1, 3) and bar_days(tab, build) == (8, 15)
}
