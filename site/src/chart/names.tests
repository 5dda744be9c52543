import test_tabs { css }
import ../page_helpers { bar_days, open_plan }
import ../rules/helpers { build, manual, small_plan }

with test_tabs

test "a new task begins with the project, and the field is ready for the next" {
  tab = open_plan()
  tab.type("New task", " Market ")
  tab.type("Its length in working days", "6")
  tab.click("Add task")
  expect tab.texts(css(".name")).last() == "Market" and bar_days(tab, 5) == (1, 8)
  expect tab.value("New task") == "" and tab.is_focused("New task") and tab.is_disabled("Add task")
}

test "a task isn't added without a proper length" {
  tab = open_plan()
  tab.type("New task", "Market")
  tab.type("Its length in working days", each("", "-1", "soon", "366"))
  tab.press_in("New task", "enter")
  expect tab.count(css(".bar")) == 4 and tab.value("New task") == "Market"
}

test "ticking a task finishes it, and unticking reopens it" {
  tab = open_plan()
  tab.click("Manual is finished")
  expect tab.is_visible("Manual: Mar 4 – Mar 5. Finished.") and tab.count(css(".note")) == 0
  tab.click("Manual is finished")
  expect tab.texts(css(".note")) == ["3 days slack"]
}

test "each row shows how far its finish has slipped" {
  var plan = small_plan()
  plan.set_days_to_do(build, 3)
  plan.shift(manual, 2)
  tab = open_plan(plan, original: small_plan())
  expect tab.texts(css(".entry .slip")) == ["−2", "+2", "−1"]
}

test "a row is moved by its handle, and takes its bar along" {
  tab = open_plan()
  tab.press_in(css(".names li:first-child > button"), "space")
  tab.press("down")
  tab.press("space")
  expect tab.texts(css(".bar")) == ["5d", "3d", "2d", "2d"]
  tab.reload()
  expect tab.texts(css(".name")) == ["Build", "Design", "Manual", "Ship"]
}
