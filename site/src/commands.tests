import test_tabs { css, role }
import ./page_helpers { bar_days, open_plan }
import ./rules/helpers { build }

with test_tabs

test "the keys delete, undo and redo, but not while someone is typing" {
  tab = open_plan()
  tab.click("Manual")
  tab.press_in("Task name", "delete")
  expect tab.count(css(".bar")) == 4
  tab.press_in(css("#bar-3"), "delete")
  expect tab.count(css(".bar")) == 3
  tab.press("ctrl+z")
  expect tab.count(css(".bar")) == 4
  tab.press("ctrl+shift+z")
  expect tab.count(css(".bar")) == 3
  tab.press("n")
  expect tab.is_focused("New task") and tab.value("New task") == ""
}

test "Undo waits until a drag is over" {
  tab = open_plan()
  tab.click("Ship is finished")
  tab.point_at(css("#lanes"), 80.0, 17.0)
  tab.pointer_down()
  tab.point_at(css("#lanes"), 136.0, 17.0)
  tab.press("ctrl+z")
  expect tab.is_checked("Ship is finished")
}

test "zooming changes the scale, and Fit brings it back" {
  tab = open_plan()
  tab.click(each("Zoom in", "Zoom out"))
  expect bar_days(tab, build) != (4, 10)
  tab.click("Fit")
  expect bar_days(tab, build) == (4, 10)
}

test "help opens and closes" {
  tab = open_plan()
  if each(true, false) { tab.press("?") } else { tab.click("Help") }
  expect tab.has_text(role(:dialog), "Make it a day longer")
  tab.click("Close")
  expect tab.count(role(:dialog)) == 0
}

test "Delete takes the bar that has the focus, and not one that was picked earlier" {
  tab = open_plan()
  tab.click("Design")
  tab.press_in(css("#bar-3"), "delete")
  expect tab.texts(css(".name")) == ["Design", "Build", "Ship"]
}
