import test_tabs { css, open_tab }
import ./page_helpers { open_plan }

with test_tabs

test "a change can be undone and redone, and outlasts a reload" {
  tab = open_plan()
  expect tab.is_disabled("Undo")
  tab.click("Design is finished")
  tab.click("Undo")
  expect not tab.is_checked("Design is finished") and tab.is_disabled("Undo")
  tab.click("Redo")
  tab.reload()
  expect tab.is_checked("Design is finished")
}

test "another tab's change shows here, and Undo can't erase it" {
  tab = open_plan()
  tab.click("Design is finished")
  open_tab("/").click("Build is finished")
  expect tab.count(css(".lane.tone-finished")) == 2 and tab.is_disabled("Undo")
}

test "the project is renamed, but not to nothing" {
  tab = open_plan()
  for name in ["Large", "  "] {
    tab.type("Project name", name)
    tab.press("enter")
    expect tab.value("Project name") == "Large"
  }
}

test "work goes on when the browser has no room to save it" {
  tab = open_plan()
  tab.set_storage_full(true)
  tab.click("Design is finished")
  tab.click("Build is finished")
  expect tab.count(css(".lane.tone-finished")) == 2
}
