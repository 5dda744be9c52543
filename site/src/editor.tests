import json
import test_tabs { BrowserTab, css, open_blank_tab, open_tab }
import ./page_helpers { enter, open_plan, store_plan }
import ./rules/helpers { small_plan }
import ./rules/project { Project }

with test_tabs

test "a change can be undone and redone, and outlasts a reload" {
  tab = open_plan()
  expect tab.is_disabled("Undo")
  tab.click("Design is finished")
  tab.click("Undo")
  expect not tab.is_checked("Design is finished") and tab.is_disabled("Undo")
  tab.click("Redo")
  tab.reload()
  expect tab.is_checked("Design is finished")
}

test "another tab's change shows here, and Undo can't erase it" {
  tab = open_plan()
  tab.click("Design is finished")
  open_tab("/").click("Build is finished")
  expect tab.count(css(".lane.tone-finished")) == 2 and tab.is_disabled("Undo")
}

fn add_task_unheard(tab: BrowserTab) {
  var plan = small_plan()
  plan.add("Market", 3)
  store_plan(tab, plan, is_heard: false)
}

test "a tab that has missed a change catches up, and says so" {
  tab = open_plan()
  add_task_unheard(tab)
  tab.click("Design is finished")
  expect tab.is_visible("Market") and not tab.is_checked("Design is finished")
  expect tab.has_text(css(".toast"), "Another tab")
  tab.click("Design is finished")
  tab.reload()
  expect tab.is_visible("Market") and tab.is_checked("Design is finished")
}

test "nothing that saves can erase a change that this tab has missed" {
  set_time_limit(120s)
  tab = open_plan()
  for target in ["Design is finished", "Build is finished", "Undo"] { tab.click(target) }
  add_task_unheard(tab)
  clicks = each(
    "Undo",
    "Redo",
    "Ship is finished",
    "Save as the original",
    "Manual, Delete task",
    "Calendar, Sat",
    "Project, New project, Replace",
  )
  for target in clicks.split_text(", ") { tab.click(target) }
  expect tab.is_disabled("Undo") and tab.is_disabled("Redo")
  tab.reload()
  expect tab.texts(css(".name")) == ["Design", "Build", "Manual", "Ship", "Market"]
}

test "the project is renamed, but not to nothing" {
  tab = open_plan()
  for name in ["Large", "  "] {
    enter(tab, "Project name", name)
    expect tab.value("Project name") == "Large"
  }
}

test "a name that's still being typed is kept when the page is left" {
  tab = open_plan()
  tab.type("Project name", "Large")
  tab.reload()
  expect tab.value("Project name") == "Large"
}

test "so is what's typed in any other field that has no button" {
  set_time_limit(120s)
  (panel, field, typed) = each(
    (css("#bar-3"), "Task name", "Guide"),
    (css("#bar-3"), "Working days", "4"),
    (css("#bar-3"), "Start", "2027-03-09"),
    (css("#bar-3"), "Working days after Design", "2"),
    ("Calendar", "Project start", "2027-03-02"),
  )
  tab = open_plan()
  tab.click(panel)
  tab.press_in(field, "shift")  // A date waits for Enter only once a key has been pressed.
  tab.type(field, typed)
  tab.reload()
  tab.click(panel)
  expect tab.value(field) == typed
}

test "work goes on when the browser has no room to save it" {
  tab = open_plan()
  tab.set_storage_full(true)
  tab.click("Design is finished")
  tab.click("Build is finished")
  expect tab.count(css(".lane.tone-finished")) == 2
  tab.set_storage_full(false)
  tab.click("Ship is finished")
  tab.reload()
  expect tab.count(css(".lane.tone-finished")) == 3
}

fn open_after_upgrade(saved_text: Str) -> BrowserTab {
  tab = open_blank_tab()
  tab.store(:local, "project", saved_text)
  tab.visit("/")
  tab
}

test "a project that an earlier version saved carries on, and counts as someone's work" {
  tab = open_after_upgrade(json.encode(Project { name: "Small", plan: small_plan() }))
  for target in ["Project", "New project", "Cancel", "Design is finished"] { tab.click(target) }
  tab.reload()
  expect tab.value("Project name") == "Small" and tab.is_checked("Design is finished")
}

test "one that can't be read is reported until there's new work, and isn't erased" {
  tab = open_after_upgrade("damaged")
  expect tab.has_text(css(".alert"), "couldn't be read")
  tab.click("Paint is finished")
  expect tab.count(css(".alert")) == 0 and tab.stored(:local, "project") == "damaged"
}

test "if a later save can't be read, the warning says that this is the older project" {
  tab = open_after_upgrade(json.encode(Project { name: "Small", plan: small_plan() }))
  tab.store(:unsent, "project", "damaged")
  tab.reload()
  expect tab.value("Project name") == "Small"
  expect tab.has_text(css(".alert"), "so this is an older one.")
  tab.store(:local, "project", none)
  expect tab.value("Project name") != "Small"
    and tab.has_text(css(".alert"), "so this is the sample.")
}
