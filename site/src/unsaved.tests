// What the page does about a change that the browser couldn't save.
import test_tabs { BrowserTab, css, open_tab, wait }
import ./page_helpers { open_plan, store_plan }
import ./rules/helpers { design, small_plan }
import ./rules/project { read_file }

with test_tabs

// A test's tab always agrees to leave. test/stay.py has someone who stays.
const asked: List<Text> = ["Leave site?"]

fn open_with_storage_full() -> BrowserTab {
  tab = open_plan()
  tab.set_storage_full(true)
  tab
}

test "the browser asks before an unsaved tick is lost, even once the warning is dismissed" {
  tab = open_with_storage_full()
  for target in ["Design is finished", "Dismiss", "Project", "Save to a file"] { tab.click(target) }
  expect read_file(tab.downloads()[0].text())?.plan.tasks[design].is_finished() == true
  tab.reload()
  expect tab.browser_messages() == asked
}

test "once a save works again, the warning goes and nothing is asked" {
  tab = open_with_storage_full()
  tab.click("Design is finished")
  wait(5m)
  expect tab.has_text(css("body"), "couldn't be saved")
    and tab.has_text(css(".toast"), "“Save to a file”")
  tab.set_storage_full(false)
  tab.click("Build is finished")
  expect not tab.has_text(css("body"), "couldn't be saved")
  tab.reload()
  expect tab.browser_messages() == []
  expect tab.is_checked("Design is finished") and tab.is_checked("Build is finished")
}

// These two try each change with storage full, and then again with room, when no more is asked.
test "whatever the change, the browser asks just when it couldn't be saved" {
  set_time_limit(120s)
  clicks = each(
    "Ship is finished, Undo",
    "Ship is finished, Undo, Redo",
    "Save as the original",
    "Manual, Delete task",
    "Calendar, Sat",
    "Project, New project, Replace",
  ).split_text(", ")
  tab = open_plan()
  for is_full in [true, false] {
    for target in clicks[..clicks.size - 1] { tab.click(target) }
    was = tab.stored(:unsent, "project")
    tab.set_storage_full(is_full)
    tab.click(clicks[clicks.size - 1])
    expect (tab.stored(:unsent, "project") == was) == is_full
    tab.reload()
    expect tab.browser_messages() == asked
    tab.set_storage_full(false)
  }
}

test "so it does for what's still being typed, when the page is reloaded or left" {
  set_time_limit(120s)
  (panel, field, typed) = each(
    ("Manual", "Project name", "Larger"),
    ("Manual", "Task name", "User's guide"),
    ("Manual", "Working days", "14"),
    ("Manual", "Start", "2027-03-09"),
    ("Manual", "Working days after Design", "12"),
    ("Calendar", "Project start", "2027-03-02"),
  )
  tab = open_plan()
  for is_full in [true, false] {
    tab.set_storage_full(is_full)
    tab.click(panel)
    tab.press_in(field, "shift")  // A date waits for Enter only once a key has been pressed.
    tab.type(field, typed)
    if panel == "Calendar" { tab.visit("/?again") } else { tab.reload() }
    expect tab.browser_messages() == asked
  }
}

test "nothing is asked if storage is full but nothing has changed" {
  tab = open_with_storage_full()
  tab.click("Manual")
  tab.focus("Start")
  tab.reload()
  expect tab.browser_messages() == []
}

test "a tab with an unsaved change doesn't erase what another has saved since, nor lose its own" {
  set_time_limit(120s)
  tab = open_with_storage_full()
  tab.click("Design is finished")
  tab.set_storage_full(false)
  open_tab("/").click("Manual is finished")
  tab.click("Build is finished")
  expect tab.is_checked("Design is finished") and tab.is_checked("Build is finished")
  tab.reload()
  expect tab.is_checked("Manual is finished") and tab.browser_messages() == asked
}

test "nothing that saves in such a tab can erase that, whether or not the tab has heard of it" {
  set_time_limit(120s)
  tab = open_with_storage_full()
  for target in ["Design is finished", "Build is finished"] { tab.click(target) }
  tab.set_storage_full(false)
  var plan = small_plan()
  plan.add("Market", 3)
  store_plan(tab, plan, is_heard: each(true, false))
  saved = tab.stored(:unsent, "project")
  clicks = "Undo, Redo, Save as the original, Manual, Delete task, Project, New project, Replace"
  for target in clicks.split_text(", ") {
    tab.click(target)
    expect tab.stored(:unsent, "project") == saved
  }

  tab.reload()
  expect tab.is_visible("Market") and tab.browser_messages() == asked
}

test "once all its unsaved changes are undone, it catches up, and nothing is asked" {
  tab = open_with_storage_full()
  tab.click("Design is finished")
  tab.set_storage_full(false)
  var plan = small_plan()
  plan.add("Market", 3)
  store_plan(tab, plan)
  tab.click("Undo")
  expect tab.is_visible("Market") and not tab.has_text(css("body"), "couldn't be saved")
  tab.reload()
  expect tab.is_visible("Market") and tab.browser_messages() == []
}

test "a first save that failed is made good too, whatever the browser had before" {
  set_time_limit(120s)
  tab = open_tab("/")
  tab.store(:unsent, "project", each(none, some("damaged")))
  tab.set_storage_full(true)
  tab.click("Paint is finished")
  tab.set_storage_full(false)
  tab.click("Hire the team is finished")
  tab.reload()
  expect tab.count(css(".lane.tone-finished")) == 5 and tab.browser_messages() == []
}
