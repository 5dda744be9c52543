import json
import test_tabs { BrowserTab, TabStorageArea, css, open_tab }
import ./page_helpers { bar_days, enter, open_plan }
import ./rules/helpers { march, small_plan }
import ./rules/plan { Plan }
import ./rules/project { Project }

with test_tabs

fn choose(tab: BrowserTab, item: Str) {
  tab.click("Project")
  tab.click(item)
}

fn open_file(tab: BrowserTab, contents: [u8]) {
  tab.add_file("plan.json", "application/json", contents)
  tab.drop_files(css("main"), ["plan.json"])
}

test "the untouched sample gives way to a new project, which starts today" {
  tab = open_tab("/")
  choose(tab, "New project")
  expect tab.count(css(".bar")) == 0 and tab.is_focused("New task")
  enter(tab, "New task", "Think")
  expect bar_days(tab, 1) == (1, 3)
}

test "someone's work is replaced only if they agree, and Undo brings it back" {
  tab = open_plan()
  choose(tab, "Sample project")
  tab.click("Cancel")
  expect tab.count(css(".bar")) == 4
  choose(tab, "Sample project")
  tab.click("Replace")
  expect tab.count(css(".bar")) == 15
  tab.click("Undo")
  expect tab.count(css(".bar")) == 4
}

test "a project that has only its original left isn't replaced without asking" {
  tab = open_plan(Plan(march(1)), original: small_plan())
  choose(tab, "New project")
  expect tab.is_visible("Replace “Small”?")
}

test "however little is saved, no way of replacing it works without a yes" {
  tab = open_plan(Plan(march(1)))
  saved = tab.stored(:unsent, "project") else panic("nothing is saved")
  way = each("New project", "Sample project", "A file")
  if way == "A file" {
    open_file(tab, json.encode(Project { name: "Other", plan: small_plan() }).bytes)
  } else {
    choose(tab, way)
  }

  expect tab.stored(:unsent, "project") == saved
  tab.click("Replace")
  expect tab.stored(:unsent, "project") != saved
}

test "a saved file opens in another browser, with its original" {
  first = open_plan(original: small_plan())
  choose(first, "Save to a file")
  expect first.downloads()[0].name == "Small.json"
  second = open_tab("/", browser: "other")
  open_file(second, first.downloads()[0].body)
  expect second.value("Project name") == "Small" and second.count(css(".lane .original")) == 4
}

test "a file that isn't a project changes nothing" {
  tab = open_plan()
  open_file(tab, each("", "[1, 2]", `{"name":"Half"}`).bytes)
  expect tab.is_visible("plan.json isn't a project that this page can open.")
    and tab.is_disabled("Undo")
}

test "nor does one that repeats a link, or whose next task would get a bad id" {
  var original = small_plan()
  original.add("Dropped", 1)
  var plan = copy original
  plan.remove(5)
  (good, bad) = each(
    (`"to":{"id":3`, `"to":{"id":2`),
    (`"next_id":6},`, `"next_id":5},`),
    (`"next_id":6},`, `"next_id":9223372036854775807},`),
  )
  tab = open_tab("/")
  open_file(tab, json.encode(Project { name: "Edited", plan, original }).replace(good, bad).bytes)
  expect tab.is_visible("plan.json isn't a project that this page can open.")
}

test "a saved project that can't be read is reported, and isn't erased" {
  tab = open_plan()
  tab.store(:unsent, "project", "damaged")
  tab.reload()
  expect tab.has_text(css(".alert"), "couldn't be read")
  tab.click("Paint is finished")
  expect tab.stored(:unsent, "project.unread") == "damaged"
}

test "its text is downloaded as it is, whichever version saved it, and that changes nothing" {
  set_time_limit(120s)
  area: TabStorageArea = each(:unsent, :local)
  text = each(`{"name":"Café fit-out","plan":`, "\u{feff} 🥐\r\n\u{0}\n", "")
  tab = open_tab("/")
  tab.store(:local, "project", "older, and damaged too")
  tab.store(area, "project", text)
  keys = tab.stored_keys(:unsent)
  for count in 1..=2 {
    tab.reload()
    expect tab.value("Project name") == "Opening the corner bakery"
    expect tab.has_text(css(".alert"), "Download the saved text before you change anything.")
    tab.click("Download the saved text")
    expect tab.downloads().size == count and tab.downloads()[count - 1].body == text.bytes
    expect tab.stored(area, "project") == text and tab.stored_keys(:unsent) == keys
    expect tab.is_disabled("Undo")
  }
}
