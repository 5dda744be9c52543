import test_tabs { BrowserTab, css }
import ../page_helpers { bar_days, enter, open_plan }
import ../rules/helpers { build, design, link, manual, small_plan }
import ../rules/links { Edge }

with test_tabs

fn wait_for(tab: BrowserTab, name: Str) { enter(tab, "Add a task to wait for", name) }

test "a link is added by name, given a wait and other ends, and removed" {
  tab = open_plan()
  tab.click("Manual")
  wait_for(tab, "bui")
  expect bar_days(tab, manual) == (11, 12)
  enter(tab, "Working days after Build", "3")
  expect bar_days(tab, manual) == (16, 17)
  tab.type("The end of Build to wait for", "starts")
  expect bar_days(tab, manual) == (9, 10)
  tab.type("The end that waits for Build", "Finish")
  expect bar_days(tab, manual) == (5, 8)  // Build's first three days are the 4th, 5th and 8th.
  tab.click("Unlink Build")
  expect bar_days(tab, manual) == (4, 5)
}

test "a task that would make a loop is marked, and refused" {
  tab = open_plan()
  tab.click("Build")
  tab.type("Add a task to wait for", "s")
  expect tab.texts(css("[role=option]")) == ["Design", "Ship (would make a loop)"]
  wait_for(tab, "ship")
  expect tab.is_visible("That link would make a loop: Build → Ship → Build.")
  expect tab.is_disabled("Undo")
}

test "a link that's changed to match another is refused, and neither is lost" {
  var plan = small_plan()
  plan.link(link(design, build, from: :start))
  tab = open_plan(plan)
  tab.click("Build")
  leading_end = css("aside li:first-child select:last-child")
  tab.type(leading_end, "finishes")
  expect tab.is_visible("Those two ends are linked already.") and tab.value(leading_end) == "start"
  expect tab.count(css(`[data-link="1-2"]`)) == 2
}

test "a change that's taken back by keyboard leaves the leader's other link alone" {
  var plan = small_plan()
  plan.link(link(design, build, lag: 9, from: :start, to: :finish))
  tab = open_plan(plan)
  tab.click("Build")
  tab.press_in(css("aside li:first-child select:last-child"), "down")
  expect bar_days(tab, build) == (10, 16)
  tab.press("up")
  expect bar_days(tab, build) == (5, 11)
}

test "the focus stays on a link's field, whichever end of two links is changed" {
  set_time_limit(120s)
  var plan = small_plan()
  (from, to) = each((Edge.start, Edge.start), (Edge.start, Edge.finish), (Edge.finish, Edge.finish))
  plan.link(link(design, build, 9, from, to))
  tab = open_plan(plan)
  tab.click("Build")
  focused_wait = css("aside li:focus-within input")
  field = "select:{each("first", "last")}-child"
  tab.focus(css("aside li:nth-child({each(1, 2)}) {field}"))
  days = tab.value(focused_wait)
  tab.press(if tab.value(css("select:focus")) == "start" { "down" } else { "up" })
  expect tab.value(focused_wait) == days and tab.count(css("{field}:focus")) == 1
}

test "a task lists those that follow it" {
  tab = open_plan()
  tab.click("Design")
  expect tab.texts(css("#followers button")) == ["Build", "Manual"]
  tab.click("Go to Manual")
  expect tab.value("Task name") == "Manual"
}
