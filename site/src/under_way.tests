// Reporting that a task is under way, and what the page then shows.
import test_tabs { BrowserTab, css, open_tab, wait }
import ./page_helpers {
  bar_days, causes, day_width, days_under, enter, finish, open_plan, part, slip, x_of,
}
import ./rules/helpers { build, design, link, manual, march, small_plan }
import ./rules/plan { Plan }
import ./rules/tasks { FixedDate }

with test_tabs

// As of Friday 5 March, Design was done a day late.
fn after_design() -> Plan {
  var plan = small_plan()
  plan.set_status_date(march(5))
  plan.finish_as_reported(design, march(1), march(4))
  plan
}

fn with_build_under_way() -> Plan {
  var plan = after_design()
  plan.set_progress(build, march(5), 6)
  plan
}

fn start(tab: BrowserTab, name: Str, day: Str, days_left: Int) {
  tab.click(name)
  tab.type("Actual start", day)
  tab.type("Days left", "{days_left}")
  tab.click("Mark as under way")
}

// A part of a bar is placed from the bar's start. This gives its first and last days of March.
fn part_days(tab: BrowserTab, id: Int, class: Str) -> (Int, Int) {
  (first, last) = days_under(tab, part(id, class))
  start = bar_days(tab, id).0 + 1
  (start + first, start + last)
}

test "a task is given its days left, which a later status date leaves alone" {
  tab = open_plan(after_design(), original: small_plan())
  start(tab, "Build", "2027-03-05", 6)
  expect bar_days(tab, build) == (5, 15) and tab.texts(css("#bar-2")) == ["7d"]
  expect tab.value("Working days") == "7" and tab.is_focused("Days left")
  expect part_days(tab, build, "done") == (5, 5) and tab.count(css(".pause")) == 0
  expect tab.texts(css(part(manual, "note"))) == ["4 days slack"]
  expect finish(tab) == "Wed, Mar 17, 2027"
  expect causes(tab) == ["“Design” got longer", "+1", "“Build” got longer", "+2"]

  tab.click("Calendar")
  enter(tab, "Status date", "2027-03-09")
  expect bar_days(tab, build) == (5, 17) and finish(tab) == "Fri, Mar 19, 2027"
  tab.click("Build")
  expect tab.value("Days left") == "6"
  tab.click("Undo")
  expect tab.texts(css("#status-date dd")) == ["Fri, Mar 5, 2027"]
}

test "a drag moves its days left, and not what follows its start" {
  set_time_limit(120s)
  var plan = with_build_under_way()
  plan.set_progress(manual, march(5), 1)
  train = plan.add("Train", 3)
  plan.link(link(manual, train, lag: 2, from: :start))
  tab = open_plan(plan, original: small_plan())
  expect bar_days(tab, manual) == (5, 8) and bar_days(tab, train) == (9, 11)
  expect tab.texts(css(part(manual, "note"))) == ["5 days slack"]
  tab.point_at(css("#lanes"), F64(x_of(6)), 93.0)
  tab.pointer_down()
  tab.point_at(css("#lanes"), F64(x_of(6) + 7 * day_width), 93.0)
  tab.pointer_up()
  expect bar_days(tab, manual) == (5, 15) and part_days(tab, manual, "pause") == (6, 14)
  expect finish(tab) == "Wed, Mar 17, 2027"
  tab.press_in(css("#bar-3"), "right")
  expect finish(tab) == "Thu, Mar 18, 2027" and bar_days(tab, train) == (9, 11)
  expect causes(tab)
    == ["“Design” got longer", "+1", "“Manual” got longer", "+6", "Slack took up some of it", "−3"]
}

test "a link holds back the days left of a task that didn't wait for it" {
  var plan = small_plan()
  plan.set_status_date(march(5))
  tab = open_plan(plan, original: small_plan())
  start(tab, "Design", "2027-03-01", 2)
  start(tab, "Build", "2027-03-04", 4)
  expect tab.name_of(css("#bar-1")) == "Design: Mar 1 – Mar 9. Controls the finish."
  expect bar_days(tab, build) == (4, 15) and tab.value("Resumes") == "2027-03-10"
  expect part_days(tab, build, "done") == (4, 5) and part_days(tab, build, "pause") == (6, 9)
  expect tab.attribute(css(`.critical[data-link="1-2"]`), "points")
    == "{x_of(10)},17 {x_of(10) + 7},17 {x_of(10) + 7},45"
  expect finish(tab) == "Wed, Mar 17, 2027"
  expect causes(tab) == ["“Design” got longer", "+4", "“Build” had a head start", "−1"]
  tab.press_in(css("#bar-2"), "left")
  expect tab.has_text(css(".toast"), "“Build” can't resume sooner, because it waits for “Design”.")
}

test "its fixed start is judged by its actual start, and leaves its slack alone" {
  var plan = small_plan()
  plan.fix_overriding_hold(manual, FixedDate { promise: :starts_on, day: march(4) })
  plan.set_status_date(march(5))
  plan.finish_as_reported(design, march(1), march(2))
  tab = open_plan(plan, original: small_plan())
  expect tab.texts(css("#fixed dd")) == ["1 of 1 broken", "“Manual” by 2 days"]
  start(tab, "Build", "2027-03-03", 2)
  start(tab, "Manual", "2027-03-05", 1)
  expect tab.texts(css("#fixed dd")) == ["1 of 1 broken", "“Manual” by 1 day"]
  expect tab.texts(css(".verdict > *")) == [
    "Mar 5 – Mar 8 · 1 day slack, missed its date by 1 day",
    "It can slip 1 working day harmlessly, and end as late as Mar 9.",
  ]
  expect finish(tab) == "Thu, Mar 11, 2027"
  expect slip(tab) == "1 working day early"
  enter(tab, "Actual start", "2027-03-03")
  expect tab.texts(css("#fixed .figure")) == ["1 of 1 kept"]
}

test "its days left are corrected, stretched and held, and clearing them brings back its length" {
  tab = open_plan(with_build_under_way())
  tab.click("Build")
  enter(tab, "Days left", "2")
  tab.press_in(css("#bar-2"), "shift+right")
  expect tab.value("Days left") == "3" and bar_days(tab, build) == (5, 10)
  enter(tab, "Resumes", "2027-03-10")
  expect bar_days(tab, build) == (5, 12) and tab.has_text(css(".held"), "resumes no sooner")
  tab.click("Clear its progress")
  expect bar_days(tab, build) == (8, 12) and tab.value("Actual start") == ""
}

test "there's nowhere to enter progress without a status date, or for a milestone" {
  var plan = after_design()
  plan.add("Handover", 0)
  tab = open_plan(plan)
  for (name, forms) in [("Build", 1), ("Handover", 0), ("Design", 0)] {
    tab.click(name)
    expect tab.count(css("#actual-start")) == forms
  }

  for target in ["Calendar", "Clear the status date", "Build"] { tab.click(target) }
  expect tab.count(css("#actual-start")) == 0
}

test "progress that can't be is refused, and changes nothing" {
  set_time_limit(120s)
  tab = open_plan(with_build_under_way(), original: small_plan())
  saved = tab.stored(:unsent, "project")
  tab.click("Calendar")
  tab.click("Clear the status date")
  expect_refusal(tab, "“Build” has been under way since Fri, Mar 5, 2027")
  enter(tab, "Status date", "2027-03-04")
  expect_refusal(tab, "“Build” has been under way since Fri, Mar 5, 2027")
  start(tab, "Manual", "2027-03-08", 1)
  expect_refusal(tab, "Mon, Mar 8, 2027 is after the status date.")
  start(tab, "Manual", "2027-02-28", 1)
  expect_refusal(tab, "Sun, Feb 28, 2027 isn't a working day.")
  tab.click("Build")
  enter(tab, "Days left", "0")
  expect_refusal(tab, "Enter from 1 to 365 working days left")
  expect tab.value("Days left") == "6"
  tab.click("Build is finished")
  expect tab.value("Actual first day") == "2027-03-05"
  tab.type("Actual last day", "2027-03-04")
  tab.click("Mark as finished")
  expect_refusal(tab, "The last day can't be sooner than the first.")
  expect tab.stored(:unsent, "project") == saved
}

fn expect_refusal(tab: BrowserTab, reason: Str) {
  expect tab.has_text(css(".toast"), reason)
  wait(10s)
  expect tab.count(css(".toast")) == 0
}

test "a start before the project's is accepted, and outlasts a reload and a file" {
  set_time_limit(120s)
  first = open_plan(with_build_under_way(), original: small_plan())
  start(first, "Manual", "2027-02-26", 1)
  first.reload()
  for target in ["Project", "Save to a file"] { first.click(target) }
  second = open_tab("/", browser: "other")
  second.add_file("plan.json", "application/json", first.downloads()[0].body)
  second.drop_files(css("main"), ["plan.json"])
  for tab in [first, second] {
    expect tab.name_of(css("#bar-3")) == "Manual: Feb 26 – Mar 8. 5 days slack."
    expect tab.name_of(css("#bar-2")) == "Build: Mar 5 – Mar 15. Controls the finish."
    expect tab.texts(css("#status-date dd")) == ["Fri, Mar 5, 2027"]
  }
}
