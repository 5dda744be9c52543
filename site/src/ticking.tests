import random
import test_tabs { BrowserTab, css }
import ./page_helpers { bar_days, causes, day_at, enter, finish, open_plan, part, slip, store_plan }
import ./rules/calendar { Calendar }
import ./rules/days { date_of }
import ./rules/helpers { build, design, edited, link, manual, march, ship, small_plan }
import ./rules/plan { Plan }

with test_tabs

fn open_as_of(day: Int, original: Plan = small_plan()) -> BrowserTab {
  var plan = copy original
  plan.set_status_date(march(day))
  open_plan(plan, original: original)
}

test "a tick offers the planned days, and takes the actual ones" {
  tab = open_as_of(5)
  tab.click("Design is finished")
  expect tab.value("Actual first day") == "2027-03-01"
  expect tab.value("Actual last day") == "2027-03-03"
  tab.type("Actual last day", "2027-03-04")
  tab.click("Mark as finished")
  expect tab.is_checked("Design is finished") and tab.count(css("dialog")) == 0
  expect bar_days(tab, design) == (1, 4) and bar_days(tab, build) == (8, 12)
  expect finish(tab) == "Tue, Mar 16, 2027"
  expect causes(tab) == ["“Design” got longer", "+1", "“Build” hasn't started", "+1"]
  tab.click("Design")
  expect tab.value("Working days") == "4"
  tab.click("Design is finished")
  expect bar_days(tab, design) == (8, 11)
}

test "cancelling changes nothing, and neither does a key that's pressed meanwhile" {
  tab = open_as_of(5)
  for target in ["Design", "Design is finished"] { tab.click(target) }
  tab.type("Actual last day", "2027-03-04")
  tab.press_in("Cancel", "delete")
  if each(false, true) { tab.press("escape") } else { tab.click("Cancel") }
  expect not tab.is_checked("Design is finished") and tab.is_disabled("Undo")
  tab.click("Design is finished")
  expect tab.value("Actual last day") == "2027-03-03"
}

test "days that can't be actual are refused, and the question stays" {
  (first, last, reason) = each(
    ("2027-03-05", "2027-03-04", "The last day can't be sooner than the first."),
    ("2027-02-28", "2027-03-04", "Sun, Feb 28, 2027 isn't a working day."),
    ("2027-03-01", "2027-03-08", "Mon, Mar 8, 2027 is after the status date."),
    ("1927-03-01", "2027-03-04", "Dates have to be from 2000 to 2099."),
  )
  tab = open_as_of(5)
  tab.click("Build is finished")
  tab.type("Actual first day", first)
  tab.type("Actual last day", last)
  tab.click("Mark as finished")
  expect tab.has_text(css(".toast"), reason) and tab.value("Actual first day") == first
  tab.click("Cancel")
  expect tab.is_disabled("Undo")
}

test "work that went to plan takes one more click each, and a milestone has one day" {
  set_time_limit(120s)
  var original = small_plan()
  handover = original.add("Handover", 0)
  original.link(link(ship, handover))
  tab = open_as_of(12, original: original)
  for name in ["Design", "Build", "Manual", "Ship"] {
    for target in ["{name} is finished", "Mark as finished"] { tab.click(target) }
  }

  expect [design, build, manual, ship].map(id => bar_days(tab, id))
    == [(1, 3), (4, 10), (4, 5), (11, 12)]
  expect day_at(tab, part(handover, "place")) == 16
  expect causes(tab) == ["“Handover” hasn't been reached", "+1"]
  tab.click("Handover is finished")
  expect tab.value("Actual day") == "2027-03-12" and tab.count(css("dialog input")) == 1
  tab.click("Mark as finished")
  expect slip(tab) == "On time"
}

test "the question goes if another tab takes away its task or its status date" {
  tab = open_as_of(5)
  tab.click("Design is finished")
  var plan = small_plan()
  if each(false, true) {
    plan.set_status_date(march(5))
    plan.remove(design)
  }

  store_plan(tab, plan)
  expect tab.count(css("dialog")) == 0
  tab.press("n")
  expect tab.is_focused("New task")
}

// As of 5 March, Build has been under way for two days, and has three left.
fn open_under_way() -> BrowserTab {
  plan =
    edited(small_plan(), [:status(5), :finish_as_reported(design, 1, 3), :progress(build, 4, 3)])
  open_plan(plan, original: small_plan())
}

fn move_status_date(tab: BrowserTab, day: Str) {
  tab.click("Calendar")
  enter(tab, "Status date", day)
  tab.click("Build")
}

fn offer_for_build(tab: BrowserTab) -> (Text, Text) {
  tab.click("Build is finished")
  days = (tab.value("Actual first day"), tab.value("Actual last day"))
  tab.click("Cancel")
  days
}

test "correcting an actual start leaves the last day that's offered" {
  tab = open_under_way()
  move_status_date(tab, "2027-03-12")
  enter(tab, "Actual start", "2027-03-05")
  expect offer_for_build(tab) == ("2027-03-05", "2027-03-10")
}

test "days left that are entered again count from then, even as the same number" {
  is_entered = each(false, true)
  tab = open_under_way()
  move_status_date(tab, "2027-03-12")
  if is_entered { enter(tab, "Days left", "3") }
  tab.reload()
  move_status_date(tab, "2027-03-19")
  expect offer_for_build(tab)
    == ("2027-03-04", if is_entered { "2027-03-17" } else { "2027-03-10" })
}

test "days left count from the original's status date, if that was saved after they were entered" {
  set_time_limit(120s)
  tab = open_under_way()
  move_status_date(tab, "2027-03-12")
  for target in ["Delays", "Make this plan the original", "Replace"] { tab.click(target) }
  expect bar_days(tab, build) == (4, 17)
  move_status_date(tab, "2027-03-19")
  expect offer_for_build(tab) == ("2027-03-04", "2027-03-17")
}

fn in_march(day: Int) -> Text { "{date_of(march(day))}" }

// Every day is worked, so the last day is that of the entry, plus the days that were entered.
test "whatever else is done, a tick counts the days left from when they were last entered" {
  set_time_limit(240s)
  var rng = random.new(u64(each(0..6))), plan = small_plan()
  plan.set_calendar(Calendar { week: [true; 7] })
  plan = edited(plan, [:status(5), :finish_as_reported(design, 1, 3), :progress(build, 4, 1)])
  tab = open_plan(plan)
  var today = 5, entered_on = 5, left = 1
  for _ in 0..6 {
    today += 5
    move_status_date(tab, in_march(today))
    expect offer_for_build(tab).1 == in_march(entered_on + left)
    match rng.below(7) {
      0 | 1 => enter(tab, "Actual start", in_march(1 + rng.below(5)))
      2 => for field in ["Days left", "Task name"] { tab.focus(field) }
      3 => enter(tab, "Days left", ["0", "", "two"][rng.below(3)])
      4 => {
        // This is no stretch at all, if there's just one day left.
        tab.press_in(css("#bar-2"), "shift+left")
        if left > 1 { (entered_on, left) = (today, left - 1) }
      }
      else => {
        (entered_on, left) = (today, left + rng.below(2) * if left < 3 { 1 } else { -1 })
        tab.type("Days left", "{left}")
        if rng.chance(0.5) { tab.press("enter") } else { tab.focus("Task name") }
      }
    }
  }

  move_status_date(tab, in_march(today + 5))
  expect offer_for_build(tab).1 == in_march(entered_on + left)
}

test "the same days left are entered by leaving the field or the page, as one step for Undo" {
  tab = open_under_way()
  move_status_date(tab, "2027-03-12")
  tab.type("Days left", "3")
  is_reloaded = each(false, true)
  if is_reloaded { tab.reload() } else { tab.click("Manual") }
  move_status_date(tab, "2027-03-19")
  expect offer_for_build(tab).1 == "2027-03-17"
  if is_reloaded { return }
  for _ in 0..2 { tab.click("Undo") }
  expect tab.texts(css("#status-date dd")) == ["Fri, Mar 12, 2027"]
  expect offer_for_build(tab).1 == "2027-03-10"
}

test "an entry that's turned down doesn't enter the old days left again" {
  set_time_limit(120s)
  tab = open_under_way()
  move_status_date(tab, "2027-03-12")
  (typed, reason) = each(("two", "This isn't valid."), ("0", "Enter from 1 to 365"))
  tab.type("Days left", typed)
  if each(false, true) { tab.press("enter") }
  tab.focus("Task name")
  expect tab.value("Days left") == "3" and tab.has_text(css("body"), reason)
  expect offer_for_build(tab).1 == "2027-03-10"
}
