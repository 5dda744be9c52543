// Setting the status date, and where the page shows it.
import test_tabs { BrowserTab, css, wait }
import ./page_helpers { bar_days, causes, day_at, days_under, enter, finish, open_plan, part, slip }
import ./rules/helpers { design, march, small_plan }

with test_tabs

fn open_calendar() -> BrowserTab {
  tab = open_plan(original: small_plan())
  tab.click("Calendar")
  tab
}

test "a status date pushes the work that hasn't started, until it's cleared" {
  tab = open_calendar()
  enter(tab, "Status date", "2027-03-05")
  expect bar_days(tab, design) == (8, 10) and days_under(tab, part(design, "original")) == (1, 3)
  expect finish(tab) == "Fri, Mar 19, 2027" and slip(tab) == "5 working days late"
  expect tab.texts(css("#status-date dd")) == ["Fri, Mar 5, 2027"]
  expect day_at(tab, ".line.status-date") == 6
  expect causes(tab) == ["“Design” hasn't started", "+5"]

  for target in ["Fri, Mar 5, 2027", "Clear the status date"] { tab.click(target) }
  expect slip(tab) == "On time" and tab.value("Status date") == ""
  expect tab.count(css("#status-date, .line.status-date")) == 0
}

test "a button makes it today, and it doesn't move on by itself" {
  tab = open_calendar()
  tab.click("Today, as the status date")
  expect tab.value("Status date") == "2027-03-01" and bar_days(tab, design) == (2, 4)
  wait(25h)
  tab.reload()
  expect tab.texts(css("#status-date dd")) == ["Mon, Mar 1, 2027"]
  for target in ["Calendar", "Today, as the status date"] { tab.click(target) }
  expect tab.value("Status date") == "2027-03-02"
}

test "the chart widens to mark it, but not over decades" {
  (typed, marks) = each(("2026-12-25", 1), ("2000-01-01", 0))
  tab = open_calendar()
  enter(tab, "Status date", typed)
  expect tab.value("Status date") == typed and tab.count(css(".line.status-date")) == marks
  expect tab.texts(css("#finish dd")) == ["Fri, Mar 12, 2027", "10 working days in all"]
}

test "one that would push the work past ten years is refused" {
  tab = open_calendar()
  enter(tab, "Status date", "2072-03-05")
  expect tab.has_text(css(".toast"), "10 years") and tab.value("Status date") == ""
}

test "a task that it holds says so when it's moved back" {
  var plan = small_plan()
  plan.set_status_date(march(5))
  tab = open_plan(plan)
  tab.press_in(css("#bar-1"), "left")
  expect tab.has_text(css(".toast"), "comes after the status date") and tab.is_disabled("Undo")
}
