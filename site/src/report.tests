import test_tabs { BrowserTab, css }
import ./page_helpers { enter, open_plan }
import ./rules/helpers { build, design, manual, march, small_plan }

with test_tabs

fn open_late_plan() -> BrowserTab {
  var plan = small_plan()
  plan.finish_as_scheduled(design)
  plan.set_days_to_do(build, 6)
  open_plan(plan, original: small_plan())
}

test "the table has each task's figures, and sorts by date" {
  tab = open_late_plan()
  tab.click("Table")
  tab.click(css("th button", text: "Finish"))
  expect tab.texts(css("td button")) == ["Design", "Manual", "Build", "Ship"]
  enter(tab, "Search the tasks", "manual")
  expect tab.texts(css("tr:has(.standing) td"))
    == ["Manual", "Thu, Mar 4, 2027", "Fri, Mar 5, 2027", "2", "4", "0", "4 days slack"]
}

test "the key for a new task goes back to the chart" {
  tab = open_plan()
  tab.click("Table")
  tab.press("n")
  expect tab.is_focused("New task")
}

test "the spreadsheet has the same figures" {
  tab = open_late_plan()
  tab.click("Project")
  tab.click("Export a spreadsheet (CSV)")
  expect tab.downloads()[0].text().replace("\u{feff}", "").replace("\"", "").lines() == [
    "Task,Start,Finish,Days,Slack,Slip,Status",
    "Design,2027-03-01,2027-03-03,3,,0,Finished",
    "Build,2027-03-04,2027-03-11,6,0,1,Controls the finish",
    "Manual,2027-03-04,2027-03-05,2,4,0,4 days slack",
    "Ship,2027-03-12,2027-03-15,2,0,1,Controls the finish",
  ]
}

test "a status date adds a last column, Progress, until it's cleared" {
  set_time_limit(120s)
  var plan = small_plan()
  plan.set_status_date(march(5))
  tab = open_plan(plan)
  tab.click("Table")
  expect tab.texts(css("tr:has(.standing) td:last-child"))
    == ["Should have started", "Not started", "Not started", "Not started"]
  expect tab.texts(css("th")).last() == "Progress"
  tab.resize(1280, 800)
  (heading, pane) = (tab.bounding_box(css("th:last-child")), tab.bounding_box(css(".report")))
  expect heading.x + heading.width <= pane.x + pane.width
  expect not tab.overflows_horizontally(css("td"))
  tab.click(css("th button", text: "Progress"))
  expect tab.texts(css("td button")).last() == "Design"
  for target in ["Calendar", "Clear the status date"] { tab.click(target) }
  expect tab.count(css("td button")) == 4
  expect tab.texts(css("th")).last() == "Status"
}

test "the spreadsheet has each kind of progress, and the task list marks whom to ask" {
  var plan = small_plan()
  plan.set_status_date(march(5))
  plan.finish_as_reported(design, march(1), march(4))
  expect open_plan(plan).texts(css(".mark")) == ["Should have started", "Should have started"]
  plan.set_progress(build, march(5), 6)
  plan.set_progress(manual, march(5), 1)
  plan.add("Order", 1)
  tab = open_plan(plan, original: small_plan())
  expect tab.texts(css(".mark")) == ["6 days left", "1 day left", "Should have started"]
  for target in ["Project", "Export a spreadsheet (CSV)"] { tab.click(target) }
  expect tab.downloads()[0].text().replace("\u{feff}", "").replace("\"", "").lines() == [
    "Task,Start,Finish,Days,Slack,Slip,Status,Progress",
    "Design,2027-03-01,2027-03-04,4,,1,Finished,Finished",
    "Build,2027-03-05,2027-03-15,7,0,3,Controls the finish,6 days left",
    "Manual,2027-03-05,2027-03-08,2,5,1,5 days slack,1 day left",
    "Ship,2027-03-16,2027-03-17,2,0,3,Controls the finish,Not started",
    "Order,2027-03-08,2027-03-08,1,7,,7 days slack,Should have started",
  ]
}
