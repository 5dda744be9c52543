import test_tabs { BrowserTab, css }
import ./page_helpers { open_plan }
import ./rules/helpers { build, design, small_plan }

with test_tabs

fn open_late_plan() -> BrowserTab {
  var plan = small_plan()
  plan.finish(design)
  plan.set_length(build, 6)
  open_plan(plan, original: small_plan())
}

test "the table has each task's figures, and sorts by date" {
  tab = open_late_plan()
  tab.click("Table")
  tab.click(css("th button", text: "Finish"))
  expect tab.texts(css("td button")) == ["Design", "Manual", "Build", "Ship"]
  tab.type("Search the tasks", "manual")
  tab.press("enter")
  expect tab.texts(css("tr:has(.standing) td"))
    == ["Manual", "Thu, Mar 4, 2027", "Fri, Mar 5, 2027", "2", "4", "0", "4 days slack"]
}

test "the key for a new task goes back to the chart" {
  tab = open_plan()
  tab.click("Table")
  tab.press("n")
  expect tab.is_focused("New task")
}

test "the spreadsheet has the same figures" {
  tab = open_late_plan()
  tab.click("Project")
  tab.click("Export a spreadsheet (CSV)")
  expect tab.downloads()[0].text().replace("\u{feff}", "").replace("\"", "").lines() == [
    "Task,Start,Finish,Days,Slack,Slip,Status",
    "Design,2027-03-01,2027-03-03,3,,0,Finished",
    "Build,2027-03-04,2027-03-11,6,0,1,Controls the finish",
    "Manual,2027-03-04,2027-03-05,2,4,0,4 days slack",
    "Ship,2027-03-12,2027-03-15,2,0,1,Controls the finish",
  ]
}
