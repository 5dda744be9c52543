import test_tabs { css, open_blank_tab, open_tab }
import ./page_helpers { bill, enter, finish, open_plan, part, slip }
import ./rules/helpers { link, manual, march, plan_under_way, small_plan }
import ./rules/plan { Plan }

with test_tabs

test "the example in README.md runs as shown" {
  set_time_limit(120s)
  tab = open_tab("/")
  for target in ["Project", "New project", "Calendar"] { tab.click(target) }
  enter(tab, "Project start", "2027-03-01")
  for (name, days) in [("Design", 3), ("Build", 5), ("Manual", 2), ("Ship", 2)] {
    tab.type("New task", name)
    enter(tab, "Its length in working days", "{days}")
  }

  links = [("Build", "Design"), ("Manual", "Design"), ("Ship", "Build"), ("Ship", "Manual")]
  for (follower, leader) in links {
    tab.click(follower)
    enter(tab, "Add a task to wait for", leader)
  }

  expect finish(tab) == "Fri, Mar 12, 2027"
  expect tab.texts(css("#chain .figure")) == ["3 of 4 open tasks"]
  expect tab.texts(css(part(manual, "note"))) == ["3 days slack"]
  for target in ["Delays", "Save as the original", "Manual"] { tab.click(target) }
  expect tab.count(css(".lane .original")) == 4
  enter(tab, "Start", "2027-03-11")
  expect finish(tab) == "Tue, Mar 16, 2027" and slip(tab) == "2 working days late"
  tab.click("Delays")
  expect tab.is_visible("Why the finish is late")
    and bill(tab) == [
      "“Manual” starts later than it had to", "+5",
      "Slack took up some of it", "−3",
      "Working days late", "2",
    ]
}

// Four strands of fifty tasks, where each task also waits for one in the next strand.
fn large_plan() -> Plan {
  var plan = Plan(march(1))
  for week in 1..=20 {
    plan.set_calendar(plan.calendar.with_holiday(march(1 + week * 14), "Day off"))
  }

  for id in 1..=200 {
    plan.add("Task {id}", 5)
    if id > 4 { plan.link(link(id - 4, id)) }
    if id > 4 and id % 4 != 0 { plan.link(link(id - 3, id)) }
  }

  plan
}

test "a drag pushes a plan of two hundred tasks" {
  set_time_limit(120s)
  tab = open_plan(large_plan(), original: large_plan())
  tab.point_at(css("#lanes"), 22.0, 17.0)
  tab.pointer_down()
  for step in 1..=4 { tab.point_at(css("#lanes"), 22.0 + F64(step * 70), 17.0) }
  tab.pointer_up()

  // Each day is 2 pixels wide, so that was twenty weeks, with nine holidays before the drop.
  expect slip(tab) == "91 working days late"
}

test "a status date pushes a plan of two hundred tasks, with fifty under way" {
  set_time_limit(120s)
  var plan = large_plan()
  plan.set_status_date(march(5))
  for id in 1..=50 { plan.set_progress(id, march(1), 5) }
  tab = open_plan(plan, original: large_plan())
  tab.click("Calendar")
  enter(tab, "Status date", "2027-03-12")
  expect slip(tab) == "10 working days late"
  expect tab.texts(css(".mark")) == List.filled(50, "5 days left")
}

test "the page fits a phone, a tablet and a laptop, with each name beside its bar" {
  tab = open_blank_tab()
  tab.resize(each(390, 900, 1280), 800)
  tab.visit("/")
  expect not tab.overflows_horizontally(css("html"))
  for figure in ["finish", "slip", "chain", "fixed"] {
    expect not tab.overflows_horizontally(css("#{figure} .figure"))
  }

  expect tab.bounding_boxes(css(".names li")).map(box => box.y)
    == tab.bounding_boxes(css(".lane")).map(box => box.y)
  tab.click("Health inspection")
  expect not tab.overflows_horizontally(css("aside .body"))
}

test "clicking and typing at random never breaks the page" {
  set_time_limit(120s)
  tab = open_plan(original: small_plan())
  tab.click(each("Manual", "Calendar", "Table"))
  tab.run_random_steps(60)
}

test "nor does it break a page that has progress" {
  set_time_limit(120s)
  tab = open_plan(plan_under_way(), original: small_plan())
  tab.click(each("Build", "Manual is finished"))
  tab.run_random_steps(40)
}

test "the divider can be clicked without being moved" {
  tab = open_plan()
  tab.click(css("[role=separator]"))
  expect tab.is_visible("No original plan yet")
}
