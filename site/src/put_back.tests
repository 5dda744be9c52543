// The button that puts the picked task back as it was in the original.
import test_tabs { BrowserTab, css }
import ./page_helpers { bar_days, causes, enter, finish, open_plan, part, slip, store_plan }
import ./rules/helpers { build, design, edited, link, manual, march, ship, small_plan }
import ./rules/plan { Plan }

with test_tabs

const button = "Put back as in the original"

fn open_changed(plan: Plan) -> BrowserTab { open_plan(plan, original: small_plan()) }

fn put_back(tab: BrowserTab, id: Int) {
  tab.click(css("#bar-{id}"))
  tab.click(button)
}

// Picks each task in turn, and gives the names of those that have the button.
fn with_button(tab: BrowserTab) -> List<Text> {
  tab.texts(css(".name")).filter(name => {
    tab.click(css(".name", text: name))
    expect tab.value("Task name") == name
    tab.is_visible(button)
  })
}

// The links into the picked task.
fn leaders(tab: BrowserTab) -> List<Text> {
  tab.texts(css(".leader .link")).map(name => {
    (to, lag) = (tab.value("The end that waits for {name}"), tab.value("Working days after {name}"))
    "{to} {lag} after {name}'s {tab.value("The end of {name} to wait for")}"
  })
}

test "after a reload, one task is put back and another keeps its change, until Undo" {
  set_time_limit(120s)
  tab = open_changed(small_plan())
  tab.click("Build")
  enter(tab, "Working days", "8")
  for _ in 0..2 { tab.press_in(css("#bar-3"), "right") }
  expect finish(tab) == "Wed, Mar 17, 2027"
  tab.reload()
  put_back(tab, build)
  expect bar_days(tab, build) == (4, 10)
    and finish(tab) == "Fri, Mar 12, 2027"
    and slip(tab) == "On time"
  expect bar_days(tab, manual) == (8, 9) and tab.texts(css(".note")) == ["1 day slack"]
  expect with_button(tab) == ["Manual"] and tab.count(css(".toast")) == 0
  tab.click("Undo")
  expect tab.texts(css("#bar-2")) == ["8d"] and tab.is_disabled("Undo")
  tab.click("Redo")
  tab.reload()
  expect tab.texts(css("#bar-2")) == ["5d"]
}

test "it keeps its name, loses its hold, and is still pushed by a late leader" {
  var plan = small_plan()
  plan.stretch(design, 5)
  plan.stretch(build, 7)
  plan.shift(build, 3)
  plan.rename(build, "Make")
  tab = open_changed(plan)
  expect finish(tab) == "Tue, Mar 23, 2027"
  tab.click("Make")
  expect tab.is_visible("Release it")
  tab.click(button)
  expect tab.value("Task name") == "Make" and not tab.is_visible("Release it")
  expect bar_days(tab, build) == (8, 12) and finish(tab) == "Tue, Mar 16, 2027"
  expect tab.texts(css(".entry .slip"))[1] == "+2" and with_button(tab) == ["Design"]
  expect causes(tab) == ["“Design” got longer", "+2"]
}

test "it gets just the links that it had, and one Undo brings back the others" {
  set_time_limit(120s)
  var plan = small_plan()
  for leader in [build, manual] { plan.unlink(link(leader, ship)) }
  plan.link(link(manual, ship, lag: 1, from: :start))
  review = plan.add("Review", 7)
  plan.link(link(review, ship))
  tab = open_changed(plan)
  expect bar_days(tab, ship) == (10, 11)
  put_back(tab, ship)
  expect leaders(tab) == ["start 0 after Build's finish", "start 0 after Manual's finish"]
  expect bar_days(tab, ship) == (11, 12) and bar_days(tab, review) == (1, 9)
  expect tab.texts(css(part(review, "note"))) == ["3 days slack"] and with_button(tab) == []
  for target in [css("#bar-4"), "Undo"] { tab.click(target) }
  expect leaders(tab) == ["start 1 after Manual's start", "start 0 after Review's finish"]
  expect bar_days(tab, ship) == (10, 11)
}

test "a link from a deleted task doesn't count, and is left out with a message" {
  tab = open_changed(edited(small_plan(), [:remove(manual)]))
  expect with_button(tab) == []
  enter(tab, "Working days", "4")
  tab.click(button)
  expect leaders(tab) == ["start 0 after Build's finish"] and bar_days(tab, ship) == (11, 12)
  expect tab.is_visible("“Ship” can't wait for “Manual”, which has been deleted.")
  expect tab.texts(css(".name")) == ["Design", "Build", "Ship"]
}

test "the message names each deleted leader once, and no other deleted task" {
  original = edited(small_plan(), [:join(build, :start, ship, :start, 0)])
  plan = edited(original, [:remove(design), :remove(build), :remove(manual), :days_to_do(ship, 4)])
  tab = open_plan(plan, original)
  put_back(tab, ship)
  expect tab.is_visible("“Ship” can't wait for “Build” and “Manual”, which have been deleted.")
}

test "a milestone gets back its length, its hold and its fixed date" {
  original = edited(small_plan(), [:shift(manual, 2), :fix(manual, :due_by, 9)])
  tab = open_plan(
    edited(original, [:release(manual), :unfix(manual), :days_to_do(manual, 0)]),
    original,
  )
  tab.click("Manual")
  expect tab.value("Date") == "2027-03-03"
  tab.click(button)
  expect tab.texts(css(".verdict strong")) == ["Mar 8 – Mar 9 · No slack: fixed date"]
  expect tab.is_visible("Release it") and tab.texts(css("#fixed .figure")) == ["1 of 1 kept"]
}

test "a removed link is its follower's to put back" {
  var plan = small_plan()
  plan.unlink(link(build, ship))
  tab = open_changed(plan)
  expect with_button(tab) == ["Ship"]
  tab.click("Build")
  enter(tab, "Working days", "6")
  tab.click(button)
  expect bar_days(tab, build) == (4, 10) and bar_days(tab, ship) == (8, 9)
  expect finish(tab) == "Wed, Mar 10, 2027" and slip(tab) == "2 working days early"
}

test "a new name or row is nothing to put back, and nor is anything without an original" {
  var plan = small_plan()
  plan.rename(design, "Sketch")
  plan.reorder([build, manual, ship, design])
  expect with_button(open_changed(plan)) == []
  plan.set_days_to_do(build, 8)
  expect with_button(open_plan(plan)) == []
}

test "a loop is spelled out, and nothing is put back" {
  var plan = edited(small_plan(), [:remove(manual), :unlink(ship), :days_to_do(ship, 4)])
  plan.link(link(ship, design))
  tab = open_changed(plan)
  put_back(tab, ship)
  expect tab.is_visible("That link would make a loop: Ship → Design → Build → Ship.")
  expect tab.count(css(".toast")) == 1 and tab.is_disabled("Undo")
  expect tab.value("Working days") == "4"
}

test "a finished task has no button until it's unticked" {
  tab = open_changed(edited(small_plan(), [:days_to_do(design, 4), :finish_as_scheduled(design)]))
  expect with_button(tab) == []
  tab.click("Design is finished")
  expect with_button(tab) == ["Design"]
}

test "a task that's under way gets its links, and says that it keeps its progress" {
  plan = edited(small_plan(), [:unlink(build), :status(5), :progress(build, 4, 2)])
  tab = open_changed(plan)
  expect bar_days(tab, build) == (4, 9)
  put_back(tab, build)
  expect bar_days(tab, build) == (4, 12) and tab.value("Days left") == "2"
  expect tab.is_visible("“Build” is under way, so it keeps its actual start and its days left.")
  expect not tab.is_visible(button)
}

test "the original's hold on a whole task doesn't pause it once it's under way" {
  original = edited(small_plan(), [:shift(build, 4)])
  plan = edited(original, [:status(5), :finish_as_reported(design, 1, 3), :progress(build, 4, 3)])
  expect original.tasks[build].hold == march(10)
  tab = open_plan(plan, original)
  tab.click("Build")
  expect finish(tab) == "Fri, Mar 12, 2027" and not tab.is_visible(button)
  for _ in 0..2 { tab.press_in(css("#bar-2"), "right") }
  expect finish(tab) == "Tue, Mar 16, 2027" and tab.is_visible("Release it")
  tab.click(button)
  expect bar_days(tab, build) == (4, 10) and not tab.is_visible("Release it")
  expect finish(tab) == "Fri, Mar 12, 2027"
}

test "the original's hold on days left comes back only while there are days left" {
  set_time_limit(120s)
  begun =
    edited(small_plan(), [:status(5), :finish_as_reported(design, 1, 3), :progress(build, 4, 2)])
  original = edited(begun, [:shift(build, 5)])
  tab = open_plan(plan: original, original: original)
  for target in ["Build", "Release it", button] { tab.click(target) }
  expect tab.value("Resumes") == "2027-03-15" and finish(tab) == "Thu, Mar 18, 2027"
  tab.click("Clear its progress")
  expect bar_days(tab, build) == (8, 12) and not tab.is_visible(button)
  tab.press_in(css("#bar-2"), "shift+right")
  tab.click(button)
  expect bar_days(tab, build) == (8, 12) and not tab.is_visible("Release it")
  expect finish(tab) == "Tue, Mar 16, 2027"
}

test "one that's under way can't go back to being a milestone" {
  original = edited(small_plan(), [:days_to_do(manual, 0)])
  tab = open_plan(edited(small_plan(), [:status(5), :progress(manual, 4, 2)]), original)
  put_back(tab, manual)
  expect tab.has_text(css(".toast"), "“Manual” is a milestone in the original")
  expect tab.is_disabled("Undo") and tab.value("Actual start") == "2027-03-04"
}

test "a tab that has missed another's change doesn't put anything back" {
  tab = open_changed(edited(small_plan(), [:days_to_do(build, 8)]))
  tab.click("Build")
  store_plan(tab, edited(small_plan(), [:days_to_do(build, 9)]), small_plan(), is_heard: false)
  tab.click(button)
  expect tab.has_text(css(".toast"), "Another tab") and tab.value("Working days") == "9"
}

test "the keys still work once the button has gone" {
  tab = open_changed(edited(small_plan(), [:days_to_do(build, 8)]))
  put_back(tab, build)
  tab.press("ctrl+z")
  expect tab.value("Working days") == "8"
}

test "in a plan of 200 tasks, one gets back its links from all the others" {
  set_time_limit(120s)
  var original = Plan(march(1))
  for number in 1..=200 { original.add("Task {number}", 1 + number % 5) }
  var plan = copy original
  for leader in 1..200 { original.link(link(leader, 200)) }
  tab = open_plan(plan, original)
  put_back(tab, 200)
  expect tab.count(css(".leader")) == 199 and tab.value("Start") == "2027-03-08"
  tab.click("Undo")
  expect tab.count(css(".leader")) == 0 and tab.value("Start") == "2027-03-01"
}
