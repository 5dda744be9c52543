import random
import test_tabs { BrowserTab, css, wait }
import ../page_helpers { bar_days, day_width, enter, finish, fix_date, open_plan, part, store_plan }
import ../rules/calendar { Calendar }
import ../rules/helpers { build, design, manual, march, ship, small_plan }
import ../rules/tasks { FixedDate }

with test_tabs

// Presses on part of a task's bar and moves across some days, without letting go.
fn pull(tab: BrowserTab, id: Int, class: Str, days: Int) {
  (box, lanes) = (tab.bounding_box(css(part(id, class))), tab.bounding_box(css("#lanes")))
  (x, y) = (box.x - lanes.x + box.width / 2.0, box.y - lanes.y + box.height / 2.0)
  tab.point_at(css("#lanes"), x, y)
  tab.pointer_down()
  tab.point_at(css("#lanes"), x + F64(days * day_width), y)
}

fn drag_by(tab: BrowserTab, id: Int, class: Str, days: Int) {
  pull(tab, id, class, days)
  tab.pointer_up()
}

test "a bar that's dragged by its slack leaves the finish alone, and one more day moves it" {
  tab = open_plan()
  drag_by(tab, manual, "bar", 5)
  expect bar_days(tab, manual) == (9, 10) and finish(tab) == "Fri, Mar 12, 2027"
  expect tab.count(css(".lane.tone-critical")) == 4
  drag_by(tab, manual, "bar", 1)
  expect bar_days(tab, ship) == (12, 15) and finish(tab) == "Mon, Mar 15, 2027"
}

test "one more day than the slack that a fixed date leaves is reported" {
  var plan = small_plan()
  plan.fix_overriding_hold(manual, FixedDate { promise: :due_by, day: march(8) })
  tab = open_plan(plan)
  tab.press_in(css("#bar-3"), "right")
  expect tab.texts(css("#fixed .figure")) == ["1 of 1 kept"]
  tab.press("right")
  expect tab.texts(css("#fixed .figure")) == ["1 of 1 broken"]
    and finish(tab) == "Fri, Mar 12, 2027"
}

test "stretching pushes the followers past a weekend and a holiday, as one step for Undo" {
  var plan = small_plan()
  plan.set_calendar(plan.calendar.with_holiday(march(8), "Fair"))
  tab = open_plan(plan)
  drag_by(tab, design, "end-grip", 2)
  expect bar_days(tab, design) == (1, 5) and bar_days(tab, build) == (9, 15)
  tab.click("Undo")
  expect bar_days(tab, design) == (1, 3) and tab.is_disabled("Undo")
}

test "a bar can't be squeezed to nothing" {
  tab = open_plan()
  drag_by(tab, ship, "end-grip", -5)
  expect bar_days(tab, ship) == (11, 11)
}

test "the followers move during a drag, and Escape puts everything back" {
  tab = open_plan()
  pull(tab, design, "bar", 2)
  expect bar_days(tab, build) == (8, 12) and tab.texts(css(".dates")) == ["Mar 3 – Mar 5"]
  tab.press("escape")
  tab.pointer_up()
  expect bar_days(tab, build) == (4, 10) and tab.is_disabled("Undo")
}

test "a touch that's interrupted changes nothing" {
  tab = open_plan()
  tab.finger_down(css("#lanes"), 80.0, 17.0)
  wait(1s)
  tab.finger_move(css("#lanes"), 136.0, 17.0)
  expect bar_days(tab, design) == (3, 5)
  tab.cancel_touch()
  expect bar_days(tab, design) == (1, 3) and tab.is_disabled("Undo")
}

test "a finished bar can't be dragged" {
  tab = open_plan()
  tab.click("Design is finished")
  pull(tab, design, "bar", 2)
  expect bar_days(tab, design) == (1, 3)
  tab.pointer_up()
  expect bar_days(tab, design) == (1, 3) and tab.has_text(css(".toast"), "never moves")
}

test "a bar that can't go left says what it waits for" {
  tab = open_plan()
  drag_by(tab, ship, "bar", -2)
  expect tab.is_visible("“Ship” can't start sooner, because it waits for “Build”.")
  expect tab.is_disabled("Undo")
}

test "a bar that can't go left says if it's at the project's start, or at its fixed start" {
  tab = open_plan(original: small_plan())
  tab.press_in(css("#bar-1"), "left")
  expect bar_days(tab, design) == (1, 3) and tab.is_disabled("Undo")
  expect tab.is_visible("“Design” can't start sooner, because that's when the project starts.")
  tab.click("Ship")
  fix_date(tab, "Must start on", "2027-03-15")
  tab.press_in(css("#bar-4"), "left")
  expect bar_days(tab, ship) == (15, 16)
  expect tab.is_visible("“Ship” can't start sooner, because its start is fixed.")
}

test "a link is dragged from a dot to a bar, or to the dot by its finish" {
  (target, days) = each(("bar", (11, 12)), ("dot-finish", (9, 10)))
  tab = open_plan()
  tab.drag(css(part(build, "dot-finish")), css(part(manual, target)))
  expect bar_days(tab, manual) == days
}

test "a link that would make a loop turns red, and is refused with the loop spelled out" {
  tab = open_plan()
  pull(tab, build, "dot-finish", 1)
  expect tab.count(css("#lanes line")) == 1 and tab.count(css("line.refused")) == 0
  tab.point_at(css("#bar-1"), 9.0, 9.0)
  expect tab.count(css("line.refused")) == 1
  tab.pointer_up()
  expect tab.is_visible("That link would make a loop: Design → Build → Design.")
  expect tab.count(css("[data-link]")) == 4
}

test "a link that's let go on its own row, or off the lanes, is dropped" {
  tab = open_plan()
  tab.drag(css(part(build, "dot-finish")), each(css("#bar-2"), "Manual is finished"))
  expect tab.count(css("#lanes line")) == 0 and tab.is_disabled("Undo")
}

test "the arrow keys go between bars, move them and stretch them" {
  tab = open_plan()
  tab.press_in(css("#bar-2"), "down")
  for key in ["right", "right", "left", "shift+right", "shift+right", "shift+left"] {
    tab.press(key)
  }

  expect bar_days(tab, manual) == (5, 9) and tab.texts(css(".note")) == ["1 day slack"]
}

test "a drag comes to nothing if another tab deletes its task" {
  tab = open_plan()
  pull(tab, manual, each("bar", "end-grip", "dot-finish"), 2)
  var plan = small_plan()
  plan.remove(manual)
  store_plan(tab, plan)
  tab.point_at(css("#bar-2"), 150.0, 9.0)
  tab.pointer_up()
  expect tab.count(css(".bar")) == 3 and tab.is_disabled("Undo")
}

test "a drag near the chart's edge scrolls it, and the bar keeps up" {
  tab = open_plan()
  pull(tab, ship, "bar", 22)
  start = bar_days(tab, ship).0
  wait(1s)
  tab.pointer_up()
  expect bar_days(tab, ship).0 > start
}

// Picks Ship in a window that it doesn't fit once this has been typed, and scrolls the chart until
// it's some pixels short of its right end.
fn open_scrolled(field: Str, typed: Str, short: Int) -> BrowserTab {
  tab = open_plan(original: small_plan())
  tab.resize(1280, 800)
  tab.click("Ship")
  enter(tab, field, typed)
  tab.scroll_by(css("#chart"), 9999.0, 0.0)
  if short > 0 { tab.scroll_by(css("#chart"), F64(-short), 0.0) }
  tab
}

test "at the chart's right end, a drag of one day to the left takes off one day" {
  set_time_limit(120s)
  (field, typed, class, dates) = each(
    ("Working days", "20", "end-grip", "Mar 11 – Apr 6"),
    ("Start", "2027-04-22", "bar", "Apr 21 – Apr 22"),
  )
  tab = open_scrolled(field, typed, each(0, 10))
  pull(tab, ship, class, -1)
  wait(1s)
  tab.pointer_up()
  expect tab.name_of(css("#bar-4")) == "Ship: {dates}. Controls the finish."
}

// Every day is worked, and Ship has room to go either way, so it should keep up with the pointer.
// That stays clear of the chart's edge, where it's meant to scroll.
test "however the chart is scrolled, a drag goes as far as the pointer and the wheel took it" {
  set_time_limit(240s)
  var rng = random.new(u64(each(0..12))), plan = small_plan()
  plan.set_calendar(Calendar { week: [true; 7] })
  tab = open_plan(plan)
  tab.resize(1280, 800)
  plan.shift(ship, 30)
  plan.set_days_to_do(ship, 30)
  store_plan(tab, plan)
  tab.scroll_by(css("#chart"), 9999.0, 0.0)
  tab.scroll_by(css("#chart"), F64(-1 - rng.below(2) * rng.below(20)), 0.0)
  (first, last) = bar_days(tab, ship)
  is_move = rng.chance(0.5)
  (grip, chart) = (tab.bounding_box(css(part(ship, "end-grip"))), tab.bounding_box(css("#chart")))
  (x, y) = (grip.x - chart.x + if is_move { -20.0 } else { 5.0 }, grip.y - chart.y + 10.0)
  tab.point_at(css("#chart"), x, y)
  tab.pointer_down()
  var days = 0, wheeled = 0
  for _ in 0..4 {
    days = [-9, -3, -2, -1, 1][rng.below(5)]
    if rng.chance(0.4) { wheeled += wheel(tab, [-2, 3][rng.below(2)] * day_width) }
    tab.point_at(css("#chart"), x + F64(days * day_width), y)
    wait(200ms)
  }

  tab.pointer_up()
  crossed = days + (wheeled + day_width / 2).floor_div(day_width)
  expect bar_days(tab, ship) == (if is_move { first + crossed } else { first }, last + crossed)
}

// Returns how far the chart went, which is less than was asked if it reached its end.
fn wheel(tab: BrowserTab, pixels: Int) -> Int {
  before = tab.bounding_box(css("#lanes")).x
  tab.scroll_by(css("#chart"), F64(pixels), 0.0)
  went = (before - tab.bounding_box(css("#lanes")).x).round().to_int() else panic("it's a number")
  expect min(pixels, 0) <= went <= max(pixels, 0)
  went
}

test "a bar that's held at the chart's edge, and then brought back, stays with the pointer" {
  tab = open_scrolled("Working days", "20", 0)
  pull(tab, ship, "end-grip", 4)
  wait(1s)
  chart = tab.bounding_box(css("#chart"))
  tab.point_at(css("#chart"), chart.width - 200.0, 180.0)
  scrolled = tab.bounding_box(css("#lanes")).x
  tab.point_at(css("#chart"), chart.width - 400.0, 180.0)
  wait(1s)
  grip = tab.bounding_box(css(part(ship, "end-grip")))
  expect tab.bounding_box(css("#lanes")).x == scrolled
  expect (grip.x - (chart.x + chart.width - 400.0)).abs() < F64(3 * day_width)  // For a weekend.
}

test "an entry that's saved by pressing on a bar adds nothing to the drag" {
  tab = open_scrolled("Working days", "20", 0)
  tab.type("Working days", "15")
  (grip, chart) = (tab.bounding_box(css(part(ship, "end-grip"))), tab.bounding_box(css("#chart")))
  (x, y) = (grip.x - chart.x - 300.0, grip.y - chart.y + 10.0)
  tab.point_at(css("#chart"), x, y)
  tab.pointer_down()
  tab.point_at(css("#chart"), x + F64(day_width), y)
  tab.pointer_up()
  expect tab.value("Working days") == "15" and tab.value("Start") == "2027-03-12"
}

test "pressing against a link again and again says why only once" {
  tab = open_plan()
  for _ in 0..5 { tab.press_in(css("#bar-2"), "left") }
  expect tab.count(css(".toast")) == 1
}

test "a bar that can't go left is still held where it was dragged to" {
  var plan = small_plan()
  plan.shift(manual, 2)
  plan.set_days_to_do(design, 8)
  tab = open_plan(plan)
  tab.press_in(css("#bar-3"), "left")
  expect tab.has_text(css(".toast"), "can't start sooner")
  for _ in 0..5 { tab.press_in(css("#bar-1"), "shift+left") }
  expect bar_days(tab, manual) == (8, 9)
}

test "a milestone that's made a day longer keeps its fixed start" {
  var plan = small_plan()
  id = plan.add("Review", 0)
  plan.fix_overriding_hold(id, FixedDate { promise: :starts_on, day: march(3) })
  tab = open_plan(plan)
  tab.press_in(css("#bar-{id}"), "shift+right")
  expect bar_days(tab, id) == (3, 3) and tab.texts(css("#fixed .figure")) == ["1 of 1 kept"]
}
