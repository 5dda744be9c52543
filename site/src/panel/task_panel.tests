import random
import test_tabs { BrowserTab, css }
import ../page_helpers { bar_days, enter, fix_date, open_plan }
import ../rules/helpers { edited, manual, march, ship, small_plan }
import ../rules/days { date_of }

with test_tabs

test "a picked task says how far it can slip" {
  tab = open_plan()
  tab.click("Manual")
  expect tab.texts(css(".verdict > *")) == [
    "Mar 4 – Mar 5 · 3 days slack",
    "It can slip 3 working days harmlessly, and end as late as Mar 10.",
  ]
  tab.click(css("#bar-2"))
  expect tab.value("Task name") == "Build" and tab.value("Start") == "2027-03-04"
  expect tab.is_visible("Each day that it slips moves the finish by a day.")
}

test "a task that runs into another year says so" {
  tab = open_plan()
  tab.click("Build")
  enter(tab, "Working days", "262")
  expect tab.texts(css(".verdict strong")) == ["Mar 4, 2027 – Mar 3, 2028 · Controls the finish"]
}

test "a typed length pushes the followers, and a bad one is turned down" {
  tab = open_plan()
  tab.click("Manual")
  for length in ["6", each("999", "-1", "", "two")] {
    tab.type("Working days", length)
    tab.focus("Task name")
    expect bar_days(tab, ship) == (12, 15) and tab.value("Working days") == "6"
  }
}

test "a task that's given a start is held there until it's released" {
  tab = open_plan()
  tab.click("Manual")
  enter(tab, "Start", "2027-03-06")
  expect bar_days(tab, manual) == (8, 9) and tab.value("Start") == "2027-03-08"
  tab.click("Release it")
  expect bar_days(tab, manual) == (4, 5) and tab.value("Start") == "2027-03-04"
}

test "a start that can't be had is explained, and the field goes back" {
  (typed, reason) = each(
    ("2027-03-02", "waits for “Design”"),
    ("2072-03-02", "10 years"),
    ("0027-03-02", "2000 to 2099"),
  )
  tab = open_plan()
  tab.click("Manual")
  enter(tab, "Start", typed)
  expect tab.has_text(css(".toast"), reason) and tab.value("Start") == "2027-03-04"
  expect tab.is_disabled("Undo")
}

test "an entry that's left for another bar goes to the task that it was typed for" {
  (field, typed, days) = each(("Working days", "3", (4, 8)), ("Start", "2027-03-09", (9, 10)))
  tab = open_plan()
  tab.click("Manual")
  tab.type(field, typed)
  tab.click(css("#bar-4"))
  expect bar_days(tab, manual) == days and bar_days(tab, ship) == (11, 12)
}

test "a fixed start is set, broken by a longer leader, and taken off" {
  tab = open_plan()
  tab.click("Ship")
  tab.type("Kind of fixed date", "Must start on")
  tab.type("Fixed date", "2027-03-12")
  tab.click("Build")
  expect bar_days(tab, ship) == (12, 15) and tab.is_visible("1 of 1 kept")
  enter(tab, "Working days", "8")
  tab.click("“Ship” by 2 days")
  tab.type("Kind of fixed date", "No fixed date")
  expect tab.texts(css("#fixed .figure")) == ["None"]
}

test "a picked task says what its fixed date leaves it, or why that's broken" {
  (kind, day, verdict, advice) = each(
    (
      "Must finish by",
      "2027-03-05",
      "Mar 4 – Mar 5 · No slack: fixed date",
      "Any slip would break a fixed date, or miss one by more.",
    ),
    (
      "Must finish by",
      "2027-03-04",
      "Mar 4 – Mar 5 · 1 day past its date",
      "Its fixed date is broken. Bring the work forward, or change the date.",
    ),
    (
      "Must start on",
      "2027-03-06",
      "Mar 8 – Mar 9 · 1 day past its date",
      "Mar 6 isn't a working day.",
    ),
  )
  tab = open_plan(original: small_plan())
  tab.click("Manual")
  fix_date(tab, kind, day)
  expect tab.texts(css(".verdict > *")) == [verdict, advice]
}

test "a moved task stays put as the arrow keys pass over a fixed start" {
  tab = open_plan()
  tab.click(css("#bar-3"))
  for _ in 0..2 { tab.press_in(css("#bar-3"), "right") }
  for _ in 0..2 { tab.press_in("Kind of fixed date", "down") }
  expect tab.value("Kind of fixed date") == "due_by" and bar_days(tab, manual) == (8, 9)
  expect tab.value("Fixed date") == "2027-03-09"
}

fn choose(tab: BrowserTab, kind: Str) { tab.type("Kind of fixed date", kind) }

test "a deadline comes back after a look at another kind of fixed date, or at none" {
  tab = open_plan()
  tab.click("Ship")
  fix_date(tab, "Must finish by", "2027-03-10")
  if each(false, true) { choose(tab, "No fixed date") }
  if each(false, true) {
    choose(tab, "Must start on")
    expect tab.value("Fixed date") == "2027-03-11"
  }

  choose(tab, "Must finish by")
  expect tab.value("Fixed date") == "2027-03-10"
  expect tab.texts(css("#fixed dd")) == ["1 of 1 broken", "“Ship” by 2 days"]
}

test "going back to a fixed start releases no hold" {
  tab = open_plan()
  tab.click("Ship")
  fix_date(tab, "Must start on", "2027-03-15")
  for _ in 0..2 { tab.press_in(css("#bar-4"), "right") }
  for kind in ["Must finish by", "Must start on"] { choose(tab, kind) }
  expect tab.value("Fixed date") == "2027-03-15" and tab.is_visible("Release it")
  expect tab.texts(css(".verdict strong")) == ["Mar 17 – Mar 18 · 2 days past its date"]
}

test "the dates are forgotten once another task is picked" {
  tab = open_plan()
  tab.click("Ship")
  fix_date(tab, "Must finish by", "2027-03-10")
  choose(tab, "No fixed date")
  tab.click("Manual")
  choose(tab, "Must finish by")
  expect tab.value("Fixed date") == "2027-03-05"
  tab.click("Ship")
  choose(tab, "Must finish by")
  expect tab.value("Fixed date") == "2027-03-12"
}

test "the dates outlast Undo and Redo, but not a reload" {
  set_time_limit(120s)
  is_reloaded = each(false, true)
  tab = open_plan(original: small_plan())
  tab.click("Ship")
  fix_date(tab, "Must finish by", "2027-03-10")
  choose(tab, "No fixed date")
  if is_reloaded {
    tab.reload()
    tab.click("Ship")
  } else {
    for target in ["Undo", "Redo"] { tab.click(target) }
  }

  choose(tab, "Must finish by")
  expect tab.value("Fixed date") == if is_reloaded { "2027-03-12" } else { "2027-03-10" }
}

test "a deadline that Undo took away can be had again" {
  tab = open_plan()
  tab.click("Ship")
  choose(tab, "Must finish by")
  tab.click("Undo")
  tab.press_in(css("#bar-4"), "right")
  choose(tab, "Must finish by")
  expect bar_days(tab, ship) == (12, 15) and tab.value("Fixed date") == "2027-03-12"
}

test "a deadline that went when its task was put back can be had again" {
  tab = open_plan(edited(small_plan(), [:fix(ship, :due_by, 10)]), original: small_plan())
  for target in ["Ship", "Put back as in the original"] { tab.click(target) }
  choose(tab, "Must finish by")
  expect tab.value("Fixed date") == "2027-03-10"
}

const kinds: List<Text> = ["No fixed date", "Must start on", "Must finish by"]

test "whatever is done while a task is picked, each kind of fixed date keeps the date that it had" {
  set_time_limit(240s)
  var rng = random.new(u64(each(0..6)))
  var plan = edited(small_plan(), [:days_to_do(manual, rng.below(3)), :shift(manual, rng.below(5))])
  if rng.chance(0.4) { plan = edited(plan, [:status(5), :progress(manual, 4, 2)]) }
  tab = open_plan(plan)
  tab.click("Manual")
  var kind = kinds[0], dates = Map<Text, Text>()
  for _ in 0..8 {
    match rng.below(4) {
      0 => tab.press_in(css("#bar-3"), "right")
      1 if kind != kinds[0] => {
        dates[kind] = "{date_of(march(1 + rng.below(19)))}"
        enter(tab, "Fixed date", dates[kind])
      }
      2 => for target in ["Calendar", "Manual"] { tab.click(target) }
      else => {}
    }

    (was, saved, held) = (copy kind, tab.stored(:unsent, "project"), tab.count(css(".held")))
    kind = kinds.filter(it => it != was)[rng.below(2)]
    choose(tab, kind)
    expect tab.count(css(".held")) == held
    if kind != kinds[0] {
      expect tab.value("Fixed date") == dates.get_or_insert(kind, tab.value("Fixed date"))
    }

    if rng.chance(0.5) {
      kind = was
      choose(tab, kind)
      expect tab.stored(:unsent, "project") == saved
    }
  }
}

test "a finished task can be renamed, but its dates are locked" {
  tab = open_plan()
  tab.click("Manual is finished")
  tab.click("Manual")
  expect ["Start", "Working days", "Kind of fixed date"].all(field => tab.is_disabled(field))
  enter(tab, "Task name", "Guide")
  expect tab.is_checked("Guide is finished")
}

test "a deleted task comes back with its links at Undo" {
  tab = open_plan()
  tab.click("Build")
  tab.click("Delete task")
  expect bar_days(tab, ship) == (8, 9) and tab.count(css(".verdict")) == 0
  tab.click("Undo")
  expect bar_days(tab, ship) == (11, 12)
}
