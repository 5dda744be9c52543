import test_tabs { css, open_tab }
import ../page_helpers { bar_days, day_at, days_under, open_plan, part, x_of }
import ../rules/helpers { build, design, link, manual, march, ship, small_plan }
import ../rules/plan { Plan }
import ../rules/tasks { FixedDate }

with test_tabs

test "a first visit shows the sample, around today" {
  tab = open_tab("/")
  expect tab.count(css(".bar")) == 15 and tab.count(css(".line.today")) == 1
}

test "each bar covers its days, and the finish line follows the last" {
  tab = open_plan()
  expect [design, build, manual, ship].map(id => bar_days(tab, id))
    == [(1, 3), (4, 10), (4, 5), (11, 12)]
  expect tab.texts(css(".bar")) == ["3d", "5d", "2d", "2d"]
  expect day_at(tab, ".line.finish") == 13
}

test "the ruler and the shaded days line up with the bars" {
  var plan = small_plan()
  plan.set_calendar(plan.calendar.with_holiday(march(8), "Fair"))
  tab = open_plan(plan)
  expect days_under(tab, ".month:nth-of-type(2)") == (1, 31)
  expect tab.texts(css(".month:nth-of-type(2)")) == ["March 2027"]
  expect day_at(tab, ".day:nth-of-type(7)") == 5 and tab.texts(css(".day:nth-of-type(7)")) == ["5"]
  expect days_under(tab, ".days-off:nth-of-type(2)") == (6, 8)
  expect days_under(tab, ".holiday") == (8, 8)
}

test "the chain that controls the finish is marked, and the other task's slack is drawn" {
  var plan = small_plan()
  plan.link(link(design, ship))
  tab = open_plan(plan)
  expect tab.texts(css(".tone-critical .bar")) == ["3d", "5d", "2d"]
  expect tab.count(css("polyline")) == 5 and tab.count(css("polyline.critical")) == 2
  expect tab.count(css(`.critical[data-link="1-2"], .critical[data-link="2-4"]`)) == 2
  expect tab.count(css(".lane .slack")) == 1 and days_under(tab, part(manual, "slack")) == (6, 10)
  expect tab.texts(css(".note")) == ["3 days slack"]
}

test "an arrow runs between the ends that it links" {
  tab = open_plan()
  expect tab.attribute(css(`[data-link="3-4"]`), "points")
    == "{x_of(6)},93 {x_of(6) + 7},93 {x_of(6) + 7},131 {x_of(11)},131"
}

test "the original lies under the bars, where they used to be" {
  var plan = small_plan()
  plan.set_days_to_do(design, 5)
  tab = open_plan(plan, original: small_plan())
  expect bar_days(tab, build) == (8, 12) and days_under(tab, part(build, "original")) == (4, 10)
  expect days_under(tab, ".slipped") == (13, 16)
}

test "a due date is flagged at the end of its day, and cuts the slack short" {
  (due, note) = each((8, "1 day slack"), (5, "No slack: fixed date"), (3, "2 days past its date"))
  var plan = small_plan()
  plan.fix_overriding_hold(manual, FixedDate { promise: :due_by, day: march(due) })
  tab = open_plan(plan)
  expect day_at(tab, part(manual, "flag")) == due + 1
  expect tab.texts(css(".note")) == [note]
}

test "a fixed start is flagged at the beginning of its day, and today's line is on today" {
  var plan = small_plan()
  plan.fix_overriding_hold(manual, FixedDate { promise: :starts_on, day: march(8) })
  tab = open_plan(plan)
  expect day_at(tab, part(manual, "flag")) == 8
  expect day_at(tab, ".line.today") == 1  // A test's clock begins on 1 March 2027.
}

test "today's label makes way only for a finish that's near, on either side" {
  (last_day, raised) = each((-2, 0), (0, 1), (1, 1), (2, 1), (3, 0))
  var plan = Plan(march(last_day))
  plan.set_calendar(plan.calendar.with_weekday_toggled(6) else panic("six days are worked"))
  plan.add("Task", 1)
  plan.set_status_date(march(-7))
  tab = open_plan(plan)
  expect tab.texts(css(".line span")) == ["Finish", "Today", "Status date"]
  expect tab.count(css(".line.today.raised")) == raised
}
