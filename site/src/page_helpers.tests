import json
import test_tabs { BrowserTab, css, open_blank_tab }
import ./rules/helpers { small_plan }
import ./rules/plan { Plan }
import ./rules/project { Project }

// In this window a short plan is drawn with days of 28 pixels, from Saturday 27 February.
pub const day_width = 28

pub fn open_plan(plan: Plan = small_plan(), original: Plan? = none) -> BrowserTab {
  tab = open_blank_tab()
  tab.resize(1600, 900)
  tab.visit("/")
  store_plan(tab, plan, original)
  tab.reload()
  tab
}

// This is another tab's change. A tab that's frozen, or kept for the Back button, doesn't hear it.
pub fn store_plan(tab: BrowserTab, plan: Plan, original: Plan? = none, is_heard: Bool = true) {
  text = json.encode(Project { name: "Small", plan, original })
  tab.store(:unsent, "project", text, is_heard: is_heard)
}

pub fn enter(tab: BrowserTab, field: Str, text: Str) {
  tab.type(field, text)
  tab.press("enter")
}

// Gives the picked task a fixed date of this kind.
pub fn fix_date(tab: BrowserTab, kind: Str, day: Str) {
  tab.type("Kind of fixed date", kind)
  enter(tab, "Fixed date", day)
}

// The summary's finish date.
pub fn finish(tab: BrowserTab) -> Text { figure(tab, "#finish") }

// What the summary says of the finish against the original's.
pub fn slip(tab: BrowserTab) -> Text { figure(tab, "#slip") }

fn figure(tab: BrowserTab, selector: Str) -> Text {
  [text] = tab.texts(css("{selector} .figure")) else panic("{selector} doesn't have one figure")
  text
}

// The bill that's showing, for a task or for the finish. Each line is followed by its days.
pub fn bill(tab: BrowserTab) -> List<Text> { tab.texts(css(".causes li > *")) }

// Goes to the finish's bill, and reads all of it but the total.
pub fn causes(tab: BrowserTab) -> List<Text> {
  tab.click("Delays")
  tab.texts(css("#finish-delay li:not(.total) > *"))
}

// The left edge of a day of March.
pub fn x_of(day: Int) -> Int { (day + 1) * day_width }

fn pixels(tab: BrowserTab, selector: Str, property: Str) -> Int {
  style = tab.attribute(css(selector), "style") else panic("{selector} has no style")
  value = style.cut_text("{property}:").1 else panic("{selector} has no {property}")
  value.cut_text("px").0.trim().to_int() else panic("{property} isn't in pixels")
}

// The day of March at whose left edge something is drawn.
pub fn day_at(tab: BrowserTab, selector: Str) -> Int {
  pixels(tab, selector, "left") / day_width - 1
}

// The first and last days of March that something covers.
pub fn days_under(tab: BrowserTab, selector: Str) -> (Int, Int) {
  first = day_at(tab, selector)
  (first, first + pixels(tab, selector, "width") / day_width - 1)
}

pub fn part(id: Int, class: Str) -> Text { `[data-task="` + "{id}" + `"] .` + class }

pub fn bar_days(tab: BrowserTab, id: Int) -> (Int, Int) { days_under(tab, part(id, "place")) }
