// All that's saved: a plan, its name, and the original that it's compared with.
import json { Json }
import ./days { Span }
import ./plan { Plan }
import ./schedule { Schedule }

// The chart draws every day of a project, so a mistyped year mustn't stretch it over decades.
pub const longest_years = 10

pub data TooLong {}

pub data Project { name: Text, plan: Plan, original: Plan? = none }
pub Project is Json

// The days that the chart has to show.
pub fn Project.extent(self) -> Span {
  now = Schedule(@plan).extent()
  if @original is some(original) { now.joined(Schedule(original).extent()) } else { now }
}

pub fn Project.check_length(self) {
  if is_too_long(@extent()) { fail TooLong {} }
}

fn is_too_long(extent: Span) -> Bool { extent.end - extent.start > longest_years * 366 }

// The chart shows the status date too, unless that's too far from the work.
pub fn with_status_date(extent: Span, plan: Plan) -> Span {
  day = plan.status_date else return extent
  wider = extent.joined(Span { start: day, end: day + 1 })
  if is_too_long(wider) { extent } else { wider }
}

// Returns none if the text isn't a project, or is one that breaks a rule.
pub fn read_project(text: Str) -> Project? {
  project = try json.try_decode<Project>(text)
  project.check_length() catch _ { return none }
  project
}

// A file may have been edited by hand. A project that's in the browser already isn't held to this,
// since it would be lost.
pub fn read_file(text: Str) -> Project? {
  project = try read_project(text)
  (plan, original) = (project.plan, project.original else project.plan)
  if plan.links.has_repeat() or original.links.has_repeat() { return none }
  if original.next_id <= plan.next_id <= Int.max_value() / 2 { project } else { none }
}

// `==` ignores the order of the rows.
pub fn Project.is_same_as(self, other: Project) -> Bool {
  self == other and @plan.tasks.keys() == other.plan.tasks.keys()
}
