// The open project.
import locale
import storage
import ./rules/days { Day }
import ./rules/delays { Comparison }
import ./rules/project { read_project }
import ./rules/sample { sample_project }
import ./rules/schedule { Schedule }

pub var today = current_day()

live saved = storage.slot("project", sample_project(@today), from_text: read_project)

pub live project = @saved.value
pub live schedule = Schedule(@project.plan)
pub live original = @project.original.map(plan => Schedule(plan))
pub live comparison = @original.map(original => Comparison { now: @schedule, original })

// A clock that's set far wrong still has to leave room for a project on either side of it.
fn current_day() -> Day {
  date = locale.local_date(Clock.now()) else panic("the device has no date")
  date.day_number().clamp(11_000, 47_000)
}
