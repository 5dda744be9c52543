// Today's date, which follows the device's clock.
import locale
import ./rules/days { Day }

pub var today = current_day()

task follow_date {
  loop {
    await sleep(1m)
    @today = current_day()
  }
}

// A clock that's set far wrong still has to leave room for a project on either side of it.
fn current_day() -> Day {
  date = locale.local_date(Clock.now()) else panic("the device has no date")
  date.day_number().clamp(11_000, 47_000)
}
