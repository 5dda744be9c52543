// A date field that acts only on a finished entry.
import widgets/toasts
import ../rules/days { Day, date_of }

// The browser reports a change at every key, with dates such as the year 0002 along the way. So a
// typed date waits for Enter or for the focus to leave, while one from the picker counts at once.
pub view DateField(day: Int?, on.pick: Day, ...input) {
  var entered = day.map(it => date_of(it))
  var is_typing = false

  task follow_day {
    restart on day

    @entered = day.map(it => date_of(it))
  }

  fn finish_entry() {
    picked = if @entered is some(date) { Day.of(date.day_number()) } else { none }
    saved = day.map(it => date_of(it))
    is_unchanged = @entered == saved
    (@entered, @is_typing) = (saved, false)
    if is_unchanged { return }
    on.pick(
      picked else return toasts.show("Enter a whole date, from 2000 to 2099.", kind: :warning)
    )
  }

  <input
    type="date"
    value={edit @entered}
    on.pointerdown={@is_typing = false}
    on.keydown={if event.key == "Enter" { finish_entry() } else { @is_typing = true }}
    on.change={if not @is_typing { finish_entry() }}
    on.blur={finish_entry()}
    ...
  />
}
