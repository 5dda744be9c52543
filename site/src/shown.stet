// The dates that the page draws. During a drag, they're those that a drop would give.
import ./editor
import ./rules/delays { Comparison }
import ./rules/nudges { Nudge }
import ./rules/schedule { Schedule }

pub var previewed: Nudge? = none  // A drag that's under way. It's shown, but not yet saved.

pub live schedule = if @previewed is some(drag) {
  Schedule(drag.tried_on(editor.project.plan))
} else {
  editor.saved_schedule
}

pub live original = editor.project.original.map(plan => Schedule(plan))
pub live comparison = @original.map(original => Comparison { now: @schedule, original })

// This is called at every frame of a drag, and each write works the schedule out again.
pub fn preview(drag: Nudge?) {
  if drag != @previewed { @previewed = drag }
}
