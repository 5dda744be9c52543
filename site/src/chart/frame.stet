// The part of the calendar that the chart is showing.
import ../editor
import ../layout
import ../rules/project { with_status_date }
import ../shown
import ./gestures
import ./scale { Scale }

live work = shown.schedule.extent().joined((shown.original else shown.schedule).extent())
live extent = with_status_date(@work, editor.project.plan)

pub live scale = Scale.showing(@extent, layout.day_width)
pub live width = max(@scale.width_until(@extent.end), gestures.least_width)
pub live days = @scale.days_in(max(@width, layout.window_width))
