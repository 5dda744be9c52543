import ../rules/days { Span }
import ./frame

// A box that covers some days. If it's drawn inside a bar, `inside` is the days of that bar.
pub view DayBox(days: Span, inside: Span? = none, ...span) {
  origin = if inside is some(bar) { frame.scale.x(bar.start) } else { 0 }
  <span
    style.left="{frame.scale.x(days.start) - origin}px"
    style.width="{frame.scale.width(days)}px"
    ...
  ></span>
}
