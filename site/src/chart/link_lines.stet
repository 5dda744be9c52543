// The arrows between the bars.
import ../rules/links { End, Link }
import ../shown
import ./arrows { Anchor, corners }
import ./frame
import ./gestures
import ./scale { bar_y }

pub view LinkLines() {
  // The critical links are drawn last, so that no other line hides them.
  live links = shown.schedule.plan.links.all.sorted_by(link => shown.schedule.is_critical(link))

  <svg aria-hidden="true">
    <marker
      id="tip"
      viewBox="0 0 6 6"
      refX="6"
      refY="3"
      markerWidth="7"
      markerHeight="7"
      markerUnits="userSpaceOnUse"
      orient="auto"
    >
      <path d="M0 0 6 3 0 6z"/>
    </marker>
    <marker
      id="critical-tip"
      viewBox="0 0 6 6"
      refX="5"
      refY="3"
      markerWidth="8"
      markerHeight="8"
      markerUnits="userSpaceOnUse"
      orient="auto"
    >
      <path d="M0 0 6 3 0 6z"/>
    </marker>
    for link in @links key (link.from, link.to) {
      <polyline
        data-link="{link.from.id}-{link.to.id}"
        class.critical={shown.schedule.is_critical(link)}
        class.ignored={shown.schedule.play_before_to_do(link) < 0}
        points={points(link)}
      />
    }
    if gestures.held is some(:dot(from)) and shown.schedule.rows.has(from.id) {
      <NewLink from={from}/>
    }
  </svg>
}

// The link that's being dragged. It turns red over a task that would make a loop.
view NewLink(from: End) {
  live start = anchor(from)
  live is_loop = gestures.aimed_link is some(link) and shown.schedule.plan.links.would_loop(link)

  <line
    class.refused={@is_loop}
    x1={@start.x}
    y1={@start.y}
    x2={gestures.pointer.x}
    y2={gestures.pointer.y}
  />
}

fn points(link: Link) -> Text {
  corners(anchor(link.from), tip(link)).map(((x, y)) => "{x},{y}").join(" ")
}

// A link that a task under way didn't wait for points at its days left, which it still pushes.
fn tip(link: Link) -> Anchor {
  row = shown.schedule.rows[link.to.id]
  if not row.task.is_under_way() or shown.schedule.play_in(link) >= 0 { return anchor(link.to) }
  Anchor { ..anchor(link.to), x: frame.scale.x(row.to_do.start), is_inside: true }
}

fn anchor(end: End) -> Anchor {
  row = shown.schedule.rows[end.id]
  Anchor {
    x: frame.scale.x(row.day_at(end.edge)),
    y: bar_y(shown.schedule.rows.position(end.id) else panic("a linked task has no row")),
    edge: end.edge,
    inset: if row.task.is_milestone() { 10 } else { 0 },
  }
}
