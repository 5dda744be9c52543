// The line that a link takes from one bar to another.
import ../rules/links { Edge }
import ./scale { row_height }

const turn = 7  // How far a line runs on before it turns.
const half_bar = 10

// An end of a bar. `inset` is how far a milestone's diamond sticks out from it.
// It may instead be inside the bar, where its days left begin.
pub data Anchor { x: Int, y: Int, edge: Edge, inset: Int = 0, is_inside: Bool = false }

// A place beyond this end, on the side away from the bar.
fn Anchor.beyond(self, distance: Int) -> Int {
  if @edge == :finish { @x + @inset + distance } else { @x - @inset - distance }
}

// The corners of the line, which ends at the arrow's tip.
pub fn corners(from: Anchor, to: Anchor) -> List<(Int, Int)> {
  first = (from.beyond(0), from.y)
  last = (to.beyond(0), to.y)
  (out, back) = (from.beyond(turn), to.beyond(turn + 4))
  down = if to.y > from.y { 1 } else { -1 }
  between_rows = to.y - down * (row_height / 2 - 3)
  if to.is_inside {
    (x, top) = (to.x + turn, to.y - down * half_bar)
    if from.edge == :finish and x >= first.0 { return [first, (x, from.y), (x, top)] }
    return [first, (out, from.y), (out, between_rows), (x, between_rows), (x, top)]
  }

  if from.edge == to.edge {
    x = if from.edge == :finish { max(out, back) } else { min(out, back) }
    return [first, (x, from.y), (x, to.y), last]
  }

  has_room = if from.edge == :finish { out <= back } else { out >= back }
  if has_room { return [first, (out, from.y), (out, to.y), last] }

  // A follower that starts at once has no room in front of it, so the arrow lands on top.
  landing = if to.inset > 0 { to.x } else { to.x + turn }
  if from.edge == :finish and to.x >= from.x and landing >= first.0 {
    return [first, (landing, from.y), (landing, to.y - down * half_bar)]
  }

  [first, (out, from.y), (out, between_rows), (back, between_rows), (back, to.y), last]
}

test "a line is made of level and upright parts" (
  x: u8,
  y: u8,
  from: Edge,
  to: Edge,
  is_inside: Bool,
) {
  points = corners(Anchor { x: 100, y: 100, edge: from }, Anchor { x, y, edge: to, is_inside })
  expect points[0] == (100, 100)
  for i in 1..points.size {
    expect points[i].0 == points[i - 1].0 or points[i].1 == points[i - 1].1
  }
}
