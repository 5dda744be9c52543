// Dragging a bar, its end, or a new link. The plan isn't changed until the drop.
import browser
import page
import extra/sortable/dragging
import ../editor
import ../rules/links { End, Link, TaskId }
import ../rules/nudges { Motion, Nudge }
import ../selection
import ../shown
import ./frame
import ./scale { row_height }

pub type Grip = bar(TaskId, Motion) | dot(End)

// A place among the lanes, in pixels.
pub data Spot { x: Int, y: Int }

pub var held: Grip? = none
pub var pointer = Spot { x: 0, y: 0 }
pub var aimed_link: Link? = none  // The link that a drop would make.
var pressed_x = 0
var widest = 0  // The widest that the lanes have been drawn since the press.

live drag = dragging.drag<Grip>(
  on.lift: lift(value),
  on.follow: follow(),
  on.drop: put_down(),
  on.cancel: let_go(),
)

// A chart that got narrower would scroll back by itself, which would count as more of the drag.
pub live least_width = if @drag.is_pressed { @widest } else { 0 }

task scroll_at_edges {
  run while @held is not none

  var last_frame = await Window.next_frame()
  loop {
    now = await Window.next_frame()
    chart = browser.document.query_selector("div#chart") else return cancel()
    @drag.scroll_near_edges(chart, now - last_frame)
    last_frame = now
    follow()
  }
}

task cancel_at_escape {
  run while @held is not none

  await Window.wait_for_key("Escape")
  cancel()
}

pub fn press(grip: Grip, event: PointerEvent) {
  if @drag.is_pressed { return }

  // A finger has to rest on a bar to lift it, so that it can still scroll the chart.
  if @drag.begin(grip, event.handle, on_handle: grip is not :bar(_, :move)) {
    @pressed_x = (spot_at(event.client_x, event.client_y) else return).x
    @widest = page.rect("#lanes")?.width.floor().to_int() else return
  }
}

fn cancel() {
  @drag.stop()
  let_go()
}

fn lift(grip: Grip) {
  @held = grip
  follow()
}

fn follow() {
  @pointer = spot_at(@drag.pointer.x, @drag.pointer.y) else return
  if frame.width > @widest { @widest = frame.width }
  match @held else return {
    :bar(id, motion) => {
      days = frame.scale.days_across(@pointer.x - @pressed_x)
      shown.preview(Nudge.dragged(editor.saved_schedule, id, motion, days))
    }
    :dot(from) => @aimed_link = link_to_pointer(from)
  }
}

fn put_down() {
  nudge = copy shown.previewed
  link = copy @aimed_link
  let_go()
  if nudge is some(made) { editor.nudge(made) }
  if link is some(made) and editor.change(plan => plan.link(made)) { selection.pick(made.to.id) }
}

fn let_go() {
  (@held, @aimed_link) = (none, none)
  shown.preview(none)
}

// A link goes to a task's start from anywhere in its row, except the dot by its finish.
fn link_to_pointer(from: End) -> Link? {
  rows = shown.schedule.rows
  index = @pointer.y.floor_div(row_height)
  if not (0 <= index < rows.size and is_over_lanes()) { return none }
  row = rows.value_at(index)
  if row.id == from.id { return none }
  is_at_finish = 2 < @pointer.x - frame.scale.x(row.span.end) < 26
  Link { from, to: End { id: row.id, edge: if is_at_finish { :finish } else { :start } } }
}

// The lanes go on under the names and past the chart's edges, where they can't be seen.
fn is_over_lanes() -> Bool {
  chart = page.rect("#chart") else return false
  corner = page.rect("#chart .corner") else return false
  corner.x + corner.width <= @drag.pointer.x <= chart.x + chart.width
    and corner.y + corner.height <= @drag.pointer.y <= chart.y + chart.height
}

fn spot_at(client_x: F64, client_y: F64) -> Spot? {
  lanes = try page.rect("#lanes")
  Spot {
    x: try (client_x - lanes.x).round().to_int(),
    y: try (client_y - lanes.y).round().to_int(),
  }
}
