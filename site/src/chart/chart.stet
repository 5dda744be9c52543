// The chart, which scrolls both ways under its ruler and its column of names.
import ../layout
import ../selection
import ../shown
import ./backdrop { Backdrop }
import ./frame
import ./gestures
import ./lane { Lane }
import ./link_lines { LinkLines }
import ./names { Names }
import ./ruler { Ruler }
import ./scale { row_height }

pub view Chart() {
  live selected_id = selection.row?.id

  task show_selected {
    restart on @selected_id

    if @selected_id is some(id) { Window.scroll_into_view("bar-{id}") }
  }

  <div
    id="chart"
    class="chart"
    style.--names-width="{layout.names_width}px"
    style.--lanes-width="{frame.width}px"
    style.--row-height="{row_height}px"
  >
    <div class="corner">
      <span>"Task"</span>
      if shown.original is not none { <span class="slip">"Slip"</span> }
    </div>
    <Ruler/>
    <Names/>
    <div
      id="lanes"
      class="lanes"
      on.touchmove={if gestures.held is not none { event.prevent_default() }}
    >
      <Backdrop/>
      <LinkLines/>
      for _, row in shown.schedule.rows { <Lane row={row}/> }
      <p class="hint">
        if shown.schedule.rows.is_empty() {
          "← Name your first task, and give its length in working days."
        } else {
          "Drag a bar to move it, its end to stretch it, or a dot beside it to link it."
        }
      </p>
    </div>
  </div>
}
