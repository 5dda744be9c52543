// What's showing, how the window's width is shared out, and how wide a day is drawn.
import ./editor
import ./chart/scale { DayWidth, fitting_width, widest_day }
import ./rules/project { with_status_date }

pub const usual_panel_width = 350

pub var window_width = Window.size().0
pub var day_width: DayWidth = 16
pub var shows_table = false
var panel_width = usual_panel_width

pub live is_narrow = @window_width < 860
pub live names_width = if @is_narrow { 150 } else { 260 }
live lanes_width = @window_width - @names_width - if @is_narrow { 0 } else { @panel_width }

task follow_window {
  reset_zoom()
  loop {
    await Window.wait_for(["resize"])
    @window_width = Window.size().0
  }
}

// This isn't done after each edit, since a bar would then jump from under the pointer.
pub fn fit() {
  extent = with_status_date(editor.project.extent(), editor.project.plan)
  @day_width = fitting_width(extent, @lanes_width)
}

// On a phone, a whole project's bars would be too small to touch.
pub fn reset_zoom() {
  fit()
  if @is_narrow { @day_width = max(@day_width, 10) }
}

pub fn zoom_in() { @day_width = min((@day_width * 4).ceil_div(3), widest_day) }

pub fn zoom_out() { @day_width = max(@day_width * 3 / 4, 1) }

pub fn show_table(is_shown: Bool) { @shows_table = is_shown }

pub fn go_to_new_task() {
  @shows_table = false
  Window.focus("new-task")
}

pub fn note_panel_size(size: Int) {
  if not @is_narrow { @panel_width = size }
}
