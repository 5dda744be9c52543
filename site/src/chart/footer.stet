// The chart's key, and its zoom buttons.
import icons { Icon }
import ../editor
import ../layout

pub view Footer() {
  <footer>
    <ul aria-label="Key">
      <li><i class="tone-critical"></i>"Controls the finish"</li>
      <li><i class="tone-flexible"></i>"Other task"</li>
      <li><i class="spare"></i>"Slack, in working days"</li>
      <li><i class="tone-finished"></i>"Finished"</li>
      if editor.project.plan.tasks.any((_, task) => task.is_under_way()) {
        <li><i class="so-far"></i>"Done so far"</li>
        <li><i class="paused"></i>"Pause"</li>
      }
      <li><i class="planned"></i>"Original plan"</li>
      <li><i class="fixed"></i>"Fixed date"</li>
    </ul>
    <button
      class="ghost icon small"
      aria-label="Zoom out"
      data-tip="Zoom out"
      on.click={layout.zoom_out()}
    >
      <Icon name={icons.zoom_out}/>
    </button>
    <button class="ghost small" data-tip="Show the whole project" on.click={layout.fit()}>
      "Fit"
    </button>
    <button
      class="ghost icon small"
      aria-label="Zoom in"
      data-tip="Zoom in"
      on.click={layout.zoom_in()}
    >
      <Icon name={icons.zoom_in}/>
    </button>
  </footer>
}
