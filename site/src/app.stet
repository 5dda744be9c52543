import extra/panes { Pane, Panes }
import widgets/dialog
import widgets/toasts
import widgets/tooltips
import ./chart/footer { Footer }
import ./commands { Help }
import ./layout
import ./panel/panel { Panel }
import ./chart/chart { Chart }
import ./summary { Summary }
import ./top_bar { TopBar }

const side_by_side = [
  Pane { label: "Chart", least: 480 },
  Pane { label: "Details", size: layout.usual_panel_width, least: 320 },
]

const stacked = [Pane { label: "Chart", least: 200 }, Pane { label: "Details", size: 230 }]

view Page() {
  <div class="app" on.keydown={commands.press(event)}>
    <TopBar/>
    <main>
      <Panes
        key={layout.is_narrow}
        panes={if layout.is_narrow { stacked } else { side_by_side }}
        is_stacked={layout.is_narrow}
        on.resize={layout.note_panel_size(value[1])}
      >
        view pane(index) {
          if index == 0 { <Overview/> } else { <Panel/> }
        }
      </Panes>
    </main>
    <Help/>
    <dialog.ConfirmDialog/>
    <toasts.ToastList/>
    <tooltips.Tooltips/>
  </div>
}

view Overview() {
  <div class="overview">
    <Summary/>
    <Chart/>
    <Footer/>
  </div>
}
