import widgets/toasts
import widgets/tooltips
import ./chart/chart { Chart }
import ./summary { Summary }
import ./top_bar { TopBar }

view Page() {
  <div class="app">
    <TopBar/>
    <Summary/>
    <main><Chart/></main>
    <toasts.ToastList/>
    <tooltips.Tooltips/>
  </div>
}
