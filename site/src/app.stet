import widgets/tooltips
import ./chart/chart { Chart }
import ./editor

view Page() {
  <div class="app">
    <h1>{editor.project.name}</h1>
    <main><Chart/></main>
    <tooltips.Tooltips/>
  </div>
}
