import widgets/tooltips
import ./stage { Stage }
import ./timeline { Timeline }

view Page() {
  <div class="app">
    <header class="row"><h1>"Four Legged Gait Editor"</h1></header>
    <main><Stage/><Timeline/></main>
    <tooltips.Tooltips/>
  </div>
}
