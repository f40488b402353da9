import widgets/tooltips
import ./blend_panel { BlendPanel }
import ./controls { Controls }
import ./editor
import ./name_card { NameCard }
import ./playback
import ./stage { Stage }
import ./timeline { Timeline }

view Page() {
  <div class="app">
    <header class="row"><h1>"Four Legged Gait Editor"</h1></header>
    <main><Stage/><Timeline/></main>
    <aside>
      <NameCard gait={playback.shown_gait} rate={editor.frame_rate}/><Controls/><BlendPanel/>
    </aside>
    <tooltips.Tooltips/>
  </div>
}
