import widgets/tabs
import widgets/tooltips
import ./blend_panel { BlendPanel }
import ./commands { Help }
import ./controls { Controls }
import ./editor
import ./header { Header }
import ./name_card { NameCard }
import ./playback
import ./shot_panel { ShotPanel }
import ./stage { Stage }
import ./timeline { Timeline }

view Page() {
  <div class="app" on.keydown={commands.press(event)}>
    <Header/>
    <main>
      if editor.is_save_unreadable {
        <p class="alert warning" role="alert">
          "Your saved gaits couldn't be read, so the cows have started over."
        </p>
      }
      <tabs.Panel id="cows" class="workspace">
        <div class="pictures"><Stage/><Timeline/></div>
        <aside>
          <NameCard gait={playback.shown_gait} rate={editor.frame_rate} motion={playback.motion}/>
          if editor.is_showing_shot {
            <ShotPanel/>
          } else {
            <Controls/>
            <BlendPanel/>
          }
        </aside>
      </tabs.Panel>
    </main>
    <Help/>
    <tooltips.Tooltips/>
  </div>
}
