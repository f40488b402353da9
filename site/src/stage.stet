// The cow from the side and from above, lined up over the same stretch of ground.
import ./controls { ReachWarning }
import ./cow_drawing { CowDrawing }
import ./editor
import ./playback
import ./scenery { Scenery, view_left, view_width }
import ./skeleton { skeleton_for }
import ./top_view { TopView }

pub view Stage() {
  <section class="stage cow-{editor.cow.name}" aria-label="Preview">
    <SideView/>
    <figure>
      <TopView pose={playback.pose} prints={playback.prints} camera={playback.pose.body}/>
      <figcaption>"From above. The lines are 1 m apart."</figcaption>
    </figure>
    <ReachWarning/>
  </section>
}

view SideView() {
  <svg
    id="side"
    viewBox="{view_left} -1750 {view_width} 1880"
    role="img"
    aria-label="{editor.cow.label} from the side"
  >
    <g transform="scale(1 -1)">
      <Scenery camera={playback.pose.body}/>
      <ellipse class="shadow" cx="100" rx="1050" ry="55"/>
      <CowDrawing skeleton={skeleton_for(playback.shown_gait, playback.pose)}/>
    </g>
  </svg>
}
