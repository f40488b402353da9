// The cow from the side and from above, lined up over the same stretch of ground.
import icons { Icon }
import ./controls { ReachWarning }
import ./cow_drawing { CowDrawing }
import ./editor
import ./hoofbeats
import ./legs { Leg }
import ./playback
import ./scenery { Scenery, view_left, view_width }
import ./top_view { TopView }

pub view Stage() {
  var shows_paths = false

  <section class="stage cow-{editor.cow.name}" aria-label="Preview">
    <SideView shows_paths={@shows_paths}/>
    <figure>
      <TopView pose={playback.pose} prints={playback.picture.prints}/>
      <figcaption>"From above. The lines are 1 m apart."</figcaption>
    </figure>
    <div class="aids row light">
      <button class="small" aria-pressed={@shows_paths} on.click={@shows_paths = not @shows_paths}>
        <Icon name={icons.spline}/>"Hoof paths"
      </button>
      <button class="small" aria-pressed={hoofbeats.is_on} on.click={hoofbeats.toggle()}>
        <Icon name={icons.volume_2}/>"Hoofbeats"
      </button>
    </div>
    <ReachWarning/>
  </section>
}

view SideView(shows_paths: Bool) {
  <svg
    id="side"
    viewBox="{view_left} -1850 {view_width} 1980"
    role="img"
    aria-label="{editor.cow.label} from the side"
  >
    <g transform="scale(1 -1)">
      <Scenery camera={playback.pose.body}/>
      <ellipse class="shadow" cx="100" rx="1050" ry="55"/>
      <CowDrawing skeleton={playback.picture.skeleton}/>
      if shows_paths {
        for leg in Leg.all { <HoofPath leg={leg}/> }
      }
    </g>
  </svg>
}

// There's a dot for each frame, so their spacing shows the hoof's speed.
view HoofPath(leg: Leg) {
  live path = playback.path_of(leg)

  <g class="hoof-path leg-{leg.name}">
    <polyline points={@path.map(hoof => "{hoof.x} {hoof.height}").join(", ")}/>
    for i, hoof in @path key i { <circle cx={hoof.x} cy={hoof.height} r="17"/> }
  </g>
}
