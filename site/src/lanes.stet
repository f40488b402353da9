// The rows of the timeline. Each has a name, a lane that spans the cycle, and a summary.
import ./gait { Gait }
import ./legs { Leg }
import ./playback

pub fn percent_of(part: Int, whole: Int) -> F64 { 100.0 * F64(part) / F64(whole) }

pub view LegLane(gait: Gait, leg: Leg) {
  <div class="track leg-{leg.name}">
    <span class="name" class.down={playback.pose.hooves.at(leg).is_planted()}>{leg.label}</span>
    <div class="lane" style.--frames={gait.frames}>
      // The copy that's a cycle earlier shows whatever part of the clip has wrapped round.
      for cycle in [-1, 0] {
        <div
          class="clip"
          style.left="{percent_of(gait.start(leg) + cycle * gait.frames, gait.frames)}%"
          style.width="{percent_of(gait.planted(leg), gait.frames)}%"
        ></div>
      }
    </div>
    <span class="sum">"{gait.planted(leg)} down + {gait.swinging(leg)} up = {gait.frames}"</span>
  </div>
}

pub view SupportLane(gait: Gait) {
  <div class="track all-four">
    <span class="name">"All four"</span>
    <div class="lane" style.--frames={gait.frames}>
      for i, span in gait.support_spans() key i {
        <span
          class="span"
          style.--down={span.hooves_down}
          style.width="{percent_of(span.frames, gait.frames)}%"
        >
          "{span.hooves_down}"
        </span>
      }
    </div>
    <span class="sum">"hooves on the ground"</span>
  </div>
}
