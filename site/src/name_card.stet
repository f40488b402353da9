// Says what the gait is, and gives its figures.
import ./gait { Gait }
import ./naming { beats_of, name_of }
import ./rates { FrameRate }
import ./stretch { Motion }
import ./tracking { tracking }
import ./units { meters_a_second, seconds }

pub view NameCard(gait: Gait, rate: FrameRate, motion: Motion) {
  live name = name_of(gait)

  <section aria-label="What this gait is">
    <div aria-live="polite" aria-atomic="true">
      <h2 id="gait-name">{motion.label() else @name.title()}</h2>
      if motion.label() is none {
        <p id="soundness" class.warning={not @name.limps().is_empty()}>{@name.soundness()}</p>
      }
    </div>
    <p class="muted description">
      match motion {
        :standing(_) => "She stands square, on all four hooves."
        :starting => "She gathers speed, over half the length of a stride."
        :stopping => "She loses speed, over half the length of a stride."
        :steady | :changing => "{@name.pattern.description}"
      }
    </p>
    if motion.label() is none { <Figures gait={gait} rate={rate}/> }
  </section>
}

view Figures(gait: Gait, rate: FrameRate) {
  <dl>
    <dt>"Footfalls"</dt>
    <dd>
      <ol>
        for i, beat in beats_of(gait) key i {
          <li class="beat">
            for leg in beat {
              <abbr class="leg-{leg.name}" title={leg.label}>{leg.initials}</abbr>
            }
          </li>
        }
      </ol>
    </dd>
    <dt>"Speed"</dt>
    <dd id="speed">
      "{meters_a_second(gait, rate).to_fixed(2)} m/s, "
      "{seconds(gait.frames, rate).to_fixed(2)} s a stride"
    </dd>
    <dt>"Left hind"</dt>
    <dd class="tracking">{tracking(gait, :left_hind, :left_fore)}</dd>
    <dt>"Right hind"</dt>
    <dd class="tracking">{tracking(gait, :right_hind, :right_fore)}</dd>
  </dl>
}
