// The list of a shot's parts, with the joins between them.
import icons { Icon }
import extra/sortable { Sortable }
import ./controls { FrameRateField }
import ./editor
import ./film { Cow }
import ./presets { Preset }
import ./shot {
  Action, ChangeStrides, Part, Shot, Source, max_change_strides, max_parts, max_stand_frames,
  max_part_strides, usual_stand, usual_strides,
}
import ./shot_playback
import ./units { exact_meters, seconds }

// What a part can be. None stands for a stand.
const choices: List<Source?> = [none]
  + Cow.all.map(cow => some(Source.cow(cow)))
  + Preset.all.map(preset => some(Source.preset(preset)))

pub view ShotPanel() {
  live duration = seconds(editor.schedule.frames(), editor.frame_rate)
  live is_full = editor.shot.parts.size == max_parts

  fn add(action: Action) {
    longer = editor.shot.with_added(action) else return
    editor.set_shot(longer)

    // This brings it into sight, if the list has to scroll.
    Window.focus("part-{longer.parts[longer.parts.size - 1].id}")
  }

  fn reorder(move: sortable.Move<Int>) {
    var parts = copy editor.shot.parts
    move.apply(edit parts, part => part.id)
    editor.set_shot(Shot { parts })
  }

  <section class="stack" aria-label="Parts of the shot" tabindex="-1">
    <p id="shot-total" role="status">
      "{editor.schedule.frames().with_noun("frame", "frames")}, {@duration.to_fixed(2)} s, "
      "{exact_meters(editor.schedule.distance())}"
    </p>
    <Sortable
      key={editor.cow}
      class="parts"
      items={editor.shot.parts}
      id={part => part.id}
      name={part => part.action.label()}
      label="Parts"
      by_handle_only
      on.move={reorder(value)}
    >
      view row(part) { <PartRow key={part.id} part={part}/> }
    </Sortable>
    <div class="row">
      <button class="small" disabled={@is_full} on.click={add(usual_strides(:cow(editor.cow)))}>
        <Icon name={icons.plus}/>"Add strides"
      </button>
      <button class="small" disabled={@is_full} on.click={add(usual_stand)}>
        <Icon name={icons.plus}/>"Add a stand"
      </button>
    </div>
    <small class="muted">"A shot has 1 to {max_parts} parts."</small>
    <FrameRateField/>
  </section>
}

view PartRow(part: Part) {
  live place = editor.shot.parts.find_where(it => it.id == part.id)
  live chosen: Int = choices.find(part.action.source()) else -1

  // Why the last number that was typed here was refused.
  var refusal: Text? = none

  fn set(changed: Part?, range: Str = "") {
    @refusal = if changed is none { some(range) } else { none }
    if changed is some(it) { editor.set_shot(editor.shot.with_part(it)) }
  }

  fn set_amount(typed: Str) {
    set(with_amount(part, typed), match part.action {
      :stand(_) => "A stand is 1 to {max_stand_frames} frames."
      :strides(_, _) => "A part is 1 to {max_part_strides} strides."
    })
  }

  at = @place else return
  schedule = editor.schedule
  index = schedule.beginning_of(at)
  unit = if part.action is :stand(_) { "frames" } else { "strides" }

  <div
    id="part-{part.id}"
    class="part"
    tabindex="-1"
    class.current={shot_playback.stretch.part == at}
  >
    match schedule.stretches.get(index - 1)?.motion {
      some(:starting) => <small class="join">"After a starting stride"</small>
      some(:stopping) => <small class="join">"After a stopping stride"</small>
      some(:changing) => <label class="join">
        "After a change of"
        <input
          inputmode="numeric"
          aria-label="Strides in the change to part {at + 1}"
          value="{part.change}"
          on.change={set(
            with_change(part, value),
            "A change is 1 to {max_change_strides} strides.",
          )}
        />
        "strides"
      </label>
      else => {}
    }
    <div class="fields">
      <select
        aria-label="Part {at + 1}"
        value={@chosen}
        on.change={set(Part { ..part, action: part.action.with_source(choices[value]) })}
      >
        for i, choice in choices key i {
          <option value="{i}">{choice?.label() else "Stand"}</option>
        }
      </select>
      <input
        inputmode="numeric"
        aria-label="Part {at + 1}'s {unit}"
        value="{part.action.amount()}"
        on.change={set_amount(value)}
      />
      <span>{unit}</span>
      <button
        class="ghost icon small"
        aria-label="Remove part {at + 1}"
        disabled={editor.shot.parts.size == 1}
        on.click={if editor.shot.without(part.id) is some(shorter) { editor.set_shot(shorter) }}
      >
        <Icon name={icons.x}/>
      </button>
    </div>
    <small class="cue">
      "From frame {schedule.first_frame(index) + 1}, at {exact_meters(schedule.distance_at(index))}"
    </small>
    <small class="refusal danger">
      if @refusal is some(why) { <span role="alert">{why}</span> }
    </small>
  </div>
}

fn with_amount(part: Part, typed: Str) -> Part? {
  Part { ..part, action: try part.action.with_amount(try typed.trim().to_int()) }
}

fn with_change(part: Part, typed: Str) -> Part? {
  Part { ..part, change: try ChangeStrides.of(try typed.trim().to_int()) }
}
