// A cow's shot, as the animator plans it: a list of stands and runs of strides.
import ./film { Cow }
import ./presets { Preset }

pub const max_parts = 10
pub const max_part_strides = 20
pub const max_stand_frames = 600
pub const max_change_strides = 8

pub type PartStrides = Int where 1 <= it <= max_part_strides
pub type StandFrames = Int where 1 <= it <= max_stand_frames
pub type ChangeStrides = Int where 1 <= it <= max_change_strides

// Unlike a blend's target, a cow here stands for her gait with her blend.
pub type Source = preset(Preset) | cow(Cow)

pub fn Source.label(self) -> Str {
  match self {
    :preset(preset) => preset.label
    :cow(cow) => cow.label
  }
}

pub type Action = stand(frames: StandFrames) | strides(source: Source, count: PartStrides)

// A stand has no source.
pub fn Action.source(self) -> Source? {
  if self is :strides(source, _) { source } else { none }
}

// Another gait keeps the number of strides.
pub fn Action.with_source(self, chosen: Source?) -> Action {
  match (self, chosen) {
    (:stand(_), none) => self
    (:stand(_), some(source)) => usual_strides(source)
    (:strides(_, _), none) => usual_stand
    (:strides(_, count), some(source)) => :strides(source, count)
  }
}

// Its frames or its strides.
pub fn Action.amount(self) -> Int {
  match self {
    :stand(frames) => frames
    :strides(_, count) => count
  }
}

pub fn Action.with_amount(self, amount: Int) -> Action? {
  claim (result is not none) == (1 <= amount <= if self is :stand(_) { 600 } else { 20 })
  claim if result is some(changed) { changed.amount() == amount and changed.source() == @source() }

  match self {
    :stand(_) => Action.stand(try StandFrames.of(amount))
    :strides(source, _) => Action.strides(source, try PartStrides.of(amount))
  }
}

pub fn Action.label(self) -> Text {
  match self {
    :stand(frames) => "Stand for {frames.with_noun("frame", "frames")}"
    :strides(source, count) => "{count.with_noun("stride", "strides")} of {source.label()}"
  }
}

// `change` is how many strides lead into this part, whenever it's a gait that follows a gait.
pub data Part { key id: Int, action: Action, change: ChangeStrides = 3 }

pub data Shot { parts: List<Part> }
  where 1 <= parts.size <= max_parts
    and parts.all(part => parts.count(other => other.id == part.id) == 1)

pub const usual_stand = Action.stand(24)

pub fn usual_strides(source: Source) -> Action { :strides(source, 4) }

pub fn Shot.new(cow: Cow) -> Shot {
  Shot {
    parts: [
      Part { id: 0, action: usual_stand },
      Part { id: 1, action: usual_strides(:cow(cow)) },
      Part { id: 2, action: usual_stand },
    ],
  }
}

// Adds a part at the end, unless the shot is full.
pub fn Shot.with_added(self, action: Action) -> Shot? {
  claim (result is none) == (@parts.size == 10)

  if @parts.size == max_parts { return none }
  var id = 0
  while @parts.any(part => part.id == id) { id += 1 }

  Shot { parts: @parts + [Part { id, action }] }
}

// Removes a part, unless it's the only one.
pub fn Shot.without(self, id: Int) -> Shot? {
  parts = @parts.filter(part => part.id != id)
  if parts.is_empty() { none } else { Shot { parts } }
}

// Replaces the part that has the same id.
pub fn Shot.with_part(self, changed: Part) -> Shot {
  Shot { parts: @parts.map(part => if part.id == changed.id { changed } else { part }) }
}
