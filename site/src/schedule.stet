// Lays a shot's parts end to end, with the joins between them.
import ./blend { blend }
import ./film { Cow, Film }
import ./gait { Gait, rounded_div }
import ./shot { ChangeStrides, PartStrides, StandFrames }
import ./stretch { Stretch }

pub type Schedule { pub readonly stretches: List<Stretch> }
  claim @stretches.size > 0

pub fn Schedule.new(film: Film, cow: Cow) -> Schedule {
  var stretches = List<Stretch>()
  for place, part in film.shot(cow).parts {
    added = match part.action {
      :stand(frames) => stand_after(stretches.last(), place, frames, opening_gait(film, cow))
      :strides(source, count) =>
        strides_after(stretches.last(), place, film.gait_of(source), count, part.change)
    }

    stretches.append(added)
  }

  Schedule { stretches }
}

// Until she has moved, she stands as she's about to walk, so a lame cow's back is already arched.
fn opening_gait(film: Film, cow: Cow) -> Gait {
  for part in film.shot(cow).parts {
    if part.action is :strides(source, _) { return film.gait_of(source) }
  }

  film.gait(cow)
}

fn stand_after(last: Stretch?, part: Int, frames: StandFrames, opening: Gait) -> List<Stretch> {
  stand = Stretch { part, motion: :standing(frames), gait: last?.gait else opening }
  if last is some(before) and not before.is_stand() {
    return [Stretch { ..stand, motion: :stopping }, stand]
  }

  [stand]
}

fn strides_after(
  last: Stretch?,
  part: Int,
  gait: Gait,
  count: PartStrides,
  change: ChangeStrides,
) -> List<Stretch> {
  stride = Stretch { part, motion: :steady, gait }
  before = last else return List.filled(count, stride)
  if before.is_stand() {
    return [Stretch { ..stride, motion: :starting }] + List.filled(count, stride)
  }

  changes = List.filled_by(change, done => Stretch {
    part,
    motion: :changing,
    gait: blend(before.gait, gait, rounded_div(100 * (done + 1), change + 1)),
  })

  changes + List.filled(count, Stretch { ..stride, gait: blend(before.gait, gait, 100) })
}

// The frames and the distance that come before a stretch.
pub fn Schedule.first_frame(self, index: Int) -> Int { @stretches[..index].sum(it => it.frames()) }

pub fn Schedule.distance_at(self, index: Int) -> Int { @stretches[..index].sum(it => it.length()) }

pub fn Schedule.frames(self) -> Int { @first_frame(@stretches.size) }

pub fn Schedule.distance(self) -> Int { @distance_at(@stretches.size) }

// The index of the stretch that a part begins with, which comes after its join.
pub fn Schedule.beginning_of(self, part: Int) -> Int {
  @stretches.count(it => it.part < part or (it.part == part and it.is_join()))
}

// The index of the stretch that a frame is in.
pub fn Schedule.index_at(self, frame: Int) -> Int {
  var index = 0, end = @stretches[0].frames()
  while end <= frame {
    index += 1
    end += @stretches[index].frames()
  }

  index
}

// A whole part or a whole join.
pub data Section { first: Stretch, frames: Int }

pub fn Schedule.sections(self) -> List<Section> {
  var sections = List<Section>()
  for stretch in @stretches {
    first = sections.last()?.first
    if first?.part != stretch.part or first?.motion != stretch.motion {
      sections.push(Section { first: stretch, frames: 0 })
    }

    sections[sections.size - 1].frames += stretch.frames()
  }

  sections
}
