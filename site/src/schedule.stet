// Lays a shot's parts end to end, with the joins between them.
import ./blend { Percent, blend, only_rhythms_are_blended }
import ./film { Cow, Film, shifting_a_cow_keeps_the_rhythms }
import ./gait { Gait, rounded_div }
import ./shot { ChangeStrides, PartStrides, Shot, Source, StandFrames }
import ./stretch { Motion, Stretch }

pub type Schedule { pub readonly stretches: List<Stretch> }
  claim @stretches.size > 0

pub fn Schedule.new(film: Film, cow: Cow) -> Schedule {
  claim result.stretches == planned(film, cow, film.shot(cow).parts.size)

  opening = film.gait_of(opening_source(film.shot(cow), cow))
  var stretches = List<Stretch>()
  for place, part in film.shot(cow).parts {
    invariant stretches == planned(film, cow, place) and stretches.size >= place

    added = match part.action {
      :stand(frames) => stand_after(stretches.last(), place, frames, opening)
      :strides(source, count) =>
        strides_after(stretches.last(), place, film.gait_of(source), count, part.change)
    }

    stretches.append(added)
  }

  Schedule { stretches }
}

// Until she has moved, she stands as she's about to walk, so a lame cow's back is already arched.
fn opening_source(shot: Shot, cow: Cow) -> Source {
  shot.parts.filter_map(part => part.action.source()).first() else :cow(cow)
}

fn stand_after(last: Stretch?, part: Int, frames: StandFrames, opening: Gait) -> List<Stretch> {
  stand = Stretch { part, motion: :standing(frames), gait: last?.gait else opening }
  if last is some(before) and not before.is_stand() {
    return [Stretch { ..stand, motion: :stopping }, stand]
  }

  [stand]
}

fn strides_after(
  last: Stretch?,
  part: Int,
  gait: Gait,
  count: PartStrides,
  change: ChangeStrides,
) -> List<Stretch> {
  stride = Stretch { part, motion: :steady, gait }
  before = last else return List.filled(count, stride)
  if before.is_stand() {
    return [Stretch { ..stride, motion: :starting }] + List.filled(count, stride)
  }

  changes = List.filled_by(change, done => Stretch {
    part,
    motion: :changing,
    gait: blend(before.gait, gait, rounded_div(100 * (done + 1), change + 1)),
  })

  changes + List.filled(count, Stretch { ..stride, gait: blend(before.gait, gait, 100) })
}

// The frames and the distance that come before a stretch.
pub fn Schedule.first_frame(self, index: Int) -> Int { @stretches[..index].sum(it => it.frames()) }

pub fn Schedule.distance_at(self, index: Int) -> Int { @stretches[..index].sum(it => it.length()) }

pub fn Schedule.frames(self) -> Int { @first_frame(@stretches.size) }

pub fn Schedule.distance(self) -> Int { @distance_at(@stretches.size) }

// The index of the stretch that a part begins with, which comes after its join.
pub fn Schedule.beginning_of(self, part: Int) -> Int { @stretches.count(it => it.precedes(part)) }

// The index of the stretch that a frame is in.
pub fn Schedule.index_at(self, frame: Int) -> Int {
  var index = 0, end = @stretches[0].frames()
  while end <= frame {
    index += 1
    end += @stretches[index].frames()
  }

  index
}

// A whole part or a whole join.
pub data Section { first: Stretch, frames: Int }

pub fn Schedule.sections(self) -> List<Section> {
  var sections = List<Section>()
  for stretch in @stretches {
    first = sections.last()?.first
    if first?.part != stretch.part or first?.motion != stretch.motion {
      sections.push(Section { first: stretch, frames: 0 })
    }

    sections[sections.size - 1].frames += stretch.frames()
  }

  sections
}

// The rest of this file is for the claims. This gives a shot's first `count` parts and their joins.
spec fn planned(film: Film, cow: Cow, count: Int) -> [Stretch] {
  if count <= 0 or count > film.shot(cow).parts.size { return [] }
  earlier = planned(film, cow, count - 1)
  earlier + join_and_part(film, cow, count - 1, earlier.last())
}

spec fn join_and_part(film: Film, cow: Cow, place: Int, last: Stretch?) -> [Stretch] {
  require 0 <= place < film.shot(cow).parts.size

  part = film.shot(cow).parts[place]
  was_moving = last is some(stretch) and not stretch.is_stand()
  from = last?.gait else film.gait_of(opening_source(film.shot(cow), cow))
  match part.action {
    :stand(frames) => repeated(if was_moving { 1 } else { 0 }, place, :stopping, from)
      + repeated(1, place, :standing(frames), from)
    :strides(source, strides) if was_moving => change_of(
      part.change,
      place,
      from,
      film.gait_of(source),
    ) + repeated(strides, place, :steady, blend(from, film.gait_of(source), 100))
    :strides(source, strides) => repeated(
      if last is none { 0 } else { 1 },
      place,
      :starting,
      film.gait_of(source),
    ) + repeated(strides, place, :steady, film.gait_of(source))
  }
}

spec fn repeated(times: Int, part: Int, motion: Motion, gait: Gait) -> [Stretch] {
  require 0 <= part < 10

  range_list(0, times).map(_ => Stretch { part, motion, gait })
}

// Stride k of n is the blend at 100k/(n+1) percent, to the nearest percent, with halves up.
spec fn change_of(n: ChangeStrides, part: Int, from: Gait, to: Gait) -> [Stretch] {
  require 0 <= part < 10

  range_list(0, n).map(done => Stretch {
    part,
    motion: :changing,
    gait: blend(from, to, percent_at(done + 1, n)),
  })
}

spec fn percent_at(k: Int, n: ChangeStrides) -> Percent {
  require 1 <= k <= n

  (200 * k + n + 1) / (2 * n + 2)
}

// Dragging the bottom lane of the cow `moved` changes no name in any cow's shot, and no part's
// first frame or distance. That's so whichever blend or stride of a transition is on show.
pub proof fn shifting_a_cow_keeps_every_shot(
  film: Film,
  shifted: Film,
  moved: Cow,
  shown: Gait,
  amount: Int,
  cow: Cow,
  part: Int,
) {
  require shifted == film.with_grip_moved(moved, shown, :all_four, amount)

  spec before = Schedule(film, cow)
  spec after = Schedule(shifted, cow)
  claim after.stretches.size == before.stretches.size
  claim every i, stretch in after.stretches { stretch.name() == before.stretches[i].name() }
  claim after.first_frame(after.beginning_of(part)) == before.first_frame(before.beginning_of(part))
  claim after.distance_at(after.beginning_of(part)) == before.distance_at(before.beginning_of(part))

  shifting_a_cow_keeps_the_rhythms(film, moved, shown, amount)
  plans_are_alike(film, shifted, cow, film.shot(cow).parts.size)
  sums_are_alike(before.stretches, after.stretches, part, before.stretches.size)
  sums_are_alike(before.stretches, after.stretches, part, before.beginning_of(part))
}

// The two differ only in where their clips lie in the loop.
spec fn is_like(a: Stretch, b: Stretch) -> Bool {
  a.part == b.part and a.motion == b.motion and a.gait.rhythm() == b.gait.rhythm()
}

spec fn are_alike(a: [Stretch], b: [Stretch]) -> Bool {
  a.size == b.size and every i in 0..a.size { is_like(a[i], b[i]) }
}

proof fn plans_are_alike(a: Film, b: Film, cow: Cow, count: Int) {
  require a.shot(cow) == b.shot(cow) and 0 <= count <= a.shot(cow).parts.size
  require every source: Source { a.gait_of(source).rhythm() == b.gait_of(source).rhythm() }
  claim are_alike(planned(a, cow, count), planned(b, cow, count))

  if count == 0 { return }
  spec earlier_a = planned(a, cow, count - 1)
  spec earlier_b = planned(b, cow, count - 1)
  plans_are_alike(a, b, cow, count - 1)
  parts_are_alike(a, b, cow, count - 1, earlier_a.last(), earlier_b.last())
}

proof fn parts_are_alike(
  a: Film,
  b: Film,
  cow: Cow,
  place: Int,
  last_a: Stretch?,
  last_b: Stretch?,
) {
  require a.shot(cow) == b.shot(cow) and 0 <= place < a.shot(cow).parts.size
  require every source: Source { a.gait_of(source).rhythm() == b.gait_of(source).rhythm() }
  require (last_a is none) == (last_b is none)
  require if last_a is some(from_a) and last_b is some(from_b) { is_like(from_a, from_b) }
  claim are_alike(join_and_part(a, cow, place, last_a), join_and_part(b, cow, place, last_b))

  spec part = a.shot(cow).parts[place]
  if part.action is :strides(source, _) and last_a is some(from_a) and last_b is some(from_b) {
    only_rhythms_are_blended(from_a.gait, a.gait_of(source), 100)
    only_rhythms_are_blended(from_b.gait, b.gait_of(source), 100)
    changes_are_alike(
      part.change,
      place,
      from_a.gait,
      a.gait_of(source),
      from_b.gait,
      b.gait_of(source),
    )
  }
}

proof fn changes_are_alike(
  n: ChangeStrides,
  part: Int,
  from_a: Gait,
  to_a: Gait,
  from_b: Gait,
  to_b: Gait,
) {
  require 0 <= part < 10 and from_a.rhythm() == from_b.rhythm() and to_a.rhythm() == to_b.rhythm()
  claim are_alike(change_of(n, part, from_a, to_a), change_of(n, part, from_b, to_b))

  prove every done in 0..n {
    blend(from_a, to_a, percent_at(done + 1, n)).rhythm()
      == blend(from_b, to_b, percent_at(done + 1, n)).rhythm()
  } by {
    // Both blends have the rhythm of the same mix.
    only_rhythms_are_blended(from_a, to_a, percent_at(done + 1, n))
    only_rhythms_are_blended(from_b, to_b, percent_at(done + 1, n))
  }
}

proof fn sums_are_alike(a: [Stretch], b: [Stretch], part: Int, end: Int) {
  require are_alike(a, b) and 0 <= end <= a.size
  claim a[..end].sum(it => it.frames()) == b[..end].sum(it => it.frames())
  claim a[..end].sum(it => it.length()) == b[..end].sum(it => it.length())
  claim a[..end].count(it => it.precedes(part)) == b[..end].count(it => it.precedes(part))

  if end > 0 { sums_are_alike(a, b, part, end - 1) }
}
