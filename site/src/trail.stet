// One leg's way through a shot: when its hoof is down, and from that, where it is.
import ./gait { max_stride }
import ./legs { Leg }
import ./steps { lift_for }
import ./stretch { Stretch }
import ./timing { is_down }
import ./track { Hoof, flying_hoof }

// One frame, as a leg sees it. `body` is how far along the ground her body is.
pub data Beat { body: Int, is_down: Bool, is_standing: Bool }

// `distance` is where her body will be on the next frame that's added.
pub type Trail { pub readonly leg: Leg, pub readonly beats: List<Beat>, pub readonly distance: Int }

pub fn Trail.new(leg: Leg, distance: Int) -> Trail { Trail { leg, beats: [], distance } }

pub fn Trail.add(edit self, before: Stretch, now: Stretch, after: Stretch) {
  added = List.filled_by(now.frames(), at => Beat {
    body: @distance + now.covered(at),
    is_down: is_down(before, now, after, @leg, at),
    is_standing: now.is_stand(),
  })

  @beats.append(added)
  @distance += now.length()
}

// The hoof on each frame. A trail may begin or end in the air, and the hoof is then taken to come
// from under her body there, or go to it.
pub fn Trail.hooves(self) -> List<Hoof> {
  require @beats.size > 0

  var hooves = List<Hoof>()
  while hooves.size < @beats.size {
    first = hooves.size
    end = @end_of_run(first)
    if @beats[first].is_down {
      hooves.append(@stance(first, end))
      continue
    }

    from = hooves.last()?.x else (@beats[0].body + @leg.ahead)
    to = if end < @beats.size { @spot(end, @end_of_run(end)) } else { @distance + @leg.ahead }
    lift = lift_for(min(to - from, max_stride))
    hooves.append(List.filled_by(end - first, at => flying_hoof(from, to, lift, at, end - first)))
  }

  hooves
}

// The next frame on which the hoof lands or lifts.
fn Trail.end_of_run(self, first: Int) -> Int {
  var end = first + 1
  while end < @beats.size and @beats[end].is_down == @beats[first].is_down { end += 1 }

  end
}

// A hoof lands where it will be under its hip or shoulder as she stands, if she's going to, and
// otherwise halfway through its time on the ground.
fn Trail.spot(self, lands: Int, lifts: Int) -> Int {
  stood = @beats[lands..lifts].first_where(beat => beat.is_standing)
  @leg.ahead + (stood?.body else (@beats[lands].body + @beats[lifts - 1].body).floor_div(2))
}

fn Trail.stance(self, lands: Int, lifts: Int) -> List<Hoof> {
  (x, frames) = (@spot(lands, lifts), lifts - lands)
  first = @beats[lands..lifts].find_where(beat => beat.is_standing)
  last = @beats[lands..lifts].find_last_where(beat => beat.is_standing)
  List.filled_by(frames, at => Hoof {
    x,
    height: 0,
    progress: progress_at(at, frames, first, last),
  })
}

// A hoof waits at the middle of its stance from the first frame of a stand to the last, or its heel
// would peel up as she stood.
fn progress_at(at: Int, frames: Int, first_stood: Int?, last_stood: Int?) -> Int {
  (some(first), some(last)) = (first_stood, last_stood) else return (1000 * at + 500) / frames
  if at < first { return 500 * at / first }
  if at > last { 500 + 500 * (at - last) / (frames - last) } else { 500 }
}
