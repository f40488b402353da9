// One leg's way through a shot: when its hoof is down, and from that, where it is.
import ./gait { max_stride }
import ./hoof_rules { hoof_does_not_slide, hooves_never_go_back }
import ./legs { Leg }
import ./steps { lift_for }
import ./stretch { Stretch, her_body_goes_forward }
import ./timing { every_stride_lifts_each_hoof, is_down }
import ./track { Hoof, a_flying_hoof_goes_forward, flying_hoof }

// One frame, as a leg sees it. `body` is how far along the ground her body is.
pub data Beat { body: Int, is_down: Bool, is_standing: Bool }

// `distance` is where her body will be on the next frame that's added.
pub type Trail { pub readonly leg: Leg, pub readonly beats: List<Beat>, pub readonly distance: Int }
  // Her body never goes back.
  claim every i in 0..@beats.size {
    @beats[i].body <= @distance and every earlier in 0..i { @beats[earlier].body <= @beats[i].body }
  }
  claim every beat in @beats { beat.is_down or not beat.is_standing }
  // Once she has stood, the hoof is lifted before she can stand anywhere else.
  claim every i in 0..@beats.size {
    if @beats[i].is_standing and stays_down(@beats, i, @beats.size) { @beats[i].body == @distance }
  }
  claim every j in 0..@beats.size {
    every i in 0..j {
      if @beats[i].is_standing and @beats[j].is_standing and stays_down(@beats, i, j) {
        @beats[i].body == @beats[j].body
      }
    }
  }

spec fn stays_down(beats: [Beat], from: Int, to: Int) -> Bool {
  require 0 <= from and to <= beats.size

  every at in from..to { beats[at].is_down }
}

pub fn Trail.new(leg: Leg, distance: Int) -> Trail { Trail { leg, beats: [], distance } }

pub fn Trail.add(edit self, before: Stretch, now: Stretch, after: Stretch) {
  spec first = old @beats.size
  claim @leg == old @leg and @distance == old @distance + now.length()
  claim @beats.size == first + now.frames()
  claim every i in 0..first { @beats[i] == (old @beats)[i] }
  claim every i in first..@beats.size {
    @beats[i].body == old @distance + now.covered(i - first)
      and @beats[i].is_down == is_down(before, now, after, @leg, i - first)
      and @beats[i].is_standing == now.is_stand()
  }

  added = List.filled_by(now.frames(), at => Beat {
    body: @distance + now.covered(at),
    is_down: is_down(before, now, after, @leg, at),
    is_standing: now.is_stand(),
  })

  proof her_body_goes_forward(now)
  proof every_stride_lifts_each_hoof(before, now, after, @leg)
  @beats.append(added)
  @distance += now.length()
}

// The hoof on each frame. A trail may begin or end in the air, and the hoof is then taken to come
// from under her body there, or go to it.
pub fn Trail.hooves(self) -> List<Hoof> {
  require @beats.size > 0
  claim result.size == @beats.size and @is_followed_by(result) and hooves_never_go_back(result)

  var hooves = List<Hoof>()
  while hooves.size < @beats.size {
    invariant if 0 < hooves.size < @beats.size {
      @beats[hooves.size - 1].is_down != @beats[hooves.size].is_down
        and hooves[hooves.size - 1].x
          <= if @beats[hooves.size].is_down {
            @spot(hooves.size, @end_of_run(hooves.size))
          } else {
            @beats[hooves.size].body + @leg.ahead
          }
    }

    first = hooves.size
    end = @end_of_run(first)
    if @beats[first].is_down {
      hooves.append(@stance(first, end))
      continue
    }

    from = hooves.last()?.x else (@beats[0].body + @leg.ahead)
    to = if end < @beats.size { @spot(end, @end_of_run(end)) } else { @distance + @leg.ahead }
    hooves.append(swing(from, to, end - first))
  }

  hooves
}

// The hoof is down when the trail says, under her as she stands, and never slides.
spec fn Trail.is_followed_by(self, hooves: [Hoof]) -> Bool {
  require hooves.size <= @beats.size

  every i in 0..hooves.size {
    hooves[i].is_planted() == @beats[i].is_down
      and (if @beats[i].is_standing { hooves[i].x == @beats[i].body + @leg.ahead })
      and (if i > 0 { hoof_does_not_slide(hooves[i - 1], hooves[i]) })
  }
}

fn swing(from: Int, to: Int, frames: Int) -> List<Hoof> {
  proved require from <= to and frames > 0
  claim result.size == frames and hooves_never_go_back(result)
  claim every hoof in result { hoof.height > 0 and from <= hoof.x <= to }

  lift = lift_for(min(to - from, max_stride))
  hooves = List.filled_by(frames, at => flying_hoof(from, to, lift, at, frames))
  prove every at in 0..frames {
    from <= hooves[at].x <= to and (at == 0 or hooves[at - 1].x <= hooves[at].x)
  } by {
    a_flying_hoof_goes_forward(from, to, at, frames)
  }

  hooves
}

// The next frame on which the hoof lands or lifts.
fn Trail.end_of_run(self, first: Int) -> Int {
  require 0 <= first < @beats.size
  claim first < result <= @beats.size
  claim every at in first..result { @beats[at].is_down == @beats[first].is_down }
  claim result == @beats.size or @beats[result].is_down != @beats[first].is_down

  var end = first + 1
  while end < @beats.size and @beats[end].is_down == @beats[first].is_down { end += 1 }

  end
}

// A hoof lands where it will be under its hip or shoulder as she stands, if she's going to, and
// otherwise halfway through its time on the ground.
fn Trail.spot(self, lands: Int, lifts: Int) -> Int {
  require 0 <= lands < lifts <= @beats.size
  claim @beats[lands].body <= result - @leg.ahead <= @beats[lifts - 1].body

  stood = @beats[lands..lifts].first_where(beat => beat.is_standing)
  @leg.ahead + (stood?.body else (@beats[lands].body + @beats[lifts - 1].body).floor_div(2))
}

fn Trail.stance(self, lands: Int, lifts: Int) -> List<Hoof> {
  proved require 0 <= lands < lifts <= @beats.size and stays_down(@beats, lands, lifts)
  claim result.size == lifts - lands
  claim every hoof in result { hoof.height == 0 and hoof.x == @spot(lands, lifts) }
  claim every at in lands..lifts {
    if @beats[at].is_standing { result[0].x == @beats[at].body + @leg.ahead }
  }

  (x, frames) = (@spot(lands, lifts), lifts - lands)
  first = @beats[lands..lifts].find_where(beat => beat.is_standing)
  last = @beats[lands..lifts].find_last_where(beat => beat.is_standing)
  List.filled_by(frames, at => Hoof {
    x,
    height: 0,
    progress: progress_at(at, frames, first, last),
  })
}

// A hoof waits at the middle of its stance from the first frame of a stand to the last, or its heel
// would peel up as she stood.
fn progress_at(at: Int, frames: Int, first_stood: Int?, last_stood: Int?) -> Int {
  (some(first), some(last)) = (first_stood, last_stood) else return (1000 * at + 500) / frames
  if at < first { return 500 * at / first }
  if at > last { 500 + 500 * (at - last) / (frames - last) } else { 500 }
}
