// The gaits that lie between two others.
import ./gait { Clip, Frames, Gait, max_frames, rounded_div, shifting_keeps_the_rhythm }
import ./legs { Leg, each_leg, partner_of }
import ./limp { lameness, lameness_of, planted_frames }
import ./naming { name_of }

pub type Percent = Int where 0 <= it <= 100

// The left hind keeps its place in the loop, and the other legs move relative to it. So at 100% the
// result is the target, with all four of its clips shifted to line up with the first gait.
pub fn blend(from: Gait, to: Gait, percent: Percent) -> Gait {
  claim adds_no_limp(from, to, result)

  mixed = mix_rhythms(from.rhythm(), to.rhythm(), percent)
  mixed.shifted(rounded_div(from.start(:left_hind) * mixed.frames, from.frames))
}

// Shifts the first gait of the blend `mixed`, so that the blend moves by some of its own frames. If
// the first gait has fewer of them, the blend moves as near as that allows, but it always moves.
pub fn shifted_under(from: Gait, mixed: Gait, frames: Int) -> Gait {
  claim result.rhythm() == from.rhythm()

  now = rounded_div(mixed.start(:left_hind) * from.frames, mixed.frames)
  wanted = rounded_div((mixed.start(:left_hind) + frames) * from.frames, mixed.frames)
  amount = if wanted == now { frames.clamp(-1, 1) } else { wanted - from.start(:left_hind) }
  from.shifted(amount)
}

// Rounding can't make a sound cow look lame. No leg is lamer than it is in both gaits, and a pair
// that's even in both is even in between.
pub spec fn adds_no_limp(from: Gait, to: Gait, mixed: Gait) -> Bool {
  (every leg: Leg {
    lameness(mixed, leg) <= max(lameness(from, leg), lameness(to, leg))
  })
    and (if has_even_hinds(from) and has_even_hinds(to) { has_even_hinds(mixed) })
    and (if has_even_fores(from) and has_even_fores(to) { has_even_fores(mixed) })
}

spec fn has_even_hinds(gait: Gait) -> Bool { gait.planted(:left_hind) == gait.planted(:right_hind) }

spec fn has_even_fores(gait: Gait) -> Bool { gait.planted(:left_fore) == gait.planted(:right_fore) }

pub proof fn only_rhythms_are_blended(from: Gait, to: Gait, percent: Percent) {
  claim blend(from, to, percent).rhythm()
    == mix_rhythms(from.rhythm(), to.rhythm(), percent).rhythm()

  spec mixed = mix_rhythms(from.rhythm(), to.rhythm(), percent)
  shifting_keeps_the_rhythm(mixed, rounded_div(from.start(:left_hind) * mixed.frames, from.frames))
}

pub proof fn shifting_keeps_a_blends_name(
  from: Gait,
  to: Gait,
  percent: Percent,
  from_shift: Int,
  to_shift: Int,
) {
  claim name_of(blend(from.shifted(from_shift), to.shifted(to_shift), percent))
    == name_of(blend(from, to, percent))

  // Neither shift changes a rhythm, and rhythms are all that blending and naming see.
  shifting_keeps_the_rhythm(to, to_shift)
  shifting_keeps_the_rhythm(from, from_shift)
  only_rhythms_are_blended(from, to, percent)
  only_rhythms_are_blended(from.shifted(from_shift), to.shifted(to_shift), percent)
}

fn mix_rhythms(from: Gait, to: Gait, percent: Percent) -> Gait {
  claim adds_no_limp(from, to, result)

  frames: Frames = mix(from.frames, to.frames, percent)

  // Times are worked out in ticks so small that a frame of either gait is a whole number of them.
  ticks = from.frames * to.frames
  down = each_leg(leg => share_down(from, to, percent, leg))
  clips = each_leg(leg => Clip {
    start: rounded_div(blended_lag(from, to, percent, leg) * frames, ticks).floor_mod(frames),
    planted: planted_frames(down.at(leg), down.at(partner_of(leg)), 100 * ticks, frames),
  })

  prove every leg: Leg {
    lameness_of(clips.at(partner_of(leg)).planted - clips.at(leg).planted, frames)
      <= max(lameness(from, leg), lameness(to, leg))
  } by {
    mixing_is_no_lamer(from, to, percent, leg)
  }

  Gait { frames, stride: mix(from.stride, to.stride, percent), clips }
}

fn mix(from: Int, to: Int, percent: Percent) -> Int {
  claim min(from, to) <= result <= max(from, to)

  from + rounded_div((to - from) * percent, 100)
}

// How long a leg is down for, in hundredths of a tick.
fn share_down(from: Gait, to: Gait, percent: Percent, leg: Leg) -> Int {
  (100 - percent) * from.planted(leg) * to.frames + percent * to.planted(leg) * from.frames
}

proof fn mixing_is_no_lamer(from: Gait, to: Gait, percent: Percent, leg: Leg) {
  spec spared = share_down(from, to, percent, partner_of(leg)) - share_down(from, to, percent, leg)
  claim lameness_of(spared, 100 * from.frames * to.frames)
    <= max(lameness(from, leg), lameness(to, leg))
}

// How many ticks after the left hind a leg lands. The right fore is timed from the left fore, or
// the two could go opposite ways round the loop and hop together in the middle of the blend.
fn blended_lag(from: Gait, to: Gait, percent: Percent, leg: Leg) -> Int {
  claim -4 * max_frames * max_frames <= result <= 4 * max_frames * max_frames

  match leg {
    :left_hind => 0
    :left_fore | :right_hind => mixed_lag(from, to, percent, :left_hind, leg)
    :right_fore => mixed_lag(from, to, percent, :left_hind, :left_fore)
      + mixed_lag(from, to, percent, :left_fore, :right_fore)
  }
}

fn mixed_lag(from: Gait, to: Gait, percent: Percent, anchor: Leg, leg: Leg) -> Int {
  first = from.lag(anchor, leg) * to.frames
  last = to.lag(anchor, leg) * from.frames
  change = shorter_way(last - first, from.frames * to.frames)
  mix(first, first + change, percent)
}

// The smallest move, forward or back, that gets to the same place on a loop as `change` does.
pub fn shorter_way(change: Int, loop_length: Int) -> Int {
  (change + loop_length / 2).floor_mod(loop_length) - loop_length / 2
}
