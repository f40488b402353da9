import ./gait { min_stride }
import ./presets { Preset }
import ./samples { AnyGait, gait_of }
import ./walk { Walk }

// Her hip is 1120 mm behind her shoulder, and the hind lands 8 tenths of a stride after the fore.
fn tracking_at(stride: Stride) -> Text {
  tracking(gait_of(10, [0, 2, 5, 7], [7; 4], stride: stride), :left_hind, :left_fore)
}

test tracking_at {
  1369 => "3 cm short of the fore print"  // 25 mm short
  1370 => "in the fore print"             // 24 mm short
  1430 => "in the fore print"             // 24 mm past
  1431 => "3 cm past the fore print"      // 25 mm past
}

const sides = [(Leg.left_hind, Leg.left_fore), (Leg.right_hind, Leg.right_fore)]

fn both_sides(gait: Gait) -> Text {
  sides.map(((hind, fore)) => tracking(gait, hind, fore)).join(", ").replace(" the fore print", "")
}

fn preset_tracking(preset: Preset) -> Text { both_sides(preset.gait()) }

test preset_tracking {
  :walk      => "in, in"
  :hind_limp => "20 cm short of, 16 cm short of"
  :fore_limp => "13 cm short of, 13 cm short of"
  :amble     => "23 cm past, 23 cm past"
  :trot      => "7 cm short of, 7 cm short of"
  :pace      => "98 cm past, 98 cm past"
  :canter    => "83 cm past, 83 cm past"
  :gallop    => "94 cm past, 71 cm past"
  :bound     => "18 cm past, 18 cm past"
}

test "a fore hoof that lands on the same frame hasn't landed before" {
  expect both_sides(Gait { ..Preset.pace.gait(), stride: 2600 }) == "148 cm past, 148 cm past"
}

fn lands_on(walk: Walk, leg: Leg, frame: Int) -> Bool {
  walk.hoof(leg, frame).is_planted() and not walk.hoof(leg, frame - 1).is_planted()
}

// Watches her walk until the hind hoof lands, and then goes back to the fore hoof's last landing.
fn seen_past(gait: Gait, hind: Leg, fore: Leg) -> Int {
  walk = Walk.steady(gait)
  var frame = 0
  while not lands_on(walk, hind, frame) { frame += 1 }

  var earlier = frame - 1
  while not lands_on(walk, fore, earlier) { earlier -= 1 }

  walk.hoof(hind, frame).x - walk.hoof(fore, earlier).x
}

fn is_seen_short_at_a_longer_stride(gait: Gait, hind: Leg, fore: Leg) -> Bool {
  for stride in gait.stride + 1..=max_stride {
    if seen_past(Gait { ..gait, stride }, hind, fore) <= -25 { return true }
  }

  false
}

test "a print's rounding doesn't take her back over the border" {
  gaits =
    [1460, 1461, 1462].map(stride => gait_of(32, [18, 27, 0, 0], [22, 20, 1, 1], stride: stride))
  expect gaits.map(gait => seen_past(gait, :left_hind, :left_fore)) == [-24, -25, -24]
  expect gaits.map(gait => tracking(gait, :left_hind, :left_fore))
    == ["3 cm short of", "3 cm short of", "in"].map(it => "{it} the fore print")
}

test "tracking is the distance from the print of the fore hoof's last landing" (sample: AnyGait) {
  gait = sample.gait()
  for (hind, fore) in sides {
    past = seen_past(gait, hind, fore)
    expect tracking(gait, hind, fore)
      == if past >= 25 {
        "{(past + 5) / 10} cm past the fore print"
      } else if past <= -25 {
        "{(5 - past) / 10} cm short of the fore print"
      } else if past < -20 and is_seen_short_at_a_longer_stride(gait, hind, fore) {
        "3 cm short of the fore print"
      } else {
        "in the fore print"
      }
  }
}

// A blend's stride can be any number of millimeters, so this tries them all.
test "once she falls short of the fore print, she does at every shorter stride" (sample: AnyGait) {
  set_time_limit(120s)
  for (hind, fore) in sides {
    var was_short = false
    for stride in reverse min_stride..=max_stride {
      is_short = tracking(Gait { ..sample.gait(), stride }, hind, fore).contains("short of")
      expect is_short or not was_short
      was_short = is_short
    }
  }
}
