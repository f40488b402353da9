import ./presets { Preset }
import ./samples { AnyGait, gait_of }
import ./walk { Walk }

// Her hip is 1120 mm behind her shoulder, and the hind lands 8 tenths of a stride after the fore.
fn tracking_at(stride: Stride) -> Text {
  tracking(gait_of(10, [0, 2, 5, 7], [7; 4], stride: stride), :left_hind, :left_fore)
}

test tracking_at {
  1369 => "3 cm short of the fore print"  // 25 mm short
  1370 => "in the fore print"             // 24 mm short
  1430 => "in the fore print"             // 24 mm past
  1431 => "3 cm past the fore print"      // 25 mm past
}

fn both_sides(gait: Gait) -> Text {
  sides = [tracking(gait, :left_hind, :left_fore), tracking(gait, :right_hind, :right_fore)]
  sides.join(", ").replace(" the fore print", "")
}

fn preset_tracking(preset: Preset) -> Text { both_sides(preset.gait()) }

test preset_tracking {
  :walk      => "in, in"
  :hind_limp => "20 cm short of, 16 cm short of"
  :fore_limp => "13 cm short of, 13 cm short of"
  :amble     => "23 cm past, 23 cm past"
  :trot      => "7 cm short of, 7 cm short of"
  :pace      => "98 cm past, 98 cm past"
  :canter    => "83 cm past, 83 cm past"
  :gallop    => "94 cm past, 71 cm past"
  :bound     => "18 cm past, 18 cm past"
}

test "a fore hoof that lands on the same frame hasn't landed before" {
  expect both_sides(Gait { ..Preset.pace.gait(), stride: 2600 }) == "148 cm past, 148 cm past"
}

test "tracking is the distance between the prints that she leaves" (sample: AnyGait) {
  gait = sample.gait()
  prints = Walk.steady(gait).prints(12 * gait.frames, -12 * gait.stride)
  hind = prints.filter(print => print.leg == :left_hind).min_by(print => print.x.abs())
    else panic("the hind hoof left no print")
  past = prints
      .filter(print => print.leg == :left_fore)
      .map(print => hind.x - print.x)
      .min_by(it => it.abs())
    else panic("the fore hoof left no print")
  expect tracking(gait, :left_hind, :left_fore)
    == if past >= 25 {
      "{(past + 5) / 10} cm past the fore print"
    } else if past <= -25 {
      "{(5 - past) / 10} cm short of the fore print"
    } else {
      "in the fore print"
    }
}
