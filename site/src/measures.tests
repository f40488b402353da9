import ./samples { AnyGait, gait_of }
import ./walk { Walk }

// Her hip is 1120 mm behind her shoulder, and the hind lands 8 tenths of a stride after the fore.
fn tracking_at(stride: Stride) -> Text {
  tracking(gait_of(10, [0, 2, 5, 7], [7; 4], stride: stride), :left_hind, :left_fore)
}

test tracking_at {
  1369 => "3 cm short of the fore print"  // 25 mm short
  1370 => "in the fore print"             // 24 mm short
  1430 => "in the fore print"             // 24 mm past
  1431 => "3 cm past the fore print"      // 25 mm past
}

test "tracking is the distance between the prints that she leaves" (sample: AnyGait) {
  gait = sample.gait()
  prints = Walk.steady(gait).prints(12 * gait.frames, -12 * gait.stride)
  hind = prints.filter(print => print.leg == :left_hind).min_by(print => print.x.abs())
    else panic("the hind hoof left no print")
  past = prints
      .filter(print => print.leg == :left_fore)
      .map(print => hind.x - print.x)
      .min_by(it => it.abs())
    else panic("the fore hoof left no print")
  expect tracking(gait, :left_hind, :left_fore)
    == if past >= 25 {
      "{(past + 5) / 10} cm past the fore print"
    } else if past <= -25 {
      "{(5 - past) / 10} cm short of the fore print"
    } else {
      "in the fore print"
    }
}
