// Her pose on every frame of a shot. The picture and the export both read it from here.
import ./legs { Leg, each_leg }
import ./schedule { Schedule }
import ./trail { Trail }
import ./walk { Pose, Print }

pub type Footage { pub readonly schedule: Schedule, pub readonly poses: List<Pose> }

pub fn Footage.new(schedule: Schedule) -> Footage {
  trails = each_leg(leg => trail_through(schedule, leg))
  hooves = each_leg(leg => trails.at(leg).hooves())
  lead = schedule.stretches[0].frames()
  poses = List.filled_by(schedule.frames(), frame => Pose {
    body: trails.left_hind.beats[lead + frame].body,
    hooves: each_leg(leg => hooves.at(leg)[lead + frame]),
  })

  Footage { schedule, poses }
}

// A shot may begin or end in mid stride. So the trail begins a stretch early, to find where a hoof
// has come from, and goes on for two more, to find where it will land.
fn trail_through(schedule: Schedule, leg: Leg) -> Trail {
  stretches = schedule.stretches
  (first, last) = (stretches[0], stretches[stretches.size - 1])
  var trail = Trail(leg, -first.length())
  trail.add(first, first, first)
  for i, now in stretches {
    trail.add(stretches.get(i - 1) else first, now, stretches.get(i + 1) else last)
  }

  for _ in 0..2 { trail.add(last, last, last) }

  trail
}

pub fn Footage.is_down(self, leg: Leg, frame: Int) -> Bool {
  0 <= frame < @poses.size and @poses[frame].hooves.at(leg).is_planted()
}

// The prints that she has made in the shot by this frame, as far back as `reach` behind her.
pub fn Footage.prints(self, frame: Int, reach: Int) -> List<Print> {
  var prints = List<Print>()
  for leg in Leg.all {
    for at in reverse 0..=frame {
      x = @poses[at].hooves.at(leg).x
      if x < @poses[frame].body - reach { break }
      if @is_down(leg, at) and not @is_down(leg, at - 1) { prints.push(Print { leg, x }) }
    }
  }

  prints
}
