// Puts flesh on a leg's bones, as SVG paths.
import ./legs { Leg }
import ./point { Point }
import ./skeleton { Limb }

// A cut across the leg.
data Section { front: Point, back: Point }

// The shoulder or the thigh.
pub fn haunch_path(leg: Leg, limb: Limb) -> Text { outline(sections_of(leg, limb)[..2]) }

// The rest of the leg. It's open at the top, where it meets the haunch.
pub fn leg_path(leg: Leg, limb: Limb) -> Text { outline(sections_of(leg, limb)[1..]) }

// A band above the fetlock, in the color of the leg's clip.
pub fn band_path(limb: Limb) -> Text {
  up = limb.fetlock.direction_to(limb.middle)
  chain = [55.0, 125.0].map(height => (limb.fetlock.plus(up.times(height)), 46.0))
  "{outline(sections_along(chain))} Z"
}

fn sections_of(leg: Leg, limb: Limb) -> List<Section> {
  upper: List<(Point, F64)> = if leg.is_fore() {
    [
      (limb.pivot.plus(Point(0.0, -40.0)), 210.0),
      (limb.top, 100.0),
      (limb.top.halfway_to(limb.middle), 56.0),
      (limb.middle, 66.0),
    ]
  } else {
    // The point of the hock juts out behind the joint.
    [
      (limb.pivot.plus(Point(-80.0, -20.0)), 255.0),
      (limb.top, 155.0),
      (limb.top.halfway_to(limb.middle), 84.0),
      (limb.middle.plus(Point(-20.0, 8.0)), 84.0),
    ]
  }

  coronet = limb.toe.plus(Point(-84.0, 66.0).turned(-limb.tilt))
  sections_along(
    upper + [(limb.middle.halfway_to(limb.fetlock), 33.0), (limb.fetlock, 52.0), (coronet, 44.0)]
  )
}

// Each point of the chain comes with the distance from it to either edge.
fn sections_along(chain: [(Point, F64)]) -> List<Section> {
  List.filled_by(chain.size, i => {
    (center, width) = chain[i]
    along = chain[max(0, i - 1)].0.direction_to(chain[min(chain.size - 1, i + 1)].0)
    across = along.turned(90.0).times(width)
    Section { front: center.plus(across), back: center.minus(across) }
  })
}

// An open path that goes down the front edge and up the back one.
fn outline(sections: [Section]) -> Text {
  "M {rounded(sections.map(it => it.front))} L {rounded(sections.map(it => it.back).reversed())}"
}

// A curve from the first point to the last, which cuts the corner at each of the others.
fn rounded(points: [Point]) -> Text {
  var path = points[0].svg()
  for i in 1..points.size - 1 {
    path.add(" Q {points[i].svg()} {points[i].halfway_to(points[i + 1]).svg()}")
  }

  "{path} L {points[points.size - 1].svg()}"
}
