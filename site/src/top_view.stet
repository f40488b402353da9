// The lane from above: the hooves, the patch of ground that they span, and the prints behind.
import ./legs { Leg }
import ./scenery { Repeating, view_left, view_width }
import ./walk { Pose, Print }

// A cloven hoof, with its toes to the right.
const claws = "M -62 -7 C -85 -75 35 -75 76 -11 Z M -62 7 C -85 75 35 75 76 11 Z"

pub view TopView(pose: Pose, prints: [Print]) {
  <svg
    id="top"
    viewBox="{view_left} -390 {view_width} 800"
    role="img"
    aria-label="The hooves and their prints from above"
  >
    <Repeating camera={pose.body} spacing={1000}><path class="grid" d="M 0 -390 v 800"/></Repeating>
    <Silhouette/>
    for i, print in prints key i {
      <path
        class="print leg-{print.leg.name}"
        transform="translate({print.x - pose.body} {print.leg.right})"
        d={claws}
      />
    }
    <polygon class="support" points={pose.support().map(leg => place(pose, leg)).join(", ")}/>
    for leg in Leg.all {
      <g
        class="foot leg-{leg.name}"
        class.planted={pose.hooves.at(leg).is_planted()}
        transform="translate({place(pose, leg)})"
      >
        <circle r="104"/>
        <path d={claws}/>
      </g>
    }
  </svg>
}

fn place(pose: Pose, leg: Leg) -> Text { "{pose.hooves.at(leg).x - pose.body} {leg.right}" }

view Silhouette() {
  half = """
    M -850 0 C -850 -200 -700 -270 -480 -270 C -200 -380 200 -360 480 -250 S 850 -120 1130 -105
    C 1060 -200 1080 -280 1110 -300 C 1170 -260 1200 -190 1200 -125 C 1330 -140 1420 -85 1540 -85 Q 1600 -70 1600 0
    """

  <g class="silhouette"><path d={half}/><path d={half} transform="scale(1 -1)"/></g>
}
