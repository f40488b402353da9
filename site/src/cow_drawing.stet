// The cow from her right side, in millimeters with y up. Her colors are CSS variables.
import ./leg_outline { band_path, haunch_path, leg_path }
import ./legs { Leg }
import ./point { Point }
import ./skeleton { Limb, Skeleton }

pub view CowDrawing(skeleton: Skeleton) {
  // Shearing the trunk lifts the shoulders and the hips, each by its own amount.
  slope = (skeleton.shoulders - skeleton.hips) / 1000.0
  carried = "matrix(1 {slope} 0 1 0 {(skeleton.shoulders + skeleton.hips) / 2.0})"

  <g class="cow">
    <g class="far">
      for leg in [Leg.left_hind, Leg.left_fore] {
        <g transform="translate({skeleton.offsets.at(leg)} 0)">
          <path class="hide" d={haunch_path(leg, skeleton.limbs.at(leg))}/>
          <LowerLeg leg={leg} limb={skeleton.limbs.at(leg)}/>
        </g>
      }
    </g>
    <g transform={carried}><Tail swish={skeleton.swish}/><Udder/></g>
    // Drawing the parts with a thick edge, and again with none, gives them one outline.
    <g class="edged"><Body skeleton={skeleton} carried={carried}/></g>
    <g class="unedged"><Body skeleton={skeleton} carried={carried}/></g>
    for leg in [Leg.right_hind, Leg.right_fore] {
      <LowerLeg leg={leg} limb={skeleton.limbs.at(leg)}/>
    }
    <g transform={carried}><Patches arch={skeleton.arch}/><Head nod={skeleton.nod}/></g>
  </g>
}

view Body(skeleton: Skeleton, carried: Str) {
  <path class="hide" transform={carried} d={trunk_path(skeleton.arch)}/>
  for leg in [Leg.right_hind, Leg.right_fore] {
    <path class="hide haunch" d={haunch_path(leg, skeleton.limbs.at(leg))}/>
  }
}

fn trunk_path(arch: F64) -> Text {
  """
    M -815 1330 C -780 1395 -690 1402 -600 1404 Q -490 1436 -420 1406
    C -180 {1362.0 + arch} 180 {1360.0 + arch} 430 1410 Q 540 1430 640 1385
    C 760 1300 840 1100 830 940 C 825 800 770 690 670 680 C 570 670 480 680 400 665
    C 200 580 -100 550 -320 650 C -480 720 -640 800 -720 900 C -790 1000 -850 1200 -815 1330 Z
    """
}

view Patches(arch: F64) {
  <clipPath id="trunk"><path d={trunk_path(arch)}/></clipPath>
  <g class="patch unedged" clip-path="url(#trunk)">
    <path d="M -900 1500 H -420 C -380 1300 -470 1290 -490 1200 S -600 1040 -690 1110 S -800 1120 -900 1090 Z"/>
    <path d="M -250 1700 C -290 1300 -180 1280 -210 1140 S -130 880 -10 930 S 60 1090 180 1100 S 250 1400 330 1700 Z"/>
    <path d="M 70 810 C 110 890 220 880 225 790 S 170 720 130 695 S 40 740 70 810 Z"/>
  </g>
}

view Udder() {
  <path
    class="skin"
    d="M -500 580 v -85 a 17 17 0 0 1 34 0 v 85 M -370 580 v -85 a 17 17 0 0 1 34 0 v 85"
  />
  <path class="skin" d="M -670 900 C -680 650 -570 540 -430 540 C -310 540 -230 580 -170 680 Z"/>
}

view Tail(swish: F64) {
  <g transform="translate(-790 1345) rotate({-swish})">
    <path class="patch" d="M 20 30 C -90 10 -95 -200 -95 -640 h 26 C -60 -250 -55 -60 20 -30 Z"/>
    <path
      class="hide"
      d="M -82 -600 C -150 -700 -135 -810 -80 -890 C -35 -800 -20 -700 -82 -600 Z"
    />
  </g>
}

// The head swings about the base of the neck, and the neck is redrawn to follow it.
view Head(nod: F64) {
  poll = Point(600.0, 1150.0).plus(Point(590.0, 235.0).turned(nod))
  nape = poll.plus(Point(-220.0, -50.0).turned(nod))
  throat = poll.plus(Point(20.0, -330.0).turned(nod))
  neck = "M 560 1412 Q {nape.svg()} {poll.svg()} L {throat.svg()} Q 980 {throat.y - 70.0} 800 800"

  <path class="patch unedged" d="{neck} C 730 860 770 980 670 1060 S 480 1260 560 1412"/>
  <path fill="none" d={neck}/>
  <g transform="translate({poll.svg()}) rotate({nod * 0.8})">
    <path
      class="patch"
      d="M -30 0 C 10 55 90 45 135 -10 L 385 -275 C 420 -330 360 -430 280 -420 C 190 -370 40 -380 -20 -290 C -70 -200 -65 -70 -30 0 Z"
    />
    <path
      class="hide unedged"
      d="M 40 30 Q 95 30 130 -13 L 345 -242 L 290 -285 C 230 -200 210 -120 150 -85 S 50 -30 40 30 Z"
    />
    <path
      class="muzzle"
      d="M 350 -236 C 440 -300 420 -380 365 -410 Q 310 -445 258 -408 C 240 -340 280 -260 350 -236 Z"
    />
    <path fill="none" d="M 372 -398 Q 320 -400 280 -368"/>
    <ellipse class="ink" cx="362" cy="-312" rx="11" ry="17"/>
    <circle class="glint unedged" cx="122" cy="-135" r="27"/>
    <circle class="ink" cx="126" cy="-137" r="16"/>
    <circle class="glint unedged" cx="132" cy="-129" r="6"/>
    <path class="tag" d="M -112 -20 v -40 l -22 -18 v -52 h 66 v 52 l -22 18 v 40 Z"/>
    <path class="patch" d="M 10 -60 C -40 30 -140 50 -215 20 C -180 -70 -70 -100 10 -60 Z"/>
    <path class="skin unedged" d="M -25 -48 C -60 0 -120 15 -170 5 C -140 -45 -80 -60 -25 -48 Z"/>
  </g>
}

view LowerLeg(leg: Leg, limb: Limb) {
  <g class="leg-{leg.name}">
    <path class="hide" d={leg_path(leg, limb)}/>
    <path class="band" d={band_path(limb)}/>
    <path
      class="hoof"
      transform="translate({limb.toe.svg()}) rotate({-limb.tilt})"
      d="M 0 0 L -45 85 L -135 70 L -140 0 Z"
    />
  </g>
}
