// The pasture behind the cow, in millimeters with y up. The camera travels with her.

// Both pictures show this stretch of ground, measured from the middle of her body.
pub const view_left = -3700
pub const view_width = 6000

// `camera` is how far along the ground she is. Things that are farther off go by more slowly.
pub view Scenery(camera: Int) {
  <linearGradient id="sky" x2="0" y2="1">
    <stop offset="0.3" stop-color="#f6f3df"/>
    <stop offset="1" stop-color="#b9def0"/>
  </linearGradient>
  <rect fill="url(#sky)" x={view_left} width={view_width} height="1850"/>
  <Repeating camera={camera / 30} spacing={3900}>
    <path
      class="cloud"
      d="M 1100 1420 a 90 90 0 0 0 110 110 a 150 150 0 0 0 280 20 a 110 110 0 0 0 170 -130 Z"
    />
  </Repeating>
  <Repeating camera={camera / 12} spacing={5200}>
    <path
      class="far-hills"
      d="M -5 0 V 900 C 700 900 1000 700 1700 700 S 2600 1130 3400 1130 S 4500 900 5205 900 V 0 Z"
    />
  </Repeating>
  <Repeating camera={camera / 5} spacing={4400}>
    <path
      class="trees"
      d="M 1785 560 v 130 a 85 85 0 0 0 -75 140 a 95 95 0 0 0 185 0 a 85 85 0 0 0 -80 -140 v -130 Z"
    />
    <path class="trees" d="M 2060 540 v 100 a 70 80 0 1 0 22 0 v -100 Z"/>
    <path class="near-hills" d="M -5 0 V 450 C 700 450 900 620 1600 620 S 3200 450 4405 450 V 0 Z"/>
  </Repeating>
  <Repeating camera={camera * 3 / 4} spacing={1700}>
    <path class="wire" d="M 0 700 Q 850 670 1700 700 M 0 450 Q 850 420 1700 450"/>
    <rect class="post" x="-30" y="130" width="60" height="670" rx="14"/>
  </Repeating>
  <rect class="lane" x={view_left} y="-250" width={view_width} height="370"/>
  <Repeating camera={camera} spacing={1300}>
    <path
      class="tuft"
      d="M 190 115 l -35 70 M 215 115 v 100 M 240 115 l 40 65 M 900 115 l -20 60 M 925 115 l 25 75"
    />
    <path
      class="pebble"
      d="M 60 -60 h 25 M 420 55 h 12 M 640 -45 h 35 M 1010 40 h 20 M 1150 -75 h 8"
    />
  </Repeating>
}

// Draws its children once every `spacing` along the ground.
pub view Repeating(camera: Int, spacing: Int, children: view()) {
  <g transform="translate({-camera.floor_mod(spacing)} 0)">
    for i in view_left.floor_div(spacing)..=(view_left + view_width) / spacing + 1 {
      <g transform="translate({i * spacing} 0)">children()</g>
    }
  </g>
}
