import test_tabs { BrowserTab, css, open_tab, wait }
import ./legs { Leg }
import ./pages { attribute_of, choose_cow, go_to_frame, hold_lane, open_paused, open_shot }

with test_tabs

// The two numbers in an element's `translate`.
fn place_of(tab: BrowserTab, selector: Str) -> (Int, Int) {
  (inside, _) = attribute_of(tab, selector, "transform").replace("translate(", "").cut(')')
  numbers = inside.split(' ').list().filter_map(word => word.to_int())
  (numbers[0], numbers[1])
}

// How far a drawn toe is past one of the lines on the ground, or none if it's in the air.
fn footing_of(tab: BrowserTab, leg: Leg) -> Int? {
  (x, height) = place_of(tab, ".leg-{leg.name} .hoof")
  (line, _) = place_of(tab, "#top > g:first-child")
  if height == 0 { (x - line).floor_mod(1000) } else { none }
}

test "no drawn hoof slides over the drawn ground, even as she's edited in mid stride" {
  set_time_limit(120s)
  tab = open_tab("/")
  var before = Leg.all.map(leg => footing_of(tab, leg)), times_compared = 0
  for moment in 0..90 {
    match moment {
      10..=25 => tab.type("Stride length", "{1000 + 30 * moment}")
      30..=40 => tab.press_in("All four clips", "right")
      50..=70 => tab.type("Amount of blend", "{moment}")
      else => {}
    }

    wait(16ms)
    now = Leg.all.map(leg => footing_of(tab, leg))
    for i, footing in now {
      if footing is none or before[i] is none { continue }
      expect footing == before[i]
      times_compared += 1
    }

    before = now
  }

  expect times_compared > 150
}

// Her left hind lands with its toe 978 mm past a line, and a longer stride then wants it at 1078.
fn open_with_a_hoof_held() -> BrowserTab {
  tab = open_paused()
  tab.click("Play")
  wait(100ms)
  tab.type("Stride length", "1900")
  wait(100ms)
  expect footing_of(tab, :left_hind) == 978
  tab
}

test "a hoof that's waiting after an edit stays put as she's paused, stepped and played" {
  tab = open_with_a_hoof_held()
  for button in [each("Pause", "Next frame", "Previous frame"), "Next frame", "Play"] {
    tab.click(button)
    wait(100ms)
    expect footing_of(tab, :left_hind) == 978
  }
}

test "a hoof that's waiting after an edit stays put as she's scrubbed, until she has lifted it" {
  tab = open_with_a_hoof_held()
  hold_lane(tab, "Playhead", 1.5, 19.5)
  expect tab.is_visible("Frame 20 of 32") and footing_of(tab, :left_hind) == 978
  tab.pointer_up()
  hold_lane(tab, "Playhead", 25.5, 19.5)
  expect tab.is_visible("Frame 20 of 32") and footing_of(tab, :left_hind) == 78
}

test "an edit during a pause shows the new walk exactly" {
  tab = open_with_a_hoof_held()
  tab.click("Pause")
  while not tab.is_visible("Frame 1 of 32") { tab.click("Previous frame") }

  // The body moves 50 mm a frame, and the left hind is 10 frames from being under her hip.
  tab.type("Stride length", "1600")
  expect place_of(tab, ".foot.leg-left_hind") == (-60, -200)
}

test "starting a transition from a pause moves no planted hoof" {
  tab = open_paused()
  tab.type("Blend toward", "Gallop")
  tab.click("Previous frame")
  expect Leg.all.map(leg => footing_of(tab, leg)) == [none, none, 228, 723]
  tab.click("Play as a transition")
  expect Leg.all.map(leg => footing_of(tab, leg)) == [none, none, 228, 723]
}

test "no drawn hoof slides as she's stepped through a change of gait, and back the same way" {
  set_time_limit(120s)
  tab = open_paused()
  choose_cow(tab, "Bess")
  tab.click("Play as a transition")
  var footings = List<List<Int?>>()
  for _ in 0..40 {
    tab.click("Next frame")
    footings.push(Leg.all.map(leg => footing_of(tab, leg)))
  }

  expect tab.value("Amount of blend") == "40"
  for i in reverse 0..39 {
    tab.click("Previous frame")
    expect Leg.all.map(leg => footing_of(tab, leg)) == footings[i]
    for leg, footing in footings[i] {
      if footing is none or footings[i + 1][leg] is none { continue }
      expect footing == footings[i + 1][leg]
    }
  }
}

test "the prints are a stride apart, and end under the hoof that has just landed" {
  tab = open_paused()
  choose_cow(tab, "Clover")

  // The left hind is 10.5 frames from mid stance, at 1300 mm in 36 frames, and her hip is at -560.
  expect place_of(tab, ".foot.planted.leg-left_hind") == (-181, -200)
  expect place_of(tab, ".leg-left_hind .hoof") == (-111, 0)
  expect tab.count(css(".print.leg-left_hind")) == 3
  prints = [1, 2, 3].map(n => place_of(tab, ".print:nth-of-type({n})"))
  expect prints == [(-181, -200), (-1481, -200), (-2781, -200)]
}

test "a hoof's path has a dot for each frame, and peaks halfway between its prints" {
  tab = open_paused()
  tab.type("Stride length", "1600")
  expect tab.count(css(".hoof-path")) == 0
  tab.click("Hoof paths")
  expect tab.count(css(".hoof-path.leg-left_hind [cx='-1660'][cy='0']")) == 21
  expect attribute_of(tab, ".hoof-path.leg-left_hind [cx='-860']", "cy") == "104"
}

test "she walks on with the sound turned on" {
  tab = open_paused()
  tab.click("Hoofbeats")
  tab.click("Play")
  wait(790ms)
  expect tab.attribute("Hoofbeats", "aria-pressed") == "true" and tab.is_visible("Frame 19 of 32")
}

test "the lane, the prints and a planted hoof all go by together" {
  tab = open_paused()
  for _ in 0..8 { tab.click("Next frame") }

  // That's a quarter of a 1500 mm stride, and the left hind landed at -92.
  expect place_of(tab, "g:has(> g > .pebble)") == (-375, 0)
  expect place_of(tab, ".foot.leg-left_hind") == (-467, -200)
  expect place_of(tab, ".print:nth-of-type(2)") == (-1967, -200)
}

test "as she stands, four legs can be told apart from the side, on a phone too" {
  set_time_limit(120s)
  tab = open_shot()
  width = each(1280, 390, 320)
  tab.resize(width, 800)
  for part in [".hoof", ".band"] {
    boxes = [Leg.right_hind, Leg.left_hind, Leg.left_fore, Leg.right_fore].map(
      leg => tab.bounding_box(css("#side .leg-{leg.name} {part}"))
    )
    expect boxes[0].x > 0.0 and boxes[3].x + boxes[3].width < F64(width)
    for i in 1..4 {
      expect boxes[i].x > boxes[i - 1].x + boxes[i - 1].width + 2.0
    }
  }

  // From above, and in the export, she's still square.
  expect Leg.all.map(leg => place_of(tab, ".foot.leg-{leg.name}").0) == [-560, 560, -560, 560]
  tab.click("Export")
  expect tab.texts(css("tbody tr"))
    .has("1 0.000 -0.560 planted 0.560 planted -0.560 planted 0.560 planted")
}

test "a far hoof's path leads to where it's drawn as she stands" {
  tab = open_shot()
  tab.click("Hoof paths")
  expect Leg.all.map(leg => attribute_of(tab, ".hoof-path.leg-{leg.name} circle", "cx"))
    == ["-370", "370", "-560", "560"]
}

test "in a shot, a hoof's path has a dot for each frame so far, up to a cycle's" {
  tab = open_shot()
  tab.click("Hoof paths")
  for (frame, dots) in [(1, 1), (10, 10), (33, 33), (100, 33)] {
    go_to_frame(tab, frame)
    expect Leg.all.map(leg => tab.count(css(".hoof-path.leg-{leg.name} circle"))) == [dots; 4]
  }
}
