import test_tabs { BoundingBox, BrowserTab, css }
import ./pages { choose_cow, clips_of, open_shot, text_of }
import ./samples { film_of, gait_of, going_lame }

with test_tabs

fn enter(tab: BrowserTab, field: Str, typed: Str) {
  tab.type(field, typed)
  tab.press("enter")
}

// Each part's first frame and distance, and then the whole shot's figures.
fn figures_of(tab: BrowserTab) -> Text {
  "{text_of(tab, ".cue").replace("From frame ", "")} = {text_of(tab, "#shot-total")}"
}

const first_shot = "1, at 0.00 m | 57, at 0.75 m | 217, at 7.50 m = 240 frames, 10.00 s, 7.50 m"
const lame_shot = "1, at 0.00 m | 231, at 10.20 m | 447, at 17.35 m = 494 frames, 20.58 s, 17.35 m"

fn plan_going_lame() -> BrowserTab {
  tab = open_shot()
  tab.type("Part 1", "Daisy")
  tab.type("Part 2", "Clover")
  enter(tab, "Part 2's strides", "5")
  enter(tab, "Part 3's frames", "48")
  tab
}

test "the list gives each part's first frame and distance, and the whole shot's figures" {
  tab = open_shot()
  expect figures_of(tab) == first_shot
  expect text_of(tab, ".join") == "After a starting stride | After a stopping stride"
  tab.type("Frame rate", "25 fps")
  choose_cow(tab, "Clover")
  expect text_of(tab, "#shot-total") == "264 frames, 10.56 s, 6.50 m"
}

test "a shot follows Clover's stride, one Undo brings it back, and a reload keeps that" {
  set_time_limit(120s)
  tab = plan_going_lame()
  expect figures_of(tab) == lame_shot and tab.value("Strides in the change to part 2") == "3"
  tab.click("Loop")
  for _ in 0..11 { tab.press_in("All four clips", "right") }
  choose_cow(tab, "Clover")
  for _ in 0..5 { tab.press_in("All four clips", "right") }
  choose_cow(tab, "Daisy")
  tab.click("Shot")
  expect figures_of(tab) == lame_shot

  tab.click("Loop")
  choose_cow(tab, "Clover")
  tab.type("Stride length", "1200")
  choose_cow(tab, "Daisy")
  tab.click("Shot")
  expect text_of(tab, ".cue")
    == "From frame 1, at 0.00 m | From frame 231, at 10.05 m | From frame 447, at 16.65 m"
  tab.click("Undo")
  expect figures_of(tab) == lame_shot
  tab.reload()
  tab.click("Shot")
  expect figures_of(tab) == lame_shot
}

test "parts are added, and each change has its own length" {
  tab = open_shot()
  tab.click("Remove part 1")
  tab.click("Remove part 2")
  expect tab.is_disabled("Remove part 1")
    and figures_of(tab) == "1, at 0.00 m = 128 frames, 5.33 s, 6.00 m"
  for _ in 0..2 { tab.click("Add strides") }
  for i, gait in ["Walk", "Gallop", "Walk"] {
    enter(tab, "Part {i + 1}'s strides", "1")
    tab.type("Part {i + 1}", gait)
  }

  enter(tab, "Strides in the change to part 2", "7")
  enter(tab, "Strides in the change to part 3", "1")
  expect figures_of(tab)
    == "1, at 0.00 m | 195, at 17.984 m | 232, at 23.534 m = 263 frames, 10.96 s, 25.034 m"
}

test "a number that's out of range is refused, with its range, and nothing is saved" {
  tab = open_shot(going_lame)
  (field, refused, longest, range) = each(
    ("Part 3's frames", "601", "600", "A stand is 1 to 600 frames."),
    ("Part 1's strides", "21", "20", "A part is 1 to 20 strides."),
    ("Strides in the change to part 2", "9", "8", "A change is 1 to 8 strides."),
  )
  before = tab.value(field)
  for typed in [refused, "0", "-1", "2.5", "two", ""] {
    enter(tab, field, typed)
    expect text_of(tab, "[role=alert]") == range and tab.value(field) == before
    expect figures_of(tab) == lame_shot and tab.is_disabled("Undo")
  }

  enter(tab, field, longest)
  expect tab.value(field) == longest and text_of(tab, "[role=alert]") == ""
}

test "there's no eleventh part" {
  tab = open_shot()
  for _ in 0..7 { tab.click("Add a stand") }
  expect tab.count(css(".part")) == 10
  expect tab.is_disabled("Add a stand") and tab.is_disabled("Add strides")
  expect tab.is_visible("A shot has 1 to 10 parts.")
}

test "a part is moved by the keys, as one step" {
  tab = open_shot()
  tab.press_in("Move 4 strides of Daisy", "space")
  tab.press("down")
  tab.press("space")
  expect figures_of(tab)
    == "1, at 0.00 m | 25, at 0.00 m | 81, at 0.75 m = 208 frames, 8.67 s, 6.75 m"
  expect tab.is_visible("Play")
  tab.click("Undo")
  expect figures_of(tab) == first_shot and tab.is_disabled("Undo")
}

test "an edit keeps the frame's number, or goes to the last frame and stays there" {
  tab = open_shot(film_of([:stand(20)]))
  for _ in 0..9 { tab.click("Next frame") }
  enter(tab, "Part 1's frames", "15")
  expect text_of(tab, "#frame") == "Frame 10 of 15"
  enter(tab, "Part 1's frames", "4")
  expect text_of(tab, "#frame") == "Frame 4 of 4"
  tab.click("Undo")
  expect text_of(tab, "#frame") == "Frame 4 of 15"
}

test "a preset leaves her shot alone, and Undo turns to whatever it changes" {
  tab = open_shot()
  enter(tab, "Part 2's strides", "7")
  tab.click("Loop")
  tab.click(css(".presets button", text: "Trot"))
  tab.click("Shot")
  expect text_of(tab, "#shot-total") == "210 frames, 8.75 s, 16.80 m"

  choose_cow(tab, "Bess")
  tab.click("Undo")
  expect clips_of(tab) == "1+21 9+21 17+21 25+21"
  choose_cow(tab, "Clover")
  tab.click("Undo")
  expect figures_of(tab) == first_shot
}

test "another tab's edit to the shot is shown, and Undo can't erase it" {
  first = open_shot()
  second = open_shot()
  enter(first, "Part 1's frames", "10")
  enter(second, "Part 3's frames", "10")
  expect text_of(first, "#shot-total") == "212 frames, 8.83 s, 7.50 m" and first.is_disabled("Undo")
}

test "a new part is brought into sight" {
  tab = open_shot()
  tab.resize(1280, 800)
  for _ in 0..7 { tab.click("Add strides") }
  (list, field) = (tab.bounding_box(css(".parts")), tab.bounding_box("Part 10"))
  expect list.y <= field.y and field.y + field.height <= list.y + list.height
}

// Unlike `click`, this doesn't follow a button that moves as it's pressed.
fn click_where_it_is(tab: BrowserTab, button: Str) {
  box = tab.bounding_box(button)
  tab.point_at(button, box.width / 2.0, box.height / 2.0)
  tab.pointer_down()
  tab.pointer_up()
}

test "the first click works after a refused number is corrected" {
  tab = open_shot()
  tab.resize(1300, 850)
  enter(tab, "Part 2's strides", "30")
  expect tab.is_visible("A part is 1 to 20 strides.")
  tab.type("Part 2's strides", "20")
  click_where_it_is(tab, "Add a stand")
  expect tab.count(css(".part")) == 4 and tab.value("Part 2's strides") == "20"
}

test "a click that has a number refused still works, and the part says why" {
  tab = open_shot()
  tab.resize(1300, 850)
  tab.type("Part 2's strides", "30")
  click_where_it_is(tab, "Remove part 3")
  expect tab.count(css(".part")) == 2 and tab.value("Part 2's strides") == "4"
  expect tab.is_visible("A part is 1 to 20 strides.")
}

// Where all that can be pressed is, in windows of many widths, since a line may wrap in just a few.
fn places_of_controls(tab: BrowserTab) -> List<List<BoundingBox>> {
  List.filled_by(34, step => {
    tab.resize(320 + 30 * step, 2000)
    tab.bounding_boxes(css("button, input, select, [role=slider]"))
  })
}

// A number is read as the next thing is pressed, so whatever then moves would lose that click.
test "no control moves as any number in the list is taken or refused" {
  set_time_limit(180s)
  lame_gallop = gait_of(14, [0, 5, 2, 8], [1, 6, 6, 3], stride: 3600)
  actions: List<Action> = [:stand(9), :strides(:preset(:walk), 20), :strides(:cow(:daisy), 20)]
  tab = open_shot(film_of(actions, gait: lame_gallop))

  // The card and the frame's number change too, as the shot grows and shrinks under the playhead.
  tab.press_in("Whole shot", "end")
  places = places_of_controls(tab)
  for (field, typed) in [
    ("Part 1's frames", "601"),
    ("Part 2's strides", "two"),
    ("Strides in the change to part 3", "9"),
    ("Part 1's frames", "600"),
    ("Part 2's strides", "1"),
    ("Strides in the change to part 3", "1"),
    ("Part 1's frames", "1"),
  ] {
    enter(tab, field, typed)
    moved = places_of_controls(tab)
    widths = List
      .filled_by(places.size, step => step)
      .filter(step => moved[step] != places[step])
      .map(step => 320 + 30 * step)
    expect (field, typed, widths) == (field, typed, [])
  }
}
