# Four Legged Gait Editor

A looping timeline of a cow's footfalls. You say when each hoof is on the ground, and the page walks
her down a lane, shows her supporting hooves and her prints from above, names the gait, and exports
where every hoof is on every frame. Each cow also has a shot, in which she can stand, set off, change
gait and stop. It runs in the browser, with no server.

It's written in Stet, whose pages are experimental. It has been tried only in Chromium.

    stet run --watch    # serves the page, and prints its address
    stet test           # runs the tests, some in Chromium; --scripts adds the high-contrast one
    stet prove          # proves the claims
    stet release        # writes the site to site/dist

## How to use it

- **Choose a cow.** Daisy walks, Clover has a slight limp, and Bess trots. Each keeps her own gait
  in your browser, and there are nine presets to start again from.
- **Drag a clip** to change when that hoof lands, or drag an end to change how long it stays down.
  The bottom lane moves all four. Set the stride and the cycle with the sliders. Until you edit her
  clips, each change of cycle starts again from the same ones, so going back loses nothing.
- **For a limp,** shorten one clip by a few frames. She arches her back and nods, and the page names
  the leg. Turn on Hoofbeats to hear it.
- **Blend** toward a preset or another cow with the slider, or play the change as a transition, over
  several strides. If you edit a blend, other than by shifting all four, it becomes her own gait.
- **Plan a shot** by choosing Shot, beside Play. Add, change, reorder and remove its parts in the
  list, and scrub it on the strip. Choose Loop to edit her gait again.
- **Export** CSV or JSON of whatever is playing, including a transition or a whole shot, at the
  film's own frame rate. Positions are the middle of each sole, in meters, with x forward, y to her
  left and z up. Frames count from 1. Subtract `body_x` for a walk on the spot.

Press ? for the keys. The last 1,000 edits can be undone, until the page is reloaded or another tab
saves.

## The rules

Time is counted in whole frames and distance in whole millimeters, so each rule is exact.

The proofs are about calls that finish, so they don't rule out a panic. None covers a view or a
handler, so it's only tested that the controls call the proved code and the page draws its answers.

### A planted hoof never slides along the ground

- **Proved:** a hoof that's on the ground for two frames running is in the same place on both, in
  any gait, blend or transition (`walk.stet`). In an export at any rate, so is a hoof that's marked
  as planted on two rows running (`export.stet`).
- **Proved:** no planted hoof slides as her loop is played, or stepped forward or back. Play, Pause
  and an edit as she plays move no hoof. A scrub moves none that's down all the way, unless it needs
  an extra step after an edit. Once she has caught up with an edit, each hoof is back on the steps
  that are exported (`player.stet`, `playhead.stet`, `footing.stet`).
- **Only tested:** that she catches up within a cycle, that a hoof lands in a sensible place, its
  path through the air, the body's even speed, and writing the rows as CSV and JSON.
- **Left out:** an edit during a pause or in a shot, which does move her hooves.

### Each leg's planted and swinging frames add up exactly to the cycle

- **Proved:** counting a leg's frames gives its clip's length down, the rest of the cycle up, and at
  least one of each (`gait.stet`). In a steady gait or blend, a hoof is down just when its clip says
  (`walk.stet`).
- **Proved:** in a transition, each leg takes one step for each stride's clip, and those add up
  exactly to the whole transition, there and back. The hoof lands and lifts on the frames nearest to
  that clip's ends, except that it always gets one frame down and one up (`walk.stet`, `steps.stet`).
- **Checked at run time:** that a transition's landings leave room for those two frames. If they
  didn't, it would panic. No test has found a transition that does.
- **Proved:** in any walk, the timeline's clips cover just the frames on which each hoof is down
  (`chart.stet`). Counting those for the figures beside the lanes is only tested.

**In a transition, the lanes show the steps that she takes, which can differ from the stride's own
gait.** A step that runs past the end of the loop is finished in the next stride, and a clip that has
gone round the end of the loop is played a stride early or late. It's proved that any other clip is
played just where its gait has it, and that these keep their share of the cycles that they're played
in, to within a frame. The card, the export's name for a stride, the clips that a screen reader
hears and any edit all go by the stride's own gait.

How many frames differ is only tested. From Walk to Trot and back it's 14 in all, in 400 frames, and
at most 2 for one hoof in one stride. Between any two presets it's at most 7. In the first, ninth and
last of any transition's 16 strides it's none. Very unlike gaits can differ for most of a stride.

### Shifting all four clips by the same amount never changes the gait's name

- **Proved:** for the pattern, the leading leg and the limps of any gait (`naming.stet`), and of each
  blend and each stride of a transition, whichever of its two gaits is shifted (`blend.stet`,
  `walk.stet`).
- **Proved:** shifting a cow keeps the name of every cow at every amount of blend, whichever blend
  or stride of a transition is on show (`film.stet`).
- **Only tested:** how far a blend's clips move, and that a transition plays on through a shift.

### The names

- **Proved:** limps are graded at exactly the borders below, and a leg is called lame only if it's
  down for less time than its partner. A trot, pace, canter, bound or pronk has the shared beats that
  its name implies, by the border below (`naming.stet`).
- **Proved:** a leg's limp in a blend is graded no worse than the worse of its grades in the two
  gaits, and a pair that's even in both is even in between (`blend.stet`). A retimed gait has no
  worse a limp than the gait that it was worked out from (`gait.stet`).
- **Only tested:** that the presets' limps keep their grade in any cycle, and fade just once in a
  blend. A very short cycle or clip can leave no room for a limp's grade, and it's then milder.
- **Only tested:** the rest of what picks a pattern and its lead, and the border of "in the fore
  print". That border, and each one below for a name or a limp, is tested at the nearest values on
  both sides.

### With the same clips, a shorter stride never turns "short of" the fore print into "in" or "past"

- **Proved:** a hind hoof that's judged to fall short is judged so at every shorter stride, to the
  millimeter (`measures.stet`).
- **Only tested:** that the print is the one from the fore hoof's last landing, and the card's words
  and centimeters.

### Shots

- **Proved:** through a stand, her body stays where it is, and all four hooves are planted exactly
  under her hips and shoulders (`footage.stet`).
- **Proved:** in any shot, a planted hoof never slides and no hoof goes backward (`footage.stet`).
  That's so in the exported rows too, at any rate (`export.stet`).
- **Proved:** shifting all four of any cow's clips changes no stride's name in any shot, and no
  part's first frame or distance (`schedule.stet`).
- **Proved:** a shot has each part's strides or stand, with the joins and the blends given below
  (`schedule.stet`). In a part's stride that lies between two of the same gait, each hoof is down just
  when its clip says (`footage.stet`). That covers all of a part but its first and last strides.
- **Proved:** take any three strides in a row, of parts or changes, whose clips each have a hoof down
  for two frames or more and up for two or more. In the middle one, that hoof is never down or up for
  one frame alone (`timing.stet`, `footage.stet`).
- **Only tested:** that a change between presets always has such clips, and the strides next to a
  start, a stop or an end of the shot. Every two presets are tried at every shift, over 1 to 8
  strides.
- **Proved:** the clips on the strip and in the lanes cover just the frames on which each hoof is
  down (`chart.stet`).
- **Only tested:** a join's frames and length, her speed in it and the rest of her steps there,
  the list's figures, the JSON's strides, her arched back, the prints, playing, and the picture,
  including that her far legs are drawn apart in a stand and don't slide.

### Export rates

- **Proved:** there's a row for each moment before the end, and no more (`export.stet`).
- **Proved:** at the page's rate, a row has each hoof as far forward as its frame does, and planted
  just when it is there. A shot's rows also have the frame's heights and `body_x` (`export.stet`).
- **Proved:** in a shot at any rate, `body_x` is in proportion between the page's frames either side,
  to half a millimeter (`export.stet`).
- **Partly proved:** above the page's rate, a hoof is either on its print from one of the frames
  either side, or in the air and in proportion between them. Working out that place is proved
  (`resample.stet`), and putting it in the row is only tested.
- **Only tested, in a loop or a transition:** `body_x` and the hooves' heights, at any rate, and that
  a loop joins up.
- **Only tested, at other rates than the page's:** which rows mark a hoof as planted, that no print
  is lost, that she stands square, and a hoof's place at a lower rate.
- **Only tested:** `seconds`, a hoof's y, the JSON's strides, the summary and the dialog. Twelve
  exports at the page's rate are tested to be byte for byte as they were before there was an export
  rate.

Everything else is only tested: the blend's arithmetic, the speed, the prints, the legs' reach,
dragging, the list's clicks, Undo and saving. That a saved gait's clips fit its cycle, and that a
saved shot is in range, is checked as it's read. Her look was checked by eye in still pictures. High
contrast is tested on the pixels of Chromium's forced colors, light and dark, and not on Windows
itself (test/forced_colors.mjs). Nobody has listened to the hoofbeats, and a test shows only that
she walks on with them turned on.

## A shot's rules

Each cow has a shot of 1 to 10 parts. A part is 1 to 20 strides of a preset or of any cow's gait,
blend included, or a stand of 1 to 600 frames. It follows later edits to that cow. She begins, in old
saves too, with a stand of 24, 4 strides of her gait and a stand of 24. Shots are saved and undone as
gaits are, and a preset leaves them alone.

- **Through a stand, all four hooves are planted and her body stays where it is.** She stands square.
- **A planted hoof never slides anywhere in a shot,** in the picture or the export.
- **Shifting all four of any cow's clips changes no stride's name in any shot,** and no part's first
  frame or distance.
- **Between two gaits is a change** of 1 to 8 strides, and 3 at first. Stride k of n is the blend at
  100k/(n+1) percent, rounded, and the later gait is shifted to line up with the earlier.
- **Between a stand and a gait is a starting or stopping stride,** with that gait's frames and half
  its stride. Her speed changes steadily, and no hoof steps backward. Two stands have no join.
- **Outside a part's first two and last two strides,** each hoof is down just when its clip says.
- **A change follows its clips,** except where that would double or miss a step, or break the next
  rule. Between two presets, over 3 strides, a hoof differs on at most 7 frames of a stride. The
  lanes, the strip and the export all show the steps that she takes.
- **In a change between two presets' gaits, no hoof is down or up for one frame alone,** at any shift
  and over any number of strides. Such a stance lasts a frame longer, and such a swing begins a frame
  sooner. Other gaits get the same, except in or next to a stride whose own clip is down or up for
  just one frame. A stand of one frame isn't a change, and an export below the page's rate can still
  give a step one row.
- **An opening stand shows the limp that she's about to walk with.** Any later stand keeps the back
  that she stopped with, and a shot that's only stands goes by her own gait.
- **As she stands, all four legs can be seen from the side.** Her far legs are drawn 19 cm nearer her
  middle, and that fades as each hoof steps away, so that her walk looks even. The view from above
  and the export have her square.
- **A shot plays once,** and Play on its last frame cuts back to frame 1. An edit keeps the frame's
  number, or goes to the last frame if that one is gone.
- **The first click works after any number in the list,** taken or refused, since no control moves. A
  refusal says why on a line that its part keeps for it.
- **Her gait can't be edited while her shot is showing,** and Export then gives the whole shot.

The ticket left these open:

- **A change's length belongs to the part after it,** and moves with that part.
- **The loop and the shot each wait where they were left.** The page opens on the loop. Choosing
  another cow keeps the frame's number, as an edit does.
- **Undo stays on the shot that's showing if that changes,** even for an edit to another cow's gait.
  Otherwise it turns to the cow that changes, and to her shot or her loop.
- **The hooves that are down on frame 1 leave the first prints.**
- **A distance in the list has a third decimal** if it isn't whole centimeters.
- **An older build of the page drops the shots** when it saves.

## An export's rules

The export rate is 12, 24, 25, 30, 50 or 60 fps, and is the page's rate whenever the dialog opens. It
applies to the table, the summary and both files. It isn't an edit, and changes nothing else.

- **She covers the same ground in the same time at every export rate.**
- **At the page's own rate, the rows are the page's frames.**
- **A planted hoof never slides at any rate,** and she stands square on every row of a stand.
- **Row n shows her (n − 1) / rate seconds in,** and there's a row for each such moment before the
  end. `frame`, `seconds` and `frames_per_second` go by the export rate.
- **Her body, and a hoof in mid swing, lie in proportion between the page's frames either side,** to
  within a millimeter. Past the last frame she carries on as she would have, so a loop joins up.
- **A hoof lands on the same prints,** and lands and lifts as near as the rows allow to when it does
  on the page, within the next rule's limit.
- **A step that's too quick for the rows takes a row next to it, with no warning.** Below the page's
  rate, a swing or a stance of a frame or two can fall between two rows. It takes the row before, or
  the row after if that one is in a stand, and several together can move other rows nearby. That hoof
  can be far from where the page has it, such as 75 cm in a walk with one frame up, and can miss its
  opening print on row 1. No preset's own stride is that quick.
- **The dialog doesn't suggest a number of strides that loops.**
- **A number of strides that's refused goes with the dialog,** which says what's wrong while it's
  open. The page is then as it was.
- **The JSON's strides keep their lengths and names.** Each begins on the first row at or after its
  beginning, and `frames` counts its rows, even if there are none.

The ticket left these open:

- **The summary's seconds are the page's.** The last row can run past the end, so a stride of 32
  frames at 24 fps is 34 rows at 25, and still 1.33 s. To repeat a loop exactly, export strides that
  come to a whole number of rows, as three of those do.
- **A hoof lands on its first frame down, and lifts on its first frame up.** Each goes on the nearest
  row, or the later of two that are as near. It waits for the next row if the nearest is in a stand
  that it's leaving, or is a whole frame or more early.
- **A shot that ends in mid stride carries on** with another of its last stride.

## Where the brief is silent

- **An edit isn't a slide.** It makes a new walk, with its prints in new places. While she's moving
  in her loop, a planted hoof waits for its next step, or takes a quick extra one if it's over 20 cm
  out. It goes on waiting if she's then paused, stepped or scrubbed. An edit during a pause that
  changes the frame shows it exactly, so that does move her hooves. Choosing another cow, Undo and
  ending a transition count as edits. The prints behind her are redrawn at once, so a hoof that's
  waiting is off its print, and off its place in the export. In a shot, an edit is always shown
  exactly.
- **An edit in a transition replaces her gait.** It ends the transition, and the stride that was
  showing becomes her own gait, with the edit. Only Undo brings the old one back, and there's no
  further warning.
- **A blend takes each clip the shorter way round the loop.** Where both ways are as short, the clip
  moves earlier. So Pace to Trot passes through a diagonal amble, and Trot to Pace through an amble.
- **A name follows the rounded clips.** A blend is named after rounding to whole frames, so near a
  border its name can go back and forth. Walk to Trot is an amble from 76% to 80%.
- **In a high-contrast theme,** the timeline, the strip and the list show all that they do in ordinary
  colors. They use the theme's colors, except that each leg keeps its hue.
- **The browser keeps the work.** It has the only copy of the gaits and shots, since an export can't
  be read back in. A browser that's killed can lose its last minute of saves.
- **Shifting a blend or a transition shifts her own gait under it,** so that nobody is renamed. If
  her own cycle is shorter than the one on show, the clips may move several frames at a time.
- **Every hoof lands once in a cycle,** so she can't hop on three legs, and stands only in a shot.
- **A stride that's too long stretches her legs,** and never moves a hoof. The page says so, and
  offers a stride that she can reach.
- **The names follow Hildebrand's scheme loosely,** with borders chosen for this page. Landings
  within 8% of a cycle are one beat, though the card's list of footfalls joins only those on the same
  frame. A pair alternates if it lands at least 36% apart, and she's running if her hooves are down
  for under half of the time. A leg that's down for 5% less of the cycle than its partner has a
  slight limp, 13% a marked one, and 22% a severe one. That's not a veterinary score.
- **A hind hoof is measured from the print of the fore hoof's last landing before its own,** on the
  same side. A landing on the same frame isn't before. It's "in the fore print" if it's within 2 cm
  of it, to the nearest centimeter. Prints lie on whole millimeters, so on that border a longer
  stride can fall a millimeter shorter. The shorter stride is then "3 cm short" too.

## The code

It's all in site/src, with each file's tests and styles beside it.

| Part | Files |
|-|-|
| Gaits | `legs`, `gait`, `presets`, `grip`, `limp`, `naming`, `measures`, `blend`, `film` |
| Shots | `shot`, `stretch`, `schedule`, `timing`, `trail`, `footage`, `shot_player` |
| Movement | `route`, `steps`, `track`, `walk`, `footing`, `playhead`, `player`, `chart` |
| Export | `rates`, `resample`, `export` |
| The cow's body | `point`, `skeleton`, `leg_outline` |
| State | `editor`, `playback`, `shot_playback`, `hoofbeats`, `commands` |
| Views | `app`, and the rest |

The page uses Stet's look, icons, tabs, dialogs, tooltips, shortcuts, data table, sortable list and
undo. The lanes are written by hand, since a clip wraps round its loop and `range_slider` can't, and
`sortable` only reorders. It leaves out `zoomable` and `panes`, because the two pictures have to stay
lined up at one scale, with a camera that follows the cow, and the strip always shows the whole shot.
