# Four Legged Gait Editor

This is a web page for an animator who needs a cow to walk convincingly, or with a limp. You say
when each hoof is on the ground. The page walks her down a lane, shows her prints from above, names
the gait, and exports where every hoof is on every frame. It runs in the browser, with no server.

It's written in Stet, whose pages are experimental, and it has been tried only in Chromium.

    stet run --watch    # serves the page, and prints its address
    stet test           # runs the tests, some in Chromium; --scripts adds the high-contrast one
    stet prove          # proves the claims
    stet release        # writes the site to site/dist

## An example: give Daisy a limp

Run `stet run --watch`, and open the address that it prints. On a first visit, Daisy has a sound
walk. The timeline under the picture spans one *cycle*, which is the frames of one stride. Each leg
has a lane there, in which a bar called a *clip* marks its time on the ground.

1. Click the "Left hind" lane, and press ↓ three times. The lane says "18 down + 14 up = 32".
2. Set Stride length to 1.30 m. The card beside the picture says "Walk", "with a slight limp on the
   left hind" and "0.97 m/s, 1.33 s a stride". Her left hind lands 21 cm short of the fore print,
   and her right hind 15 cm. She arches her back and nods, and Hoofbeats lets you hear the limp.
3. Choose Export, which says "32 frames at 24 fps: 1.300 m in 1.33 s". In row 1, her left hind is
   planted at -0.215, and her left fore is at 0.327 and 0.072 up.
4. Choose Download CSV to get daisy-hooves.csv. Its first two lines begin like this:

```
frame,seconds,body_x,left_hind_x,left_hind_y,left_hind_z,left_hind_planted,left_fore_x,…
1,0.0000,0.000,-0.215,0.200,0.000,1,0.327,…
```

A position is the middle of a sole, in meters, with x forward, y to her left and z up. Subtract
`body_x` from each x for a walk on the spot.

## What else you can do

- **Choose a cow.** Clover has a slight limp, and Bess trots. There are nine presets to start from.
- **Drag a clip** to change when its hoof lands, or drag an end to change how long it stays down.
  The bottom lane *shifts* all four, and sliders set the lengths of the stride and the cycle. Press
  ? for the keys.
- **Blend** her gait toward a preset or another cow. A *transition* plays that change there and
  back, over 16 strides.
- **Plan a *shot*,** in which she stands, sets off, changes gait and stops. Choose Shot, edit its
  parts in the list, and scrub it on the strip. Choose Loop to edit her gait again.

## The rules, and how sure they are

Time is counted in whole frames and distance in whole millimeters, so the rules are exact. Where a
rule is proved, it says so and names the file. **Everything else is only tested.**

The proofs are about calls that finish, so they don't rule out a panic. None covers a view or a
handler, so it's only tested that the controls call the proved code and the page draws its answers.
Her look was checked by eye in still pictures. Nobody has listened to the hoofbeats, and a test
shows only that she walks on with them turned on.

### Her hooves

- **A planted hoof never slides.** This is proved for any gait, blend or transition (`walk.stet`),
  any shot (`footage.stet`), and the rows of any export at any rate (`export.stet`). It's also
  proved as her loop is played or stepped either way (`player.stet`).
- **In a shot, no hoof goes backward.** This is proved of the shot and its export (`footage.stet`,
  `reel.stet`, `export.stet`). Where a hoof lands, and its path through the air, are only tested.
- **An edit makes a new walk, and she steps into it.** While her loop plays, a planted hoof waits
  for its next step, or takes a quick extra one if it's over 20 cm out. It goes on waiting if she's
  then paused, stepped or scrubbed. The prints are redrawn at once, so it's off its print and its
  exported place until she catches up, which is within a cycle. Choosing another cow, Undo and
  ending a transition count as edits.
  - It's proved that Play, Pause and an edit as she plays move no hoof, that a scrub moves none
    that's down all the way unless it needs that extra step, and that once she has caught up she's
    on the exported steps (`player.stet`, `playhead.stet`, `footing.stet`).
  - An edit in a shot, or one that changes a paused frame, is shown exactly, and does move her
    hooves.
- **A stride that's too long stretches her legs,** and never moves a hoof. The page says so, and in
  her loop it offers a stride that she can reach.

### Clips

- **Each leg's planted and swinging frames add up exactly to the cycle,** with at least one of each.
  This is proved (`gait.stet`). So she can't hop on three legs, and she stands only in a shot.
- **In a steady gait or blend, a hoof is down just when its clip says.** This is proved
  (`walk.stet`).
- **The lanes and the strip show the steps that she really takes.** It's proved that their clips
  cover just the frames on which each hoof is down (`chart.stet`). The counts beside them are only
  tested.
- **Changing the cycle's length loses nothing.** Until you edit her clips, each change starts again
  from the same ones.

### Names and limps

The names follow Hildebrand's scheme loosely, with borders chosen for this page. Each border is
tested at the nearest values on both sides.

- **Shifting all four clips by the same amount never changes a name.** This is proved for the
  pattern, the leading leg and the limps of any gait, blend or stride of a transition
  (`naming.stet`, `blend.stet`, `walk.stet`), and for every cow, whatever is on show (`film.stet`).
  It's also proved for every stride of every shot, where each part keeps its first frame and
  distance (`schedule.stet`).
- **Landings within 8% of a cycle are one beat,** though the card's list of footfalls joins only
  those on the same frame. It's proved that a trot, pace, canter, bound or pronk has the shared
  beats that its name implies (`naming.stet`).
- **A pair of legs alternates if it lands at least 36% of a cycle apart,** and she's running if her
  hooves are down for under half of the time.
- **A leg that's down for 5% less of the cycle than its partner has a slight limp,** 13% a marked
  one, and 22% a severe one. These borders are proved, and so is that only such a leg is called lame
  (`naming.stet`). They aren't a veterinary score.
- **Rounding to whole frames never makes a limp worse.** It's proved that a leg in a blend is graded
  no worse than in the worse of its two gaits, that a pair that's even in both stays even
  (`blend.stet`), and that a gait whose cycle is changed limps no worse than the one it was worked
  out from (`gait.stet`). It's only tested that the presets' limps keep their grade in any cycle,
  and fade just once in a blend. A very short cycle or clip can leave no room for a grade, and the
  limp is then milder.
- **A hind hoof is measured from the print of the fore hoof's last landing before its own,** on the
  same side. A landing on the same frame isn't before. The hoof is "in the fore print" if it's
  within 2 cm, to the nearest centimeter.
- **With the same clips, a hoof that falls short of that print does so at every shorter stride.**
  This is proved (`tracking.stet`), though the choice of print and the card's words are only tested.
  Prints lie on whole millimeters, so a longer stride can fall a millimeter shorter. On the border,
  the shorter stride is then "3 cm short" too.

### Blends and transitions

- **A blend takes each clip the shorter way round the loop,** or earlier if both ways are as short.
  So Pace to Trot passes through a diagonal amble, and Trot to Pace through an amble.
- **A blend is named after it's rounded to whole frames,** so near a border its name can go back and
  forth. Walk to Trot is an amble from 76% to 80%.
- **Editing a blend, or a stride of a transition, makes it her own gait,** with the edit. That ends
  a transition, with no further warning, and only Undo brings her old gait back.
- **A shift is the exception, and moves her own gait under the one on show.** A transition plays on.
  If her own cycle is the shorter, the clips may move several frames at a time.
- **In a transition, each leg takes one step for each stride's clip,** and the steps add up exactly
  to the whole. The hoof lands and lifts on the frames nearest to the clip's ends, but always gets
  one frame down and one up. This is proved (`walk.stet`, `steps.stet`). That there's room for those
  two frames is checked on every call, and no test has made that check panic.
- **Those steps can differ from the stride's own gait.** One that runs past the end of the loop is
  finished in the next stride, and a clip that has gone round the end is played a stride early or
  late. It's proved that these keep their share of the cycles that they're played in, to within a
  frame, and that any other clip is played just where its gait has it (`steps.stet`). The card, the
  export's names, the clips that a screen reader hears and any edit all go by the stride's own gait.
  - From Walk to Trot and back, a hoof differs on 14 frames in all, out of 400, and on at most 2 in
    one stride. Between any two presets it's at most 7 in one stride, and in the first, ninth and
    last strides of any transition it's none. Very unlike gaits can differ for most of a stride.

### What a shot is made of

- **Each cow has a shot of 1 to 10 parts.** A part is a stand of 1 to 600 frames, or 1 to 20 strides
  of a preset or of any cow's gait. It includes that cow's blend, and follows later edits to her. A
  new shot is a stand of 24, 4 strides of her own gait and a stand of 24. A preset leaves her shot
  alone.
- **Between two gaits is a *change* of 1 to 8 strides,** and 3 at first. Stride k of n is the blend
  at 100k/(n+1) percent, rounded, and the later gait is shifted to line up with the earlier. A
  change's length belongs to the part after it, and moves with that part.
- **Between a stand and a gait is a starting or stopping stride,** with that gait's frames and half
  its stride. Her speed changes steadily in it. Two stands have nothing between them.

It's proved that a shot has each part's strides or stand, with these joins and blends
(`schedule.stet`). A join's frames and length, and her speed in it, are only tested.

### How she moves in a shot

- **Through a stand, her body stays still and she stands square,** with all four hooves planted
  exactly under her hips and shoulders. This is proved (`footage.stet`).
- **In all but a part's first and last strides, each hoof is down just when its clip says.** This is
  proved for any of a part's strides that lies between two of the same gait (`footage.stet`).
- **A change follows its clips,** except where that would double or miss a step, or break the next
  rule. Between two presets, over 3 strides, a hoof differs on at most 7 frames of a stride.
- **In a change, no hoof is down or up for one frame alone,** unless the clip of that stride or a
  neighbor is, which never happens between presets. Such a stance lasts a frame longer, and such a
  swing begins a frame sooner. A stand of one frame isn't a change, and an export below the page's
  rate can still give a step one row.
  - This is proved for the middle of any three strides of parts or changes whose clips each have two
    frames down and two up (`timing.stet`, `footage.stet`).
  - It's only tested next to a start, a stop or an end of the shot, and that a change between
    presets always has such clips. Every two presets are tried at every shift, over 1 to 8 strides.
- **An opening stand shows the limp that she's about to walk with.** A later stand keeps the back
  that she stopped with, and a shot that's only stands goes by her own gait.
- **As she stands, all four legs can be seen from the side.** Her far legs are drawn 19 cm nearer
  her middle, and that fades as each hoof steps away, with no slide. The view from above and the
  export have her square.
- **The hooves that are down on frame 1 leave the first prints.**

### Playing and editing a shot

- **A shot plays once,** and Play on its last frame cuts back to frame 1. An edit or another cow
  keeps the frame's number, or goes to the last frame if that one is gone.
- **The loop and the shot each wait where they were left.** The page opens on the loop, and her gait
  can be edited only there.
- **The first click works after any number in the list,** taken or refused, since no control moves.
  A refusal says why on a line that its part keeps for it.
- **A distance in the list has a third decimal** if it isn't whole centimeters.

### Exports

Export gives CSV or JSON of whatever is showing: 1 to 100 strides of her loop or transition, or her
whole shot. Its rate is 12, 24, 25, 30, 50 or 60 fps, and begins as the page's each time. The rate
applies to the table, the summary and both files, and isn't an edit. Here a *frame* is the page's
and a *row* is the export's, though the files call their rows frames, and count them from 1.

- **Row n shows her (n − 1) / rate seconds in,** so she covers the same ground in the same time at
  any rate. It's proved that there's a row for each such moment before the end, and no more
  (`export.stet`).
- **At the page's rate, the rows are its frames.** This is proved of each hoof's x and whether it's
  planted, and in a shot of its height and `body_x` too (`reel.stet`, `export.stet`). Tests pin some
  of these exports byte for byte.
- **Her body, and a hoof in mid swing, lie in proportion between the frames either side,** to within
  a millimeter. For `body_x` in a shot, this is proved to half a millimeter (`export.stet`). Above
  the page's rate, it's proved that a hoof's place is worked out so, or is its print on one of those
  frames (`resample.stet`), but putting that in the row is only tested.
- **Past the last frame she carries on as she would have.** So a loop joins up, and a shot that ends
  in mid stride goes on with another of its last stride.
- **A hoof lands on the same prints at any rate,** and she's square on every row of a stand. It
  lands on its first frame down and lifts on its first frame up, and each goes on the nearest row,
  or the later of two that are as near. It waits for the next row if the nearest is in a stand that
  it's leaving, or is a whole frame or more early.
- **A step that's too quick for the rows takes a row next to it, with no warning.** Below the page's
  rate, a swing or a stance of a frame or two can fall between two rows. It takes the row before, or
  the row after if that one is in a stand, and several together can move other rows nearby. The hoof
  can then be far out, such as 75 cm in a walk with one frame up, and can miss its opening print on
  row 1. No preset's own stride is that quick.
- **The JSON's strides keep their lengths and names.** Each begins on the first row at or after its
  beginning, and `frames` counts its rows, even if there are none.
- **The summary's seconds are the page's,** since the last row can run past the end. A stride of 32
  frames at 24 fps is 34 rows at 25, and still 1.33 s. To repeat a loop exactly, export strides that
  come to a whole number of rows, as three of those do. The dialog doesn't suggest such a number.
- **A refused number of strides goes with the dialog,** which says what's wrong while it's open.

Writing the rows as CSV and JSON is only tested, as are `seconds` and a hoof's y.

### Saving, Undo and high contrast

- **The browser has the only copy of the gaits and shots,** since an export can't be read back in.
  One that's killed can lose its last minute of saves. As a save is read, it's checked that its
  clips fit their cycles and its shots are in range. A save with no shots gets new ones, and a build
  of the page from before there were shots drops them when it saves.
- **The last 1,000 edits can be undone,** until the page is reloaded or another tab saves. Undo
  stays on the shot that's showing if that changes, even by an edit to another cow's gait. Otherwise
  it turns to the cow that changes, and to her shot or her loop.
- **In a high-contrast theme, the timeline, the strip and the list show all that they usually do.**
  They use the theme's colors, except that each leg keeps its hue. This is tested on the pixels of
  Chromium's forced colors, light and dark, and not on Windows itself (test/forced_colors.mjs).

## The code

It's all in site/src, with each file's tests and styles beside it. A gait becomes a `Walk`, and a
shot becomes `Footage`, which both give her pose on each frame. Playback shows those poses, and a
`Reel` takes them to the export.

| Part | Files |
|-|-|
| Gaits | `legs`, `gait`, `presets`, `grip`, `blend`, `film` |
| Names and figures | `naming`, `limp`, `tracking`, `reach`, `units` |
| Her loop | `route`, `steps`, `track`, `walk`, `footing`, `playhead`, `player` |
| Her shot | `shot`, `stretch`, `schedule`, `timing`, `trail`, `footage`, `shot_player` |
| Shared by both | `chart`, `showing`, and `hoof_rules`, which defines sliding and going back for the claims |
| Export | `reel`, `rates`, `resample`, `export_row`, `export` |
| The cow's body | `point`, `skeleton`, `leg_outline` |
| State | `editor`, `playback`, `loop_playback`, `shot_playback`, `hoofbeats`, `commands` |
| Views | `app`, and the rest |
| Helpers for tests | `samples.tests`, `pages.tests` |

The page uses Stet's look, icons, tabs, dialogs, tooltips, shortcuts, data table, sortable list and
undo. The lanes are written by hand, since a clip wraps round its loop and `range_slider` can't, and
`sortable` only reorders. It leaves out `zoomable` and `panes`, because the two pictures have to
stay lined up at one scale, with a camera that follows the cow, and the strip always shows the whole
shot.
