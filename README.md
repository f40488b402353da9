# Four Legged Gait Editor

A looping timeline of a cow's footfalls. You say when each hoof is on the ground, and the page walks
her down a lane, shows her supporting hooves and her prints from above, names the gait, and exports
where every hoof is on every frame. It runs in the browser, with no server.

It's written in Stet, whose pages are experimental. It has been tried only in Chromium.

    stet run --watch    # serves the page, and prints its address
    stet test           # runs the tests, some of them in Chromium
    stet prove          # proves the claims
    stet release        # writes the site to site/dist

## How to use it

- **Choose a cow.** Daisy walks, Clover has a slight limp, and Bess trots. Each keeps her own gait
  in your browser, and there are nine presets to start again from.
- **Drag a clip** to change when that hoof lands, or drag an end to change how long it stays down.
  The bottom lane moves all four. Set the stride and the cycle with the sliders.
- **For a limp,** shorten one clip by a few frames. She arches her back and nods, and the page names
  the leg. Turn on Hoofbeats to hear it.
- **Blend** toward a preset or another cow with the slider, or play the change as a transition, over
  several strides. If you edit a blend, it becomes her own gait.
- **Export** CSV or JSON of whatever is playing, including a transition. Positions are the middle of
  each sole, in meters, with x forward, y to her left and z up. Frames count from 1. Subtract
  `body_x` for a walk on the spot.

Press ? for the keys. Every edit can be undone, until the page is reloaded or another tab saves.

## The rules

Time is counted in whole frames and distance in whole millimeters, so each rule is exact.

**A planted hoof never slides along the ground.** It's proved that a hoof that's on the ground for
two frames running is in the same place on both: in any gait, blend or transition (`walk.stet`), in
the rows that are exported (`shot.stet`), and when a gait is edited as it plays (`footing.stet`).
Drawing those positions, and writing the rows as text, are only tested.

**Each leg's planted and swinging frames add up exactly to the cycle.** It's proved that counting a
leg's frames gives its clip's length down, the rest of the cycle up, and at least one of each
(`gait.stet`), and that in a steady gait or blend a hoof is down just when its clip says
(`walk.stet`). In a transition a step can straddle two cycles, so what's proved there is that each
leg's steps add up exactly to the whole transition, there and back.

**Shifting all four clips by the same amount never changes the gait's name.** This is proved for the
pattern, the leading leg and the limps (`naming.stet`). It's also proved that a leg is called lame
only if it's down for less time than its partner. That the names are the right ones is only tested.

The proofs are about calls that finish, so they don't rule out a panic. Everything else is only
tested: the blend's arithmetic, the speed and tracking figures, the prints, the legs' reach,
dragging, Undo and saving. Her look was checked by eye in still pictures. Nobody has listened to the
hoofbeats, and a test shows only that she walks on with them turned on.

## Where the brief is silent

- **Is an edit a slide?** An edit makes a new walk, with its prints in new places. While she's
  moving, a planted hoof waits for its next step, or takes a quick extra one if it's over 20 cm out.
  While she's paused, you see the new walk's frame exactly, so an edit does move her hooves.
- **Every hoof lands once in a cycle,** so she can't stand still or hop on three legs.
- **A stride that's too long stretches her legs,** and never moves a hoof. The page says so, and
  offers a stride that she can reach.
- **The names follow Hildebrand's scheme loosely,** with borders chosen for this page. Landings
  within 8% of a cycle are one beat. A leg that's down for 5% less of the cycle than its partner has
  a slight limp, 13% a marked one, and 22% a severe one. That's not a veterinary score.

## The code

It's all in site/src, with each file's tests and styles beside it.

| Part | Files |
|-|-|
| Gaits | `legs`, `gait`, `presets`, `grip`, `naming`, `measures`, `blend`, `film` |
| Movement | `route`, `steps`, `track`, `walk`, `footing`, `shot` |
| The cow's body | `point`, `skeleton`, `leg_outline` |
| State | `editor`, `playback`, `hoofbeats`, `commands` |
| Views | `app`, and the rest |

The page uses Stet's look, icons, tabs, dialogs, tooltips, shortcuts, data table and undo. The lanes
are written by hand, since a clip wraps round its loop and `range_slider` can't, and `sortable` only
reorders. It leaves out `zoomable` and `panes`, because the two pictures have to stay lined up at
one scale, with a camera that follows the cow.
