# Reviews

The bugs below have since been fixed, and the owner has settled the questions. README.md has the rules.

## 2027-01-08, at a4cbddd

One small bug. No slide, panic or lost work was found.

### What was tried

All of it was in Chromium, or by calling the code from tests that aren't committed.

- 270 downloads of random loops, transitions and shots, with clips as short and long as they can be,
  at the six export rates. A separate program checked each against the file at the page's rate, for
  rows, strides, slides, backward steps, prints, proportion and square stands.
- A change between every two presets, at every shift, over 1, 2, 3 and 8 strides.
- The largest shot at 60 fps. Its 87,040 rows open, scroll and download in under 2 s each.
- Undo and Escape in mid drag, typing as she plays, numbers out of range, reordering parts, two tabs,
  a frozen tab, Back, full storage, a save cut short, and three sizes of phone.

### Bug: a change of one stride between Pace and Bound doubles a step

- **Input:** at 24 fps, make Daisy's shot 4 strides of Pace, a change of 1, and 4 strides of Bound.
- **Right answer:** her right fore lands 9 times, once in each stride. Its clip lands on frame 73 in
  the change, and on frame 98 in Bound's first stride. README.md says that a change follows its
  clips, except where that would double or miss a step. Here they give every stride one step, though
  with a long swing before frame 98.
- **What it did:** the hoof lands 10 times. It taps the ground at 11.310 m for frame 90 alone, which
  is in no clip, and lands again on frame 98. The strip and the export both show the tap, with no
  warning. From Bound to Pace it taps on frame 82, and lands again on 91.

With her clips shifted, a stance or swing of one frame turns up in seven more pairs of presets over
one stride, such as Trot to Gallop, and in three pairs over two. Some of those may be steps that
would otherwise be missed. There were none over 3 or 8 strides.

### For the owner to decide

- **A step that's too quick for the rows can put a hoof far out of place, with no warning.** This is
  README.md's open question, and presets alone can reach it. Export the shot above at 12 fps. Row 36
  is at the very moment of frame 71, where the right fore is planted at 8.318 m, but the row has it
  in the air at 8.846 m. In Walk with the left hind down for 31 frames, row 16 is 75 cm out. At 12
  fps even row 1 can differ from frame 1. Should the dialog say when it has moved a step?
- **One stride at 25 or 50 fps doesn't loop evenly, and the dialog doesn't say so.** Daisy's is 34
  rows at 25 fps, which play for 1.36 s, while the summary says 1.33 s. Repeated, her body moves 15
  mm across the join, and about 45 mm on every other row. README.md gives this as a rule, and three
  strides do loop. Should the dialog suggest such a number?

## 2027-01-08, at c3b0d8a

A second review of the same code, which looked where the first didn't. It found three bugs in the
page's controls, and none in her movement or the export. The doubled step above is still open.

### What was tried

The released page was driven in Chromium. Her legs were measured by a test that isn't committed.

- 500 random clicks and drags, with 350 edits among them, then Undo and Redo of each, checked
  against the save. Undo after 1,003 edits goes back just 1,000.
- Undo while a part is being moved, keys in the dialogs and on the sliders, a number that's typed
  and left for another cow, and changing the export while its table is scrolled to the end.
- Stretched legs with no warning. There were none for any preset at its longest stride, starting and
  stopping at every shift, in changes of 1 to 3 strides between presets at every shift, or in
  transitions from presets retimed to five cycles between 8 and 64 frames.
- Playing the largest shot with hoof paths on. It keeps 30 fps with the processor slowed four times.
- High contrast, dark mode, a phone on its side, blocked storage and a save from before shots.
- Hoofbeats, which start one tone for each of the 24 landings in Daisy's shot. Nobody listened.

### Bug 1: in a high-contrast theme, the clips can't be seen

- **Input:** open the page with forced colors, which a Windows contrast theme turns on. This was
  seen with Chromium's emulation of `forced-colors: active`, in light and in dark.
- **Right answer:** each lane shows its clip, since dragging those is how a gait is made. The cow,
  the buttons and the sliders all still show.
- **What it did:** all four lanes are blank, with no clip, handle or playhead line, under the words
  "Drag it, or either end". The dots beside the legs' names never fill. In a shot the lanes are
  blank too, and every part has the bar that should mark the current one.

### Bug 2: the click after correcting a shot's number is lost

- **Input:** in a window of 1300 by 850, choose Shot, type 30 for part 2's strides, and press Enter.
  That's refused. Type 20, and click the middle of "Add a stand".
- **Right answer:** the part has 20 strides and a stand is added, as when 20 is typed at first.
- **What it did:** it took the 20 and added nothing, because the button moved up as it was pressed.
  A second click works. Typing 30 and going straight to "Remove part 3" loses that click too.

### Bug 3: closing the export dialog leaves an error on the page

- **Input:** open Export, type 200 for Strides, and press Escape. Close does the same, as does 0.
- **Right answer:** the page is as it was. The dialog had already said what was wrong, and the
  number is thrown away.
- **What it did:** "Strides: This isn't valid." appears over the page as the dialog closes. It was
  still there a minute later, after the dialog had been opened and closed with a valid number.

### For the owner to decide

- **A lame cow with a short stride is said to overstep.** Shorten Clover's stride. At 0.93 m her left
  hind is "46 cm short of the fore print", at 0.92 m it's "45 cm past", and at 0.65 m both hinds are
  "in the fore print", as sound Daisy's are. That's true of the nearest print, which is by then from
  an earlier step. But the film is for dairy workers, and the help gives falling short as a sign of a
  limp. Should the card keep measuring from the same print?
- **One key in a transition can replace a cow's gait for good.** Give Clover a marked limp, play her
  transition, and at 100% press ← on Stride length. She's saved as Daisy's sound walk at 1.49 m, and
  after a reload Undo can't bring the limp back. README.md gives both rules, but in a transition the
  panel hides its note that an edit becomes her own gait. Should it warn there too?
- **Pace to Trot goes by way of a monkey's gait.** That blend is a "Diagonal amble" from 17% to 83%,
  as are all three strides of that change in a shot. Trot to Pace is a plain "Amble" over the same
  range. Both ways round the loop are as short. Should a tie go the way that a cow walks?
