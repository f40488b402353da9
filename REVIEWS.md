# Reviews

## 2027-01-08, at a4cbddd

One small bug. No slide, panic or lost work was found.

### What was tried

All of it was in Chromium, or by calling the code from tests that aren't committed.

- 270 downloads of random loops, transitions and shots, with clips as short and long as they can be,
  at the six export rates. A separate program checked each against the file at the page's rate, for
  rows, strides, slides, backward steps, prints, proportion and square stands.
- A change between every two presets, at every shift, over 1, 2, 3 and 8 strides.
- The largest shot at 60 fps. Its 87,040 rows open, scroll and download in under 2 s each.
- Undo and Escape in mid drag, typing as she plays, numbers out of range, reordering parts, two tabs,
  a frozen tab, Back, full storage, a save cut short, and three sizes of phone.

### Bug: a change of one stride between Pace and Bound doubles a step

- **Input:** at 24 fps, make Daisy's shot 4 strides of Pace, a change of 1, and 4 strides of Bound.
- **Right answer:** her right fore lands 9 times, once in each stride. Its clip lands on frame 73 in
  the change, and on frame 98 in Bound's first stride. README.md says that a change follows its
  clips, except where that would double or miss a step. Here they give every stride one step, though
  with a long swing before frame 98.
- **What it did:** the hoof lands 10 times. It taps the ground at 11.310 m for frame 90 alone, which
  is in no clip, and lands again on frame 98. The strip and the export both show the tap, with no
  warning. From Bound to Pace it taps on frame 82, and lands again on 91.

With her clips shifted, a stance or swing of one frame turns up in seven more pairs of presets over
one stride, such as Trot to Gallop, and in three pairs over two. Some of those may be steps that
would otherwise be missed. There were none over 3 or 8 strides.

### For the owner to decide

- **A step that's too quick for the rows can put a hoof far out of place, with no warning.** This is
  README.md's open question, and presets alone can reach it. Export the shot above at 12 fps. Row 36
  is at the very moment of frame 71, where the right fore is planted at 8.318 m, but the row has it
  in the air at 8.846 m. In Walk with the left hind down for 31 frames, row 16 is 75 cm out. At 12
  fps even row 1 can differ from frame 1. Should the dialog say when it has moved a step?
- **One stride at 25 or 50 fps doesn't loop evenly, and the dialog doesn't say so.** Daisy's is 34
  rows at 25 fps, which play for 1.36 s, while the summary says 1.33 s. Repeated, her body moves 15
  mm across the join, and about 45 mm on every other row. README.md gives this as a rule, and three
  strides do loop. Should the dialog suggest such a number?
