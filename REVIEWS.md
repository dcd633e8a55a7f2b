# Reviews

## 2027-01-09, at b0c5fc7

A crossing is written (column, row), counting aisles from (0, 0) at the top left to (11, 11). Blocks are numbered in rows from 0.

### Bugs

**1. A rubbed lane can stay backward though no paint is in its way, depending on the direction of the stroke.**

- *Input.* On the plain floor, paint the left wall southward from (0, 1) to (0, 5), and one lane westward from (1, 3) to (0, 3): "5 of 40 lanes". With "Rub out", drag up the wall from (0, 4) to (0, 2).
- *Right answer.* Both rubbed lanes run north, as on the plain floor. The ticket has a stroke rub out "in either direction", and README.md says "A rubbed lane turns back whenever the other paint allows it". The three lanes that are still painted do allow it: dragging down from (0, 2) to (0, 4) rubs out the same two lanes, and both turn north with no notice. That plan scores 3,193.
- *What it did.* The lane between (0, 3) and (0, 4) still runs south, with the notice "The paint is off, but turning that lane back now would make a dead end." Rubbing it again does nothing. That plan is saved, and scores 3,205. README.md's exception is for when "the other paint leaves no way to avoid a dead end", which is no longer so when the stroke ends. It's rare: 9 of 48,000 random strokes over a few painted lines did it, all on lanes along a wall.

**2. On a small phone held sideways, the controls leave little or no room for the floor.**

- *Input.* Open the page with a touch screen, in a window of 667 by 320, which is about what such a phone has left under its browser's bar.
- *Right answer.* Enough of the floor to watch, paint and rub out, since the tickets ask that it all works on a phone. At 844 by 340 the floor gets 171 px.
- *What it did.* The floor is 59 px high. It's 114 px at 667 by 375, and at 568 by 260 there's none of it at all.

### For the owner to decide

- **An order can wait over three minutes.** README.md allowed that some untried layout might be worse, and this one is. Drag the desks to blocks 98, 108, 109, 119 and 120, in the bottom right corner. Paint one lane from each of these, in turn: (9, 11) east, (9, 9) east, (10, 9) south, (9, 10) north, (11, 10) west and (9, 11) north. Open the warehouse with that plan, as a reload does, and leave it. An order has waited three minutes after about seven, and the longest wait in ten minutes is 232 seconds. Shipping never stopped for good in any layout that I tried.
- **An unscored plan is easily lost, with no way back.** Choosing a listed plan or the plain floor replaces it, as the dialog warns. So does a second tab, with no warning: paint 11 lanes in one tab and then one lane in another, and a reload of the first gives "1 of 40 lanes", even if it has run a shift since.
- **A click with "Rub out" ends a ride,** even where there's no paint. The ticket says that such a click does nothing, and README.md's list of what ends a ride has no eraser. It does follow from the rule that nobody rides with the eraser in hand.
- **Help still says "a gap of 80 or so may be luck",** while README.md gives the measured range, from 93 less to 52 more.

### What was tried

- **In Chromium, with a software GPU:** painting and rubbing out by mouse, two tabs, reloads, replacing a plan and choosing it back, a double click on "Run a shift", keys under a dialog, a shift that ends under Help, windows from 320 px wide, and 150 random steps. A shift scored the same after a lost GPU, a hidden tab, a ride and a change of speed. The items added up to 100,000 whenever I looked. Nothing panicked. No real phone, real GPU or other browser was tried.
- **In the warehouse alone:** over 50,000 rubbing strokes, against a separate check of whether the lanes could turn back. 800 random layouts for eight minutes each, and a search through 5,500 more for the worst jam. Five runs of an hour with one craze after another, and 400 moves of a desk: returns kept up, and no move took over 30 seconds. All 264 one-lane plans, which give just README.md's range of luck.
- **The proofs,** in a scratch copy with three slips at once: a fresh warehouse ignored its plan's aisles, merging two lists of best plans added nothing, and an eastward lane took in its neighbor's squares. `stet prove` still passed, so README.md shouldn't call those things proved.
