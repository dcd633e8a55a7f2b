# Reviews

## 2027-01-09, at b0c5fc7

A crossing is written (column, row), counting aisles from (0, 0) at the top left to (11, 11). Blocks are numbered in rows from 0.

### Bugs

**1. A rubbed lane can stay backward though no paint is in its way, depending on the direction of the stroke.**

- *Input.* On the plain floor, paint the left wall southward from (0, 1) to (0, 5), and one lane westward from (1, 3) to (0, 3): "5 of 40 lanes". With "Rub out", drag up the wall from (0, 4) to (0, 2).
- *Right answer.* Both rubbed lanes run north, as on the plain floor. The ticket has a stroke rub out "in either direction", and README.md says "A rubbed lane turns back whenever the other paint allows it". The three lanes that are still painted do allow it: dragging down from (0, 2) to (0, 4) rubs out the same two lanes, and both turn north with no notice. That plan scores 3,193.
- *What it did.* The lane between (0, 3) and (0, 4) still runs south, with the notice "The paint is off, but turning that lane back now would make a dead end." Rubbing it again does nothing. That plan is saved, and scores 3,205. README.md's exception is for when "the other paint leaves no way to avoid a dead end", which is no longer so when the stroke ends. It's rare: 9 of 48,000 random strokes over a few painted lines did it, all on lanes along a wall.

**2. On a small phone held sideways, the controls leave little or no room for the floor.**

- *Input.* Open the page with a touch screen, in a window of 667 by 320, which is about what such a phone has left under its browser's bar.
- *Right answer.* Enough of the floor to watch, paint and rub out, since the tickets ask that it all works on a phone. At 844 by 340 the floor gets 171 px.
- *What it did.* The floor is 59 px high. It's 114 px at 667 by 375, and at 568 by 260 there's none of it at all.

### For the owner to decide

- **An order can wait over three minutes.** README.md allowed that some untried layout might be worse, and this one is. Drag the desks to blocks 98, 108, 109, 119 and 120, in the bottom right corner. Paint one lane from each of these, in turn: (9, 11) east, (9, 9) east, (10, 9) south, (9, 10) north, (11, 10) west and (9, 11) north. Open the warehouse with that plan, as a reload does, and leave it. An order has waited three minutes after about seven, and the longest wait in ten minutes is 232 seconds. Shipping never stopped for good in any layout that I tried.
- **An unscored plan is easily lost, with no way back.** Choosing a listed plan or the plain floor replaces it, as the dialog warns. So does a second tab, with no warning: paint 11 lanes in one tab and then one lane in another, and a reload of the first gives "1 of 40 lanes", even if it has run a shift since.
- **A click with "Rub out" ends a ride,** even where there's no paint. The ticket says that such a click does nothing, and README.md's list of what ends a ride has no eraser. It does follow from the rule that nobody rides with the eraser in hand.
- **Help still says "a gap of 80 or so may be luck",** while README.md gives the measured range, from 93 less to 52 more.

### What was tried

- **In Chromium, with a software GPU:** painting and rubbing out by mouse, two tabs, reloads, replacing a plan and choosing it back, a double click on "Run a shift", keys under a dialog, a shift that ends under Help, windows from 320 px wide, and 150 random steps. A shift scored the same after a lost GPU, a hidden tab, a ride and a change of speed. The items added up to 100,000 whenever I looked. Nothing panicked. No real phone, real GPU or other browser was tried.
- **In the warehouse alone:** over 50,000 rubbing strokes, against a separate check of whether the lanes could turn back. 800 random layouts for eight minutes each, and a search through 5,500 more for the worst jam. Five runs of an hour with one craze after another, and 400 moves of a desk: returns kept up, and no move took over 30 seconds. All 264 one-lane plans, which give just README.md's range of luck.
- **The proofs,** in a scratch copy with three slips at once: a fresh warehouse ignored its plan's aisles, merging two lists of best plans added nothing, and an eastward lane took in its neighbor's squares. `stet prove` still passed, so README.md shouldn't call those things proved.

## 2027-01-09, a second review, at 7d970de

The code is the same as in the review above, so its findings still stand. Crossings are written as they are there.

### Bugs

**1. The keyboard's marker goes on painting after "Move desks" is chosen, and changes the saved plan.**

- *Input.* On the plain floor, press P, Shift and Up, G, and Shift and Right twice: "2 of 40 lanes". Press M, and then Shift and Left four times, as if to go to a desk.
- *Right answer.* The marker moves, and the two lanes stay as they were painted. README.md gives the marker the brush "if that's your tool", and it no longer is. Choosing "Rub out" at that point does put the brush down.
- *What it did.* With "Move desks" shown as the tool, it turned both painted lanes westward and painted two more. The count read "4 of 40 lanes", after a reload too. There was no notice, and the marker looks the same with the brush as without it.

**2. The `+` key doesn't zoom in where it's typed with Shift, as on a US or UK keyboard.**

- *Input.* Press Shift and `=`, which types `+`.
- *Right answer.* The floor zooms in. Help lists "Zoom in" as `+`, and the ticket for shifts asks that it all works by keyboard.
- *What it did.* Nothing, and nor does `=` alone. A number pad's `+` works, as do `-` and `?`. So a laptop with no number pad has a key to zoom out, and none to zoom in. Tabbing to the button is the way round it.

### For the owner to decide

- **Paint can be refused as "a dead end" when it needn't make one.** Paint one lane from (0, 4) east, and then drag down the left wall from (0, 3) to (0, 5). The second lane of the wall is refused with "That would make a dead end.", however often it's tried. The same two strokes in the other order paint all three lanes. It follows README.md's rule of turning just one loop. Among a few random lines near a corner, 37 of 107 refused lanes could have been painted by turning only unpainted ones.
- **Trying a lane and rubbing it out doesn't always give the plan back.** Paint (0, 4) south, which scores 3,278. Paint (2, 5) west, the way that it runs, and rub it out. The paint is as it was, but the unpainted lane between (1, 4) and (1, 5) has turned, with no notice, and a shift scores 3,162. That follows README.md's rule for turned lanes, but trying a lane is what the ticket wanted the tool for. It happened in 96 of 1,476 tries near a lane that was painted backward along with a loop.
- **A product's tip gives its share of items, and calls them orders.** Coffee's says 10% or 11% "of recent orders", while 811 of the first 3,467 orders had coffee in them, which is 23%.
- **The floor can be left dim.** Click Coffee, move the mouse away, press `?` and then Escape. The focus goes back to Coffee, so every other product is dimmed until the focus is moved. Another Escape doesn't clear it.
- **On a phone, the picture of an eraser clears all the paint.** It's next to "Rub out", which is a crossed-out pencil, and neither shows its words there. It was settled that clearing needs no undo before there was a tool to mistake it for.

### What was tried

- **In Chromium, on the built site, with keys, the mouse and touches sent through its debugging port:** changing tools with something in hand, Caps Lock, a digit typed with Shift, keys after the focused button is disabled, and Help opened during a stroke. With each tool, a pinch, a two-finger tap and a canceled touch, none of which changed the plan. A whole shift at a phone's size, and one with storage forbidden. Sorting the result's table. Every tenth width from 280 to 1,400 px, in a shift and out of one: controls only overlap below 320. Windows of 1 px and 9,000 px, and huge turns of the wheel. Rubbing out 126 lanes in 12 strokes, and four minutes' ride on Fast, in which the heap stayed under 12 MB. Nothing panicked. The GPU was in software, and drew only for screenshots.
- **In the warehouse alone:** twelve hours untouched, two hours of one craze, and an hour of all twenty at once. Each run ended at over 1,000 orders a minute, with returns keeping up. In over 3,000 parkings, a ride's caption was one district out about one time in eleven, and never two. In over 4,000 rubbing strokes, no rubbed lane was left backward without its notice.
- **Not tried:** a real keyboard, phone or GPU, another browser, or the browser's own menu over the floor. That last is worth a try by hand, since such a menu can swallow a button's release. When I withheld a release, the brush went on painting with no button down.
