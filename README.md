# The Shelves Come to You

This is a warehouse to watch and to play with, seen from above and drawn in the browser by WebGPU. The packers stand still at five desks, and 110 robots bring them 1,000 shelves that hold 100,000 goods. Popular goods have warm colors and are parked near the desks, so in a couple of minutes the floor sorts itself into districts. You can move the desks, paint fast lanes and start crazes, and then run a timed shift to see whether your plan ships more orders.

## Run it and score a plan

    stet run     # serves it at http://127.0.0.1:8080, for a browser that has WebGPU
    stet prove   # proves the rules
    stet test    # runs the tests, many of which need Chromium

A *lane* is the stretch of aisle between two crossings. A *plan* is the blocks that the desks stand on, with every lane's direction and paint. The page first opens on the *plain floor*, which has the first desks and no paint, and scores 3,253. From there, this paints a loop round the middle desk and scores it.

1. Press `P` to paint, and Shift+Up to bring out the keyboard's marker.
2. Press `G` to grab the brush, and then Shift+Up, Shift+Left, Shift+Down and Shift+Right.
3. Press `S` to run a shift, and `4` to speed it up.

After about 36 seconds, the result says "3,268 orders shipped". This command scores the same plan without a browser, and prints 3268. It names each lane by the column and row of the crossing that it leaves, from (0, 0) at the top left to (11, 11).

```sh
stet eval site/src/warehouse/shift.stet <<'END'
lanes = [lane_from(6, 6, :north), lane_from(6, 5, :west), lane_from(5, 5, :south), lane_from(5, 6, :east)]
outcome_of(with_paint(lanes)).score
END
```

Some of a score is luck. Painting any one of the plain floor's 264 lanes the way that it runs gives between 93 less and 52 more.

## The rules

### Orders and shelves

Customers are always waiting, so each desk's 50 cubbyholes are always full. Everything is rented. A shipped order keeps its items, comes back after 15 seconds, and goes into the gaps of shelves that visit.

A desk calls for the shelf that *serves* the most of its orders. A shelf serves an order if it has an item that the order still wants, once the orders in earlier cubbyholes have taken theirs. On a tie, a shelf that's nearby or badly parked wins. Its robot then parks it as near or as far as its recent popularity deserves. A shelf only moves when an order needs it, even if it has cooled.

To let a jam drain, a desk calls no more shelves while one of its own has been on the way for over 15 seconds, and no desk does while any has for over 30. An order that has waited never goes ahead of a fuller shelf, so nothing bounds a wait. The longest that's known is about 232 seconds, in ten minutes' running of an older saved plan with its desks in the bottom right corner. "Orders a visit" is the average of each robot's latest trip, so it lags in a jam.

### Desks and crazes

Drag a desk to another block, and it moves in once robots have cleared that. Its warm district follows. A shelf that's in its way is fetched first, though still only when an order needs it. If a desk moves off during a visit, the shelf follows it for any picks that are left, but not just for returns.

Click a product, in the bar or on a shelf, to start a craze. Its goods turn yellow and stream in toward the desks for 75 seconds. After 210 seconds with no craze, word of mouth starts one. A product's tip gives its share of the recently ordered items.

### Paint and arrows

Every lane is one-way. Drag along an aisle to paint it, which makes it faster and runs it the way that you drew it. The unpainted arrows are bold while you paint or rub out. A stroke is judged one lane at a time, and a lane is refused only if no turning of unpainted lanes would avoid a dead end.

The bin clears all the paint. To rub out less, click a painted lane with the eraser, or drag along several either way. A stroke runs along a lane if it keeps roughly in line with it for a little over a square, on it or over the shelves beside it, or if it never leaves that lane. A lane that you only cross is left alone, a crossing belongs to no lane, and a click on anything else changes nothing in the warehouse.

The arrows depend on the paint alone, however it got there, and painting or rubbing out a lane changes no other lane's paint. Every unpainted lane runs as on the plain floor, unless that makes a dead end. Then some are *turned* near the paint, and none of those could turn back by itself. A rubbed lane is at once like any other, so it may be turned too. A notice says so if it still is when the stroke ends, however that ends.

An older saved or listed plan keeps its arrows and its score until its paint is changed. Moving a desk, painting a lane as it's already painted and rubbing a bare lane don't change it. So two listed plans may have the same desks and paint.

### Shifts

"Run a shift" starts the warehouse afresh with your plan, the opening stock and nothing yet ordered, and runs it for three minutes of its own time. The only craze is for anchors, from one minute. The score is the orders shipped, and the same plan always gets the same score. A moving desk counts where it's going, and which desk is on which block makes no difference.

A shift allows 40 painted lanes, though free play has no limit. With more it's refused, and nothing is disturbed. Otherwise it drops anything in hand and turns Pause to Normal, while any other speed stays, as does a ride. You can then pause, change speed, zoom and ride, but changing the plan or the crazes is refused with a notice. The same button abandons a shift, unscored. Either way, the warehouse runs on in free play.

The result compares the score, and a chart of each ten seconds, with the plain floor's. It numbers the desks in rows from the top left. For each it gives the orders shipped, the longest wait, counting orders still open, and the seconds for which any late shelf barred its calls, whether or not it had one to make.

A map of where robots stood blocked then lies over the floor. It dims the goods, and numbers the desks where they stood. Paint shows on top of it, and its scale is the same for every shift. It stays until you hide it or start another shift, even if you choose another plan.

### What's saved

The browser keeps your plan and the five best, and nothing else. So each visit begins with the same stock, and a reload forgets the latest result and abandons a shift. Tabs share the list, and a reload gets the plan that any of them changed last.

Only a whole shift puts a plan on the list, which has each plan once, highest first, and the earlier first on a tie. Choosing one, or the plain floor, starts the warehouse afresh with it in free play. Anything saved that's damaged or breaks a rule is left out, with a notice. Where nothing can be saved, shifts still work.

### Keys, tools and rides

`?` lists the keys. `M`, `P` and `E` choose the tools for moving, painting and rubbing out, and `1` to `4` pause or set the speed. `+` or `=` zooms in, with or without Shift, until you can see single goods. Shift and an arrow brings out the marker and moves it, and Escape puts it away. `G` grabs or drops the desk under it, or the brush or the eraser if that's your tool. Choosing a different tool drops whatever is in hand, unused, and leaves the marker where it is.

"Ride along" follows the nearest robot that's going for a shelf, or else one that's carrying a shelf, and says what it's doing and why. Panning, zooming, bringing out the marker, or taking a desk, the brush or the eraser ends the ride.

### Phones

A phone that's upright opens closer in. It shows the whole floor when it's turned, unless you've zoomed. Held sideways, from 568 by 260 to 932 by 430, the whole floor is at least half as high as the window, and no control is smaller than in a taller one. The zoom and the products go beside the floor, where the products scroll if they have to. A window under 568 px wide keeps the upright layout.

## What's proved

The proofs are about calls that return, so none rules out a panic or an endless loop. These hold whatever you or the rest of the code do, in a shift and on a loaded plan too.

- Every item is on a shelf or in exactly one order, and a slot only holds the product on its label.
- No item is promised twice. An order that asks for one is promised it just when it's free and is the right product.
- A shelf is fetched only if an open order needs it. Until its last pick, it holds something promised to an open order at the desk that it's going to. Every promised item has a robot sent for its shelf, and no shelf has two.
- Two robots never occupy the same square, and a moving one holds both of its squares. A step goes to the next square, and is refused only if that's taken or off the floor. A robot only takes or plans steps that the aisles allow, even just after the paint changes.
- Every shelf has a spot of its own or is on a robot's back, and no two desks have the same block.
- An order only ships once it's filled. It's then away for exactly 15 seconds, and keeps what was packed until it's back.
- After any change of paint, the same paint has the same arrows. A warehouse's arrows never change unless its paint does.
- You're never on a ride while you hold a desk, the brush or the eraser.
- A shift's score and figures depend on nothing but its plan. They come from a fresh warehouse that has run for exactly three minutes, touched only by the craze for anchors.
- The list has at most five plans, each once, highest first. Neither a listed plan nor a shift has more than 40 painted lanes.

These are proved of the code that does each job today. If new code did the job another way, only tests would check it.

- When a desk calls, a robot is sent for the free shelf that serves the most of its orders, and they're promised all that they want from it. A shelf in the way of a moving desk goes first, if it serves any.
- Goods only leave a shelf, or go back on it, while its robot stands at the desk that called for it.
- Painting a lane paints all of it, and rubbing it out takes off all of its paint. Other paint stays, and keeps its direction. Refused paint leaves the aisles as they were, and rubbing a bare lane changes nothing in the warehouse. The eraser adds no paint and starts no craze.
- Asking for a ride always begins one, and time passing never ends it.
- A finished shift adds only its own plan and score to the list. A plan is only left off, or pushed off, if five that are as good are listed.

That no square is ever cut off is checked whenever the aisles change, and paint or a saved plan that fails is refused. The check is proved never to miss a breach. From that it's proved that a robot's search for a route never comes up empty, and that the route ends at its goal.

## What's only tested

The other rules above are at most tested, and that includes these parts of the proved ones.

- **In the warehouse,** tests check that robots lift and set down shelves at the right squares, keep out of desks, and park nothing in an aisle, on a desk or on a block that's being cleared. They check when a desk calls, how ties are broken, which shelves are in a desk's way, that an empty cubbyhole gets an order at the next tick, and that a visiting shelf takes every return that fits. An audit inspects every tick while desks and paint change at random.
- **For shipping,** tests check that returns keep up, and that popular shelves follow the desks and the crazes. The tested orders ship within 90 seconds on the plain floor, and within three minutes with the desks crowded and scribbled round, apart from the older plan above. Nothing proves that traffic can't jam.
- **For paint,** tests check where each lane begins and ends, which lanes a click or a stroke picks, and that the aisles allow just what their arrows show. They check which lanes are turned, that each is within a lane of the paint, and when paint is refused. They also check that rubbing out and clearing never cut a square off, which would be a panic.
- **For shifts and saving,** tests check that a shift has the desks and lanes that you laid out, and that its figures and the count of lanes are right. They check the order on a tie, and that plans and scores survive being saved, loaded and shared between tabs. A saved score is believed if its checksum is right, and isn't run again.
- **On the page,** tests check that the picture matches a twin of the warehouse, that a click finds what's drawn under it, and that the keys do what the mouse does. They check the notices, the tips and that Tab reaches them, the layouts, that a ride's robot is at work, and that jumbles of inputs cause no panic.

The packers' arms and the twinkle of a craze aren't tested. No real phone or GPU has been tried, and no browser but Chromium.

## The code

It's all in site/src. A file's tests are beside it, along with the page's tests of the same subject.

- **warehouse/** is the simulation, and knows nothing of the screen. Start with warehouse.stet. The dispatcher, the routes, the districts and turning only propose, while stock, errands, traffic, parking and aisles decide. shift.stet scores a plan.
- **world.stet** joins that to a clock and a camera. Its parts in **world/** have the hand, the marker, rubbing out, rides and shifts.
- **picture/** draws it, from scene.stet, and **app.stet** is the page. layout.tests and keys.tests check the page as a whole.
- **best.stet** is the list, **spelling.stet** writes plans down, and **saved.stet** keeps both in the browser.

Tests share the helpers in viewer.tests, warehouse/places.tests and warehouse/sample_plans.tests. Some code looks like a copy because it checks the real thing, and has to stay apart from it. That's the spec functions, rules.stet, serving.stet, proofs/, `one_tick_on`, audit.tests, and the tests' own geometry and searches.

The page uses Stet's look, icons, dialog, toasts, tooltips and shortcuts, extra/data_table, extra/gestures, and extra/zoomable's buttons. The best plans are pictures to press, so they aren't a table, and the chart is drawn by hand, since there's no part for one. It leaves out extra/zoomable's frame, which enlarges markup, because the canvas is drawn afresh at each zoom and a drag may be moving a desk or painting.
