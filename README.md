# The Shelves Come to You

A warehouse seen from above, drawn in the browser by WebGPU. The packers stand still, and 110 robots bring them 1,000 shelves that hold 100,000 goods. Each of five desks calls for the shelf that serves the most of its open orders, and the robot then parks it as near or as far as its recent popularity deserves. Popular goods are warm and the rest are cool, so in a couple of minutes the confetti sorts itself into glowing districts round the desks.

    stet run     # serves it at http://127.0.0.1:8080, for a browser that has WebGPU
    stet prove   # proves the rules
    stet test    # runs the tests, some of which need Chromium

- **Drag a desk** to another block. Robots clear that block, the desk moves in, and its warm district follows.
- **Paint an aisle** to make it a faster lane that runs the way you drew it. You can speed up the shipping, or snarl it. The unpainted arrows are bold while you paint or rub out.
- **Rub out** (`E`) a painted lane by clicking it, or several by dragging along them either way. Each is like any other unpainted lane again, at once. One that you only cross is left alone, and a click on anything else does nothing.
- **Start a craze** by clicking a product, in the bar or on any shelf. Its goods turn yellow and stream in toward the desks. If you leave the warehouse alone, word of mouth starts one.
- **Run a shift** to score your plan, and try to beat your best five.
- **Zoom in** (`+` or `=`, with or without Shift) to see single goods fly into their orders, or **ride along** with a robot, which says what it's doing and why. You can also pause, slow down or speed up. `?` lists the keys.
- **Without a mouse,** Shift and an arrow brings out a marker and moves it. `G` grabs or drops the desk under it, or the brush or the eraser if that's your tool, and Escape puts it away.

## Shifts

A **plan** is the five desks' blocks, and every lane's direction and paint. A moving desk counts where it's going, and which desk is on which block makes no difference. The *plain floor* has the first desks and no paint. After a reload, the page opens with the plan in place.

- **"Run a shift"** (`S`) starts the warehouse afresh with the plan, the opening stock and nothing yet ordered, and runs it for three minutes of its own time. It unpauses, and drops anything in hand. The only craze is anchors, from one minute. The same button abandons it, unscored, and either way the warehouse runs on in free play.
- **A shift allows 40 painted lanes.** With more it's refused, and nothing is disturbed. Free play has no limit.
- **During a shift** you can pause, change speed, zoom and ride. Moving a desk, painting, rubbing out, clearing paint, starting or ending a craze and choosing another plan are refused with a notice.
- **The result** has the score, which is the orders shipped, and a chart of each ten seconds, both against the plain floor's. For each desk it gives the orders shipped, the longest wait, counting orders still open, and the seconds for which a late shelf held back its calls. A map of where robots stood blocked stays over the floor until you hide it or start another shift, and paint shows on top of it.
- **The best five plans** are kept in the browser, each once, highest first, and the earlier first on a tie. Choosing one, or the plain floor, starts the warehouse afresh with it, in free play. Anything saved that's damaged or breaks a rule is left out, with a notice. Where nothing can be saved, shifts still work.

The same plan always gets the same score, and only a whole shift within the paint limit puts one on the list. But **some of a score is luck.** The plain floor scores 3,253, and painting any one of its 264 lanes the way that it runs gives between 93 less and 52 more.

## Its rules

These are proved, for whatever the viewer and the rest of the code do.

- **Every item is on a shelf or in exactly one order,** and never in two places. A slot only holds the product on its label. (warehouse/stock.stet)
- **No item is promised twice.** An order that asks for an item is promised it if it's free and is the right product, and never otherwise. (stock.stet)
- **A shelf is fetched only if an open order needs it.** From when a robot is sent for it until the last item is picked, the shelf holds something that's promised to an open order at the desk that it's going to. Every promised item has a robot sent for its shelf, and no shelf has two robots. (errands.stet, rules.stet)
- **Two robots never occupy the same square.** A moving robot holds both the square that it's leaving and the one that it's entering. A step goes to the next square, and is refused only if that's taken or off the floor. (traffic.stet)
- Every shelf has a parking spot or is on a robot's back, and no two have the same spot. No two desks have the same block. That shelves keep off the aisles and the desks is only tested. (parking.stet, warehouse.stet)
- An order only ships once it's filled. It's then away for exactly 15 seconds, and nothing that was packed leaves it until it's back. That its items then find a shelf is only tested. (warehouse.stet, rules.stet)
- A robot only takes or plans steps that the aisles allow, even just after paint is added, rubbed out or cleared. That the aisles allow just what their arrows show is only tested. (warehouse.stet, fleet.stet)
- **After any change of paint, the same paint has the same arrows,** and a warehouse's arrows never change unless its paint does. Which lanes are turned is only tested. (aisles.stet, warehouse.stet)
- The viewer is never on a ride while they hold a desk, the brush or the eraser. (world.stet)
- **A shift's score and figures depend on nothing but its plan.** They come from a fresh warehouse that has run for exactly three minutes, touched by nothing but the craze for anchors. What came before, the speed and the frame rate make no difference. That this warehouse has the desks and lanes that the viewer laid out, and that the figures count the right things, are only tested. (shift.stet, world.stet)
- The list of best plans has at most five, each once, highest first. Neither a listed plan nor a shift has more than 40 painted lanes. Counting the lanes, and the order on a tie, are only tested. (shift.stet, best.stet)

All of them hold in a shift, and on a plan that's loaded or chosen.

These are proved of the code that does each job today. If new code did the job another way, only tests would check it.

- When a desk calls for a shelf, a robot is sent for the free one that serves the most of its orders, and they're promised all that they want from it. The exception is a shelf in the way of a moving desk, which goes first if it serves any. Which shelves are in the way, how ties are broken and when a desk calls are only tested. (dispatcher.stet, serving.stet)
- Goods are only picked from a shelf, or put back on it, while its robot stands at the desk that called for it. (warehouse.stet)
- **Painting a lane paints all of it, and rubbing it out takes off all of its paint.** All other paint stays, and keeps its direction. Paint that's refused leaves the aisles as they were, and rubbing an unpainted lane changes nothing in the warehouse. Using the eraser adds no paint and starts no craze. Where each lane begins and ends, and which lanes a click or a stroke picks, are only tested. (aisles.stet, warehouse.stet, world.stet)
- Asking for a ride always begins one, and time passing never ends it. That its robot is at work is only tested. (world.stet)
- A finished shift adds nothing to the list but its own plan with its own score. It only leaves a plan off, or pushes one off, if five that are as good are listed. That the list keeps its plans and scores when it's saved, loaded or shared between tabs is only tested. A saved score is believed if its checksum is right, and isn't run again. (best.stet)

One rule is checked whenever the aisles change, by a check that's proved never to miss a breach.

- No square is ever cut off. Paint or a saved plan that would cut one off is refused. From that it's proved that a robot's search for a route never comes up empty, and that the route ends at its goal. That paint is only refused when no turning would do, and that rubbing out or clearing never fails the check, which would be a panic, are only tested. (links.stet, aisles.stet, routes.stet)

The proofs are about calls that return. None rules out a panic or an endless loop.

These are only tested.

- Robots lift and set down shelves at the right squares, never drive into a desk, and park nothing on a block that's being cleared. An empty cubbyhole gets an order at the next tick, and a visiting shelf takes every return that fits it. warehouse/audit.tests checks all this at every tick, along with the arrows, the docks, the rentals and each of the dispatcher's choices, while desks are moved and aisles are painted, rubbed out and cleared at random.
- Orders keep shipping, none is passed over for long, and returns keep up. With the first desks and no paint, the tested orders ship within 90 seconds. In the tested layouts with the desks crowded together and the aisles round them scribbled on, none waits three minutes. Other layouts can be worse: REVIEWS.md has one where an order waits nearly four, with the arrows that its paint got then. Nothing proves that traffic can't jam.
- Popular shelves gather round the desks, and follow a craze or a desk that moves.
- A click finds the good or the desk that's drawn under it, and a straight stroke paints just the nearest aisle. The eraser takes the lanes that it runs along, and none that it crosses. The keys move desks, paint and rub out as the mouse does, a change of tool empties the hand, and Tab reaches every tip. Jumbles of inputs cause no panic.
- No lane is turned unless the paint makes a dead end, none that's turned could turn back by itself, and each is within a lane of the paint. A rubbed lane's notice comes just when it should.
- On a sideways phone the floor gets its half, the controls keep their sizes, and a finger reaches them.
- A product's tip gives its share of the recently ordered items.
- A shift's figures match an inspector's own count, and the page shows them. A shift that's abandoned isn't listed, and each refusal has its notice.
- Plans and the list read back as they were saved, older ones too. One that's cut short, altered or against a rule is left out, and another tab's scores are kept.
- What's drawn matches the warehouse. site/src/app.tests runs a twin of it, and looks in the picture for the shelves, goods, robots, desks, drones, arrows and markers, results.tests for the map, and rubbing.tests for the paint on top of it. The packers' arms and the twinkle of a craze aren't tested.

## Where the brief was silent

- Everything is rented. A shipped order keeps its items, comes back after 15 seconds, and is put into the gaps of shelves that visit. If a desk moves off during a visit, the shelf follows it for any picks that are left, but not just for returns. That's how the same 100,000 goods last forever.
- Customers are always waiting, so a desk's 50 cubbyholes are always full, and the rate of orders shows how well the warehouse is running.
- A shelf *serves* an order if it has at least one item that the order still wants, once the orders in earlier cubbyholes have taken theirs. Among shelves that serve as many, one that's nearby or badly parked wins.
- There's one exception to choosing the best shelf. One that's in the way of a moving desk goes first, though still only when an order needs it. For the same reason, a shelf that has cooled stays near a desk until somebody orders from it.
- A desk calls no more shelves while one of its own has been on the way for over 15 seconds, and no desk does while any has for over 30. That lets a jam drain, where more robots would only feed it, so a jam may stop every desk.
- An order that has waited never goes ahead of a fuller shelf, so nothing bounds a wait. A long wait means three minutes.
- Every aisle is one-way from the start, and **the arrows depend on the paint alone,** however it got there. If the paint makes no dead end, every unpainted lane runs as on the plain floor. Otherwise some turn, near the paint, and none of those could turn back by itself without making a dead end.
- Painting or rubbing out a lane changes no other lane's paint, or the way that it points. A stroke paints one lane at a time, and a lane is refused only if no turning of unpainted lanes would avoid a dead end.
- **A rubbed lane may be one of those that are turned,** as the first of two lanes painted backward round a corner of the floor is. A notice says so if it's still turned when the stroke ends, however that ends.
- A plan that was saved or listed with other arrows keeps them, and its score, until its paint is changed. Moving a desk, painting a lane as it's already painted and rubbing a bare lane don't change it. So the list may have two plans with the same desks and paint.
- A stroke runs along a lane if it keeps roughly in line with it for a little over a square, on it or over the shelves beside it, or if it never leaves that lane. A crossing belongs to no lane.
- Choosing a different tool drops whatever is in hand, unused, and leaves the marker where it is.
- A ride follows the nearest robot that's going for a shelf, or else one that's carrying a shelf. Panning, zooming, bringing out the marker, or taking a desk or the brush ends it.
- **On a phone that's held sideways,** from 568 by 260 to 932 by 430, the whole floor is at least half as high as the window. The zoom and the products go beside it, where the products scroll if they have to, and no control is smaller than in a taller window. A phone that's upright opens closer in, and shows the whole floor when it's turned, unless the viewer has zoomed.
- "Orders a visit" is the average of each robot's latest trip, so it lags in a jam, when many robots rest.
- Each visit begins with the same stock. Only the plan and the best five are saved, so a reload forgets the latest result and abandons a shift. Tabs share the list, and a reload gets the plan that any of them changed last.
- A result numbers the desks in rows from the top left. The map shows those numbers where the desks stood, and dims the goods. Its scale is the same for every shift, and it stays when another plan is chosen.
- A desk counts as held back for as long as a late shelf bars its calls, its own or another's, whether or not it had one to make.
- A shift that begins while paused runs at Normal. Any other speed stays, as does a ride.

## The code

It's all in site/src.

- **warehouse/** is the simulation, and knows nothing of the screen. Start with warehouse.stet. shift.stet tries a plan, and has the plain floor's figures written out, which a test keeps true. The dispatcher, the routes, the districts and turning only propose, and stock, errands, traffic, parking and aisles decide. rules.stet, serving.stet and proofs/ are only for the proofs.
- **picture/** draws it, from scene.stet. There are no images: each shape is cut out of a quad by its shader.
- **world.stet** joins those two to a clock, a camera and the viewer's hand, and **app.stet** is the page.
- **best.stet** is the list, **spelling.stet** writes plans down, and **saved.stet** keeps both in the browser.

The page uses Stet's look, icons, dialog, toasts, tooltips and shortcuts, extra/data_table, extra/gestures, and extra/zoomable's buttons. The best plans are pictures to press, so they aren't a table, and the chart is drawn by hand, since there's no part for one. It leaves out extra/zoomable's frame, which enlarges markup, because the canvas has to be drawn afresh at each zoom and a drag may be moving a desk or painting.
