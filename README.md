# Work Truck Beacon Patterns

A flash pattern editor for a work truck's amber lamps. It checks what can be seen from every side, with the body down and raised, and how much current the lamps draw together. It runs in the browser, with no server. It's written in Stet, whose pages are experimental, and has been tried only in Chromium.

    stet run --watch    # serves the page
    stet test --scripts # runs the tests, some of them in Chromium, and checks a real printout
    stet prove          # proves the claims
    stet release        # writes the site to site/dist

**The page shows flashing lights.** It starts paused if your device asks for reduced motion.

## What the owner has settled, and the limits that leaves

1. **A pass covers the one walk in Setup, at whole degrees,** with the body down or fully raised. Findings and the sheet both say so. A plow truck that passes at 20 m can be blind for 20° at 8 m. A shadow can also fall between two degrees: from 8 m, the stock plow truck with its body raised has a blind sliver about 6 cm wide between 158° and 159°, and no finding calls it blind.
2. **A suggestion answers only for each spot's longest gap.** So where that's too long already, gaps of 1 and 5 ticks may become 3 and 3, and with a limit of 1, the stock plow truck's 2 and 4 become 2, 4 and 2. The search stays as it is, and can miss the lowest peak, as described below.
3. **A lamp with nothing to be bolted to is warned of, and still counts,** since a shop may fit a mast. So the findings hold only once that mast is there. A lamp within 60 cm of a part that moves as it does gets no such warning, whether or not that part could carry it.
4. **Saving, Open and Start over stay as they are,** since Undo brings a design back. Open and Start over don't ask first, and Undo lasts only until a reload or another tab's change. A reload drops an entry that's still being typed, and a browser that's killed can lose up to a minute of edits.
5. **The Lamp tab may ask whether a lamp beside a tipping piece should tip,** since a piece can be a lamp's nearest part, as a cab shield is for the roof beacon. That question stays out of Findings and the sheet.

## Using it

1. Pick the plow truck, the sweeper or the leaf truck. Each starts with lamps that have something wrong with them. In the Equipment tab, add what your truck carries and take off what it doesn't.
2. Double-click the outline to place a lamp, drag it to move it, and turn its handle to aim it. The Lamp tab has its height, beam angle, draw and link.
3. Drag along its track to paint flashes. The arrows beside the track slide it, with any lamps that are linked to it.
4. Drag the eye round the ring, or press Walk around, and then raise the body. Findings lists each arc that's blind or dark for too long, and any lamp or piece that can't be fitted where it is.
5. Pin any lamp that mustn't be retimed. Press Suggest offsets to lower the peak, and Print settings for the shop's sheet.

Setup has the loop, your limits and the viewer. The browser keeps one design for each vehicle, and Save file and Open keep more. A design has up to 16 lamps and 6 links, on one loop of 2 to 64 ticks.

## Equipment

The Equipment tab makes the truck match the one in the bay. Equipment belongs to the design, in the browser and in its file, and each change is one Undo. Starting over with the stock design resets it, and with no lamps keeps it. Changing it never moves a lamp or changes a lamp's settings.

- **A design has up to 8 pieces.** Each is a box in whole centimeters, square to the truck, that's wholly within a lamp's room with the body down. An entry or a file that breaks this is refused. A piece with a blank name is called by its place in the list.
- **A piece is a part like any other,** for light, for bolting, placing and dragging lamps, and in every picture. No light gets through where it joins another piece or a part.
- **A piece is held** if, with the body down, it touches or overlaps one of the truck's own parts that moves as it does, or a held piece that does. Any other is warned of in its tab, in Findings and on the sheet. It still blocks light and holds lamps.
- **Some parts come off:** the plow with its frame, the wing plow, the spreader, the exhaust stack, the hose and the leaf box. One that's off blocks nothing, holds nothing and isn't drawn.
- **More equipment never brings a lamp into sight,** and a design with no pieces and nothing off is checked as it always was. Designs that were saved before open that way.
- **Nothing checks whether the rising body strikes a piece, or swings one into the road.**

## Pins

"Pin offset", in the Lamp tab, tells Suggest offsets to leave a lamp alone. A pinned lamp has a pin on its track, and the sheet says "pinned" by its offset. Pins belong to the design, in the browser and in its file. Pinning or unpinning is one Undo, and changes no finding.

- **A suggestion never changes a pinned lamp's offset,** and looks for the lowest peak that it can reach that way. Linked lamps still keep together, so a pin holds the rest of its link too. A pinned lamp draws current and gives light like any other.
- **With nothing pinned, a suggestion is what it always was.**
- **A suggestion names the pinned lamps.** If it finds no lower peak, it also says that unpinning one may help.
- **A pin binds only Suggest offsets.** Typing the offset, sliding the lamp or its link, painting and changing the loop all work as for any lamp, and it stays pinned.
- **A new lamp starts unpinned, and so does a mirrored twin.** Stock designs, and those that were saved before, have no pins.

## The rules, and how they're checked

The proofs are about how an answer or an edit is worked out. They don't rule out a panic. All that's drawn or printed is only tested, and so are the buttons, forms, dragging, saving and Undo, including which edit a press makes.

Below, a *spot* is one whole degree of the walk in Setup, with the body either down or raised. A *join* is where a piece meets another piece or a part.

**A lamp counts only when it's lit, facing the viewer and unobstructed.**
- Proved: at every spot and tick, with the truck as it's equipped, the viewer sees light exactly when some lamp is all three.
- Proved: a lamp is lit exactly when its pattern, delayed by its offset, says so. It's obstructed exactly when it's under the road, or some point on the line to the eye is inside a part, or a piece's join shuts that line out. The parts are every piece, at the place and size that were typed, and each of the vehicle's own that isn't off.
- Proved: a lamp on the body tips just as the body's parts do, any other stays put, and tipping changes no distance between points that are given in whole centimeters.
- Proved: a join shuts a line out exactly when a piece, and the parts that meet it on that line, are still in the way after the line is moved a nanometer in each of eight directions. That this closes every join is only tested, as by cutting boxes into eight and finding that nothing more or less is seen.
- Only tested: whether the eye is in a beam's cone, which uses floats and is compared with a plain model. Also where the eye is, which parts tip and how far, which ones each switch takes off, that their outlines are convex, and that no light gets through the seams between a vehicle's own parts. The parts' sizes are data. Tests hold each part's corners and sides to a second record of them, and check that it blocks light out to each.

**More equipment never makes a truck look safer.**
- Proved: after any pieces are added or enlarged, and any parts are put back, no lamp is in sight from any place, with the body down or raised, unless it was before. An enlarged piece is one that takes in its old box and moves as it did.
- Proved: a truck with no pieces and nothing off has just the vehicle's own parts, in their order, and no join shuts out any line. That its findings, warnings and suggestions are what they were is only tested, and so is opening an older design.

**A piece with nothing to be bolted to is never on a sheet without its warning.**
- Proved: a piece is listed for a warning exactly when it isn't held by one of the truck's own parts that's still on, either directly or through other pieces.
- Only tested: whether one thing holds another, which means that they touch and move alike. Touching is compared with a plain model.

**A lamp with nothing to be bolted to is never on a sheet without its warning.** That's a lamp that's more than 60 cm, in a straight line with the body down, from every part that moves as it does.
- Proved: the list of warnings for Findings and the sheet has that warning for every such lamp in the design, and for no other. The distance is exact, to the nearest place on a part's own shape.
- Only tested: the other warnings, that a lamp is inside a part or under the road. Of those two, a lamp gets the first that's found, with the body down and then raised. Being inside is compared with a plain model at every corner and edge of each vehicle, with and without pieces there.

**Dark gaps are exact ticks, including across the loop's end.**
- Proved: the longest gap given for a spot really occurs there, and none is longer, wherever it starts. A spot passes exactly when it sees some light and that gap is within the limit. The list of a spot's gaps has each one once, at its full length.
- Proved: the findings cover just the spots that fail. Each says rightly whether its arc is blind or dark for too long, its longest gap, and a spot that has that gap.
- Only tested: that the Findings tab works from the design's own lamps, truck, walk and limit, which is proved for the sheet. Also that neighboring spots make one finding, and the names of the sides and arcs.

**Suggested offsets keep linked lamps together, and never raise the peak current.**
- Proved: the peak is the most that the lit lamps draw at any tick. A suggestion changes nothing but offsets, delays linked lamps by the same amount, and makes no spot blind.
- Checked on every call, by code that's proved to let nothing else through: the peak is strictly lower, and at every spot, the longest gap is either within the limit or no longer than it was.
- Only tested: that the search finds anything at all. Tests compare it with trying every timing. A *group* is a set of linked lamps, or one lamp with no link. The search reaches the lowest possible peak for the stock designs and for generated ones with two groups of lamps. Of 300 designs with up to five groups and eight ticks, it improves all 257 that can be improved, and misses the lowest peak in 7, by at most 0.30 A. It can miss by far more on a large design: in a trial by hand, with 16 lamps that could all take turns, it stopped at twice the lowest peak in 8 designs of 12. It can also find nothing where a lower peak exists, and the page has stood still for as long as 9 seconds while it searched the largest.

**A suggestion never changes a pinned lamp's offset.**
- Proved: a suggestion leaves every pinned lamp just as it was, and every lamp that's linked to one. It sets and clears no pin. The rules above hold with pins too.
- Only tested: that with nothing pinned, the offsets are those that were recorded before there were pins, for the stock designs and 60 generated ones.
- Only tested: how low it gets with pins. It reaches the lowest possible peak when just one group of lamps is free, and a single pin costs no current. Of 300 designs with up to five groups and one to three pins, it improves all 232 that can be improved, and misses the lowest peak in 4, by at most 0.30 A. On other designs it can miss by more, and can advise unpinning where a lower peak needs none. REVIEWS.md has one where it misses by 0.80 A.
- Only tested: that a pin changes no finding, and that an older design opens with none.

**An edit changes only what it's about.**
- Proved: painting changes just the ticks that are painted. Sliding moves just a lamp and those linked to it. Adding, changing or removing a lamp leaves the rest of the design alone, except that a mirrored lamp may gain a link.
- Proved: after the loop is resized, the ticks that remain play as they did, new ones are dark, and only the lamps' steps and offsets can have changed. Those can change even for a pinned lamp, and what the offset becomes is only tested.
- Proved: a pinned lamp is still pinned after sliding or resizing the loop, and a new lamp or a twin is unpinned.
- Proved: giving a design other equipment changes nothing else in it, and none of those edits to lamps changes its equipment. The range for each of a piece's numbers is just the values that keep it within a lamp's room, and setting one leaves the other five alone.
- Proved: letting go of a drag keeps the lamp where it was dragged, and changes nothing else but "Tips with the body". That follows the nearest part just when the lamp has gone from a part that tips to one that doesn't, or the reverse. Which part is nearest, where the drag puts the lamp and lowering the body are only tested.

**A click works the control that it was aimed at, and changes nothing else.**
- Only tested, in Chromium, with a mouse and an emulated finger: two presses on a button that goes away do what one does, in four sizes of window. A slip in a picture moves nothing, and a drag on a scrolled page ends as it does at the top. A press after an entry does what it does after Enter.

**A number is never saved with part of its entry dropped.**
- Only tested, in Chromium: every whole-number field refuses stray characters, whether they're typed or pasted.

In the page's tests, the findings and the sheet are read back on all three vehicles, and for the sweeper and the leaf truck, with no setting at its default and with blind arcs that are worked out by hand. That no number hides another is tested on generated crowds of 16 lamps. What's drawn of a piece, from above and from the street, is compared with the lines of sight on generated trucks. site/test/print.py checks that a real printout has a row for each lamp, in full ink.

## What was decided, and what's left out

- "Together" means that linked lamps are delayed by the same amount, so a pair that alternates goes on alternating.
- A lamp that's linked to a pinned one is held with it, and the suggestion says so, but only the pinned one is marked and named. So a pinned lamp's new twin is held too, until it's taken out of the link.
- A loop that's shortened to a pinned lamp's offset or less wraps that offset round, as it does any other.
- A beam is a cone with a hard edge, and 360° shines every way. An eye within a millimeter of the edge is inside it. A lamp on the body tips with it. Brightness isn't modeled, so this is no check against a lighting standard, and the default limits are only examples.
- The walk is checked at each whole degree, at the one distance and eye height in Setup. The body is either down or raised to 53°.
- The vehicles are simplified, and their own parts can't be moved or resized. Glass is opaque, a body counts as full, and a lamp is a point.
- A line that only grazes a piece is clear, as for any part. A shared face or edge stops one that would pass between two things, and a gap of 1 cm doesn't. So a piece blocks the same light when it's built in halves.
- A new piece is a 20 cm cube on the rear left corner of the cab's roof. Each of its numbers is checked against the other five as they stand, so a piece may have to be made smaller before it's moved. Picking one marks it while the Equipment tab is open.
- A lamp that's shut in a seam or a piece's join is inside it. One on a face, an edge or a corner with any air beside it, however thin a wedge, isn't inside anything, so a drag can leave a lamp there. A lamp that's behind several things is said to be behind the first, with the truck's own parts before its pieces.
- The street and the Lamp tab's side view zoom out, where they have to, to take in every piece and any lamp that's bolted to one.
- When a drag takes a lamp from nearest a part that tips to nearest one that doesn't, or the reverse, "Tips with the body" follows the new part as the lamp is let go. Any other drag, and a typed place, leave it alone. The nearest part is the one that the Lamp tab names, going by the box around each with the body down.
- A lamp's place is measured with the body down, so the body is lowered when a lamp that tips is added, or a drag changes the switch. A lamp that's dragged off the raised body stays under the pointer if it's nearest a part that stays put there, and otherwise comes down with the body.
- A number field that refuses an entry gives its range and unit, and leaves the design alone. A whole-number field refuses anything but digits and a sign, apart from spaces at either end. Its arrow keys and its own arrows step by one. A whole number that's past either end of Aim or Offset wraps round. Amps may have a decimal comma.
- An arc is named for its middle. One of more than 180 bearings is named for the middle of what it leaves out, as in "all but the front".
- The sheet shows each lamp from above and from its own side, which is the right for one on the center line. The Lamp tab shows its one lamp from the right, whichever side that's on.
- Where lamps are too close for their numbers, each is a dot, with a line to its number. On the outline, pressing or dragging the number picks or moves that lamp.
- A double click or tap on a button that closes a dialog or a menu, or that goes away, does just what one click does. So does one outside a dialog. The second press is one that comes within half a second in the same place, or that the browser counts as one.
- A press in either picture is only a click until the pointer has gone 10 cm on the drawing, which is 2 to 4 pixels. That goes for a lamp's handle too. A drag goes by how far the pointer has moved in the window, so scrolling in the middle of one doesn't move the lamp.
- A press or an entry that shortens a scrolled page doesn't make it jump. The room that's left at the bottom goes as it's scrolled away.
- A press takes any entry that's being typed, and then works the control that it was aimed at, even if the entry moves or covers that.
- One pointer drags at a time, and a second finger is ignored until the first lifts.
- A lit lamp draws a steady current, with no inrush, and a dark one draws none.

## The code

In site/src, rules/ has the rules and their claims, with the lemmas in rules/proofs/, state/ has the vars, street/ has the perspective drawing, and views/ has the rest of what's shown.

The page uses Stet's look, icons, tabs, dialogs, menus, toasts, tooltips, shortcuts, file button, data table and undo history. It leaves out three parts that might seem to fit:
- extra/sortable, since a lamp's or a piece's place in its list is its number, and dragging a row already paints it.
- extra/zoomable, since the whole ring has to stay in view, and its drag and double click are needed for lamps.
- extra/panes, since the panels grow with the number of lamps and stack on a phone, rather than dividing a fixed area.
