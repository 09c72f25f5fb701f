# Work Truck Beacon Patterns

This page helps a mechanic plan the amber warning lamps on a plow truck, a sweeper or a leaf truck. You place the lamps and paint their flashes. It checks what can be seen from every side, with the body down and raised, and how much current the lamps draw together. It then suggests timing that draws less at once, and prints the settings for the shop.

**The page shows flashing lights.** It starts paused if your device asks for reduced motion.

## Starting it

The page is written in Stet, and runs in the browser with no server of its own. Run the first of these commands in this folder, and open the address that it prints.

    stet run --watch    # serves the page
    stet test --scripts # runs the tests, some of them in Chromium, and checks a real printout
    stet prove          # proves the claims
    stet release        # writes the site to site/dist

## The words that it uses

- A **design** is one vehicle's lamps, equipment and setup. Each vehicle starts with a **stock** design, which has something wrong with it.
- A **tick** is one beat of the flasher, 25 ms unless you change it. All the lamps repeat on one **loop** of ticks.
- A lamp's **pattern** says at which **steps** it's lit, and its **offset** delays that pattern by a number of ticks. Its **track** shows the result.
- A **link** is a set of lamps that keep their timing relative to each other. A **pin** marks a lamp whose offset no suggestion may change.
- The **peak** is the most current that the lit lamps draw at any tick.
- A **part** is anything solid on the truck, and a **piece** is a part that you add, such as a sign. A part or a lamp either **tips** with the body or stays put. A lamp's **room** is the space round the truck that it may be placed in.
- The **walk** is the circle that a viewer follows round the truck. A **spot** is one whole degree of it, with the body either down or raised.
- A **gap** is a run of ticks in which a spot sees no light, and a spot that never sees any is **blind**. A **finding** is an arc of spots that are blind, or whose longest gap is over your limit.

## An example

Start with the stock plow truck. If you've changed it, press Start over and choose "With the stock design". Its longest gap is 16 ticks with the body down, and it's blind from behind with the body raised.

1. Click tick 24 on Roof beacon's track, just right of the ruler's mark, to light it.
2. Press Add lamp, which puts a lamp on the tail, and then Mirror, which gives it a twin on the other side. The longest gap is now 8 ticks with the body down or raised, and the peak is 10.00 A.
3. Press Suggest offsets, which says "Lower the peak by 3.60 A", and then Apply offsets.
4. Press Print settings. The sheet's offsets are 0, 28, 12, 20, 20, 0, 16, 25 and 9. It gives a peak of 6.40 A and an average of 4.60 A, and says "Within the limit from every side" with the body both down and raised.

## Planning your own truck

1. Pick the vehicle. In the Equipment tab, add what your truck carries and take off what it doesn't. In Setup, set the loop, your limits and the walk.
2. Double-click the outline to place a lamp, drag it to move it, and turn its handle to aim it. The Lamp tab has its height, beam angle, draw and link.
3. Drag along its track to paint flashes. The arrows beside the track slide it, with the rest of its link.
4. Drag the eye round the ring, or press Walk around, and then raise the body. The Findings tab lists each finding, and warns of any lamp or piece that can't be fitted where it is.
5. Switch on "Pin offset" for any lamp that mustn't be retimed. Press Suggest offsets, and then Print settings.

The browser keeps one design for each vehicle, and Save file and Open keep more.

## The rules: what is proved, and what is only tested

The proofs cover how the page works out its answers and edits: which lamps are in sight, the gaps, the peak, what a suggestion may change, and what has nothing to be bolted to. They hold for every design, but don't rule out a panic. All that's drawn or printed is only tested, and so are the buttons, forms, dragging, saving and Undo, including which edit a press makes. Tests compare the beams, what touches, what's inside a part and the search with slow, plain models, and read the page back against answers that were worked out by hand.

### Light

These are proved:
- At every spot and tick, the viewer sees light exactly when some lamp is lit, facing the viewer and unobstructed.
- A lamp is lit exactly when its pattern, delayed by its offset, says so.
- A lamp is obstructed exactly when it's under the road, or some point on the line to the eye is inside a part, or a join shuts that line out. So a line that only grazes a part is clear. The parts are every piece, at the place and size that were typed, and each of the vehicle's own that isn't off.
- A **join** is where a piece meets another part, so a truck with no pieces has none. It shuts a line out exactly when the piece, and the parts that meet it on that line, are still in the way after the line is moved a nanometer in each of eight directions.
- A lamp that tips moves just as the body's parts do, and any other stays put. Tipping changes no distance between points that are given in whole centimeters.
- More equipment never brings a lamp into sight, from any place, with the body down or raised. That covers adding pieces, putting parts back, and enlarging a piece so that it takes in its old box and moves as it did.

These are only tested:
- A beam is a cone with a hard edge, which tips with its lamp, and 360° shines every way. An eye within a millimeter of the edge is inside it.
- No light gets through a join, even one that's only a shared edge, or through a seam between a vehicle's own parts. A space of 1 cm lets it through. So a piece blocks the same light when it's built in halves.
- The eye is where Setup puts it, the right parts tip, and they tip to 53°. Each part is convex, and blocks light out to a second record of its size.
- A lamp that's behind several things is said to be behind the first, with the truck's own parts before its pieces.

### Gaps and findings

These are proved:
- Gaps are exact ticks, including across the loop's end. The longest gap that's given for a spot really occurs there, and none is longer. The list of a spot's gaps has each one once, at its full length.
- A spot passes exactly when it sees some light and its longest gap is within the limit.
- The findings cover just the spots that fail. Each says rightly whether its arc is blind or dark for too long, its longest gap, and a spot that has that gap.
- The sheet's findings are worked out from the design's own lamps, truck, walk and limit.

These are only tested:
- The Findings tab works from the design's own settings too.
- Neighboring spots make one finding, which is named for its middle. One of more than 180 spots is named for the middle of what it leaves out, as in "all but the front".

### Current, suggestions and pins

These are proved:
- The peak is the most that the lit lamps draw at any tick.
- A suggestion changes nothing but offsets, and makes no spot blind.
- It delays linked lamps by the same amount, so a pair that alternates goes on alternating.
- It leaves every pinned lamp just as it was, and every lamp that's linked to one, such as its new twin.

Two more rules are checked on every call, by code that's proved to let nothing else through. A suggestion's peak is strictly lower, and at every spot, the longest gap is either within the limit or no longer than it was.

These are only tested:
- The search looks for the lowest peak that those rules allow. A **group** is a link, or one lamp that has none. The search reaches that peak for the stock designs, for generated ones with two groups, and when pins leave just one group free. A single pin costs no current.
- Of 300 designs with up to five groups and eight ticks, it improves all 257 that can be improved, and misses the lowest peak in 7. With one to three pins, it improves all 232 that can be, and misses in 4. None of those misses is over 0.30 A.
- A pinned lamp has a pin on its track, says "pinned" by its offset on the sheet, and is named in a suggestion. A lamp that's only linked to one isn't marked or named, but the suggestion says that such lamps stay too. If it finds no lower peak, it says that unpinning one may help.
- A pin binds only Suggest offsets. It changes no finding, and its lamp draws current and gives light like any other. Typing the offset, sliding, painting and changing the loop work as for any lamp, and leave it pinned, which is proved for sliding and the loop.

### Warnings

A warning is shown in the Lamp tab or the Equipment tab, in Findings and on the sheet.

These are proved:
- The list of warnings says that a lamp has nothing to be bolted to exactly when it's more than 60 cm from every part that moves as it does. That's a straight line, with the body down, to the nearest place on a part's own shape.
- A piece is listed for that warning exactly when it isn't **held** by one of the truck's own parts that's still on, either directly or through other pieces.

These are only tested:
- One thing holds another if they move alike, and touch or overlap with the body down. A piece that isn't held still blocks light and holds lamps.
- A lamp is warned of if it's inside a part or under the road. Of those two, it gets the first that's found, with the body down and then raised.
- A lamp that's shut in a seam or a join is inside it. One with any air beside it, however thin a wedge, isn't inside anything, so a drag can leave a lamp on a face, an edge or a corner.

### Edits

These are proved:
- Painting changes just the ticks that are painted, and sliding changes just the offsets of a lamp and the rest of its link.
- Adding, changing or removing a lamp leaves the rest of the design alone, except that a mirrored lamp may gain a link. A new lamp or a twin starts unpinned.
- After the loop is resized, the ticks that remain play as they did, new ones are dark, and only the lamps' steps and offsets can have changed.
- Changing the equipment changes nothing else in the design. The range for each of a piece's numbers is just the values that keep it within a lamp's room, and setting one leaves the other five alone.
- Letting go of a drag keeps the lamp where it was dragged, and changes nothing else but "Tips with the body". That switch follows the nearest part just when the lamp has gone from a part that tips to one that doesn't, or the reverse.

These are only tested:
- A design has up to 16 lamps, 6 links and 8 pieces, on a loop of 2 to 64 ticks. A loop that's shortened to a lamp's offset or less wraps that offset round.
- The nearest part is the one that the Lamp tab names, going by the box around each with the body down. A typed place leaves "Tips with the body" alone.
- A lamp's place is measured with the body down, so the body is lowered when a lamp that tips is added, or a drag changes that switch. A lamp that's dragged off the raised body stays under the pointer if it's nearest a part that stays put there, and otherwise comes down with the body.

### Equipment and saving

These are only tested:
- A piece is a box in whole centimeters, square to the truck, that's wholly within a lamp's room with the body down. An entry or a file that breaks this, or adds a ninth piece, is refused. So a piece may have to be made smaller before it's moved.
- A new piece is a 20 cm cube on the rear left corner of the cab's roof. One with a blank name is called by its place in the list. Picking one marks it while the Equipment tab is open.
- A piece counts like any other part for bolting, placing and dragging lamps, and in every picture, where what's drawn of it agrees with the lines of sight.
- The plow with its frame, the wing plow, the spreader, the exhaust stack, the hose and the leaf box come off. A part that's off blocks nothing, holds nothing and isn't drawn.
- Equipment and pins belong to the design, in the browser and in its file, and each change to them is one Undo. Starting over with the stock design resets the equipment, and starting over with no lamps keeps it. No stock design has a pin.
- Designs that were saved before there were equipment or pins still open, with no pieces, nothing off and no pins.

### Presses and entries

These are only tested, most of them in Chromium, with a mouse and an emulated finger:
- A click works the control that it was aimed at, and changes nothing else. It first takes any entry that's being typed, as Enter would, even if that moves or covers the control.
- A double click or tap does just what one does, if it's outside a dialog, or on a button that goes away or closes a dialog or a menu. The second press is one that comes within half a second in the same place, or that the browser counts as one.
- A press on the outline, a lamp's handle or the Lamp tab's side view is only a click until the pointer has gone 10 cm on the drawing, which is 2 to 4 pixels.
- A drag goes by how far the pointer has moved in the window, so scrolling before or during one doesn't change where the lamp ends up. One pointer drags at a time, and a second finger is ignored until the first lifts.
- A press or an entry that shortens a scrolled page doesn't make it jump. The room that's left at the bottom goes as it's scrolled away.
- A number is never saved with part of its entry dropped, whether it's typed or pasted. A field that refuses an entry gives its range and unit, and leaves the design alone.
- A whole-number field refuses anything but digits and a sign, apart from spaces at either end. Its arrow keys and its own arrows step by one. A whole number that's past either end of Aim or Offset wraps round. Amps may have a decimal comma.

### Pictures and the sheet

These are only tested:
- The sheet shows each lamp from above and from its own side, which is the right for one on the center line. The Lamp tab shows its one lamp from the right, whichever side that's on.
- Where lamps are too close for their numbers, each is a dot, with a line to its number, so that no number hides another in a crowd of 16. On the outline, pressing or dragging the number picks or moves that lamp.
- The view from the street and the side view zoom out, where they have to, to take in every piece and any lamp that's bolted to one.
- A real printout has a row for each lamp, in full ink.

## Limits

The owner has accepted these:
- **A pass covers only the one walk in Setup, at whole degrees,** with the body down or fully raised, as Findings and the sheet both say. A plow truck that passes at 20 m can be blind for 20° at 8 m. A shadow can also fall between two degrees. From 8 m, the stock plow truck with its body raised has a blind sliver about 6 cm wide between 158° and 159°, and no finding calls it blind.
- **A suggestion answers only for each spot's longest gap.** Where that's too long already, gaps of 1 and 5 ticks may become 3 and 3. With a limit of 1, the stock plow truck's 2 and 4 become 2, 4 and 2.
- **The search can miss the lowest peak,** or find nothing where a lower one exists. In a trial by hand, with 16 lamps that could all take turns, it stopped at twice the lowest peak in 8 designs of 12.
- **A lamp with nothing to be bolted to still counts,** since a shop may fit a mast, so the findings hold only once that mast is there. A lamp within 60 cm of a part that moves as it does gets no such warning, whether or not that part could carry it.
- **The Lamp tab may ask whether a lamp beside a tipping piece should tip,** since a piece can be a lamp's nearest part, as a cab shield is for the roof beacon. That question stays out of Findings and the sheet.
- **Open and Start over don't ask first,** since Undo brings a design back. Undo lasts only until a reload or another tab's change. A reload drops an entry that's still being typed, and a browser that's killed can lose up to a minute of edits.

These are known too:
- With pins, the search can advise unpinning when there's no need. In one design it finds nothing under 6.40 A, where moving one free lamp gives 5.60 A.
- The search can keep the page still for about 10 seconds on the largest designs.
- Changing the loop can change a pinned lamp's printed steps and offset, with no warning.
- With forced colors on, as in a high-contrast theme, the flashes on the tracks, the bars of current and the colors of the ring's key can't be seen.
- If a key takes you out of the Lamp tab in the middle of a mouse's drag on its side view, the rest of that drag can paint a track that you painted earlier.
- Brightness isn't modeled, so this is no check against a lighting standard, and the default limits are only examples. A lit lamp draws a steady current, with no inrush, and a dark one draws none.
- The vehicles are simplified, and their own parts can't be moved or resized. Glass is opaque, a body counts as full, and a lamp is a point. Nothing checks whether the rising body strikes a piece, or swings one into the road.
- Stet's pages are experimental, and this one has been tried only in Chromium.

## The code

In site/src, rules/ has the rules and their claims, with the lemmas in rules/proofs/. state/ has the vars, street/ has the perspective drawing, and views/ has the rest of what's shown. Read views/presses.stet before you change what a press or a drag does. Tests sit beside the code, and share the designs in rules/samples.tests and the steps in views/page_steps.tests. site/test/print.py checks the printout.

The page uses Stet's look, icons, tabs, dialogs, menus, toasts, tooltips, shortcuts, file button, data table and undo history. It leaves out three parts that might seem to fit:
- It doesn't use extra/sortable, since a lamp's or a piece's place in its list is its number, and dragging a row already paints it.
- It doesn't use extra/zoomable, since the whole ring has to stay in view, and its drag and double click are needed for lamps.
- It doesn't use extra/panes, since the panels grow with the number of lamps and stack on a phone, rather than dividing a fixed area.
