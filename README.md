# Work Truck Beacon Patterns

A flash pattern editor for a work truck's amber lamps. It checks what can be seen from every side, with the body down and raised, and how much current the lamps draw together. It runs in the browser, with no server. It's written in Stet, whose pages are experimental, and has been tried only in Chromium.

    stet run --watch    # serves the page
    stet test           # runs the tests, some of them in Chromium
    stet prove          # proves the claims
    stet release        # writes the site to site/dist

**The page shows flashing lights.** It starts paused if your device asks for reduced motion.

## Using it

1. Pick the plow truck, the sweeper or the leaf truck. Each starts with lamps that have something wrong with them.
2. Double-click the outline to place a lamp, drag it to move it, and turn its handle to aim it. The Lamp tab has its height, beam angle, draw and link.
3. Drag along its track to paint flashes. The arrows beside the track slide it, with any lamps that are linked to it.
4. Drag the eye round the ring, or press Walk around, and then raise the body. Findings lists each arc that's blind or dark for too long.
5. Press Suggest offsets to lower the peak, and Print settings for the shop's sheet.

Setup has the loop, your limits and the viewer. The browser keeps one design for each vehicle, and Save file and Open keep more. A design has up to 16 lamps and 6 links, on one loop of 2 to 64 ticks.

## The rules, and how they're checked

**A lamp counts only when it's lit, facing the viewer and unobstructed.**
- Proved: at each bearing and tick, the viewer sees light exactly when some lamp is all three. A lamp is obstructed exactly when some point on the line to the eye is inside one of the vehicle's solids.
- Only tested: whether the eye is in a beam's cone, where the eye and a tipped lamp are, and that the solids match the outlines and let no light through their seams.

**Dark gaps are exact ticks, including across the loop's end.**
- Proved: the longest gap given for a spot really occurs there, and none is longer, wherever it starts. A spot passes exactly when it sees some light and that gap is within the limit.
- Only tested: the shorter gaps that are labeled under the tracks, and the grouping of bearings into findings.

**Suggested offsets keep linked lamps together, and never raise the peak current.**
- Proved: the peak is the most that the lit lamps draw at any tick. A suggestion changes nothing but offsets, and keeps the lag between any two linked lamps.
- Checked on every call, by code that's proved to let nothing else through: the peak is strictly lower, and for each set of lamps that was found in sight, the longest gap is either within the limit or no longer than it was.
- Only tested: finding those sets all round the walk in both poses, and that the search finds anything at all. It may miss the lowest possible peak.

It's also proved that painting a track changes just the ticks that are painted, and that resizing one keeps the ticks that remain. All that's drawn or printed, and dragging, saving and Undo, are only tested.

## What was decided, and what's left out

- "Together" means that linked lamps are delayed by the same amount, so a pair that alternates goes on alternating.
- A beam is a cone with a hard edge, and 360° shines every way. A lamp on the body tips with it. Brightness isn't modeled, so this is no check against a lighting standard, and the default limits are only examples.
- The walk is checked at each whole degree, at the one distance and eye height in Setup. The body is either down or raised to 53°.
- The vehicles are simplified and can't be edited. Glass is opaque, a body counts as full, and a lamp is a point that may be put where there's nothing to bolt it to.
- A lit lamp draws a steady current, with no inrush, and a dark one draws none.

## The code

In site/src, rules/ has the rules and their claims, state/ has the vars, street/ has the perspective drawing, and views/ has the rest of what's shown.

The page uses Stet's look, icons, tabs, dialogs, menus, toasts, tooltips, shortcuts, file button, data table and undo history. It leaves out three parts that might seem to fit:
- extra/sortable, since a lamp's place in the list is its number on the outline and the sheet, and dragging a row already paints it.
- extra/zoomable, since the whole ring has to stay in view, and its drag and double click are needed for lamps.
- extra/panes, since the panels grow with the number of lamps and stack on a phone, rather than dividing a fixed area.
