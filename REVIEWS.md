# Reviews

The three bugs below have since been fixed, and so have the decimal comma and the tap on the side view.

## 2027-01-08, after "Pin a lamp's offset"

One bug was found. The built page was driven in Chromium, with real mouse and key events.

### Bug: a double click on "Apply offsets" or "Keep mine" changes a lamp's flashes

**Input.** In a window of 1920 × 1080, start from the stock design and pin Roof beacon. Press Suggest offsets, and double-click the middle of the button. The presses were about 0.2 s apart.

**The right answer** is what one click gives. The suggestion says "Only offsets change", README.md says the same, and "Keep mine" should change nothing. A pinned lamp is sealed, so its row on the sheet should stay as it was.

**What the page did.** It also flipped one tick of a lamp's track, saved that and put it on the sheet, with no message.

| Vehicle | Button | Should be | Was |
|-|-|-|-|
| Plow truck | Apply offsets | Roof beacon on at "0–1, 4–5, 8–9, 12–15", and a longest gap of 16 ticks with the body down | The pinned beacon on at "0–1, 4–5, 8–9, 12–15, 24", and a gap of 8 ticks, which passes |
| Plow truck | Keep mine | No change | The pinned beacon gains step 21, and the gap reads 10 ticks, which passes |
| Sweeper | Apply offsets | The 5.60 A that was offered | 6.20 A, and Front right gains step 28 |

So with the body down, the sheet passes the plow truck on a flash that its sealed beacon doesn't have. One Undo takes back just the stray tick.

It needs no pin, and which tick is hit depends on the window. It happened in 19 of 20 tries of "Apply offsets", on two vehicles at five sizes from 1366 × 768 up. At 1536 × 730, the pinned sweeper's longest gap went from the 12 ticks that were offered to 13, which is over the limit.

### For the owner to decide

1. **With pins, the page can advise unpinning when there's no need.** You settled that the search can miss the lowest peak, but a miss can now send someone up a ladder. On the stock plow truck, unlink every lamp, and give lamps 1 to 7 Quad at offset 0, Double at 16, Single at 16, Single at 8, Triple at 0, Quad at 16 and Quad at 16. Pin all but 3 and 6. The page finds nothing under 6.40 A, and says "Unpinning one may help". Pin lamp 6 *as well*, and it offers 5.60 A, by moving lamp 3 to 28. Of 400 such designs, it missed the lowest peak in 2.
2. **Changing the loop can change a pinned lamp's settings, with no warning.** The ticket allows this, but the sheet still says "pinned". Give the pinned Roof beacon an offset of 20. On a loop of 40, its last flash moves from steps 12–15 to 20–23. On a loop of 16, its offset is 4, and its only steps are 12–15.
3. **The search can stand still for 9 seconds,** where README.md said about 5. That took 16 unlinked lamps with 60° beams, each lit for 1 tick of 64, with one drawing far more than the rest.

### What else was tried, and held

- 210 generated designs, with up to 16 lamps, 64 ticks and 8 pieces, and with links, pins and odd names, were opened as files. The peak, and the sheet's findings at every degree in both poses, agreed with a separate model of the light, which shared only the parts' shapes. None of their 156 suggestions moved a pinned lamp, broke a link, raised the peak or lengthened a gap past the limit. Nothing panicked.
- Every choice of pins on the three stock designs reached the lowest possible peak. So did every choice that leaves up to three lamps free, with the links taken off.
- An entry that's still being typed, followed by a press on another lamp, a track or another vehicle, or by printing. Odd numbers in the fields, and Undo by its key.
- A pin that's set in a second tab while a suggestion is open. Files that are cut short, doubled or opened twice, and full storage, which the page reports.
- A real printout of 16 lamps, 8 pieces and 24 findings, and the browser's own Print with another dialog open.
- Double clicks on Suggest offsets, Mirror, Remove, and Close in Help and on the sheet.

Touch and other browsers weren't tried, and nor were the limits that README.md lists as settled, apart from the search's.

## 2027-01-08, a second look

Two more bugs were found, and the one above is still open. This review looked where the first didn't: a scrolled page, touch, dragging and long runs of edits. The built page was driven in Chromium, with mouse, key and emulated touch events.

### Bug: on a scrolled page, a click that picks a lamp can move it by meters

**Input.** In a window of 1366 × 768, start from the stock plow truck, and set Distance to 8 m. Open Findings, and scroll to the bottom to read the last of them. Click lamp 6 on the outline, and let the mouse slip one pixel to the right before the button comes up.

**The right answer** is that the lamp is picked, and stays where it is. That's what the same click does at 20 m, or in a window of 1920 × 1080. Nobody dragged it.

**What the page did.** The page jumped, and the lamp moved 2.5 m forward, onto the top of the dump body. That was saved, with no message, and the sheet lost a blind arc that the truck really has.

| On the sheet | Should be | Was |
|-|-|-|
| Tailgate left | 330 back, 95 left, 215 high | 79 back, 91 left, 235 high |
| Body raised | "rear, 172° to 188°: No lamp is ever seen" | No blind arc |
| Body down | One blind arc | A second one, from 195° to 209° |

One Undo takes it back. It happened in all five windows that were tried from 650 to 790 pixels high, and not in the three of 900 or more. It needs the slip, since a mouse that's quite still moves nothing. There are other ways to it, each with the page scrolled to the bottom:

- With a finger, at 1180 × 740, the same tap took the lamp to 110 ahead and 110 left, by the cab, and switched off "Tips with the body".
- With the default Setup, switch off "Tips with the body" for lamp 7, so that it has warnings, and then click lamp 6. It moves 6 m, to 277 ahead, and stops tipping.
- A real drag goes wrong too. Type an Ahead of -430 for lamp 6, and drag it 25 pixels up. It should end at 330 back, as it does with the page at the top, but it ends at 300 back and 20 cm higher.

### Bug: a press on "Pin offset" is lost after an entry that brings or clears a warning

**Input.** On the stock sweeper, at 1920 × 1080, pick Roof beacon. Type a Height of 310, as for a beacon on a mast, and without pressing Enter, click "Pin offset". Press Suggest offsets, and apply it.

**The right answer** is that the beacon is pinned, and its offset stays at 0. That's what happens with Enter pressed first, or with a Height of 300, which brings no warning.

**What the page did.** It took the height and showed its warning, but the switch stayed off. The suggestion then moved the beacon's offset from 0 to 22. The switch can be seen to be off, but nothing says that the press was dropped. Presses on Mirror and Remove are lost in the same way, and a finger does it too. No lost press worked another control.

### For the owner to decide

1. **A decimal comma in a whole-number field gives ten times the number.** In a browser that's set to English, typing an Aim of "22,5" drops the comma, and 225° is saved with no message, so the lamp faces the rear. The field does show 225. "22.5" is refused, and the Draw field on the same tab takes a comma.
2. **A tap on the Lamp tab's side view moves the lamp,** by 3 or 4 cm if the finger slips one pixel. The outline ignores so small a slip.
3. **In a high-contrast theme, the tracks are blank.** With Chromium's forced colors on, no flash, grid or bar of current can be seen.

### What else was tried, and held

- Touch, at four sizes from a phone's up: dragging a lamp and the eye, painting, very quick and long taps, scrolling from a track, and a tap while an entry is being typed. At one size, a double tap to place a lamp, a second finger during a lamp's drag, and taps on a processor four times as slow.
- 1,000 random drags, strokes, entries and presses, in five runs on the three vehicles, with Escape, Undo and raising the body in the middle of drags. Nothing panicked. Undoing everything gave back the first design exactly, and redoing it gave the last.
- Going Back to a page, or waking a frozen one, after another tab has changed the design. Opening a second tab keeps the first one's Undo.
- Saving and opening files for units with slashes, quotes and emoji in their names, and opening one with a byte order mark and Windows line ends. A design that's cut short in the browser's storage is reported, and a copy is kept. A unit's name of 300 letters gave no file, which may be down to the headless browser.
- 16 lamps with 8 pieces, both in a row that the lamps are flush with and as crossing sheets 1 cm thick. An edit took under half a second, and the walk ran at 60 frames a second.
- The first page of an A4 printout from a tablet in dark mode, with 16 lamps in one crowd and 64 ticks.

Other browsers and a real touch screen weren't tried. The light, the current and the search weren't compared with a model again.
