# Reviews

## 2027-01-08, after "Pin a lamp's offset"

One bug was found. The built page was driven in Chromium, with real mouse and key events.

### Bug: a double click on "Apply offsets" or "Keep mine" changes a lamp's flashes

**Input.** In a window of 1920 × 1080, start from the stock design and pin Roof beacon. Press Suggest offsets, and double-click the middle of the button. The presses were about 0.2 s apart.

**The right answer** is what one click gives. The suggestion says "Only offsets change", README.md says the same, and "Keep mine" should change nothing. A pinned lamp is sealed, so its row on the sheet should stay as it was.

**What the page did.** It also flipped one tick of a lamp's track, saved that and put it on the sheet, with no message.

| Vehicle | Button | Should be | Was |
|-|-|-|-|
| Plow truck | Apply offsets | Roof beacon on at "0–1, 4–5, 8–9, 12–15", and a longest gap of 16 ticks with the body down | The pinned beacon on at "0–1, 4–5, 8–9, 12–15, 24", and a gap of 8 ticks, which passes |
| Plow truck | Keep mine | No change | The pinned beacon gains step 21, and the gap reads 10 ticks, which passes |
| Sweeper | Apply offsets | The 5.60 A that was offered | 6.20 A, and Front right gains step 28 |

So with the body down, the sheet passes the plow truck on a flash that its sealed beacon doesn't have. One Undo takes back just the stray tick.

It needs no pin, and which tick is hit depends on the window. It happened in 19 of 20 tries of "Apply offsets", on two vehicles at five sizes from 1366 × 768 up. At 1536 × 730, the pinned sweeper's longest gap went from the 12 ticks that were offered to 13, which is over the limit.

### For the owner to decide

1. **With pins, the page can advise unpinning when there's no need.** You settled that the search can miss the lowest peak, but a miss can now send someone up a ladder. On the stock plow truck, unlink every lamp, and give lamps 1 to 7 Quad at offset 0, Double at 16, Single at 16, Single at 8, Triple at 0, Quad at 16 and Quad at 16. Pin all but 3 and 6. The page finds nothing under 6.40 A, and says "Unpinning one may help". Pin lamp 6 *as well*, and it offers 5.60 A, by moving lamp 3 to 28. Of 400 such designs, it missed the lowest peak in 2.
2. **Changing the loop can change a pinned lamp's settings, with no warning.** The ticket allows this, but the sheet still says "pinned". Give the pinned Roof beacon an offset of 20. On a loop of 40, its last flash moves from steps 12–15 to 20–23. On a loop of 16, its offset is 4, and its only steps are 12–15.
3. **The search can stand still for 9 seconds,** where README.md said about 5. That took 16 unlinked lamps with 60° beams, each lit for 1 tick of 64, with one drawing far more than the rest.

### What else was tried, and held

- 210 generated designs, with up to 16 lamps, 64 ticks and 8 pieces, and with links, pins and odd names, were opened as files. The peak, and the sheet's findings at every degree in both poses, agreed with a separate model of the light, which shared only the parts' shapes. None of their 156 suggestions moved a pinned lamp, broke a link, raised the peak or lengthened a gap past the limit. Nothing panicked.
- Every choice of pins on the three stock designs reached the lowest possible peak. So did every choice that leaves up to three lamps free, with the links taken off.
- An entry that's still being typed, followed by a press on another lamp, a track or another vehicle, or by printing. Odd numbers in the fields, and Undo by its key.
- A pin that's set in a second tab while a suggestion is open. Files that are cut short, doubled or opened twice, and full storage, which the page reports.
- A real printout of 16 lamps, 8 pieces and 24 findings, and the browser's own Print with another dialog open.
- Double clicks on Suggest offsets, Mirror, Remove, and Close in Help and on the sheet.

Touch and other browsers weren't tried, and nor were the limits that README.md lists as settled, apart from the search's.
