# Reviews

The bugs below are fixed, and the owner has answered the questions. README.md says what holds now.

## 2027-01-08, at 3bf21a5

I used the built page in Chromium, with real keys, clicks, clipboard and scroll bars. I tried odd
text in the fields, pastes with blanks, leaving a cell half typed, undo, two tabs, good and bad
links, full storage, windows from 320 to 1366 wide, and about the largest design, whose sheet takes
a second.

A separate script read back the downloads of 90 random designs, with many figures at their limits:
2,516 panels in all. It checked the counts, the mirroring, the centering, the chest, the stripes at
the sides and each rib's depth, and for half of them that other ribs move no measurement. **It found
nothing wrong with the knitting,** and no panic. The "Out by" figures are whole beside a scroll bar.

### Bugs

Each starts from a first visit, in a window of 1366 by 768. The last session's note mentions the
overlap in the first, and the keys in the second.

1. **Clicking the end of a set-aside design's name discards it.**
   - Input: choose Oversized, type 130 for L's chest in the buyer's spec, and press "Clear the
     spec". Under "Set aside", click the word "spec" in "Oversized, Crew, Raglan, buyer's spec".
   - Right: the design opens, as it does from the rest of its name. README.md says that it stays
     until you discard it.
   - Seen: the name is printed over the ×, which can hardly be made out, and the click discards the
     design. "Put it back" is offered for 10 seconds. After that and a reload, the buyer's figures
     are gone for good. Even "Classic, Crew, Raglan, buyer's spec" runs over the ×.
2. **Ctrl+Z doesn't undo a figure that was just entered, and can leave its field showing another.**
   - Input: type 8 in "Hem rib, cm", press Enter, and then Ctrl+Z.
   - Right: the field is empty and the hem is the page's own, as after the Undo button. README.md
     says that Ctrl+Z undoes a change, and the ticket that depths are undone with the design.
   - Seen: nothing happens, however often it's pressed, until the cursor is out of the text fields.
     If you next empty the field, enter 9 and press Ctrl+Z, it reads "9.08.0".
   - Also: type 25 over "Stitches in 10 cm", and press Enter and Ctrl+Z. The field reads 22.0, but
     every chest is still that of 25 stitches, and a reload brings back 25. The 22 only takes effect
     when you leave the field. The tolerance's field goes out of step in the same way.
3. **With the storage full, a set-aside design won't open, and the page doesn't say why.**
   - Input: type 110 for L's chest, press "Clear the spec", and type 120 there. Fill the site's
     local storage, and click the design under "Set aside".
   - Right: a message, such as "Clear the spec" gives in the same state. README.md says "If there's
     no room to save it, nothing is replaced, and the page says so."
   - Seen: no message, on the first click or the second. The design with 120 stays open, and can be
     taken for the one that was clicked.

### For the owner to decide

None of these breaks a stated rule, but each could hurt.

- **Should a rib that's cut short be a flag?** With a short arm and a cuff rib of 15, L gets 5.3 cm
  and "Fits". Garment and the knitting sheet warn of it, but the size buttons, All sizes and the
  spreadsheet don't. Type the page's own sleeve seam, 9.2, as the buyer's, and the same size "Can't
  be knitted".
- **Should a taper have a steepest slope?** With a cuff rib of 15 and a sleeve seam of 19, L widens
  by 16 cm in 11 rows, and "Fits".
- **Should a neck that won't go over a head be flagged?** With a neck 10 wide and 5 deep, L has a
  neckband of 33.6 cm, and "Fits". The page's own XS turtle has one of 46.4 cm.
- **Should a cap that's too small for its armhole be flagged?** With a set-in sleeve, shoulders of
  34 and an upper arm of 28, L's cap has an edge about 8% shorter than its armhole, and "Fits".
- **Should a chart with two copies of its motif be widened?** Paint two small crosses 8 stitches
  apart on a chart of 16, with only L in the range and a tolerance of 2.5. "Widen the repeat to 18"
  is offered, and leaves them 8 and 10 stitches apart by turns.
- **Should set-aside designs be easier to tell apart, and harder to lose?** Three orders that differ
  only in their figures have the same name and picture. A double click on one's × discards the next
  one too, with 10 seconds to put each back.
- **Should the densities and the general tolerance take a comma?** The ribs and the buyer's spec do.
  In an English browser, 22,5 stitches is refused with only "This isn't valid."

## 2027-01-08, at 847d679

I looked where the review above didn't. The code hasn't changed since, so its bugs still stand. I
used the built page in Chromium with an emulated touch screen, at 390, 800 and 1280 wide, and with a
mouse and keys. No real phone was tried. I tried painting charts from 2 by 1 to 24 by 24, German,
French and Italian browsers, copying cells, pasting after the range has changed, Ctrl+Z outside the
text fields, Back after a link, a link with every cell filled, and saved set-aside designs that were
cut short.

I also opened 48 random designs, with many figures at their limits, and looked at each drawing.
Garment, All sizes and the knitting sheet gave the same measurements. For 12 of them I scrolled
through every panel in Row by row, and each row was the spreadsheet's. Nothing panicked.

### Bugs

1. **On a touch screen, a buyer's figure is lost when you tap a cell on another line.**
   - Input: on a first visit, by touch alone, open Buyer's spec. Tap XS's chest and type 90. Tap
     XS's body length, type 60, and press Enter.
   - Right: both figures are kept, as they are with a mouse, or when the next cell is on the same
     line. README.md says that a figure is the size's intended measurement, and that the table is
     saved with the design.
   - Seen: the 90 is gone, with no message, and Undo doesn't bring it back. The sheet has "Size XS:
     Fits" and "Chest: 87.3 cm (−0.7 from 88.0)", from the page's own figure. Filling five cells
     down a column in this way keeps only the last.
   - Also: a correction is lost in the same way. Type 90 over a saved 88 and tap the cell below, and
     the 88 stays, in bold, as the buyer's. Swiping the table sideways from another line loses the
     figure too.
   - It happens at 390 and 1280 wide, and with the tests' own `tab.tap`. The figure is kept if you
     press Enter or tap the open field first. The test "a cell can be opened by touch, and keeps
     its figure when another is tapped" taps the open field first.

### For the owner to decide

None of these breaks a stated rule, but each could hurt.

- **Should scrolling on a phone be able to change the design?** At 390 by 800, the open Selbu rose
  chart is taller than the side bar and nearly as wide, so a swipe that's meant to scroll past it
  paints stitches. A swipe up that starts on the Stripe slider scrolls, and also took the stripe
  from 2 rows to 6. Both are saved at once.
- **Should a tab say when another has replaced its design?** With an order open, follow a link in a
  second tab. The first tab becomes the linked design with no message, and can't undo. Its Download
  then gives the linked design. The order is under "Set aside". README.md doesn't say that tabs
  share one design.
- **Should a drop sleeve's instructions say where the underarm is?** With Drop, L's front reaches it
  after row 115, but no row says so, and there's no shaping to show it. The sheet says to sew the
  sleeve "along the armhole", and leaves the row to be worked out from the measurements.
- **Should a short drop sleeve be drawn whole?** With Drop, Short and Oversized, L's sleeve is drawn
  joined to about the top two thirds of its armhole. Most of its band of motif is hidden behind the
  body, so it looks like a cap sleeve.
