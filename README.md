# Sweater Stitch Configurator

This page is for a knitwear technician who has an order to knit. It turns a yarn, a shape and a
repeating motif into whole stitches and rows, for any range of sizes from XS to 3XL. It draws each
size, flags any that won't come out as intended, and writes the knitting sheet.

## Starting it

In this folder, run `stet run --watch`, and open the address that it prints. The page runs in the
browser with no server. It's written in Stet, whose pages are experimental, and it has only been
tried in Chromium.

## An order, from yarn to knitting sheet

Say that a buyer wants an aran V-neck with diamonds, in S to L, with an 8 cm hem and body lengths of
60, 63 and 66 cm. Start from the usual design, which a first visit shows.

1. In the side bar, under **Yarn**, choose "Aran, 4 gg". That fills in 18.0 stitches and 24.0 rows
   in 10 cm.
2. Under **Shape**, press V-neck and Set-in. Type 8 in "Hem rib, cm", and press Enter.
3. Under **Motif and stripes**, press Diamond.
4. Under **Sizes**, choose S as the smallest and L as the largest.
5. Open **Buyer's spec**. On the "Body length" line, type 60 for S, 63 for M and 66 for L, and press
   Enter after each.
6. Look at the sizes along the top, which pick the one on show. S and M say "Fits", but L says
   "Motif doesn't fit". Open **Garment**, which draws L stitch by stitch, beside how far out each
   measurement is and a close-up of the side seam. It says that 13 whole repeats would put the chest
   +3.6 cm out, when ±3.0 cm is allowed.
7. Press "Knit at 18.1 stitches", which is offered there. All three sizes now fit, with chests of
   97.2, 106.1 and 114.9 cm.
8. Open **Row by row**, which has the instructions for the front, the back, the sleeve and the
   neckband. L's front has "105 to start + 0 increased − 97 decreased = 8 to finish". **All sizes**
   puts the whole range side by side.
9. Press **Download**, and choose "Knitting sheet (text)". You get sweater.txt, with every row of
   every panel and size. "Every row (CSV)" gives those rows as a spreadsheet.

L's part of the sheet has these lines, among others:

    ==== Size L: Fits ====
    Chest: 114.9 cm (+2.9 from 112.0)
    Body length: 65.8 cm (−0.2 from the buyer's 66.0)
    Hem rib: 7.9 cm (19 rows)
    L Front, knit 1
    Starting + increased − decreased = finishing: 105 + 0 − 97 = 8

## What's proved

These hold for every design that the page accepts, and those about rows or chests for each size that
can be knitted. [The rules](#the-rules) gives the details. Each item names its files in site/src or
site/src/rules.

- **The stitches add up.** On every panel, starting stitches plus increases minus decreases equal
  the finishing stitches. The count is right after each row, and each change is listed at its own
  edge. (ledger)
- **Left and right mirror each other,** in the needles in work, the shaping at the sides and the
  neck, and the words for it. (panel, ledger)
- **Each size gets the right verdict,** exactly as [Flags](#flags) says, so one that fits is within
  tolerance of every buyer's figure that counts. No code can make rows for a size whose figures
  clash, and the page's own figures never do. (figures, outcome, report, size_order, wording)
- **Every measurement is reported** with what was intended, and is picked out if it's outside its
  tolerance, whatever else is flagged. Only rounding to whole stitches and rows moves one, apart
  from a chest that's fitted to the motif. The chest is the one that the rows make. (report,
  measuring, nearness)
- **The motif is centered.** The center needle gets the chart's middle column, and mirrored needles
  get opposite columns. A motif that fits has its whole height on the body and the sleeves, and runs
  unbroken across both side seams below the underarm. (motif, repeats, sweater)
- **Stripes match wherever a seam is linked row for row,** at the side seams, a raglan and the sides
  of a set-in cap. Edges that meet at the sides, shoulders and underarms have equal counts.
  (sweater)
- **Shaping is spread evenly.** Any stretch of a slope gets its share of the stitches, to within
  less than one. The slopes are a sleeve's taper, a raglan, a shoulder, a V-neck, the lowest third
  of a set-in armhole and the three parts of a set-in cap. (evenness)
- **A rib has the nearest whole rows,** unless it's cut short, and moves no measurement. The front
  and the back have the same hem, and the depth that's shown is the one that its rows make.
  (figures, sweater, rib_proof, wording)
- **The instructions say what the rows are,** with each one's number, needles, count and shaping.
  Starting at "Chart line N from st K" centers the chart, on both sides of a neck too. A plain row
  is all in the yarn that's named. (instructions)
- **The ribs and the buyer's spec stay within their limits,** and an entry or a paste that's refused
  changes nothing. (ribs, buyer_spec)
- **An offered change clears every flag,** because each is checked in every size first. It keeps the
  shape, the ribs, the range and the buyer's spec. It never alters a chart of exact copies, or
  widens one that's found to join up. (remedies)
- **A painted run has no gap,** and doesn't go past either end. (stroke)
- **Drafting, measuring, writing out, downloading and searching for a change can't panic,** short of
  running out of memory. No piece thins to one stitch, and a neck never closes again. (sweater,
  report, downloads, remedies)

## What's only tested

The tests cover these jobs, which no proof does:

- **Getting the answers onto the page and into the downloads.** That includes writing centimeters,
  marking cells and explaining flags. Generated designs' downloads are read back, and their rows are
  knitted from the words alone.
- **The page's own figures.** Those are the size chart and the depths of the ribs and the neckband.
  Where each measurement but the chest is taken is set against figures worked out by hand.
- **The shapes of necks and caps.** A round neck is set against an ellipse, and a neckband is 95% of
  a tape along its neck, to within a stitch and 4 mm. Also tested are how a cap's stitches are
  divided, how a sleeve's top fits its armhole, and the choice of "Dec" or "Bind off" and "Inc" or
  "Cast on".
- **The pattern.** Stripes come in the right order, and no width but whole repeats would knit up
  unbroken. A rib leaves the bands, the stripes and the neckband alone, and gets its warning if it's
  cut short.
- **Entering figures.** A figure is read rightly, is kept or refused however it's left, and moves no
  other. The buyer's limits have the values below. A paste goes to the right cells, and one bad cell
  stops all of it. Random typing, undoing and redoing are set against a model.
- **Finding an offer.** The smallest change is found whenever there's one, going by a plain search.
  Also tested are finding that a chart joins up, and what widening does to it.
- **Keeping designs.** That covers saving, links, undo and setting aside.
- **Painting and drawing.** A stroke paints straight runs, and may be canceled by the browser. Any
  design can be drawn. The body, the close-up and a flat panel are read back from their pixels, but
  the sewn-on sleeves and the collar only by where they're laid out.
- **The layout.** Every set-aside name is measured from 320 to 1366 pixels wide. The "Out by"
  figures are whole beside a scroll bar, which a narrower column stands in for.

## What isn't checked

Nobody has knitted from these instructions, so make a sample first. The page can't know how the yarn
stretches, and doesn't judge whether a buyer's figures suit a body or give a cap enough ease. A
neckband is always 95% of its edge. A set-in cap keeps its ease, so in the usual yarn and with the
page's own figures its edge is 2% to 16% longer than its armhole. Neither is held to the tolerance,
so check that the neck goes over a head and the cap lies smooth. Nothing limits or flags a steep
slope or taper.

Touch has only been emulated, with no real phone or pen. A swipe that starts on the chart or a
slider can change the design, even if it was meant to scroll.

## The rules

### Flags

A size gets the first of these verdicts that applies, and otherwise it "Fits". A flagged size says
why.

1. **"Can't be knitted"** means that its figures clash. They're accepted, but its reasons take the
   place of its drawing and rows. They clash when:
   - the shoulders are wider than half the knitted chest,
   - the neck isn't at least 6 cm narrower than the shoulders, or without a set-in sleeve, than half
     the knitted chest,
   - the neck is deeper than the armhole,
   - the body isn't at least 15 cm longer than the armhole depth,
   - the cuff is wider than the upper arm,
   - the sleeve seam isn't at least 4 cm longer than its rib, or
   - a drop sleeve's upper arm isn't twice the armhole depth.
2. **"Motif doesn't fit"** has two causes. One is that a line of the chart changes yarn, and no
   whole number of repeats, the same on the front and the back, puts the chest within its tolerance.
   The chest is then knitted to the nearest stitch on each side, even if that cuts the motif. The
   other is that a chart that isn't blank has more lines than the body or the sleeve has rows from
   its rib to the underarm.
3. **"Out of tolerance"** means that a measurement, to the nearest millimeter, is outside its
   tolerance. That's the one in the buyer's spec, or else the general one.
4. **"Same chest"** means that another size in the range has the same knitted chest.
5. **"Out of order"** goes to both sizes when the larger has the smaller knitted chest.

Sizes whose chests are the same or out of order name each other, whatever their verdicts. No other
measurement is compared, and nor is a size that can't be knitted.

Garment offers a flagged size a small change that would fit every size, if it finds one. It doesn't
offer to widen two or more exact copies side by side, of an even or odd width. Copies that differ at
all count as one motif. Nor does it widen a chart that joins up, where a B or C stitch in the first
column touches one in the second or the last, sideways or diagonally. Lines that are all one yarn
don't count for that, and the top line doesn't touch the bottom one.

### The knitting and the chart

- The instructions are for a flat-bed machine that can shape both edges on any row. Rib and motif
  are counted at the gauge of plain knitting.
- Stitches bound off partway up count as decreases, and the finishing stitches are the last row's.
- A repeat is the narrowest even width that the chart is made of, from 2 to 24. A seam takes half a
  stitch from each edge, so a body panel is whole repeats plus one stitch.
- The motif's middle is at center front and center back, like the approved sample, even where moving
  the back half a repeat would fit. One band ends at the underarm, and is fitted round the chest. On
  a sleeve it's centered, and the seam cuts it. A band that the rib would cut is left out.
- Stripes don't match at the top of a set-in cap, or at a drop sleeve's armhole, where the rows meet
  at a right angle. With a drop sleeve, no row marks the underarm.
- Under **Edit the chart**, you can paint a motif of your own. A stroke paints a straight run from
  each position of the pointer to the next. If it leaves the chart, it stops at its last position
  there, and starts afresh where it comes back.

### Typing a figure

A figure is entered by Enter or by leaving its field, and is then kept, or refused with a message. A
finger leaves a field by tapping elsewhere, or by touching the table, the chart or a slider. A
density or the general tolerance goes back to its figure if it's emptied. If it's refused at Enter,
it stays in its field, marked, and counts as typing.

The ribs and the buyer's spec take finished centimeters within their limits, with one decimal at
most, after a point or a comma, and refuse anything else. An empty field there uses the page's own
figure, and shows it faintly. What's entered stays, whatever shape, yarn or range is chosen later.

The keys Ctrl+Z and Ctrl+Shift+Z, or the same with Command, undo and redo changes as the buttons do,
until the tab is reloaded or closed. They do so in a field too, unless it has typing that isn't
entered. Then they take back and bring back all of that typing, and nothing else.

### The ribs

**Hem rib, cm** and **Cuff rib, cm** each take 1 to 15, for the whole range. The neckband has no
field. A rib has the nearest whole rows, and a half rounds up. It takes them from the knitting
above, or gives them back, so bands and stripes keep their places. A sleeve's taper starts above its
rib. For each depth that's entered, Garment and the knitting sheet give the size's rows and their
height to the nearest millimeter.

If a size has no room for a rib, it's cut short there, and they say so. That isn't a flag, though a
deep rib may leave no room for the motif. A hem stops at the underarm, which only a buyer's figures
can bring that near. A cuff stops 4 cm short of the page's own sleeve seam, as it may on a short
arm. With a buyer's seam, it clashes instead.

### The buyer's spec

The table has a line for each measurement, a column for each size in the range, and one for
tolerances. Its limits are Chest 50–200, Body length 30–110, Shoulders 20–70, Armhole depth 12–35,
Neck width 10–30, Neck depth 5–35, Upper arm 22–70, Cuff 10–70, Sleeve seam 5–70, and 0.1–10 for a
tolerance.

- A figure is that size's intended measurement. It moves no other, except that the page's own upper
  arm for a drop sleeve is twice the intended armhole depth.
- A tolerance counts in every size. Shoulders, and their tolerance, count only with a set-in sleeve.
- A paste fills rightward and downward from the current cell, or the top left of those selected, as
  one step to undo. A blank empties its cell. If any cell is refused or falls outside the table,
  even a blank one, nothing changes and the page says which. Delete empties the selected cells.
- **Clear the spec** empties the table and leaves the ribs. That includes the figures of sizes
  outside the range, which the side bar counts too.

### Saving, links and setting aside

A design includes its ribs and the buyer's spec, and is saved, linked, undone and set aside whole.
It's kept in the browser, whose tabs all share it. **Copy link** passes it on.

Your design goes under **Set aside** when you open a link or another set-aside design, clear the
spec, or choose a ready-made motif in place of a chart that isn't one. Opening doesn't set aside the
usual design, or the very one that's opened. If there's no room to save yours, nothing is replaced,
and the page says so. A design stays there, beside a picture of its motif, until you discard it with
its ×. A click on its name opens it.

A design that breaks a limit, such as the range of gauges, is refused whenever it's typed, linked to
or read from storage. If the saved design can't be read, the usual one is shown, and the page says
so until the next change. It also says if the set-aside designs can't be read.

## The code

    stet prove --thorough             # proves the claims
    stet test --thorough --scripts    # runs the tests, some of which need Chromium

In site/src, rules/ has the knitting, drawing/ paints the stitches, studio.stet has the state and
views/ has the page. The size chart and the ease are this project's own, and are in
rules/sizes.stet. Make any new text field in views/typing.stet, which takes the undo keys from the
browser. Each file's tests are beside it, and share the helpers in steps.tests and
rules/samples.tests. readme.tests follows the order above.

The page uses Stet's look, data_table and its grid, zoomable, undo, icons, tabs, menus, toasts,
tooltips and shortcuts. The buyer's spec leaves out the grid's outer view and its paste, which would
report refused cells as changed and wouldn't say which fall outside the table. The page leaves out
panes, since the side bar has to move below the garment on a phone, and dialog, since the garment
should stay in view while its chart is painted.
