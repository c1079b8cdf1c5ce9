# Sweater Stitch Configurator

A page for a knitwear technician. It turns a yarn density, a fit, a neckline, a sleeve and a
repeating motif into whole stitches and rows, for any range of sizes from XS to 3XL. It runs in the
browser with no server. It's written in Stet, whose pages are experimental, and it has only been
tried in Chromium.

    stet run --watch                  # serves the page, and prints its address
    stet prove --thorough             # proves the claims
    stet test --thorough --scripts    # runs the tests, some of which need Chromium

## Using it

Make your choices in the side bar, and pick a size along the top. Under **Edit the chart**, you can
paint a motif of your own. A stroke paints a straight run from each position of the pointer on the
chart to the next. If the pointer leaves the chart, the stroke stops at its last position on it,
and starts afresh where it comes back.

- **Garment** draws the sweater stitch by stitch, beside its difference from each intended
  measurement and a close-up of the side seam. A flagged size says why, and offers a small change
  that would fit every size, if it finds one. It doesn't offer to widen a chart that joins up, where
  a B or C stitch in the first column touches one in the second or the last, sideways or diagonally.
  Lines that are all one yarn don't count, and the top line doesn't touch the bottom one. Nor
  does it offer to widen two or more exact copies side by side, whether a copy's width is even or
  odd. Copies that differ at all count as one motif.
- **Row by row** has the instructions for the front, the back, the sleeve and the neckband. With a
  drop sleeve, no row marks the underarm.
- **All sizes** puts the whole range side by side.
- **Buyer's spec** takes an order's own measurements and tolerances.
- **Download** saves every row of every panel and size, as a knitting sheet or a spreadsheet.

The design is kept in the browser, and **Copy link** shares it. The browser's tabs share one design,
so a change in one shows in all. Opening a link puts your own design under **Set aside** in the side
bar, and so does choosing a ready-made motif in place of a chart that isn't one. It stays there,
beside a picture of its motif, until you discard it with its ×. A click on its name opens it, and
sets your own aside in turn. If there's no room to save yours, nothing is replaced, and the page
says so. Ctrl or Command with Z undoes a change, and with Shift too redoes it, until the tab is
reloaded or closed.

A figure that you type is entered by Enter or by leaving its field, and is then kept, or refused
with a message. Once it's entered, the undo keys do what the buttons do, even in its field. Until
then, Ctrl+Z takes back all of that typing and nothing else, and with Shift it brings it back. A
density or a general tolerance that's refused at Enter stays in its field, marked, and counts as
typing.

A finger leaves a field by tapping elsewhere, or by touching the table, the chart or a slider. A
swipe that starts on the chart or a slider can change the design, even if it was meant to scroll.

## The ribs

Under Shape, **Hem rib, cm** and **Cuff rib, cm** each take 1 to 15, with one decimal at most, after
a point or a comma. Anything else is refused. An empty field shows the page's own depth faintly, and
uses it. The hem is the front's and the back's, and the neckband has no field.

- **A depth is for the whole range,** whatever shape or yarn is chosen later. It's saved, linked,
  undone and set aside with the design. **Clear the spec** and an offered change leave it alone.
- **A rib has the nearest whole rows,** and a half rounds up. It takes them from the knitting above
  it, or gives them back, so it moves no measurement. Bands and stripes keep their places, and a
  sleeve's taper starts above its rib.
- **For each field that's filled,** Garment and the knitting sheet say what the size's rows come to,
  as in "Hem rib: 8.0 cm (24 rows)".
- **A rib that a size has no room for is cut short in that size,** and both say so, though it isn't
  a flag. A hem stops at the underarm, which only a buyer's figures can bring that near. A cuff
  stops 4 cm short of the page's own sleeve seam, as it may on a short arm. If the seam is the
  buyer's, the cuff isn't cut short, and the two clash, as below.

## The buyer's spec

The table has a line for each measurement, a column for each size in the range, and a tolerance
column. An empty cell shows the page's own figure, faintly. Figures are finished centimeters, with
one decimal at most, after a point or a comma. Anything else is refused, and so is a figure outside
these limits:

Chest 50–200, Body length 30–110, Shoulders 20–70, Armhole depth 12–35, Neck width 10–30, Neck depth
5–35, Upper arm 22–70, Cuff 10–70, Sleeve seam 5–70, any tolerance 0.1–10.

- **A figure** is that size's intended measurement, whatever shape or range is chosen later. It
  moves no other, except that the page's own upper arm for a drop sleeve is twice the intended
  armhole depth. Shoulders, and their tolerance, count only with a set-in sleeve.
- **A tolerance** replaces the general one for that measurement, in every size. The motif is fitted
  within the chest's.
- **Pasting** from a spreadsheet fills rightward and downward from the current cell, as one step to
  undo. A blank empties its cell. If any cell is refused, or falls outside the table, even a blank
  one, nothing changes and the page says which. If several cells are selected, it starts at their
  top left. Delete empties the selected cells.
- **The table is part of the design,** and is saved, linked, undone and set aside with it. **Clear
  the spec** sets the design aside, and then empties the table. That includes the figures of sizes
  outside the range, which the side bar counts too.

Figures that clash are accepted. That size "Can't be knitted", and has its reasons in place of its
drawing and rows, exactly when:

- the shoulders are wider than half the knitted chest,
- the neck isn't at least 6 cm narrower than the shoulders (or, without a set-in sleeve, half the
  knitted chest),
- the neck is deeper than the armhole,
- the body isn't at least 15 cm longer than the armhole depth,
- the cuff is wider than the upper arm,
- the sleeve seam isn't at least 4 cm longer than its rib, or
- a drop sleeve's upper arm isn't twice the armhole depth.

When a size's knitted chest is smaller than a smaller size's in the range, both are "Out of order",
unless another flag applies. Either way, each names the other. The chest of a size that can't be
knitted isn't compared with any.

The page doesn't judge whether the figures suit a body, or how much ease they give a cap.

## The rules it keeps

These are proved, for every design that the page accepts. Those about rows or chests are for the
sizes that can be knitted. Files are in site/src/rules unless they have a path.

The proofs cover the rows, figures and verdicts that are worked out. **Getting those onto the page
and into the downloads is only tested.** That includes writing a length in centimeters, marking a
cell, and the sentences that explain a flag or a clash. So is reading a figure from what's typed.

- **A size "Can't be knitted" exactly when its figures clash,** in one of the seven ways above, and
  then no code can make rows for it. A size with none of the buyer's figures never clashes.
  (figures.stet, outcome.stet, sweater.stet, site/src/wording.stet)
- **A size "Fits" exactly when nothing is flagged:** its motif fits, every measurement is within its
  tolerance, and no other size has its chest or is out of order with it. So it's within tolerance of
  every buyer's figure that counts. That a figure moves no other is only tested. (outcome.stet,
  report.stet, site/src/wording.stet)
- **The buyer's spec holds only figures within the limits,** and an entry or a paste that's refused
  changes nothing. The values of the limits, that one bad cell stops a whole paste, and which cell
  each part of a paste goes to are only tested. (buyer_spec.stet)
- **Every size whose figures don't clash can be drafted,** measured and written out, and every
  design can be downloaded. None of that can panic, short of running out of memory, and nor can the
  search for a change that fits. No piece thins to one stitch, and a neck never closes again.
  (report.stet, sweater.stet, site/src/downloads.stet)
- **The stitches add up.** On every panel, starting stitches plus increases minus decreases equal
  the finishing stitches, and the count is right after each row on the way. Each change is listed
  at the edge where it happens. (ledger.stet)
- **Left and right mirror each other,** in the needles that are in work, in each row's shaping at
  the sides and the neck, and in the words for it. (panel.stet, ledger.stet)
- **A size whose motif can't fit is flagged,** in exactly two cases. One is that no whole number of
  repeats, the same on the front and the back, puts the chest within its tolerance. That only
  applies if a line of the chart changes yarn. The other is that a chart that isn't blank has more
  lines than the body or the sleeve has rows from its rib to the underarm. Any other size has the
  chart's whole height on the front, the back and the sleeves. A repeat is the narrowest even one
  that the chart is made of. That no other width would knit up unbroken is only tested.
  (repeats.stet, motif.stet, report.stet)
- **Two sizes in a range are both flagged if they have the same chest,** or if the larger size has
  the smaller chest. The verdict is the first of these that applies: "Motif doesn't fit", "Out of
  tolerance", "Same chest" and "Out of order". No other measurement is compared between sizes.
  (report.stet, site/src/wording.stet)
- **Every measurement is reported,** with what was intended. Each one that's outside its tolerance
  is picked out, whatever else is flagged. Only rounding to whole stitches and rows puts one out,
  apart from a chest that was moved to fit the motif. The chest is the one that the rows make. Where
  the other measurements are taken on a panel is the project's own definition, which is tested
  against figures worked out by hand. (report.stet, nearness.stet)
- **A rib has the nearest whole rows to its depth,** unless it's cut short as described above. The
  front and the back have the same hem. A chosen depth is always from 1 to 15 cm, and an entry
  that's refused changes nothing. The page's own depths, and the warning that a rib was cut short,
  are only tested. (ribs.stet, figures.stet, sweater.stet)
- **The depth that's shown for a rib is the one that its rows make.** Its line gives the number of
  rows that are knitted in rib, and their height to the nearest millimeter. (site/src/wording.stet)
- **A rib's depth never moves a finished measurement.** It can still change the verdict, since a
  deep rib may leave no room for the motif, or clash with the buyer's sleeve seam. That the
  neckband, the bands and the stripes stay put is only tested. (report.stet)
- **The motif is centered.** The center needle gets the chart's middle column, and needles that
  mirror each other get opposite columns. If the motif fits, its yarns run on unbroken across
  both side seams, on every row below the underarm. (motif.stet, sweater.stet)
- **The instructions say what the rows are.** Each row has its own number, needles, count and
  shaping. Someone who starts at "Chart line N from st K" and goes on round the chart has it
  centered, on both sides of a neck too. A row that's called plain is all in the yarn that's named.
  The choice between "Dec" and "Bind off", or "Inc" and "Cast on", is only tested.
  (site/src/instructions.stet)
- **Stripes match wherever a seam is linked row for row.** That's the side seams, the whole of a
  raglan, and the sides of a set-in cap. It leaves out the top of that cap, and a drop sleeve's
  armhole. The edges that meet at the sides, the shoulders and the underarms have equal counts. The
  order of the stripes is only tested, against a plain stack of bands. (sweater.stet)
- **Shaping is spread evenly along each slope.** Any stretch of its rows gets its share of the
  stitches, to within less than one. The slopes are a sleeve's taper, a raglan, a shoulder, a
  V-neck, the lowest third of a set-in armhole, and the three parts of a set-in cap. Nothing limits
  how steep one is. How a cap's stitches are divided among its parts is only tested, and so are the
  rows of a round neck, against an ellipse. (evenness.stet)
- **A change that's offered clears every flag,** and keeps the shape, the ribs, the range of sizes
  and the buyer's spec. That holds because each candidate is drafted in every size before it's
  offered. That the smallest change is found, whenever there's one, is only tested, against a plain
  search. A wider repeat is never offered for a chart that's found to join up. Finding that is only
  tested, and so is what a wider repeat does to the chart. No offered change alters a chart that's
  exact copies side by side. (remedies.stet)
- **A painted run between two stitches of the chart has no gap,** and doesn't go past either. That
  it's straight, and that a stroke paints those runs, is only tested. (stroke.stet)

These are only tested too:

- that a design with an empty table and no depths for its ribs has the downloads that it had before
  there were either. Those of 49 designs are set against checksums.
- the size chart and the page's own figures, the depth of the neckband, and the fit of a set-in or a
  drop sleeve's top to the armhole.
- that the "Out by" figures are whole beside a scroll bar. The tests' browser has none that take up
  room, so the column is narrowed by as much.
- the neckband's length. It's set against a tape laid along the neck's rows, for every neckline.
  It's 95% of that edge, to within a stitch and 4 mm.
- the layout of both downloads, which are read back for generated designs. Other tests knit those
  designs from the instructions' words alone.
- saving, links, undo, the designs that are set aside, and a stroke on the chart that the browser
  cancels. Every name that a set-aside design can have is measured, from 320 to 1366 wide.
- that a typed figure is kept or refused however it's left, by keys, a mouse or an emulated finger.
  No real phone or pen has been tried.
- that a field shows the design's figure, unless it has typing or is marked. Random runs of typing,
  undoing and redoing are set against a model.
- that any design can be drawn. Stitches of the body, the close-up and a flat panel are read back
  from the painted pixels. The sewn-on sleeves and the collar are checked only by where they're laid
  out.

The limits on a design, such as the range of gauges, are checked at run time whenever one is typed,
linked to or read from the browser's storage. One that breaks them is refused. If the saved design
can't be read, the usual one is shown, and the page says so until the next change. It also says if
the designs that were set aside can't be read.

Nobody has knitted from these instructions, so make a sample first. The page can't know how the yarn
stretches. A neckband is always 95% of its edge, and a set-in cap keeps its ease, which in the usual
yarn and with the page's own figures makes its edge 2% to 16% longer than its armhole. Neither is
measured against the tolerance, so check on the sample that the neck goes over a head and the cap
lies smooth. A steep taper isn't flagged either.

## What the brief left open

- The size chart and the ease are this project's own, and are in rules/sizes.stet.
- Instructions are for a flat-bed machine that can shape both edges on any row. The rib and the
  motif are counted at the same gauge as plain knitting.
- Stitches bound off partway up count as decreases. The finishing stitches are those on the last
  row.
- A seam takes half a stitch from each edge, so a body panel is whole repeats plus one stitch. That
  needs a repeat of even width, which can be from 2 to 24.
- Every size has the motif's middle at center back, as at center front, like the approved sample.
  The back is never moved half a repeat over, even where that would fit.
- The motif is fitted round the chest, where one of its bands ends at the underarm. A sleeve tapers,
  so there it's centered and the seam cuts it.
- A band that the rib would cut is left out. If that's the motif's band that ends at the underarm,
  on the body or the sleeve, the size is flagged.
- A size that whole repeats don't suit keeps its chest to the nearest stitch on each side, even if
  that cuts the motif.
- The general tolerance applies to every measurement that has none in the buyer's spec. Each is
  taken to the nearest millimeter.
- A drop sleeve's rows meet the body's at a right angle, so its stripes can't match at the armhole.

## The code

In site/src, rules/ has the knitting, drawing/ lays out and paints the stitches, studio.stet has the
state, and views/ has the page. A text field goes inside a `FieldUndo` (views/undo_keys.stet), which
takes the undo keys from the browser.

It uses Stet's look, data_table and its grid, zoomable, undo, icons, tabs, menus, toasts, tooltips
and shortcuts. The buyer's spec has the grid's cursor and rows, but not its outer view or its paste,
which would report refused cells as changed and wouldn't say which fall outside the table. It leaves
out panes, since the side bar has to move below the garment on a phone, and dialog, since the
garment should stay in view while its chart is painted.
