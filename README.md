# Sweater Stitch Configurator

A page for a knitwear technician. It turns a yarn density, a fit, a neckline, a sleeve and a
repeating motif into whole stitches and rows, for any range of sizes from XS to 3XL. It runs in the
browser with no server. It's written in Stet, whose pages are experimental, and it has only been
tried in Chromium.

    stet run --watch                  # serves the page, and prints its address
    stet prove --thorough             # proves the claims
    stet test --thorough --scripts    # runs the tests, some of which need Chromium

## Using it

Make your choices in the side bar, and pick a size along the top. Under **Edit the chart**, you can
paint a motif of your own.

- **Garment** draws the sweater stitch by stitch, beside its difference from each intended
  measurement and a close-up of the side seam. A flagged size says why, and offers a small change
  that would fit every size, if it finds one.
- **Row by row** has the instructions for the front, the back, the sleeve and the neckband.
- **All sizes** puts the whole range side by side.
- **Download** saves every row of every panel and size, as a knitting sheet or a spreadsheet.

The design is kept in the browser, and **Copy link** shares it. Ctrl or Command with Z undoes a
change, and with Shift too redoes it.

## The rules it keeps

These are proved in site/src/rules, for every call that returns.

- **The stitches add up.** On every panel, starting stitches plus increases minus decreases equal
  the finishing stitches, and the count is right after each row on the way. (ledger.stet)
- **Left and right mirror each other,** in the needles that are in work, and in each row's shaping
  at the sides and the neck. (panel.stet, ledger.stet)
- **A size whose motif can't fit is flagged.** That's exactly when no whole number of repeats, the
  same on the front and the back, puts the chest within the tolerance. A size with no flag has
  whole repeats across its chest, and every measurement that's listed is within the tolerance.
  Taking those measurements from the rows is only tested, and so is telling a motif from plain
  stripes. (repeats.stet, report.stet)
- **The motif is centered.** The center needle gets the chart's middle column, and needles that
  mirror each other get opposite columns. With whole repeats, both edges get the same column.
  Looking up each column's yarn is only tested. (motif.stet, repeats.stet)
- **Stripes match across the seams.** Each row of the front is in the same stripe as that row of the
  back, and each row of a sleeve's cap as the body row that it's linked to. A raglan has no rows
  left over. The order of the stripes is only tested. (sweater.stet)
- **Shaping is spread evenly.** Any stretch of one slope gets its share of the stitches, to within
  less than one. A curve is several slopes, and choosing them is only tested. (slope.stet)

These are only tested:

- that a design can be drafted at all, that no piece thins to one stitch, and that edges which are
  sewn together have equal counts. These run on generated designs, and at the extreme gauges.
- the size chart and the intended measurements, the neckband's length, and the changes that are
  offered for a flag.
- the wording of the instructions. One test follows the words as a knitter would, and counts.
- all that the page shows, saves and downloads. Stitches of the body, the close-up and a flat panel
  are read back from the painted pixels. The sewn-on sleeves and the collar are checked only by
  where they're laid out.

Nobody has knitted from these instructions, so make a sample first.

## What the brief left open

- The size chart and the ease are this project's own, and are in rules/sizes.stet.
- Instructions are for a flat-bed machine that can shape both edges on any row. The rib and the
  motif are counted at the same gauge as plain knitting.
- Stitches bound off partway up count as decreases. The finishing stitches are those on the last row.
- A seam takes half a stitch from each edge, so a body panel is whole repeats plus one stitch. That
  needs a repeat of even width, which can be from 2 to 24.
- The motif is fitted round the chest, where one of its bands ends at the underarm. A sleeve tapers,
  so there it's centered and the seam cuts it.
- A band that the rib would cut is left out. If a very tall motif on a short body loses its chest
  band that way, the chest is still fitted to it.
- A flagged size keeps its chest to the nearest stitch on each side, even if that cuts the motif.
- One tolerance applies to every measurement, each taken to the nearest millimeter. A loose one can
  round two sizes to the same chest, and the page then says so.
- A drop sleeve's rows meet the body's at a right angle, so its stripes can't match at the armhole.

## The code

In site/src, rules/ has the knitting, drawing/ lays out and paints the stitches, studio.stet has the
state, and views/ has the page.

It uses Stet's look, data_table, zoomable, undo, icons, tabs, menus, toasts, tooltips and shortcuts.
It leaves out panes, since the side bar has to move below the garment on a phone, and dialog, since
the garment should stay in view while its chart is painted.
