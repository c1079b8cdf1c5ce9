// The sweater, drawn stitch by stitch, beside its measurements.
import browser
import extra/zoomable { Zoom, Zoomable }
import ../drawing/flat_lay { FlatLay }
import ../drawing/paint
import ../studio
import ./measurements { Measurements, Verdict }

const sweep_milliseconds = 350.0

pub view Garment() {
  <div class="garment">
    <Picture/>
    <div class="stack">
      <Verdict/>
      <Measurements/>
    </div>
  </div>
}

view Picture() {
  var shows_back = false
  var zoom = Zoom.new()
  live width = if @zoom.scale > 1.5 { 4000 } else { 1600 }

  task redraw {
    restart on studio.design, studio.report.sweater.size, @shows_back, @width

    // A short wait lets a burst of changes, as from a slider, share one painting.
    await sleep(40ms)
    lay = FlatLay(studio.design, studio.report.sweater, @shows_back)
    await sweep_in(paint.sweater(studio.design, lay, @width))
  }

  <figure>
    <Zoomable label="The sweater" zoom={edit @zoom} fills={true}>
      <canvas
        id="sweater"
        width="800"
        height="700"
        role="img"
        aria-label={description(@shows_back)}
      ></canvas>
    </Zoomable>
    <div class="segmented" role="group" aria-label="Side on show">
      <button type="button" aria-pressed={not @shows_back} on.click={@shows_back = false}>
        "Front"
      </button>
      <button type="button" aria-pressed={@shows_back} on.click={@shows_back = true}>"Back"</button>
    </div>
  </figure>
}

fn description(shows_back: Bool) -> Text {
  cut = studio.design.cut
  side = if shows_back { "Back" } else { "Front" }
  "{side} of size {studio.report.sweater.size.label}: {cut.neckline.label}, {cut.sleeve.label}"
}

// Replaces the picture from the hem up, as it would come off the machine.
fn sweep_in(sheet: HTMLCanvasElement) {
  canvas = document.element("canvas#sweater")
  pen = canvas.get_context("2d") else return
  is_instant = canvas.width != sheet.width or Window.matches_media("(prefers-reduced-motion)")
  if is_instant {
    canvas.width = sheet.width
    canvas.height = sheet.height
    return pen.draw_image(sheet, 0, 0)
  }

  start = await Window.next_frame()
  var done = sheet.height
  while done > 0 {
    share = ((await Window.next_frame()) - start) / sweep_milliseconds
    top = (F64(sheet.height) * (1.0 - share)).to_int_clamped(0, done - 1)
    pen.clear_rect(0, top, sheet.width, done - top)
    pen.draw_image(sheet, 0, top, sheet.width, done - top, 0, top, sheet.width, done - top)
    done = top
  }
}
