// A canvas that shows a scene in the design's yarns, and redraws as either of them changes.
import browser
import ../drawing/paint
import ../drawing/strip { Scene }
import ../studio

const sweep_milliseconds = 350.0

// `pixels` is the width to paint at, whatever width the canvas is shown at.
pub view Knitting(scene: Scene, pixels: Int, label: Str, ...canvas) {
  var surface: HTMLCanvasElement? = none

  task redraw {
    restart on scene, pixels, studio.design

    // A short wait lets a burst of changes, as from a slider, share one painting.
    await sleep(30ms)
    await sweep_in(paint.sheet(studio.design, scene, pixels), @surface else return)
  }

  <canvas role="img" aria-label={label} on.mount={@surface = element} ...></canvas>
}

// Replaces the picture from the hem up, as it would come off the machine.
fn sweep_in(sheet: HTMLCanvasElement, canvas: HTMLCanvasElement) {
  pen = canvas.get_context("2d") else return
  is_resized = canvas.width != sheet.width or canvas.height != sheet.height
  if is_resized or Window.matches_media("(prefers-reduced-motion)") {
    canvas.width = sheet.width
    canvas.height = sheet.height
    return pen.draw_image(sheet, 0, 0)
  }

  start = await Window.next_frame()
  var done = sheet.height
  while done > 0 {
    share = ((await Window.next_frame()) - start) / sweep_milliseconds
    top = (F64(sheet.height) * (1.0 - share)).to_int_clamped(0, done - 1)
    pen.clear_rect(0, top, sheet.width, done - top)
    pen.draw_image(sheet, 0, top, sheet.width, done - top, 0, top, sheet.width, done - top)
    done = top
  }
}
