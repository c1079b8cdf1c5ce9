// The sweater, drawn stitch by stitch, beside its measurements.
import extra/zoomable { Zoom, Zoomable }
import ../drawing/close_up
import ../drawing/flat_lay
import ../rules/report { Report }
import ../rules/sweater { Sweater }
import ../studio
import ./knitting { Knitting }
import ./measurements { Measurements, RibDepths, Verdict }

pub view Garment(report: Report) {
  <div class="garment">
    <Picture sweater={report.sweater}/>
    <div class="stack">
      <Verdict report={report}/>
      <Measurements report={report}/>
      <RibDepths report={report}/>
      <SideSeam sweater={report.sweater}/>
    </div>
  </div>
}

view Picture(sweater: Sweater) {
  var shows_back = false
  var zoom = Zoom.new()
  live scene = flat_lay.scene(studio.design, sweater, @shows_back)

  <figure class="worktop">
    <Zoomable label="The sweater" zoom={edit @zoom} fills={true}>
      <Knitting
        id="sweater"
        class="sweater"
        scene={@scene}
        pixels={if @zoom.scale > 1.5 { 4000 } else { 1600 }}
        label={description(@shows_back)}
      />
    </Zoomable>
    <div class="segmented" role="group" aria-label="Side on show">
      <button type="button" aria-pressed={not @shows_back} on.click={@shows_back = false}>
        "Front"
      </button>
      <button type="button" aria-pressed={@shows_back} on.click={@shows_back = true}>"Back"</button>
    </div>
  </figure>
}

fn description(shows_back: Bool) -> Text {
  cut = studio.design.cut
  side = if shows_back { "Back" } else { "Front" }
  "{side} of size {studio.outcome.size.label}: {cut.neckline.label}, {cut.sleeve.label}"
}

view SideSeam(sweater: Sweater) {
  live scene = close_up.side_seam(studio.design, sweater)

  <figure class="close-up">
    <Knitting id="seam" class="seam" scene={@scene} pixels={700} label="Close-up of the side seam"/>
    <figcaption>
      <span>"Front"</span><span class="tick">"Side seam"</span><span>"Back"</span>
    </figcaption>
  </figure>
}
