// A button for each size, with its chest and whether it is flagged.
import icons { Icon }
import ../studio
import ../wording { cm, verdict }

pub view SizeStrip() {
  <div class="sizes" role="group" aria-label="Size on show">
    for report in studio.reports key report.sweater.size {
      size = report.sweater.size
      <button
        type="button"
        class="plain"
        class.is-flagged={report.is_flagged()}
        aria-label="Size {size.label}"
        aria-describedby="verdict-{size.name}"
        aria-pressed={size == studio.report.sweater.size}
        on.click={studio.show_size(size)}
      >
        <strong>{size.label}</strong>
        <span class="chest">"{cm(report.reading(:chest).knitted)} cm"</span>
        <span class="verdict" id="verdict-{size.name}">
          <Icon name={if report.is_flagged() { icons.flag } else { icons.check }}/>
          <span class="words">{verdict(report)}</span>
        </span>
      </button>
    }
  </div>
}
