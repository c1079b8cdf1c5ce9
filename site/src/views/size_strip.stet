// A button for each size, with its chest and whether it is flagged.
import icons { Icon }
import ../studio
import ../wording { cm, verdict }

pub view SizeStrip() {
  <div class="sizes" role="group" aria-label="Size on show">
    for outcome in studio.outcomes key outcome.size {
      size = outcome.size
      <button
        type="button"
        class="plain"
        class.is-flagged={outcome.is_flagged()}
        aria-label="Size {size.label}"
        aria-describedby="verdict-{size.name}"
        aria-pressed={size == studio.outcome.size}
        on.click={studio.show_size(size)}
      >
        <strong>{size.label}</strong>
        <span class="chest">
          if outcome.report is some(report) { "{cm(report.reading(:chest).knitted)} cm" }
        </span>
        <span class="verdict" id="verdict-{size.name}">
          <Icon name={if outcome.is_flagged() { icons.flag } else { icons.check }}/>
          <span class="words">{verdict(outcome)}</span>
        </span>
      </button>
    }
  </div>
}
