// Why a size can't be knitted.
import ../rules/outcome { Outcome }
import ../studio
import ../wording { reasons, verdict }

pub view Clashes(outcome: Outcome, children: view() = view() {}) {
  <div class="alert warning clashes" role="status">
    <div>
      <strong>"{outcome.size.label}: {verdict(outcome)}"</strong>
      for reason in reasons(studio.design, outcome) { <p>{reason}</p> }
      children()
    </div>
  </div>
}

pub view AllClashes() {
  for outcome in studio.outcomes key outcome.size {
    if outcome.report is none { <Clashes outcome={outcome}/> }
  }
}
