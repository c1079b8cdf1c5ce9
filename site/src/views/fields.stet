// The kinds of control that the design is chosen with.

// A row of buttons, of which one is pressed. `chosen` and `on.choose` are places in `labels`.
pub view Choice(legend: Str, labels: [Text], chosen: Int, on.choose: Int) {
  <div class="choice">
    <span aria-hidden="true">{legend}</span>
    <div class="segmented" role="group" aria-label={legend}>
      for at, label in labels key at {
        <button type="button" aria-pressed={at == chosen} on.click={on.choose(at)}>{label}</button>
      }
    </div>
  </div>
}

pub view RowCount(label: Str, rows: Int, most: Int, on.count: Int, on.release) {
  <label class="choice">
    <span>{label}</span>
    <span class="slider">
      <input
        type="range"
        data-leaves-field=""
        aria-label={label}
        min="0"
        max={most}
        value={rows}
        on.input={on.count(value)}
        on.change={on.release()}
      />
      <span class="muted">
        if rows == 0 { "none" } else { {rows.with_noun("row", "rows")} }
      </span>
    </span>
  </label>
}
