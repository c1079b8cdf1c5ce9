// The side bar, where the design is chosen.
import widgets/toasts
import ../rules/library
import ../rules/motif { Yarn }
import ../rules/pattern { Placement, max_spacing, max_stripe }
import ../rules/ribs { Rib }
import ../rules/sizes { BodyLength, BodySize, Fit, Neckline, SleeveLength, SleeveStyle }
import ../studio { change }
import ../wording { cm, rib_complaint, spec_summary }
import ./chart_editor { ChartEditor }
import ./fields { Choice, RowCount }
import ./shelf { Shelf }
import ./swatch { Swatch }
import ./typing { RowsField, StitchesField, TextField, ToleranceField }

pub view Controls() {
  <aside aria-label="Design">
    if not studio.set_aside.is_empty() { <section><Shelf/></section> }
    <ShapeControls/>
    <PatternControls/>
    <YarnControls/>
    <RangeControls/>
  </aside>
}

view ShapeControls() {
  cut = studio.design.cut

  <section>
    <h2>"Shape"</h2>
    <Choice
      legend="Fit"
      labels={Fit.all.map(it => "{it.label}")}
      chosen={Int(cut.fit)}
      on.choose={change(it => it.cut.fit = Fit.all[value])}
    />
    <Choice
      legend="Length"
      labels={BodyLength.all.map(it => "{it.label}")}
      chosen={Int(cut.body_length)}
      on.choose={change(it => it.cut.body_length = BodyLength.all[value])}
    />
    <Choice
      legend="Neckline"
      labels={Neckline.all.map(it => "{it.label}")}
      chosen={Int(cut.neckline)}
      on.choose={change(it => it.cut.neckline = Neckline.all[value])}
    />
    <Choice
      legend="Sleeve"
      labels={SleeveStyle.all.map(it => "{it.label}")}
      chosen={Int(cut.sleeve)}
      on.choose={change(it => it.cut.sleeve = SleeveStyle.all[value])}
    />
    <Choice
      legend="Arm"
      labels={SleeveLength.all.map(it => "{it.label}")}
      chosen={Int(cut.sleeve_length)}
      on.choose={change(it => it.cut.sleeve_length = SleeveLength.all[value])}
    />
    <div class="side-by-side">
      for rib in Rib.all {
        <TextField
          label="{rib.label}, cm"
          figure={cut.ribs.get(rib).map(it => "{it}") else ""}
          placeholder={cm(cut.own_rib_depth(rib))}
          on.enter={enter_rib(rib, value)}
        />
      }
    </div>
    <small class="muted filled-cells">{spec_summary(studio.design)}</small>
  </section>
}

fn enter_rib(rib: Rib, text: Str) {
  var ribs = copy studio.design.cut.ribs
  if not ribs.enter(rib, text) { return toasts.show(rib_complaint(rib), kind: :error) }
  change(it => it.cut.ribs = ribs)
}

view PatternControls() {
  pattern = studio.design.pattern

  <section>
    <h2>"Motif and stripes"</h2>
    <div class="motifs" role="group" aria-label="Motif">
      for choice in library.motifs key choice.name {
        <button
          type="button"
          class="plain"
          aria-pressed={choice.value == pattern.motif}
          on.click={studio.replace_work(:ready_made_chart(choice.value))}
        >
          <Swatch class="swatch" motif={choice.value} colorway={studio.design.colors}/>
          {choice.name}
        </button>
      }
    </div>
    <details>
      <summary>"Edit the chart"</summary>
      <ChartEditor/>
    </details>
    <Choice
      legend="Place"
      labels={Placement.all.map(it => "{it.label}")}
      chosen={Int(pattern.placement)}
      on.choose={change(it => it.pattern.placement = Placement.all[value])}
    />
    <RowCount
      label="Stripe"
      rows={pattern.stripe}
      most={max_stripe}
      on.count={studio.drag("stripe", it => it.pattern.stripe = value)}
      on.release={studio.end_drag()}
    />
    <RowCount
      label="Spacing"
      rows={pattern.spacing}
      most={max_spacing}
      on.count={studio.drag("spacing", it => it.pattern.spacing = value)}
      on.release={studio.end_drag()}
    />
  </section>
}

view YarnControls() {
  fn choose_gauge(name: Str) {
    choice = library.gauges.first_where(it => it.name == name) else return
    change(it => it.gauge = choice.value)
  }

  gauge = studio.design.gauge
  weight = library.gauges.first_where(it => it.value == gauge)

  <section>
    <h2>"Yarn"</h2>
    <select
      aria-label="Yarn weight"
      value={weight?.name else "own"}
      on.change={choose_gauge(value)}
    >
      for choice in library.gauges key choice.name {
        <option value={choice.name}>{choice.name}</option>
      }
      if weight is none { <option value="own">"Your own swatch"</option> }
    </select>
    <div class="side-by-side">
      <StitchesField
        label="Stitches in 10 cm"
        figure={gauge.stitches}
        on.enter={change(it => it.gauge.stitches = value)}
      />
      <RowsField
        label="Rows in 10 cm"
        figure={gauge.rows}
        on.enter={change(it => it.gauge.rows = value)}
      />
    </div>
    <small class="muted">"From 10 to 70 stitches, and 14 to 100 rows."</small>
    <ColorControls/>
  </section>
}

view ColorControls() {
  <div class="colorways" role="group" aria-label="Colorway">
    for choice in library.colorways key choice.name {
      <button
        type="button"
        class="plain"
        aria-label={choice.name}
        data-tip={choice.name}
        aria-pressed={choice.value == studio.design.colors}
        on.click={change(it => it.colors = choice.value)}
      >
        for yarn in Yarn.all {
          <span style.background-color="{choice.value.color_of(yarn)}"></span>
        }
      </button>
    }
  </div>
  <div class="side-by-side">
    for yarn in Yarn.all {
      <label>
        "{yarn.letter} · {yarn.role}"
        <input
          type="color"
          value={studio.design.colors.color_of(yarn)}
          on.change={change(it => it.colors.dye(yarn, value))}
        />
      </label>
    }
  </div>
}

view RangeControls() {
  <section>
    <h2>"Sizes"</h2>
    <div class="side-by-side">
      <label>
        "Smallest"
        <select value={studio.design.smallest} on.change={change(it => it.start_at(value))}>
          for size in BodySize.all { <option value={size.name}>{size.label}</option> }
        </select>
      </label>
      <label>
        "Largest"
        <select value={studio.design.largest} on.change={change(it => it.end_at(value))}>
          for size in BodySize.all { <option value={size.name}>{size.label}</option> }
        </select>
      </label>
    </div>
    <ToleranceField
      label="Tolerance, ± cm"
      figure={studio.design.tolerance}
      on.enter={change(it => it.tolerance = value)}
    />
    <small class="muted">
      "How far any measurement may be from what's intended, up to 10 cm, unless the buyer's spec says otherwise. The chest uses this room to fit whole repeats."
    </small>
  </section>
}
