// The designs that a link, a ready-made motif, clearing the spec or another of them has replaced.
import icons { Icon }
import widgets/toasts
import ../rules/design { Design }
import ../studio
import ./swatch { Swatch }

action discard(design: Design) {
  overlap if running

  studio.discard(design)
  if await toasts.show_with_button("Discarded a design.", "Put it back") {
    studio.add_to_shelf(design)
  }
}

pub view Shelf() {
  <h2>"Set aside"</h2>
  for at, design in studio.set_aside key at {
    whose = if design.buyer.filled_cells() > 0 { ", buyer's spec" } else { "" }
    title = "{design.cut.fit.label}, {design.cut.neckline.label}, {design.cut.sleeve.label}{whose}"
    <div class="kept">
      <button
        type="button"
        aria-pressed={design == studio.design}
        on.click={studio.replace_work(:set_aside_design(design))}
      >
        <Swatch class="swatch" motif={design.pattern.motif} colorway={design.colors}/>
        {title}
      </button>
      <button
        type="button"
        class="icon ghost"
        aria-label="Discard {title}"
        data-tip="Discard"
        on.click={discard(design)}
      >
        <Icon name={icons.x}/>
      </button>
    </div>
  }
}
