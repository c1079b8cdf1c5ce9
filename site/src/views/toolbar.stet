// What can be done with the design as a whole.
import browser
import icons { Icon }
import widgets/menus
import ../downloads
import ../links
import ../studio

pub view Toolbar() {
  <div class="row">
    <button
      type="button"
      class="icon ghost"
      aria-label="Undo"
      data-tip="Undo"
      disabled={not studio.can_undo}
      on.click={studio.undo()}
    >
      <Icon name={icons.undo_2}/>
    </button>
    <button
      type="button"
      class="icon ghost"
      aria-label="Redo"
      data-tip="Redo"
      disabled={not studio.can_redo}
      on.click={studio.redo()}
    >
      <Icon name={icons.redo_2}/>
    </button>
    <button type="button" class="ghost" on.click={links.copy_link()}>
      <Icon name={icons.link}/>"Copy link"
    </button>
    <menus.Menu class="primary">
      view label() { <Icon name={icons.download}/>"Download" }
      <menus.MenuItem on.click={download("sweater.txt", downloads.knitting_sheet(studio.design))}>
        "Knitting sheet (text)"
      </menus.MenuItem>
      <menus.MenuItem on.click={download("sweater.csv", downloads.spreadsheet(studio.design))}>
        "Every row (CSV)"
      </menus.MenuItem>
    </menus.Menu>
  </div>
}

fn download(name: Str, text: Text) { Files.download(File([text], name)) }
