import widgets/tabs
import widgets/toasts
import widgets/tooltips
import ./studio
import ./views/buyer_table { BuyerTable }
import ./views/clashes { Clashes }
import ./views/controls { Controls }
import ./views/garment { Garment }
import ./views/grading { Grading }
import ./views/measurements { Remedies }
import ./views/panels { Panels }
import ./views/size_strip { SizeStrip }
import ./views/toolbar { Toolbar }
import ./views/typing { leave_field_by_touch }
import ./views/undo_keys { run_shortcut }

table Workspace | label: Str {
  garment       | "Garment"
  panels        | "Row by row"
  grading       | "All sizes"
  buyer         | "Buyer's spec"
}

var workspace = Workspace.garment

view Page() {
  <div
    class="app"
    class.shows-garment={@workspace == :garment}
    on.keydown={run_shortcut(event)}
    on.pointerdown={leave_field_by_touch(event)}
  >
    <header>
      <img src="/icon.svg" alt="" width="28" height="28"/>
      <h1>"Sweater Stitch Configurator"</h1>
      <Toolbar/>
    </header>
    <Controls/>
    <main>
      if studio.is_design_unreadable {
        <div class="alert warning" role="alert">
          "Your saved design couldn't be read, so this is the usual one."
        </div>
      }
      if studio.is_shelf_unreadable {
        <div class="alert warning" role="alert">
          "The designs that you set aside couldn't be read."
        </div>
      }
      <SizeStrip/>
      <tabs.Tabs
        id="workspace"
        aria-label="Workspace"
        items={Workspace.all}
        selected={@workspace}
        on.select={@workspace = value}
      >
        view label(tab) { {tab.label} }
      </tabs.Tabs>
      <tabs.Panel id="workspace" class="workspace">
        match (@workspace, studio.outcome.report) {
          (:garment, some(report)) => <Garment report={report}/>
          (:garment, none) => <Clashes outcome={studio.outcome}><Remedies/></Clashes>
          (:panels, some(report)) => <Panels sweater={report.sweater}/>
          (:panels, none) => <Clashes outcome={studio.outcome}/>
          (:grading, _) => <Grading/>
          (:buyer, _) => <BuyerTable/>
        }
      </tabs.Panel>
    </main>
    <toasts.ToastList/>
    <tooltips.Tooltips/>
  </div>
}
