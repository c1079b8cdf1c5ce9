import widgets/tabs
import widgets/tooltips
import ./views/controls { Controls }
import ./views/garment { Garment }
import ./views/grading { Grading }
import ./views/panels { Panels }
import ./views/size_strip { SizeStrip }

table Workspace | label: Str {
  garment       | "Garment"
  panels        | "Row by row"
  grading       | "All sizes"
}

var workspace = Workspace.garment

view Page() {
  <div class="app">
    <header>
      <img src="/icon.svg" alt="" width="28" height="28"/>
      <h1>"Sweater Stitch Configurator"</h1>
    </header>
    <Controls/>
    <main>
      <SizeStrip/>
      <tabs.Tabs
        id="workspace"
        aria-label="Workspace"
        items={Workspace.all}
        selected={@workspace}
        on.select={@workspace = value}
      >
        view label(tab) { {tab.label} }
      </tabs.Tabs>
      <tabs.Panel id="workspace" class="workspace">
        match @workspace {
          :garment => <Garment/>
          :panels => <Panels/>
          :grading => <Grading/>
        }
      </tabs.Panel>
    </main>
    <tooltips.Tooltips/>
  </div>
}
