import widgets/tooltips
import ./views/controls { Controls }
import ./views/garment { Garment }
import ./views/size_strip { SizeStrip }

view Page() {
  <div class="app">
    <header>
      <img src="/icon.svg" alt="" width="28" height="28"/>
      <h1>"Sweater Stitch Configurator"</h1>
    </header>
    <Controls/>
    <main>
      <SizeStrip/>
      <Garment/>
    </main>
    <tooltips.Tooltips/>
  </div>
}
