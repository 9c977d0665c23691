import widgets/tooltips
import ./stage { Readout, Stage }
import ./toolbar { Toolbar }

view Page() {
  <main class="dark">
    <header class="intro"><h1>"Hot Spring Terraces"</h1></header>
    <section class="stage" aria-label="The mountainside"><Toolbar/><Stage/><Readout/></section>
    <tooltips.Tooltips/>
  </main>
}
