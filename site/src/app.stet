import widgets/tooltips
import ./stage { Readout, Stage }
import ./toolbar { Toolbar }
import ./troop { Troop, WaterLedger }

view Page() {
  <main class="dark">
    <header class="intro"><h1>"Hot Spring Terraces"</h1></header>
    <section class="stage" aria-label="The mountainside"><Toolbar/><Stage/><Readout/></section>
    <section class="troop" aria-label="The troop"><Troop/><WaterLedger/></section>
    <tooltips.Tooltips/>
  </main>
}
