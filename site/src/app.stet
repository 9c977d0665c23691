import widgets/tooltips
import ./deposits { MineralKey }
import ./game
import ./stage { Readout, Stage }
import ./toolbar { Toolbar }
import ./trail { Trail, Triumph }
import ./troop { Troop, WaterLedger }

view Page() {
  <main class="dark">
    <header class="intro"><h1>"Hot Spring Terraces"</h1><Trail/></header>
    <section class="stage" aria-label="The mountainside">
      <Toolbar/>
      <Stage/>
      <Readout/>
      if game.is_won { <Triumph/> }
    </section>
    <section class="troop" aria-label="The troop"><Troop/><WaterLedger/><MineralKey/></section>
    <tooltips.Tooltips/>
  </main>
}
