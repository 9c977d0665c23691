import widgets/dialog
import widgets/toasts
import widgets/tooltips
import ./deposits
import ./game
import ./help { Help }
import ./keyboard
import ./legend { MineralKey, WaterKey }
import ./piece_card { PieceCard }
import ./rules/minerals
import ./showing
import ./stage { Readout, Stage }
import ./toolbar { Toolbar }
import ./trail { Trail, Triumph }
import ./troop { Troop, WaterLedger }

// No handler or task lays down minerals without asking whether the page is visible.
claim never uses minerals.deposit except [deposits.deposit_if_visible]

view Page() {
  <main class="dark" on.keydown={keyboard.press_anywhere(event)}>
    <header class="intro">
      <div class="masthead"><h1>"Hot Spring Terraces"</h1><Help/></div>
      <Trail/>
    </header>
    <section class="stage" aria-label="The mountainside">
      <Toolbar/>
      <Stage/>
      <Readout/>
      if showing.is_won { <Triumph/> }
    </section>
    <section class="troop" aria-label="The troop">
      if game.is_shaping { <PieceCard/> }
      <Troop/>
      <WaterLedger/>
      <WaterKey/>
      <MineralKey/>
    </section>
    <dialog.ConfirmDialog/>
    <toasts.ToastList/>
    <tooltips.Tooltips/>
  </main>
}
