import icons { Icon }
import widgets/dialog
import widgets/shortcuts
import ./keyboard

pub view Help() {
  var is_open = false

  <button
    class="icon ghost small"
    aria-label="How it works"
    data-tip="How it works"
    on.click={@is_open = true}
  >
    <Icon name={icons.circle_question_mark}/>
  </button>
  if @is_open {
    <dialog.Dialog class="help" aria-label="The rules" on.close={@is_open = false}>
      <header>
        <h2>"How it works"</h2>
        <button class="primary" on.click={@is_open = false}>"Back to the slope"</button>
      </header>
      <p>"Carve until every monkey is content. Do it within par to earn a yuzu."</p>
      <div class="topics">
        <AboutWater/>
        <AboutMonkeys/>
        <AboutCarving/>
        <section><h3>"Keys"</h3><shortcuts.Sheet commands={keyboard.carving_commands}/></section>
        <AboutMaking/>
        <AboutSharing/>
      </div>
    </dialog.Dialog>
  }
}

view AboutWater() {
  <section>
    <h3>"Water"</h3>
    <ul>
      <li>"A spring marked 8 × 52° gives 8 units of water at 52 °C."</li>
      <li>"Streams mix in proportion to their flow."</li>
      <li>
        "Pools side by side are one bath. The broader it is, and the thinner its stream, the "
        "more heat it loses."
      </li>
      <li>
        "Water is shared evenly among spillways and falls, and odd units go to the leftmost. Of "
        "two spillways that cross, that's the one that starts further left."
      </li>
      <li>
        "A bath with no spillway or fall trickles over its whole lip. Trickles run under crags."
      </li>
      <li>"On each step down, a spillway loses no heat, a trickle loses 2% and a fall 12%."</li>
    </ul>
  </section>
}

view AboutMonkeys() {
  <section>
    <h3>"Monkeys"</h3>
    <ul>
      <li>
        "In the order listed, each picks the reachable bath nearest its favorite temperature "
        "that still has a seat. A pool seats two."
      </li>
      <li>
        "It gets in if that's within 2° of its favorite, and otherwise waits on the rim. A monkey "
        "on the rim holds its seat, and counts as company."
      </li>
      <li>
        "Elders want no youngsters in their bath, and youngsters want another. A mother wants "
        "her child in her bath, or in one directly above or below."
      </li>
      <li>"Crags block the way, and so do streams of 50° or more. A pool's rim is a bridge."</li>
      <li>"A monkey whose stone is in a scalding stream can step off to either bank."</li>
    </ul>
  </section>
}

view AboutCarving() {
  <section>
    <h3>"Carving"</h3>
    <ul>
      <li>"Click for one carving, or drag for several. Going over one again fills it in."</li>
      <li>"Point at any water to read its flow and its temperature."</li>
      <li>"With the slope in focus, the arrow keys aim, and Enter or Space carves."</li>
    </ul>
  </section>
}

view AboutMaking() {
  <section>
    <h3>"Making a slope"</h3>
    <ul>
      <li>
        "“Make a slope” starts from bare snow, or from a copy of the slope that's showing. You "
        "can keep 50, counting those that you're sent."
      </li>
      <li>
        "In Shape, place crags, up to 6 springs and up to 12 monkeys, one to a spot. To move, "
        "change or remove a monkey, click its stone. The keys 1 to 6 choose a tool."
      </li>
      <li>
        "Within a rank, monkeys choose baths in the order placed. Place a youngster before its "
        "mother. It can't be removed or change rank while she has it."
      </li>
      <li>
        "In Carve, solve your slope. Its par is the fewest carvings that have solved it since its "
        "shape last changed."
      </li>
      <li>
        "A change of shape removes the carvings that no longer fit. Undo brings them back, and "
        "the par too."
      </li>
      <li>
        "“Mirror”, in Shape, flips the slope and its carvings left to right, and keeps the par. "
        "Odd units and ties still go left, so a par that depends on them may not hold the other "
        "way round. Mirroring back restores it."
      </li>
    </ul>
  </section>
}

view AboutSharing() {
  <section>
    <h3>"Sharing"</h3>
    <ul>
      <li>"Once a slope has a par, “Share” copies a link to send to a friend."</li>
      <li>
        "Opening it adds the slope to their list, with your par and none of your carvings. Your "
        "later changes don't reach it."
      </li>
      <li>
        "A slope that you're sent can be played, copied, shared on or deleted, but not shaped or "
        "renamed."
      </li>
    </ul>
  </section>
}
