// The minerals on each slope, which build up while it's being watched.
import ./game
import ./hand
import ./rules/minerals { Crust, deposit }
import ./rules/seating { Bath }
import ./saving { minerals_save }
import ./showing

const time_per_layer = 1500ms

live saved = minerals_save()

// A pool that's filled in keeps its crust under the snow, so Undo brings back its colors too.
pub live crusts = @saved.value.crusts_on(game.slope.id())

task gather {
  // Another window's layer starts the wait again, or each window would add layers of its own.
  restart on @crusts

  loop {
    await sleep(time_per_layer)
    await until not hand.is_dragging
    add_layer(game.slope.id())
  }
}

fn add_layer(id: Str) {
  seen = @crusts
  var grown = copy seen
  deposit_if_visible(edit grown, showing.outcome.baths)
  if grown == seen { return }

  // If another window has saved layers that this one hasn't heard of, those stand instead.
  @saved.change(it => if it.crusts_on(id) == seen { it.by_slope[id] = copy grown })
}

pub fn forget(id: Str) {
  @saved.change(it => it.by_slope.retain((other, _) => other != id))
}

fn deposit_if_visible(edit grown: List<Crust>, baths: [Bath]) {
  claim before deposit(_, _) { last Window.is_visible() returned true }

  if Window.is_visible() { deposit(edit grown, baths) }
}
