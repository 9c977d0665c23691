// The minerals on each slope, which build up while it's being watched.
import storage
import ./game
import ./retry { keep_trying }
import ./rules/minerals { Crust, Deposits, deposit }
import ./rules/salvage { read_deposits, salvage_deposits }
import ./rules/seating { Bath }

const time_per_layer = 1500ms

// If the page opens on a damaged save, what can be read of it stands in.
live salvaged = storage.slot("minerals", Deposits {}, from_text: salvage_deposits)

// They're saved apart from the carvings, so that a new layer doesn't clear another tab's Undo.
live saved = storage.slot("minerals", @salvaged.value)

// The saved text that `saved` has changes to, if it couldn't save them.
var edited_text: Text? = none

// A pool that's filled in keeps its crust under the snow, so Undo brings back its colors too.
pub live crusts = @saved.value.crusts_on(game.slope.id())

task gather {
  // Another window's layer starts the wait again, or each window would add layers of its own.
  restart on @crusts

  loop {
    await sleep(time_per_layer)
    await until not game.is_dragging
    add_layer(game.slope.id())
  }
}

fn add_layer(id: Str) {
  seen = @crusts
  var grown = copy seen
  deposit_if_visible(edit grown, game.outcome.baths)
  if grown == seen { return }

  // If another window has saved layers that this one hasn't heard of, those stand instead.
  save(it => if it.crusts_on(id) == seen { it.by_slope[id] = copy grown })
}

pub fn forget(id: Str) { save(it => it.by_slope.retain((other, _) => other != id)) }

fn save(make_change: pure fn(edit Deposits)) {
  if not @saved.has_failed { @edited_text = Storage.get(:local, "minerals") }
  @saved.change(make_change)
}

task retry_saving {
  run while @saved.has_failed

  await keep_trying(() => catch_up())
}

// Tries a failed save again. Until that works, `saved` doesn't take in what other tabs have saved.
fn catch_up() {
  text = Storage.get(:local, "minerals")
  var newest = read_deposits(text else @edited_text else "")
  newest.take_in(read_deposits(@edited_text else ""), @saved.value)
  @edited_text = text
  @saved.set(newest)
}

fn deposit_if_visible(edit grown: List<Crust>, baths: [Bath]) {
  claim before deposit(_, _) { last Window.is_visible() returned true }

  if Window.is_visible() { deposit(edit grown, baths) }
}
