// How the game's two saves are read, written and tried again. The minerals are saved apart from the
// progress, so that a new layer doesn't clear another tab's Undo.
//
// Both are built from the same parts:
// - `saved` is the slot that writes. If that fails, it keeps the change in memory, and takes in
//   nothing from other tabs until `catch_up` succeeds.
// - `salvaged` reads the same text when it's damaged. It never writes, since only a slot that
//   couldn't read a text sets it aside before replacing it.
// - `base_text` is what was in storage before the changes that couldn't be saved. If storage has
//   something else now, another tab has saved.
import browser
import storage
import ./rules/edits { Edit }
import ./rules/minerals { Deposits }
import ./rules/progress { Progress, Reply }
import ./rules/salvage { read_deposits, read_save, salvage, salvage_deposits }
import ./rules/unsaved { Unsaved }

// The player's carvings, scores and slopes. They're in :unsent, since only that outlasts a crash.
// `on.outside_change` runs when it takes in something that this tab didn't do.
pub helper progress_save(on.outside_change) {
  // Early releases saved in :local. That stands in until something is saved in :unsent.
  live older = storage.slot("progress", Progress {}, from_text: read_save)

  live saved =
    storage.slot("progress", @older.value, area: :unsent, on.outside_change: on.outside_change())

  live salvaged = storage.slot(
    "progress",
    Progress {},
    from_text: salvage,
    area: :unsent,
    on.outside_change: on.outside_change(),
  )

  // `saved` falls back on the older save, which damage mustn't bring back, so this chooses. After a
  // failed save the damaged text is still there, but `saved` has something newer in memory.
  live is_damaged = @saved.is_unreadable and not @saved.has_failed

  var base_text: Text? = none

  // The order of these matters, as with a Mirror and a carving, so each is kept to be made again.
  var unsaved = Unsaved()

  pub live value = if @is_damaged { @salvaged.value } else { @saved.value }

  pub fn change(made: Edit) -> Reply {
    // An edit can be refused, so it has to meet the newest save, and any damage to that.
    catch_up()
    @saved.read_again()
    @salvaged.read_again()
    if @is_damaged { @saved.set(@salvaged.value) }
    reply = @saved.change(it => made.apply_to(edit it))
    if @saved.has_failed and reply.is_done() { @unsaved.add(made) }
    reply
  }

  fn catch_up() {
    text = Storage.get(:unsent, "progress")
    if @saved.has_failed {
      if text != @base_text and text is some(newer) and read_save(newer) is some(theirs) {
        _ = on.outside_change()
        @saved.set(@unsaved.added_to(theirs, @saved.value))
      } else {
        @saved.set(@saved.value)
      }
    }

    @base_text = text
    if not @saved.has_failed { @unsaved = Unsaved() }
  }

  task retry {
    run while @saved.has_failed

    await keep_trying(() => catch_up())
  }
}

// After a crash, the progress comes back from the browser's disk a moment after the page opens, and
// would replace a change that had just been made. This finds nothing, but takes its turn there.
pub fn wait_for_progress() { _ = await Storage.get_file("progress") }

// The minerals on every slope. They're in :local, so a crash may take the last minute's.
pub helper minerals_save() {
  live salvaged = storage.slot("minerals", Deposits {}, from_text: salvage_deposits)

  // There's no older save here, so `saved` can simply fall back on what was salvaged.
  live saved = storage.slot("minerals", @salvaged.value)

  var base_text: Text? = none

  pub live value = @saved.value

  // No change is refused, so catching up can wait for the next try.
  pub fn change(make_change: pure fn(edit Deposits)) {
    if not @saved.has_failed { @base_text = Storage.get(:local, "minerals") }
    @saved.change(make_change)
  }

  // No list of changes is needed, since comparing with `base_text` shows which pools have grown.
  fn catch_up() {
    text = Storage.get(:local, "minerals")
    var newest = read_deposits(text else @base_text else "")
    newest.take_in(read_deposits(@base_text else ""), @saved.value)
    @base_text = text
    @saved.set(newest)
  }

  task retry {
    run while @saved.has_failed

    await keep_trying(() => catch_up())
  }
}

// The player may never make another change, so this goes on until its task is stopped.
fn keep_trying(save: fn()) {
  loop {
    await sleep(4s)
    await in_turn(save)
  }
}

// A browser wakes its hidden tabs together, and of two that save at the same moment, one's save is
// lost. So they take turns where the browser lets them, and each waits to hear of the last one's.
fn in_turn(save: fn()) {
  if not navigator.supports("locks") { return save() }
  _ = await navigator.locks.request("saving", _ => {
    await sleep(200ms)
    save()
  }) catch _ {
    save()
  }
}
