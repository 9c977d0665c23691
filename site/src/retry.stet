// Trying a failed save again, since the player may never make another change.
import browser

// This goes on until its task is stopped.
pub fn keep_trying(save: fn()) {
  loop {
    await sleep(4s)
    await in_turn(save)
  }
}

// A browser wakes its hidden tabs together, and of two that save at the same moment, one's save is
// lost. So they take turns where the browser lets them, and each waits to hear of the last one's.
fn in_turn(save: fn()) {
  if not navigator.supports("locks") { return save() }
  _ = await navigator.locks.request("saving", _ => {
    await sleep(200ms)
    save()
  }) catch _ {
    save()
  }
}
