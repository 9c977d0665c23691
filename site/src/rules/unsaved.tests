import random
import ./edits { Deed }
import ./grid { Spot }
import ./mountain { slopes }
import ./progress { Work }
import ./samples { fork, fork_solution, pool }
import ./shape { Shape }

const soak = "First Soak"
const mine = "own-1"

const solution: List<Carving> = [pool(4, 4), pool(4, 5)]
const soak_copy = OwnSlope.made("Mine", Shape.of_slope(slopes[0]))
const from_link = OwnSlope { ..soak_copy, solution, is_received: true }

fn snapshot(progress: Progress, id: Str) -> Snapshot { Snapshot(progress, id, false) }

// A tab that can't save.
data Tab { progress: Progress, unsaved: Unsaved = Unsaved() }

fn Tab.play(edit self, id: Str, deed: Deed, is_flipped: Bool = false) {
  made = Edit { id, seen: Snapshot(@progress, id, is_flipped), deed }
  if made.apply_to(edit @progress).is_done() { @unsaved.add(made) }
}

fn Tab.added_to(self, other: Tab) -> Progress { @unsaved.added_to(other.progress, @progress) }

fn two_tabs(slope_count: Int = 1) -> (Tab, Tab) {
  var progress = Progress {}
  for number in 1..=slope_count { expect progress.add("own-{number}", soak_copy) == :done }
  (Tab { progress }, Tab { progress })
}

test "a score or a par stands, though the other tab's carvings would have spoiled it" {
  id = each(soak, mine)
  var (ours, theirs) = two_tabs()
  ours.play(id, :carve(solution))
  ours.play(id, :carve([pool(6, 0)]))
  theirs.play(id, :carve([pool(3, 4)]))
  both = ours.added_to(theirs)
  expect Set.of(snapshot(both, id).carvings) == Set.of([pool(3, 4), pool(6, 0)])
  expect if id == soak { both.works[id].best == 2 } else { both.own[id].par() == 2 }
}

test "a par stands though the other tab has mirrored the slope, and doesn't hold that way round" {
  var progress = Progress {}
  expect progress.add(mine, OwnSlope.made("Fork", fork())) == :done
  var (ours, theirs) = (Tab { progress }, Tab { progress })
  ours.play(mine, :carve(fork_solution()))
  ours.play(mine, :carve([]))
  theirs.play(mine, :mirror)
  var both = ours.added_to(theirs)
  expect both.own[mine].par() is none and both.mirror(mine) == :done and both.own[mine].par() == 3
}

test "a pool that's carved and filled in, or undone, doesn't fill in the other tab's" {
  var (ours, theirs) = two_tabs()
  bare = snapshot(ours.progress, soak)
  ours.play(soak, :carve([pool(6, 0)]))
  ours.play(mine, :visit)
  ours.play(soak, :visit)
  ours.play(soak, each(Deed.carve([]), Deed.restore(bare)))
  theirs.play(soak, :carve([pool(6, 0)]))
  expect snapshot(ours.added_to(theirs), soak).carvings == [pool(6, 0)]
}

test "a change of shape that was undone costs the other tab nothing, and one that's redone is kept" {
  var (ours, theirs) = two_tabs()
  before = snapshot(ours.progress, mine)
  ours.play(mine, :reshape(:place(Spot(4, 4), :crag)))
  after = snapshot(ours.progress, mine)
  ours.play(mine, :restore(before))
  theirs.play(mine, :reshape(:place(Spot(6, 8), :crag)))
  theirs.play(mine, :carve(solution))
  expect snapshot(ours.added_to(theirs), mine) == snapshot(theirs.progress, mine)
  ours.play(mine, :restore(after))
  expect ours.added_to(theirs).own[mine].shape.crags
    == soak_copy.shape.crags + [Spot(6, 8), Spot(4, 4)]
}

// A move and a Mirror bring this tab back to the shape that it began with, but not the other's
// crag.
test "undoing a Mirror and then a move that was just like it leaves the other tab's slope as it was" {
  var progress = Progress {}
  expect progress.add(mine, OwnSlope.made("Fork", fork())) == :done
  var (ours, theirs) = (Tab { progress }, Tab { progress })
  first = snapshot(progress, mine)
  ours.play(mine, :reshape(:move(Spot(0, 2), Spot(0, 6))))
  moved = snapshot(ours.progress, mine)
  ours.play(mine, :mirror)
  ours.play(mine, :restore(moved), is_flipped: true)
  ours.play(mine, :restore(first))
  theirs.play(mine, :reshape(:place(Spot(6, 8), :crag)))
  expect ours.added_to(theirs).own[mine] == theirs.progress.own[mine]
}

test "where both tabs put a piece on one spot, the saved one stays, whatever became of the other" {
  var (ours, theirs) = two_tabs()
  spot = Spot(6, 8)
  ours.play(mine, :reshape(:place(spot, :spring(3, 20))))
  steps: List<Step> = [:remove(spot), :move(spot, Spot(6, 0)), :change(spot, :spring(4, 20))]
  ours.play(mine, :reshape(each(steps)))
  theirs.play(mine, :reshape(:place(spot, :spring(9, 90))))
  expect ours.added_to(theirs) == theirs.progress
}

test "if each tab adds the fiftieth slope, both are kept" {
  var (ours, theirs) = two_tabs(slope_count: 49)
  ours.play("own-ours", :add(each(soak_copy, from_link)))
  ours.play("own-ours", :carve(solution))
  theirs.play("own-theirs", :add(soak_copy))
  both = ours.added_to(theirs)
  expect both.own.keys()[49..] == ["own-theirs", "own-ours"]
  expect snapshot(both, "own-ours") == snapshot(ours.progress, "own-ours")
}

test "a link that both tabs opened is one slope with the work of both, unless one deleted it" {
  var (ours, theirs) = two_tabs()
  ours.play("own-ours", :add(from_link))
  ours.play("own-ours", :carve(solution))
  theirs.play("own-theirs", :add(from_link))
  theirs.play("own-theirs", :carve([pool(3, 4)]))
  both = ours.added_to(theirs)
  expect both.own.keys() == [mine, "own-theirs"] and both.current == "own-theirs"
  expect both.works["own-theirs"] == Work { carvings: solution + [pool(3, 4)], best: 2 }
  ours.play("own-ours", :delete)
  expect snapshot(ours.added_to(theirs), "own-theirs").carvings.has(pool(3, 4))
}

test "a slope that either tab deleted stays deleted" {
  var (ours, theirs) = two_tabs()
  ours.play(mine, :carve(solution))
  theirs.play(mine, :delete)
  for both in [ours.added_to(theirs), theirs.added_to(ours)] {
    expect both.own.is_empty() and both.works.is_empty()
  }
}

// Takes steps of every kind on one of the eight, and on the slopes whose ids end in `suffix`.
fn Tab.play_at_random(edit self, edit dice: random.Rng, suffix: Str) {
  var history = List<Snapshot>(), id: Text = soak
  for number in 0..dice.below(25) {
    (seen, spot) = (snapshot(@progress, id), Spot(3 + dice.below(3), 3 + dice.below(3)))
    is_own = seen.own is not none
    match dice.below(12) {
      0 | 1 => {
        ids = @progress.own.keys().filter(it => it.ends_with(suffix))
        (id, history) =
          (if ids.get(dice.below(ids.size + 1)) is some(own) { "{own}" } else { soak }, [])
        @play(id, :visit)
      }
      2 => {
        (id, history) = ("own-{number}-{suffix}", [])
        @play(id, :add(soak_copy))
      }
      3 if is_own => @play(id, if dice.below(3) == 0 { :delete } else { :rename("{number}") })
      4 => @play(id, :restore(history.pop() else continue))
      else => {
        history.push(seen)
        steps: List<Deed> = [:mirror, :reshape(:place(spot, :crag)), :reshape(:remove(spot))]
        if is_own and dice.below(3) == 0 {
          @play(id, steps[dice.below(3)])
        } else {
          added = Carving(spot, :pool)
          kept = seen.carvings.filter(it => it != added)
          @play(id, :carve(if kept == seen.carvings { kept + [added] } else { kept }))
        }
      }
    }
  }
}

fn best_on(progress: Progress, id: Str) -> Int { progress.works.get(id)?.best else Int.max_value() }

test "whatever two tabs do, each keeps its own slopes, and a shared one has the work of both" (
  seed: u32,
) {
  set_time_limit(120s)
  var dice = random.new(seed)
  var (ours, theirs) = two_tabs(slope_count: 2)
  ours.play_at_random(edit dice, "1")
  theirs.play_at_random(edit dice, "2")
  both = ours.added_to(theirs)
  for (tab, suffix) in [(ours, "1"), (theirs, "2")] {
    ids = tab.progress.own.keys().filter(it => it.ends_with(suffix))
    expect both.own.keys().filter(it => it.ends_with(suffix)) == ids
    for id in ids {
      (kept, made) = (snapshot(both, id), snapshot(tab.progress, id))
      expect Set.of(kept.carvings) == Set.of(made.carvings)
      expect kept.own?.name == made.own?.name and kept.own?.shape == made.own?.shape
      expect kept.own?.par() == made.own?.par()
    }

    expect best_on(both, soak) <= best_on(tab.progress, soak)
  }

  expect Set.of(snapshot(both, soak).carvings)
    == Set.of(snapshot(ours.progress, soak).carvings + snapshot(theirs.progress, soak).carvings)
}
