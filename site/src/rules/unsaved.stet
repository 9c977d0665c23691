// The edits that a tab couldn't save, which it makes again on top of what another tab has saved.
import ./carving { Carving }
import ./edits { Edit }
import ./history { Snapshot, restore }
import ./own { OwnSlope }
import ./progress { Progress, differs_only_on }
import ./shape { bare_snow }
import ./shaping { Step, piece_at }

// The oldest is first.
pub type Unsaved { edits: List<Edit> = [] }

pub fn Unsaved.new() -> Unsaved { Unsaved {} }

// A run of carving on one slope is kept as one edit. Otherwise a pool that was carved and filled in
// again would fill in the other tab's too.
pub fn Unsaved.add(edit self, take latest: Edit) {
  if carved_by(latest) is some(wanted)
      and edit @edits.last_where(it => it.id == latest.id and it.deed != :visit) is some(earlier)
      and carved_by(earlier) == latest.seen.carvings {
    earlier.deed = :carve(wanted)
    return
  }

  @edits.push(latest)
}

// The carvings that an edit leaves, if it changes nothing else.
fn carved_by(made: Edit) -> List<Carving>? {
  match made.deed {
    :carve(wanted) => wanted
    :restore(wanted) if wanted.own?.shape == made.seen.own?.shape => wanted.carvings
    else => none
  }
}

// `ours` is what this tab has, with these edits in it. `theirs` is what another tab has saved.
pub fn Unsaved.added_to(self, theirs: Progress, ours: Progress) -> Progress {
  var replay = Replay { progress: theirs }
  for made in @edits { replay.take_in(made) }

  // Their carvings may hide that ours solved a slope.
  for id in Set.of(@edits.map(made => made.id)) {
    their_id = replay.new_id(id)
    keep_score(edit replay.progress, their_id, ours.works.get(id)?.best, ours.own.get(id))
  }

  replay.progress
}

data Replay {
  progress: Progress,
  // If both tabs opened the same link, this tab's edits go to the other's slope.
  new_ids: Map<Text, Text> = Map(),
  // For each state that this tab has seen a slope in, the same with the other tab's work added.
  stand_ins: Map<(Text, Snapshot), Snapshot> = Map(),
}

fn Replay.new_id(self, id: Str) -> Text { @new_ids.get(id) else id }

fn Replay.take_in(edit self, made: Edit) {
  // Deleting this tab's copy of a link's slope mustn't delete the other's.
  id = if made.deed == :delete { made.id } else { @new_id(made.id) }
  here = Snapshot(@progress, id, made.seen.is_flipped)
  @stand_ins[(id, copy made.seen)] = copy here
  match made.deed {
    :add(own) => {
      // There was room when it was added, so it's kept even if the other tab has taken that.
      if made.apply_to(edit @progress) == :no_room {
        @progress.own[id] = copy own
        @progress.current = copy id
      }

      @new_ids[id] = copy @progress.current
    }
    :reshape(step) if not meets_same_piece(step, made.seen, here) => {}
    :restore(wanted) if @stand_ins.get((id, copy wanted)) is some(earlier) =>
      restore(edit @progress, id, here, earlier)
    else => _ = Edit { ..made, id }.apply_to(edit @progress)
  }
}

// A step mustn't move, change or remove a piece of the other tab's in place of this one's.
fn meets_same_piece(step: Step, seen: Snapshot, here: Snapshot) -> Bool {
  (:move(spot, _) | :change(spot, _) | :remove(spot)) = step else return true
  piece_at(seen.own?.shape else bare_snow, spot) == piece_at(here.own?.shape else bare_snow, spot)
}

// Takes in a score from another tab's version of a slope, and the par too if the player made it.
fn keep_score(edit progress: Progress, id: Str, best: Size?, version: read OwnSlope?) {
  claim differs_only_on(id, progress, old progress)
  claim progress.works.get(id)?.carvings == (old progress.works).get(id)?.carvings

  // The better of the two stands.
  claim if (old progress.own).get(id)?.is_received != false
      and (old progress.works).get(id) is some(work) {
    progress.works.get(id)?.best
      == if best is some(ours) and not (work.best is some(it) and it <= ours) {
        best
      } else {
        work.best
      }
  }

  claim if (old progress.own).get(id) is some(before) {
    progress.own.get(id) is some(after)
      and after.shape == before.shape
      and after.is_as_good_as(before)
      and if version is some(ours) and ours.shape == before.shape and not before.is_received {
        after.is_as_good_as(ours)
      }
  }

  if edit progress.own.get(id) is some(own) and not own.is_received {
    if version is some(other) { own.keep_pars_of(other) }
  } else if best is some(fewest) and edit progress.works.get(id) is some(work) {
    work.best = min(fewest, work.best else fewest)
  }
}
