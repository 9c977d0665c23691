// What the player does to the save. An edit that couldn't be saved is kept, so that it can be made
// again on top of what another tab has saved since.
import ./carving { Carving }
import ./history { Snapshot, restore }
import ./own { Name, OwnSlope }
import ./progress { Progress, Reply }
import ./shape { bare_snow }
import ./shaping { Step, piece_at }

pub type Deed =
  | visit
  | add(OwnSlope)
  | rename(Name)
  | delete
  | carve(List<Carving>)
  | reshape(Step)
  | mirror
  | restore(Snapshot)
  | dismiss_notice

// `seen` is the slope as this tab had it just before.
pub data Edit { id: Text, seen: Snapshot, deed: Deed }

pub fn Edit.apply_to(self, edit progress: Progress) -> Reply {
  match @deed {
    :visit => progress.current = copy @id
    :add(own) if own.is_received => return progress.receive(@id, own)
    :add(own) => return progress.add(@id, own)
    :rename(name) => progress.rename(@id, name)
    :delete => progress.delete(@id)
    :carve(wanted) => progress.carve(@id, @seen.carvings, wanted)
    :reshape(step) => progress.reshape(@id, step) catch flaw { return :refused(flaw) }
    :mirror => return progress.mirror(@id)
    :restore(wanted) => restore(edit progress, @id, @seen, wanted)
    :dismiss_notice => progress.has_lost_work = false
  }

  :done
}

// The carvings that it leaves, if it changes nothing else.
fn Edit.carved(self) -> List<Carving>? {
  match @deed {
    :carve(wanted) => wanted
    :restore(wanted) if wanted.own?.shape == @seen.own?.shape => wanted.carvings
    else => none
  }
}

// The oldest is first.
pub type Unsaved { edits: List<Edit> = [] }

pub fn Unsaved.new() -> Unsaved { Unsaved {} }

// A run of carving on one slope is kept as one edit. Otherwise a pool that was carved and filled in
// again would fill in the other tab's too.
pub fn Unsaved.add(edit self, take latest: Edit) {
  if latest.carved() is some(wanted)
      and edit @edits.last_where(it => it.id == latest.id and it.deed != :visit) is some(earlier)
      and earlier.carved() == latest.seen.carvings {
    earlier.deed = :carve(wanted)
    return
  }

  @edits.push(latest)
}

// `ours` is what this tab has, with these edits in it. `theirs` is what another tab has saved.
pub fn Unsaved.added_to(self, theirs: Progress, ours: Progress) -> Progress {
  var replay = Replay { progress: theirs }
  for made in @edits { replay.take_in(made) }

  // Their carvings may hide that ours solved a slope.
  for id in Set.of(@edits.map(made => made.id)) {
    replay.progress.keep_score(replay.new_id(id), ours.works.get(id)?.best, ours.own.get(id))
  }

  replay.progress
}

data Replay {
  progress: Progress,
  // If both tabs opened the same link, this tab's edits go to the other's slope.
  new_ids: Map<Text, Text> = Map(),
  // For each state that this tab has seen a slope in, the same with the other tab's work added.
  stand_ins: Map<(Text, Snapshot), Snapshot> = Map(),
}

fn Replay.new_id(self, id: Str) -> Text { @new_ids.get(id) else id }

fn Replay.take_in(edit self, made: Edit) {
  // Deleting this tab's copy of a link's slope mustn't delete the other's.
  id = if made.deed == :delete { made.id } else { @new_id(made.id) }
  here = Snapshot(@progress, id, made.seen.is_flipped)
  @stand_ins[(id, copy made.seen)] = copy here
  match made.deed {
    :add(own) => {
      // There was room when it was added, so it's kept even if the other tab has taken that.
      if made.apply_to(edit @progress) == :no_room {
        @progress.own[id] = copy own
        @progress.current = copy id
      }

      @new_ids[id] = copy @progress.current
    }
    :reshape(step) if not meets_same_piece(step, made.seen, here) => {}
    :restore(wanted) if @stand_ins.get((id, copy wanted)) is some(earlier) =>
      restore(edit @progress, id, here, earlier)
    else => _ = Edit { ..made, id }.apply_to(edit @progress)
  }
}

// A step mustn't move, change or remove a piece of the other tab's in place of this one's.
fn meets_same_piece(step: Step, seen: Snapshot, here: Snapshot) -> Bool {
  (:move(spot, _) | :change(spot, _) | :remove(spot)) = step else return true
  piece_at(seen.own?.shape else bare_snow, spot) == piece_at(here.own?.shape else bare_snow, spot)
}
