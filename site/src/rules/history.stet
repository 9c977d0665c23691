// Undo and Redo.
import extra/undo
import ./carving { Carving }
import ./own { OwnSlope }
import ./progress { Progress, differs_only_on }

// A slope at one moment. `own` is none on the eight. Two snapshots with a Mirror between them
// differ in `is_flipped`, which tells that from a move that gives the same shape.
pub data Snapshot { own: OwnSlope?, carvings: List<Carving>, is_flipped: Bool }

pub fn Snapshot.new(progress: Progress, id: Str, is_flipped: Bool) -> Snapshot {
  carvings = progress.slope(id).map(slope => progress.carvings_on(slope)) else []
  Snapshot { own: progress.own.get(id), carvings, is_flipped }
}

// The steps that one tab has taken on the slope that it's showing. The save doesn't say which way
// round a slope is, so this keeps track.
pub type History { steps: undo.History<Snapshot>, is_flipped: Bool }

pub fn History.new() -> History {
  History { steps: undo.History<Snapshot>.new(max_steps: 1000), is_flipped: false }
}

pub fn History.snapshot(self, progress: Progress, id: Str) -> Snapshot {
  Snapshot(progress, id, @is_flipped)
}

pub fn History.record(edit self, take before: Snapshot, is_mirror: Bool) {
  @steps.record(before)
  if is_mirror { @is_flipped = not @is_flipped }
}

pub fn History.clear(edit self) { @steps.clear() }

pub fn History.can_undo(self) -> Bool { @steps.can_undo() }

pub fn History.can_redo(self) -> Bool { @steps.can_redo() }

// This and the next give the snapshot to restore, or none if there's no such step.
pub fn History.undo(edit self, now: Snapshot) -> Snapshot? {
  var earlier = copy now
  if not @steps.undo(edit earlier) { return none }
  @is_flipped = earlier.is_flipped
  earlier
}

pub fn History.redo(edit self, now: Snapshot) -> Snapshot? {
  var later = copy now
  if not @steps.redo(edit later) { return none }
  @is_flipped = later.is_flipped
  later
}

// Undoes or redoes the step between two snapshots. Only one that changed the shape brings back a
// par.
pub fn restore(edit progress: Progress, id: Str, seen: Snapshot, wanted: Snapshot) {
  claim differs_only_on(id, progress, old progress)

  if wanted.own is some(earlier) and earlier.shape != seen.own?.shape {
    // If another tab has shaped or deleted the slope since, its work stands.
    if progress.own.get(id)?.shape != seen.own?.shape { return }

    // Mirroring back keeps whatever par has been set either way round since.
    if wanted.is_flipped != seen.is_flipped {
      _ = progress.mirror(id)
      return
    }

    if edit progress.own.get(id) is some(own) { own = OwnSlope { ..earlier, name: own.name } }
  }

  progress.carve(id, seen.carvings, wanted.carvings)
}
