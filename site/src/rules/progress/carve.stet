// Recording what the player carves and fills in, and the score or par that it sets.
part of progress

// Records a change on the slope as it's saved, since another tab may have shaped or deleted it.
pub fn Progress.carve(edit self, id: Str, seen: [Carving], wanted: [Carving]) {
  claim differs_only_on(id, self, old self)

  // The shape stays. On a made slope, what's carved now sets the par if it beats the old one.
  claim @own.has(id) == (old @own).has(id)
  claim if (old @own).get(id) is some(before) and @own.get(id) is some(after) {
    carved = @carvings_on(before.to_slope(id))
    is_best =
      solves(carved, before.shape) and not (before.par() is some(par) and par <= carved.size)
    after.shape == before.shape
      and after.other_way == before.other_way
      and after.solution
        == if is_best and not before.is_received { some(carved) } else { before.solution }
  }

  // As in `record`, what the player changed is saved, and the rest stays, if the slope allows it.
  claim if (old self).slope(id) is some(saved_slope) {
    @works.get(id) is some(work) and every carving: Carving {
      work.carvings.has(carving)
        == (saved_slope.allows(carving)
          and if seen.has(carving) == wanted.has(carving) {
            (old @works).get(id) is some(earlier) and earlier.carvings.has(carving)
          } else {
            wanted.has(carving)
          })
    }
  }

  slope = @slope(id) else return
  @record(slope, seen, wanted.filter(carving => slope.allows(carving)))
  carvings = @carvings_on(slope)
  if edit @own.get(id) is some(own) { own.offer(carvings) }
}

// Saves the player's change from `seen` to `wanted`. Another tab may have saved since `seen` was
// read.
fn Progress.record(edit self, slope: Slope, seen: [Carving], wanted: [Carving]) {
  spec before = (old self).carvings_on(slope)
  spec old_best = (old @works).get(slope.id())?.best

  // What the player changed is saved, and whatever they left alone stays as it was in the save.
  claim @works.get(slope.id()) is some(saved) and every carving: Carving {
    saved.carvings.has(carving)
      == if seen.has(carving) == wanted.has(carving) {
        before.has(carving)
      } else {
        wanted.has(carving)
      }
  }

  claim if has_no_repeats(wanted) {
    @works.get(slope.id()) is some(saved) and has_no_repeats(saved.carvings)
  }

  // Only a solved slope sets a score, and a score never gets worse. A made one has none to set.
  claim @works.get(slope.id()) is some(saved)
    and saved.best
      == if @own.get(slope.id())?.is_received != false
          and Outcome(slope, saved.carvings).is_solved()
          and not (old_best is some(fewest) and fewest <= saved.carvings.size) {
            some(saved.carvings.size)
          } else {
            old_best
          }

  // The work on the other slopes is safe.
  claim every id: Text { id == slope.id() or @works.get(id) == (old @works).get(id) }

  claim @current == old @current and @has_lost_work == old @has_lost_work
  claim identical(@own, old @own)

  newest = @carvings_on(slope)
  carvings = wanted.filter(carving => newest.has(carving) or not seen.has(carving))
    + newest.filter(carving => not wanted.has(carving) and not seen.has(carving))
  sets_score = not @is_made(slope.id()) and Outcome(slope, carvings).is_solved()
  edit work = @works.get_or_insert(slope.id(), Work {})
  work.carvings = carvings
  if sets_score { work.best = min(carvings.size, work.best else carvings.size) }
}
