// Changing the shape of a slope that the player made, by a step or by Mirror.
part of progress

// Takes a step on a slope that the player made.
pub fn Progress.reshape(edit self, id: OwnId, step: Step) fails Flaw {
  claim differs_only_on(id, self, old self)
  claim if fails { identical(self, old self) }
  claim if (old @own).get(id)?.is_received != false { identical(self, old self) }

  claim if succeeds and (old @own).get(id) is some(before) and not before.is_received {
    @own.get(id)?.shape == after_step(before.shape, step)
  }

  // A new shape keeps just the carvings that it allows, and has a par only if those solve it.
  // It has none the other way round.
  claim if @own.get(id) is some(after) and after.shape != (old @own).get(id)?.shape {
    @works.get(id) is some(work) and every carving: Carving {
      work.carvings.has(carving)
        == (after.to_slope(id).allows(carving)
          and (old @works).get(id) is some(earlier)
          and earlier.carvings.has(carving))
    }
  }

  claim if @own.get(id) is some(after) and after.shape != (old @own).get(id)?.shape {
    @works.get(id) is some(work)
      and after.other_way is none
      and after.solution
        == if solves(work.carvings, after.shape) { some(work.carvings) } else { none }
  }

  own = @own.get(id) else return
  if own.is_received { return }
  shape = after_step(own.shape, step)
  if shape == own.shape { return }
  var reshaped = OwnSlope.made(own.name, shape)
  kept = @carvings_on(reshaped.to_slope(id))
  reshaped.offer(kept)
  @own[id] = reshaped
  @works[id] = Work { carvings: kept }
}

// Flips a slope that the player made, and its carvings.
pub fn Progress.mirror(edit self, id: OwnId) -> Reply {
  claim differs_only_on(id, self, old self) and @current == old @current
  claim if (old @own).get(id)?.is_received != false { identical(self, old self) }

  // No carving is lost.
  claim if (old @own).get(id) is some(before) and not before.is_received {
    @own.get(id) is some(after)
      and (after.name, after.shape, after.is_received)
        == (before.name, before.shape.mirrored(), false)
      and @carvings_on(after.to_slope(id))
        == (old self).carvings_on(before.to_slope(id)).map(Carving.mirrored)
  }

  // What's showing now sets the par if it beats the one that's kept.
  claim if (old @own).get(id) is some(before) and not before.is_received {
    (kept, carvings) = (before.mirrored(), @works.get(id)?.carvings else [])
    is_best =
      solves(carvings, kept.shape) and not (kept.par() is some(par) and par <= carvings.size)
    @own.get(id)?.solution == if is_best { some(carvings) } else { kept.solution }
  }

  // The par that it had is put by, and the one that was put by comes back, unless it's been beaten.
  claim if (old @own).get(id) is some(before) and not before.is_received {
    @own.get(id) is some(after)
      and after.other_way == before.solution
      and if before.other_way is some(carvings) and solves(carvings, after.shape) {
        after.par() is some(par) and par <= carvings.size
      }
  }

  claim result.is_done()
  claim (result == :done)
    == if (old @own).get(id)?.par() is some(was) { @own.get(id)?.par() is some(par) and par <= was }

  own = @own.get(id) else return :done
  if own.is_received { return :done }
  carvings = @carvings_on(own.to_slope(id)).map(Carving.mirrored)
  var mirrored = own.mirrored()
  mirrored.offer(carvings)
  proof mirrors_safely(own.shape)
  prove has_no_repeats(carvings)
  prove every carving in carvings { mirrored.to_slope(id).allows(carving) }
  keeps_par =
    own.par() is none or (mirrored.par() is some(par) and own.par() is some(was) and par <= was)
  @works[id] = Work { carvings }
  @own[id] = mirrored
  if keeps_par { :done } else { :done_but_cost_par }
}
