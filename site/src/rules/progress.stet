// What's saved between visits.
import json { Json }
import ./carving { Carving, has_no_repeats }
import ./own { Name, OwnId, OwnSlope, solves }
import ./mountain { slopes }
import ./outcome { Outcome }
import ./shape { Flaw, mirrors_back, mirrors_safely }
import ./shaping { Step, after_step }
import ./slope { Slope }

// `best` is the fewest carvings that have pleased the whole troop. A slope that the player made has
// its par instead, and any `best` that an earlier release saved for it counts for nothing.
pub data Work { carvings: List<Carving> = [], best: Size? = none }
pub Work is Json

// Slopes are known by id, so that adding one doesn't disturb the others. `own` is oldest first.
// `has_lost_work` is true from when a damaged save is read until the player dismisses the notice.
pub data Progress {
  current: Text = "",
  works: Map<Text, Work> = Map(),
  has_lost_work: Bool = false,
  own: Map<OwnId, OwnSlope> = Map(),
}

pub Progress is Json

pub type Standing = unsolved | solved | at_par

// What came of a change. After the last two, nothing has changed.
pub type Reply = done | done_but_cost_par | no_room | refused(Flaw)

pub fn Reply.is_done(self) -> Bool { self is :done | :done_but_cost_par }

pub const most_own_slopes = 50

pub fn Progress.slope(self, id: Str) -> Slope? {
  claim if result is some(found) { found.id() == id }

  if @own.get(id) is some(own) { return own.to_slope(id) }
  slopes.first_where(slope => slope.id() == id)
}

fn Progress.is_made(self, id: Str) -> Bool { @own.get(id)?.is_received == false }

// Saved text can be edited by hand, so this leaves out whatever couldn't have been carved: what
// the slope refuses, and a second copy of anything.
pub fn Progress.carvings_on(self, slope: Slope) -> List<Carving> {
  claim every carving in result { slope.allows(carving) }
  claim has_no_repeats(result)

  // Nothing else is lost, and nothing is made up.
  claim every carving: Carving {
    result.has(carving)
      == (slope.allows(carving)
        and @works.get(slope.id()) is some(saved)
        and saved.carvings.has(carving))
  }

  // A save that has no such fault keeps its order too.
  claim if @works.get(slope.id()) is some(saved)
      and has_no_repeats(saved.carvings)
      and (every carving in saved.carvings { slope.allows(carving) }) {
    result == saved.carvings
  }

  work = @works.get(slope.id()) else return []
  var kept = List<Carving>()
  for carving in work.carvings {
    if slope.allows(carving) and not kept.has(carving) { kept.push(carving) }
  }

  kept
}

// Saves the player's change from `seen` to `wanted`. Another tab may have saved since `seen` was
// read.
pub fn Progress.record(edit self, slope: Slope, seen: [Carving], wanted: [Carving]) {
  spec before = (old self).carvings_on(slope)
  spec old_best = (old @works).get(slope.id())?.best

  // What the player changed is saved, and whatever they left alone stays as it was in the save.
  claim @works.get(slope.id()) is some(saved) and every carving: Carving {
    saved.carvings.has(carving)
      == if seen.has(carving) == wanted.has(carving) {
        before.has(carving)
      } else {
        wanted.has(carving)
      }
  }

  claim if has_no_repeats(wanted) {
    @works.get(slope.id()) is some(saved) and has_no_repeats(saved.carvings)
  }

  // Only a solved slope sets a score, and a score never gets worse. A made one has none to set.
  claim @works.get(slope.id()) is some(saved)
    and saved.best
      == if @own.get(slope.id())?.is_received != false
          and Outcome(slope, saved.carvings).is_solved()
          and not (old_best is some(fewest) and fewest <= saved.carvings.size) {
            some(saved.carvings.size)
          } else {
            old_best
          }

  // The work on the other slopes is safe.
  claim every id: Text { id == slope.id() or @works.get(id) == (old @works).get(id) }

  claim @current == old @current and @has_lost_work == old @has_lost_work
  claim identical(@own, old @own)

  newest = @carvings_on(slope)
  carvings = wanted.filter(carving => newest.has(carving) or not seen.has(carving))
    + newest.filter(carving => not wanted.has(carving) and not seen.has(carving))
  sets_score = not @is_made(slope.id()) and Outcome(slope, carvings).is_solved()
  edit work = @works.get_or_insert(slope.id(), Work {})
  work.carvings = carvings
  if sets_score { work.best = min(carvings.size, work.best else carvings.size) }
}

pub fn Progress.standing(self, slope: Slope) -> Standing {
  par = slope.par else return :unsolved

  // Its maker's score is its par, which starts afresh with each shape.
  if @is_made(slope.id()) { return :at_par }
  best = @works.get(slope.id())?.best else return :unsolved
  if best <= par { :at_par } else { :solved }
}

// Records a change on the slope as it's saved, since another tab may have shaped or deleted it.
pub fn Progress.carve(edit self, id: Str, seen: [Carving], wanted: [Carving]) {
  claim differs_only_on(id, self, old self)

  // The shape stays. On a made slope, what's carved now sets the par if it beats the old one.
  claim @own.has(id) == (old @own).has(id)
  claim if (old @own).get(id) is some(before) and @own.get(id) is some(after) {
    carved = @carvings_on(before.to_slope(id))
    is_best =
      solves(carved, before.shape) and not (before.par() is some(par) and par <= carved.size)
    after.shape == before.shape
      and after.other_way == before.other_way
      and after.solution
        == if is_best and not before.is_received { some(carved) } else { before.solution }
  }

  // As in `record`, what the player changed is saved, and the rest stays, if the slope allows it.
  claim if (old self).slope(id) is some(saved_slope) {
    @works.get(id) is some(work) and every carving: Carving {
      work.carvings.has(carving)
        == (saved_slope.allows(carving)
          and if seen.has(carving) == wanted.has(carving) {
            (old @works).get(id) is some(earlier) and earlier.carvings.has(carving)
          } else {
            wanted.has(carving)
          })
    }
  }

  slope = @slope(id) else return
  @record(slope, seen, wanted.filter(carving => slope.allows(carving)))
  carvings = @carvings_on(slope)
  if edit @own.get(id) is some(own) { own.offer(carvings) }
}

// Takes a step on a slope that the player made.
pub fn Progress.reshape(edit self, id: OwnId, step: Step) fails Flaw {
  claim differs_only_on(id, self, old self)
  claim if fails { identical(self, old self) }
  claim if (old @own).get(id)?.is_received != false { identical(self, old self) }

  claim if succeeds and (old @own).get(id) is some(before) and not before.is_received {
    @own.get(id)?.shape == after_step(before.shape, step)
  }

  // A new shape keeps just the carvings that it allows, and has a par only if those solve it.
  // It has none the other way round.
  claim if @own.get(id) is some(after) and after.shape != (old @own).get(id)?.shape {
    @works.get(id) is some(work) and every carving: Carving {
      work.carvings.has(carving)
        == (after.to_slope(id).allows(carving)
          and (old @works).get(id) is some(earlier)
          and earlier.carvings.has(carving))
    }
  }

  claim if @own.get(id) is some(after) and after.shape != (old @own).get(id)?.shape {
    @works.get(id) is some(work)
      and after.other_way is none
      and after.solution
        == if solves(work.carvings, after.shape) { some(work.carvings) } else { none }
  }

  own = @own.get(id) else return
  if own.is_received { return }
  shape = after_step(own.shape, step)
  if shape == own.shape { return }
  var reshaped = OwnSlope.made(own.name, shape)
  kept = @carvings_on(reshaped.to_slope(id))
  reshaped.offer(kept)
  @own[id] = reshaped
  @works[id] = Work { carvings: kept }
}

// Flips a slope that the player made, and its carvings.
pub fn Progress.mirror(edit self, id: OwnId) -> Reply {
  claim differs_only_on(id, self, old self) and @current == old @current
  claim if (old @own).get(id)?.is_received != false { identical(self, old self) }

  // No carving is lost.
  claim if (old @own).get(id) is some(before) and not before.is_received {
    @own.get(id) is some(after)
      and (after.name, after.shape, after.is_received)
        == (before.name, before.shape.mirrored(), false)
      and @carvings_on(after.to_slope(id))
        == (old self).carvings_on(before.to_slope(id)).map(Carving.mirrored)
  }

  // What's showing now sets the par if it beats the one that's kept.
  claim if (old @own).get(id) is some(before) and not before.is_received {
    (kept, carvings) = (before.mirrored(), @works.get(id)?.carvings else [])
    is_best =
      solves(carvings, kept.shape) and not (kept.par() is some(par) and par <= carvings.size)
    @own.get(id)?.solution == if is_best { some(carvings) } else { kept.solution }
  }

  // The par that it had is put by, and the one that was put by comes back, unless it's been beaten.
  claim if (old @own).get(id) is some(before) and not before.is_received {
    @own.get(id) is some(after)
      and after.other_way == before.solution
      and if before.other_way is some(carvings) and solves(carvings, after.shape) {
        after.par() is some(par) and par <= carvings.size
      }
  }

  claim result.is_done()
  claim (result == :done)
    == if (old @own).get(id)?.par() is some(was) { @own.get(id)?.par() is some(par) and par <= was }

  own = @own.get(id) else return :done
  if own.is_received { return :done }
  carvings = @carvings_on(own.to_slope(id)).map(Carving.mirrored)
  var mirrored = own.mirrored()
  mirrored.offer(carvings)
  proof mirrors_safely(own.shape)
  prove has_no_repeats(carvings)
  prove every carving in carvings { mirrored.to_slope(id).allows(carving) }
  keeps_par =
    own.par() is none or (mirrored.par() is some(par) and own.par() is some(was) and par <= was)
  @works[id] = Work { carvings }
  @own[id] = mirrored
  if keeps_par { :done } else { :done_but_cost_par }
}

// Nothing calls this. It's here for its claims: mirroring twice gives back the shape and carvings,
// and never leaves a worse par.
pub fn Progress.mirror_twice(edit self, id: OwnId) {
  claim if (old @own).get(id) is some(before) {
    @own.get(id) is some(after)
      and after.shape == before.shape
      and @carvings_on(after.to_slope(id)) == (old self).carvings_on(before.to_slope(id))
  }

  claim if (old @own).get(id) is some(before) {
    @own.get(id) is some(after) and after.is_as_good_as(before)
  }

  own = @own.get(id) else return
  carvings = @carvings_on(own.to_slope(id))
  proof mirrors_back(own.shape, carvings)
  if own.is_received { return }
  spec first = own
  _ = @mirror(id)
  halfway = @carvings_on(@own[id].to_slope(id))
  prove halfway == carvings.map(Carving.mirrored)
  prove halfway.map(Carving.mirrored) == carvings
  prove @own[id].other_way == first.solution
  _ = @mirror(id)
  prove @own[id].shape == first.shape
  prove if first.solution is some(solution) { solves(solution, @own[id].shape) }
  last = @carvings_on(@own[id].to_slope(id))
  prove last == halfway.map(Carving.mirrored)
}

// Adds a slope and shows it.
pub fn Progress.add(edit self, id: OwnId, own: OwnSlope) -> Reply {
  require not @own.has(id) and not @works.has(id)
  claim differs_only_on(id, self, old self)
  claim result == if old @own.size < 50 { :done } else { :no_room }
  claim if result == :done {
    @own.get(id) == own and @current == id and not @works.has(id)
  } else {
    identical(self, old self)
  }

  if @own.size >= most_own_slopes { return :no_room }
  @own[id] = copy own
  @current = copy id
  :done
}

// Shows the slope that the same link added before, or else adds it.
pub fn Progress.receive(edit self, id: OwnId, own: OwnSlope) -> Reply {
  require own.is_received and not @own.has(id) and not @works.has(id)
  spec is_known = any _, other in old @own { other == own }
  claim differs_only_on(id, self, old self)
  claim result == if is_known or old @own.size < 50 { :done } else { :no_room }
  claim if result == :done { @own.get(@current) == own } else { identical(self, old self) }
  claim @own.has(id) == (result == :done and not is_known) and not @works.has(id)

  for known, other in @own {
    if other == own {
      @current = copy known
      return :done
    }
  }

  @add(id, own)
}

pub fn Progress.rename(edit self, id: Str, name: Name) {
  claim differs_only_on(id, self, old self) and identical(@works, old @works)
  claim @own.get(id)
    == (old @own).get(id).map(own => if own.is_received { own } else { OwnSlope { ..own, name } })

  if edit @own.get(id) is some(own) and not own.is_received { own.name = copy name }
}

pub fn Progress.delete(edit self, id: OwnId) {
  claim differs_only_on(id, self, old self)
  claim not @own.has(id) and not @works.has(id)

  @own.retain((other, _) => other != id)
  @works.retain((other, _) => other != id)
}

// Every other slope keeps its name, shape, par, carvings and score.
pub spec fn differs_only_on(id: Str, after: Progress, before: Progress) -> Bool {
  after.has_lost_work == before.has_lost_work and every other: Text {
    other == id
      or (after.own.get(other) == before.own.get(other)
        and after.works.get(other) == before.works.get(other))
  }
}
