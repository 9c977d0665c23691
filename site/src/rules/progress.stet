// What's saved between visits, and how it's read. The parts in progress/ change it.
import json { Json }
import ./carving { Carving }
import ./mountain { slopes }
import ./outcome { Outcome }
import ./own { Name, OwnId, OwnSlope, solves }
import ./repeats { has_no_repeats }
import ./shape { Flaw, mirrors_back, mirrors_safely }
import ./shaping { Step, after_step }
import ./slope { Slope }

part progress/carve, progress/reshape, progress/shelf, proofs/progress

// `best` is the fewest carvings that have pleased the whole troop. A slope that the player made has
// its par instead, and any `best` that an earlier release saved for it counts for nothing.
pub data Work { carvings: List<Carving> = [], best: Size? = none }
pub Work is Json

// Slopes are known by id, so that adding one doesn't disturb the others. `own` is oldest first.
// `has_lost_work` is true from when a damaged save is read until the player dismisses the notice.
pub data Progress {
  current: Text = "",
  works: Map<Text, Work> = Map(),
  has_lost_work: Bool = false,
  own: Map<OwnId, OwnSlope> = Map(),
}

pub Progress is Json

pub type Standing = unsolved | solved | at_par

// What came of a change. After the last two, nothing has changed.
pub type Reply = done | done_but_cost_par | no_room | refused(Flaw)

pub fn Reply.is_done(self) -> Bool { self is :done | :done_but_cost_par }

pub fn Progress.slope(self, id: Str) -> Slope? {
  claim if result is some(found) { found.id() == id }

  if @own.get(id) is some(own) { return own.to_slope(id) }
  slopes.first_where(slope => slope.id() == id)
}

fn Progress.is_made(self, id: Str) -> Bool { @own.get(id)?.is_received == false }

// Saved text can be edited by hand, so this leaves out whatever couldn't have been carved: what
// the slope refuses, and a second copy of anything.
pub fn Progress.carvings_on(self, slope: Slope) -> List<Carving> {
  claim every carving in result { slope.allows(carving) }
  claim has_no_repeats(result)

  // Nothing else is lost, and nothing is made up.
  claim every carving: Carving {
    result.has(carving)
      == (slope.allows(carving)
        and @works.get(slope.id()) is some(saved)
        and saved.carvings.has(carving))
  }

  // A save that has no such fault keeps its order too.
  claim if @works.get(slope.id()) is some(saved)
      and has_no_repeats(saved.carvings)
      and (every carving in saved.carvings { slope.allows(carving) }) {
    result == saved.carvings
  }

  work = @works.get(slope.id()) else return []
  var kept = List<Carving>()
  for carving in work.carvings {
    if slope.allows(carving) and not kept.has(carving) { kept.push(carving) }
  }

  kept
}

pub fn Progress.standing(self, slope: Slope) -> Standing {
  par = slope.par else return :unsolved

  // Its maker's score is its par, which starts afresh with each shape.
  if @is_made(slope.id()) { return :at_par }
  best = @works.get(slope.id())?.best else return :unsolved
  if best <= par { :at_par } else { :solved }
}

// Every other slope keeps its name, shape, par, carvings and score.
pub spec fn differs_only_on(id: Str, after: Progress, before: Progress) -> Bool {
  after.has_lost_work == before.has_lost_work and every other: Text {
    other == id
      or (after.own.get(other) == before.own.get(other)
        and after.works.get(other) == before.works.get(other))
  }
}
