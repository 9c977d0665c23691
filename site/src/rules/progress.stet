// What's saved between visits.
import json { Json }
import ./carving { Carving, has_no_repeats }
import ./outcome { Outcome }
import ./slope { Slope }

// `best` is the fewest carvings that have pleased the whole troop.
pub data Work { carvings: List<Carving> = [], best: Size? = none }
pub Work is Json

// Slopes are known by name, so that adding one doesn't disturb the others.
// `has_lost_work` is true from when a damaged save is read until the player dismisses the notice.
pub data Progress {
  current: Text = "",
  works: Map<Text, Work> = Map(),
  has_lost_work: Bool = false,
}

pub Progress is Json

pub type Standing = unsolved | solved | at_par

// Saved text can be edited by hand, so this leaves out whatever couldn't have been carved: what
// the slope refuses, and a second copy of anything.
pub fn Progress.carvings_on(self, slope: Slope) -> List<Carving> {
  claim every carving in result { slope.allows(carving) }
  claim has_no_repeats(result)

  // Nothing else is lost, and nothing is made up.
  claim every carving: Carving {
    result.has(carving)
      == (slope.allows(carving)
        and @works.get(slope.name) is some(saved)
        and saved.carvings.has(carving))
  }

  work = @works.get(slope.name) else return []
  var kept = List<Carving>()
  for carving in work.carvings {
    if slope.allows(carving) and not kept.has(carving) { kept.push(carving) }
  }

  kept
}

// Saves the player's change from `seen` to `wanted`. Another tab may have saved since `seen` was
// read.
pub fn Progress.record(edit self, slope: Slope, seen: [Carving], wanted: [Carving]) {
  spec before = (old self).carvings_on(slope)
  spec old_best = (old @works).get(slope.name)?.best

  // What the player changed is saved, and whatever they left alone stays as it was in the save.
  claim @works.get(slope.name) is some(saved) and every carving: Carving {
    saved.carvings.has(carving)
      == if seen.has(carving) == wanted.has(carving) {
        before.has(carving)
      } else {
        wanted.has(carving)
      }
  }

  claim if has_no_repeats(wanted) {
    @works.get(slope.name) is some(saved) and has_no_repeats(saved.carvings)
  }

  // Only a solved slope sets a score, and a score never gets worse.
  claim @works.get(slope.name) is some(saved)
    and saved.best
      == if Outcome(slope, saved.carvings).is_solved()
          and not (old_best is some(fewest) and fewest <= saved.carvings.size) {
            some(saved.carvings.size)
          } else {
            old_best
          }

  // The work on the other slopes is safe.
  claim every name: Text {
    name == slope.name or @works.get(name) == (old @works).get(name)
  }

  claim @current == old @current and @has_lost_work == old @has_lost_work

  newest = @carvings_on(slope)
  carvings = wanted.filter(carving => newest.has(carving) or not seen.has(carving))
    + newest.filter(carving => not wanted.has(carving) and not seen.has(carving))
  edit work = @works.get_or_insert(slope.name, Work {})
  work.carvings = carvings
  if Outcome(slope, carvings).is_solved() {
    work.best = min(carvings.size, work.best else carvings.size)
  }
}

pub fn Progress.standing(self, slope: Slope) -> Standing {
  best = @works.get(slope.name)?.best else return :unsolved
  if best <= slope.par { :at_par } else { :solved }
}
