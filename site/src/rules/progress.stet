// What's saved between visits.
import json { Json }
import ./carving { Carving }
import ./outcome { Outcome }
import ./slope { Slope }

// `best` is the fewest carvings that have pleased the whole troop.
pub data Work { carvings: List<Carving> = [], best: Size? = none }
pub Work is Json

// Slopes are known by name, so that adding one doesn't disturb the others.
pub data Progress { current: Text = "", works: Map<Text, Work> = Map() }
pub Progress is Json

pub type Standing = unsolved | solved | at_par

// Saved text can be edited by hand, so this leaves out whatever couldn't have been carved.
pub fn Progress.carvings_on(self, slope: Slope) -> List<Carving> {
  claim every carving in result { slope.allows(carving) }

  work = @works.get(slope.name) else return []
  work.carvings.filter(carving => slope.allows(carving))
}

pub fn Progress.record(edit self, slope: Slope, carvings: [Carving]) {
  edit work = @works.get_or_insert(slope.name, Work {})
  work.carvings = carvings
  if Outcome(slope, carvings).is_solved() {
    work.best = min(carvings.size, work.best else carvings.size)
  }
}

pub fn Progress.standing(self, slope: Slope) -> Standing {
  best = @works.get(slope.name)?.best else return :unsolved
  if best <= slope.par { :at_par } else { :solved }
}
