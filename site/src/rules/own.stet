// A slope that the player has made, or has been sent.
import json { Json }
import unicode
import ./carving { Carving }
import ./outcome { Outcome }
import ./repeats { has_no_repeats, has_repeat }
import ./shape { Shape }
import ./slope { Slope }

// None of the eight has a name that starts like this, so it can't be taken for one of theirs.
pub type OwnId = Text where it.starts_with("own-")

pub type Name = Text where it.char_count() <= 30 and not unicode.trim(it).is_empty()

// A par is kept as the carvings that set it, so a slope can't be made or read with a false one.
// `other_way` set its par before it was last mirrored, and is tried again when it's mirrored back.
pub data OwnSlope {
  name: Name,
  shape: Shape,
  solution: List<Carving>? = none,
  is_received: Bool,
  other_way: List<Carving>? = none,
}
  where shape.flaw() is none
    and if solution is some(carvings) { solves(carvings, shape) } else { not is_received }

pub OwnSlope is Json

// Whether a player could make these carvings, and would solve the slope by them.
pub fn solves(carvings: [Carving], shape: Shape) -> Bool {
  slope = shape.to_slope()
  not has_repeat(carvings)
    and carvings.all(carving => slope.allows(carving))
    and Outcome(slope, carvings).is_solved()
}

pub fn OwnSlope.made(take name: Name, take shape: Shape) -> OwnSlope {
  OwnSlope { name, shape, is_received: false }
}

pub fn OwnSlope.par(self) -> Int? { @solution?.size }

// No par at all is the worst.
pub spec fn OwnSlope.is_as_good_as(self, other: OwnSlope) -> Bool {
  if other.par() is some(theirs) { @par() is some(par) and par <= theirs }
}

pub fn OwnSlope.to_slope(self, id: Str) -> Slope {
  // Whatever par the page shows, a player can reach it on the slope that the page shows.
  claim if result.par is some(par) {
    @solution is some(carvings)
      and carvings.size == par
      and has_no_repeats(carvings)
      and (every carving in carvings { result.allows(carving) })
      and Outcome(result, carvings).is_solved()
  }

  Slope { ..@shape.to_slope(), name: @name, own_id: id, par: @par() }
}

// Carvings set the par of a slope that the player made, if they solve it and no fewer have.
pub fn OwnSlope.offer(edit self, carvings: [Carving]) {
  claim @name == old @name and @shape == old @shape and @is_received == old @is_received
  claim @other_way == old @other_way
  claim @solution
    == if not @is_received
        and solves(carvings, @shape)
        and not (old @par() is some(fewest) and fewest <= carvings.size) {
          some(carvings)
        } else {
          old @solution
        }

  if @is_received or (@par() is some(par) and par <= carvings.size) { return }
  if solves(carvings, @shape) { @solution = carvings }
}

// Odd units and ties go left whichever way a slope faces, so its par has to be tried again. If the
// water runs down the middle, the carvings that set it may solve the slope just as they were.
pub fn OwnSlope.mirrored(self) -> OwnSlope {
  claim result.name == @name and result.shape == @shape.mirrored() and not result.is_received
  claim result.other_way == @solution

  // The par is the fewest of the three that solve it.
  spec tries = [@other_way, @solution, @solution.map(it => it.map(Carving.mirrored))]
  claim result.solution is none or tries.has(result.solution)
  claim every tried in tries {
    if tried is some(carvings) and solves(carvings, result.shape) {
      result.par() is some(par) and par <= carvings.size
    }
  }

  var mirrored = OwnSlope { ..OwnSlope.made(@name, @shape.mirrored()), other_way: @solution }
  if @other_way is some(carvings) { mirrored.offer(carvings) }
  if @solution is some(carvings) {
    mirrored.offer(carvings)
    mirrored.offer(carvings.map(Carving.mirrored))
  }

  mirrored
}

// Takes in the pars of another tab's version, if that has the same shape, either way round.
pub fn OwnSlope.keep_pars_of(edit self, version: OwnSlope) {
  claim @name == old @name and @shape == old @shape and @is_received == old @is_received
  claim @is_as_good_as(old self)
  claim if version.shape == @shape and not @is_received { @is_as_good_as(version) }

  alike = if version.shape == @shape { copy version } else { version.mirrored() }
  if alike.shape != @shape { return }
  if alike.solution is some(carvings) { @offer(carvings) }
  if alike.other_way is some(carvings)
      and not (@other_way is some(kept) and kept.size <= carvings.size) {
    @other_way = copy carvings
  }
}
