// What the player can cut into the slope.
import json { Json }
import ./grid { Spot }

// A spillway leads one level down and one column across, and a fall leads straight down.
pub table Cut    | across: Int {
  pool           | 0
  left_spillway  | -1
  fall           | 0
  right_spillway | 1
}

pub Cut is Json

pub data Carving { spot: Spot, cut: Cut }
pub Carving is Json

pub fn Carving.new(spot: Spot, cut: Cut) -> Carving { Carving { spot, cut } }

pub fn Carving.mirrored(self) -> Carving {
  claim result.spot == @spot.mirrored()
  claim result.cut.across == -@cut.across and (result.cut == :pool) == (@cut == :pool)

  cut: Cut = match @cut {
    :left_spillway => :right_spillway
    :right_spillway => :left_spillway
    :pool | :fall => @cut
  }

  Carving(@spot.mirrored(), cut)
}

pub fn has_pool(carvings: [Carving], spot: Spot) -> Bool { carvings.has(Carving(spot, :pool)) }
