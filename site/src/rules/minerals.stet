// The crust that water leaves on a pool's rim, which is a record of how warm it has been.
import json { Json }
import ./grid { Spot }
import ./seating { Bath }
import ./water { Temperature }

// Each one settles from water that's at least as warm as `from`, and too cool for the next.
pub table Mineral | label: Str | from: Temperature | color: Literal {
  silica          | "Silica"   | 0                 | "#86b8dc"
  jade            | "Jade"     | 200               | "#63b79b"
  moss            | "Moss"     | 300               | "#a9c467"
  ochre           | "Ochre"    | 360               | "#edbb55"
  coral           | "Coral"    | 400               | "#ee8d5a"
  rust            | "Rust"     | 450               | "#c4533f"
  cinnabar        | "Cinnabar" | 600               | "#8f3556"
}

pub Mineral is Json

pub fn mineral_at(temperature: Temperature) -> Mineral {
  claim result.from <= temperature
  claim every other: Mineral { other.from > temperature or other.from <= result.from }

  Mineral.all.last_where(mineral => mineral.from <= temperature) else panic("silica starts at 0")
}

// A band stops growing at this thickness, so a long soak doesn't bury what came before.
pub const thickest_band = 8
pub const most_bands = 5

pub type Thickness = Int where 1 <= it <= thickest_band

pub data Band { mineral: Mineral, thickness: Thickness }
pub Band is Json

// The oldest band is first.
pub data Crust { spot: Spot, bands: List<Band> = [] } where bands.size <= most_bands
pub Crust is Json

fn Crust.add(edit self, mineral: Mineral) {
  claim @bands.last()?.mineral == mineral and @spot == old @spot

  // The newest band thickens, up to eight layers. Or a new one starts, and the last five are kept.
  spec before = old @bands
  claim if before.last() is some(top) and top.mineral == mineral {
    @bands == before[..before.size - 1] + [Band { mineral, thickness: min(top.thickness + 1, 8) }]
  } else {
    @bands == before[max(before.size - 4, 0)..] + [Band { mineral, thickness: 1 }]
  }

  if edit @bands.last() is some(newest) and newest.mineral == mineral {
    newest.thickness = min(newest.thickness + 1, thickest_band)
    return
  }

  if @bands.size == most_bands { _ = @bands.remove(0) }
  @bands.push(Band { mineral, thickness: 1 })
}

// Adds one layer to each pool that has water in it.
pub fn deposit(edit crusts: List<Crust>, baths: [Bath]) {
  for bath in baths {
    for spot in bath.span.spots() {
      at = crusts.find_where(crust => crust.spot == spot) else crusts.size
      if at == crusts.size { crusts.push(Crust { spot }) }
      crusts[at].add(mineral_at(bath.temperature))
    }
  }
}

pub fn bands_at(crusts: [Crust], spot: Spot) -> List<Band> {
  crusts.first_where(crust => crust.spot == spot)?.bands else []
}
