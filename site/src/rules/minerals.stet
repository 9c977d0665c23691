// The crust that water leaves on a pool's rim, which is a record of how warm it has been.
import json { Json }
import ./grid { Span, Spot }
import ./seating { Bath }
import ./water { Temperature }

// Each one settles from water that's at least as warm as `from`, and too cool for the next.
pub table Mineral | label: Str | from: Temperature | color: Literal {
  silica          | "Silica"   | 0                 | "#86b8dc"
  jade            | "Jade"     | 200               | "#63b79b"
  moss            | "Moss"     | 300               | "#a9c467"
  ochre           | "Ochre"    | 360               | "#edbb55"
  coral           | "Coral"    | 400               | "#ee8d5a"
  rust            | "Rust"     | 450               | "#c4533f"
  cinnabar        | "Cinnabar" | 600               | "#8f3556"
}

pub Mineral is Json

fn mineral_at(temperature: Temperature) -> Mineral {
  claim result.from <= temperature
  claim every other: Mineral { other.from > temperature or other.from <= result.from }

  Mineral.all.last_where(mineral => mineral.from <= temperature) else panic("silica starts at 0")
}

// A band stops growing at this thickness, so a long soak doesn't bury what came before.
pub const thickest_band = 8
pub const most_bands = 5

pub type Thickness = Int where 1 <= it <= thickest_band

pub data Band { mineral: Mineral, thickness: Thickness }
pub Band is Json

// The oldest band is first.
pub data Crust { spot: Spot, bands: List<Band> = [] } where bands.size <= most_bands
pub Crust is Json

// What's saved of the minerals. Slopes are known by id.
pub data Deposits { by_slope: Map<Text, List<Crust>> = Map() }
pub Deposits is Json

pub fn Deposits.crusts_on(self, id: Str) -> List<Crust> { @by_slope.get(id) else [] }

fn Crust.add(edit self, mineral: Mineral) {
  claim @bands.last()?.mineral == mineral and @spot == old @spot
  claim @bands == with_layer(old @bands, mineral)

  if edit @bands.last() is some(newest) and newest.mineral == mineral {
    newest.thickness = min(newest.thickness + 1, thickest_band)
    return
  }

  if @bands.size == most_bands { _ = @bands.remove(0) }
  @bands.push(Band { mineral, thickness: 1 })
}

// The newest band thickens, up to eight layers. Or a new one starts, and the last five are kept.
spec fn with_layer(bands: [Band], mineral: Mineral) -> [Band] {
  opaque
  if bands.last() is some(top) and top.mineral == mineral {
    bands[..bands.size - 1] + [Band { mineral, thickness: min(top.thickness + 1, 8) }]
  } else {
    bands[max(bands.size - 4, 0)..] + [Band { mineral, thickness: 1 }]
  }
}

// Adds one layer to each pool that has water in it.
pub fn deposit(edit crusts: List<Crust>, baths: [Bath]) {
  claim every spot: Spot {
    bands_at(crusts, spot) == after_soaking(bands_at(old crusts, spot), spot, baths)
  }

  for bath in baths {
    coat_span(edit crusts, bath.span, mineral_at(bath.temperature))
  }
}

// A spot gets a layer from each bath that it's in, which is one at most in an Outcome.
spec fn after_soaking(bands: [Band], spot: Spot, baths: [Bath]) -> [Band] {
  bath = baths.last() else return bands
  earlier = after_soaking(bands, spot, baths[..baths.size - 1])
  if bath.span.has(spot) { with_layer(earlier, mineral_at(bath.temperature)) } else { earlier }
}

fn coat_span(edit crusts: List<Crust>, span: Span, mineral: Mineral) {
  claim every spot: Spot {
    before = bands_at(old crusts, spot)
    bands_at(crusts, spot) == if span.has(spot) { with_layer(before, mineral) } else { before }
  }

  for column in span.first..span.last + 1 {
    invariant every spot: Spot {
      before = bands_at(old crusts, spot)
      bands_at(crusts, spot)
        == if span.has(spot) and spot.column < column {
          with_layer(before, mineral)
        } else {
          before
        }
    }

    coat(edit crusts, Spot(span.level, column), mineral)
  }
}

fn coat(edit crusts: List<Crust>, spot: Spot, mineral: Mineral) {
  claim bands_at(crusts, spot) == with_layer(bands_at(old crusts, spot), mineral)
  claim every other: Spot {
    other == spot or bands_at(crusts, other) == bands_at(old crusts, other)
  }

  at = crusts.find_where(crust => crust.spot == spot) else crusts.size
  if at == crusts.size { crusts.push(Crust { spot }) }
  crusts[at].add(mineral)
}

// Adds the changes from `base` to `ours`. A slope that either tab has deleted stays deleted.
pub fn Deposits.take_in(edit self, base: Deposits, ours: Deposits) {
  @by_slope.retain((id, _) => ours.by_slope.has(id) or not base.by_slope.has(id))
  for id, grown in ours.by_slope {
    if base.by_slope.has(id) and not @by_slope.has(id) { continue }
    @by_slope[id] = merge_crusts(base.crusts_on(id), grown, @crusts_on(id))
  }
}

// Two tabs each added layers to `base`. They aren't added up, since more windows add no more.
fn merge_crusts(base: [Crust], ours: [Crust], theirs: [Crust]) -> List<Crust> {
  claim every spot: Spot {
    (was, our, their) = (bands_at(base, spot), bands_at(ours, spot), bands_at(theirs, spot))
    bands_at(result, spot) == merge_bands(was, our, their)
  }

  var merged = List<Crust>()
  both = ours + theirs
  for at, crust in both {
    invariant every done in merged {
      done.bands == merge_bands(
        bands_at(base, done.spot),
        bands_at(ours, done.spot),
        bands_at(theirs, done.spot),
      )
    }

    invariant every done in both[..at] { merged.any(it => it.spot == done.spot) }

    spot = crust.spot
    bands = merge_bands(bands_at(base, spot), bands_at(ours, spot), bands_at(theirs, spot))
    if not merged.any(it => it.spot == spot) { merged.push(Crust { spot, bands }) }
  }

  merged
}

fn merge_bands(base: [Band], ours: [Band], theirs: [Band]) -> List<Band> {
  // What only one tab added is never lost.
  claim if theirs == base { result == ours }
  claim if ours == base { result == theirs }

  claim result == ours or result == theirs
  claim if ours != base and theirs != base { depth(result) == max(depth(ours), depth(theirs)) }

  if theirs == base or (ours != base and depth(ours) > depth(theirs)) { ours } else { theirs }
}

fn depth(bands: [Band]) -> Int { bands.sum(band => Int(band.thickness)) }

pub fn bands_at(crusts: [Crust], spot: Spot) -> List<Band> {
  crusts.first_where(crust => crust.spot == spot)?.bands else []
}
