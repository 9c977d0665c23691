// A slope as the code that ends its link. The code holds the carvings that set the par, so whoever
// opens it can check that for themselves.
import bytes { Bytes }
import codec
import crc
import ./carving { Carving, Cut }
import ./grid { Level, Spot, column_count }
import ./own { Name, OwnSlope, solves }
import ./shape { Shape }

// A carving takes one byte, or a slope that's full of them wouldn't fit in a link.
data Parcel is Bytes { name: Name, shape: Shape, solution: List<u8> }

// The checksum catches a mangled link that would still make sense, as one with a wrong letter in
// the name would. It's no bar to a forger.
data Wrapping is Bytes { contents: List<u8>, checksum: u32 }

// Gives none if the slope has no par.
pub fn code_for(own: OwnSlope) -> Text? {
  claim (result is none) == (own.solution is none)

  solution = (try own.solution).map(pack)
  wrap(Parcel { name: own.name, shape: own.shape, solution })
}

pub fn read_code(code: Str) -> OwnSlope? {
  claim if result is some(own) { own.is_received }

  Parcel { name, shape, solution: packed } = try unwrap(code)
  solution = packed.filter_map(unpack)
  if solution.size != packed.size or shape.flaw() is not none or not solves(solution, shape) {
    return none
  }

  OwnSlope { name, shape, solution, is_received: true }
}

// A friend gets just the name, the shape and the par that were shared.
pub proof fn arrives_whole(own: OwnSlope) {
  claim if code_for(own) is some(code) {
    read_code(code) is some(theirs)
      and theirs.name == own.name
      and theirs.shape == own.shape
      and theirs.solution == own.solution
  }

  solution = own.solution else return
  parcel = Parcel { name: own.name, shape: own.shape, solution: solution.map(pack) }
  prove unwrap(wrap(parcel)) == parcel
  prove every carving: Carving { unpack(pack(carving)) == carving }
  prove solution.map(pack).filter_map(unpack) == solution
}

fn wrap(parcel: Parcel) -> Text {
  contents = bytes.encode(parcel)
  wrapping = Wrapping { contents, checksum: crc.crc32(0, contents) }
  codec.base64_with(bytes.encode(wrapping), codec.base64_url_safe)
}

fn unwrap(code: Str) -> Parcel? {
  wrapping =
    try bytes.try_decode<Wrapping>(try codec.from_base64_exact(code, codec.base64_url_safe))
  if wrapping.checksum != crc.crc32(0, wrapping.contents) { return none }
  bytes.try_decode<Parcel>(wrapping.contents)
}

fn pack(carving: Carving) -> u8 {
  u8((carving.spot.level * column_count + carving.spot.column) * 4 + Int(carving.cut))
}

fn unpack(byte: u8) -> Carving? {
  place = Int(byte) / 4
  spot = Spot(try Level.of(place / column_count), place % column_count)
  Carving(spot, Cut.all[Int(byte) % 4])
}
