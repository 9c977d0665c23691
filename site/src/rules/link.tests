import ./flow { Spring }
import ./grid { all_spots }
import ./monkey { Monkey }
import ./water { Water }

fn spring(spot: Spot, units: Size, temperature: Int) -> Spring {
  Spring { spot, water: Water { units, temperature } }
}

const tub = OwnSlope {
  name: "Tub",
  shape: Shape {
    springs: [spring(Spot(0, 4), 10, 460)],
    monkeys: [Monkey("Goro", :elder, 420, Spot(3, 1)), Monkey("Ume", :elder, 410, Spot(3, 7))],
    crags: [],
  },
  solution: [Carving(Spot(1, 4), :pool)],
  is_received: false,
}

const tub_code = code_for(tub) else panic("it has a par")

test "a link gives the slope that was shared, which shares the same link" {
  received = read_code(tub_code) else panic("it's a good link")
  expect received == OwnSlope { ..tub, is_received: true } and code_for(received) == tub_code
  expect code_for(OwnSlope.made("Tub", tub.shape)) is none
}

test "links that have been sent still open" {
  sent = "gu2Ch6tYWIPfMOVEaE5DVHVig34KwhS-YqEC1tN41YLHQIRtGcwBCoLfJ0R8BABgogRGEGwZ3zBQO4LfJ0R8"
    + "AQMZpAFER29yb8DNxYLfJ0R8BwMZmgFDVW1lwM3FQTQbP50sGQ"
  expect read_code(sent) == OwnSlope { ..tub, is_received: true }
}

test "a link that's cut short, added to or wrong in any one letter can't be read" {
  for at in 0..tub_code.size {
    (before, after) = (tub_code[..at], tub_code[at + 1..])
    expect read_code(before) is none and read_code(before + after) is none
    for letter in ["A", "B", "x", "9", "_", " ", "é"] {
      mangled = "{before}{letter}{after}"
      expect mangled == tub_code or read_code(mangled) is none
      expect read_code(tub_code + letter) is none
    }
  }
}

// This is a Parcel whose name hasn't been checked.
data Forgery is Bytes { name: Text = "Tub", shape: Shape, solution: List<u8> }

fn forge(forgery: Forgery) -> Text {
  contents = bytes.encode(forgery)
  codec.base64_url(bytes.encode(Wrapping { contents, checksum: crc.crc32(0, contents) }))
}

test "a forged link is refused if it breaks a rule, or can't back up its par" {
  (shape, goro, ume) = (tub.shape, tub.shape.monkeys[0], tub.shape.monkeys[1])
  pool = pack(Carving(Spot(1, 4), :pool))
  honest = Forgery { shape, solution: [pool] }
  expect forge(honest) == tub_code
  for forged in [
    Shape { ..shape, springs: [spring(Spot(0, 4), 10, 200)] },
    Shape { ..shape, springs: [spring(Spot(0, 4), 31, 440)] },
    Shape { ..shape, springs: [spring(Spot(0, 4), 2.pow(55), 440)] },
    Shape { ..shape, springs: [spring(Spot(0, 4), 10, 455)] },
    Shape { ..shape, monkeys: [goro, Monkey { ..ume, home: goro.home }] },
    Shape { ..shape, monkeys: [goro, Monkey { ..ume, name: "Goro" }] },
    Shape { ..shape, monkeys: [goro, Monkey { ..ume, kind: :mother("Goro") }] },
    Shape { ..shape, monkeys: [] },
    Shape { ..shape, crags: [Spot(1, 4)] },
    Shape { ..shape, crags: List.filled(5000, Spot(6, 0)) },
  ] {
    expect read_code(forge(Forgery { ..honest, shape: forged })) is none
  }

  solutions: List<List<u8>> = [
    [],
    [pool, pool],
    [pool, 255],
    [pool, pack(Carving(Spot(3, 1), :pool))],
    [pool, pack(Carving(Spot(2, 0), :left_spillway))],
  ]
  for solution in solutions {
    expect read_code(forge(Forgery { ..honest, solution })) is none
  }

  for name in ["", "  ", "x".repeat(31)] {
    expect read_code(forge(Forgery { ..honest, name })) is none
  }
}

test "any bytes with a good checksum are read without a panic" (at: u8, junk: List<u8>) {
  var contents = bytes.encode(unwrap(tub_code) else panic("it's a good link"))
  for offset, byte in junk { contents[(Int(at) + offset) % contents.size] = byte }
  wrapping = Wrapping { contents, checksum: crc.crc32(0, contents) }
  own = read_code(codec.base64_url(bytes.encode(wrapping))) else return
  expect own.shape.flaw() is none and own.par() is not none
}

test "every carving survives being packed" (carving: Carving) {
  expect unpack(pack(carving)) == carving
}

// No slope can have all of this at once, so every real code is shorter.
test "the longest code leaves 700 of a link's 2,000 characters for the page's address" {
  corner = Spot(6, 8)
  shape = Shape {
    springs: List.filled(6, spring(corner, 30, 990)),
    monkeys: List.filled(12, Monkey("Tetsu", :mother("Mochi"), 480, corner)),
    crags: all_spots(),
  }

  expect wrap(Parcel { name: "🐒".repeat(30), shape, solution: List.filled(252, u8(251)) }).size
    <= 1300
}
