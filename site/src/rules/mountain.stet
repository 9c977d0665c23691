// The slopes to play, from the easiest to the hardest. mountain.tests solves each one in its par.
import ./flow { Spring }
import ./grid { Spot }
import ./monkey { Monkey }
import ./slope { Slope }
import ./water { Temperature, Water }

pub const slopes: List<Slope> = [
  first_soak,
  scald_and_snowmelt,
  three_generations,
  little_falls,
  far_bank,
  fair_share,
  thin_water,
  whole_troop,
]

fn hot_spring(spot: Spot, units: Size, temperature: Temperature) -> Spring {
  Spring { spot, water: Water { units, temperature } }
}

fn meltwater(spot: Spot, units: Size) -> Spring {
  Spring { spot, water: Water { units, temperature: 20 } }
}

const first_soak = Slope {
  name: "First Soak",
  story: "Three elders are freezing. Carve a pool in the steaming stream. A pool seats two, "
    + "and pools side by side merge into one broader, cooler bath.",
  par: 2,
  springs: [hot_spring(Spot(0, 4), 8, 520), meltwater(Spot(1, 8), 3)],
  troop: [
    Monkey("Goro", :elder, 420, Spot(2, 2)),
    Monkey("Ume", :elder, 410, Spot(3, 6)),
    Monkey("Tetsu", :elder, 420, Spot(5, 1)),
  ],
  crags: [Spot(1, 0), Spot(0, 6), Spot(5, 7)],
}

const scald_and_snowmelt = Slope {
  name: "Scald and Snowmelt",
  story: "This spring is far too hot to sit in. Lead it and the meltwater together with "
    + "spillways, and they'll mix in proportion to their flow.",
  par: 6,
  springs: [hot_spring(Spot(0, 2), 15, 860), meltwater(Spot(0, 7), 15)],
  troop: [
    Monkey("Goro", :elder, 420, Spot(4, 1)),
    Monkey("Ume", :elder, 410, Spot(5, 6)),
    Monkey("Tetsu", :elder, 420, Spot(6, 3)),
  ],
  crags: [Spot(2, 0), Spot(0, 4), Spot(4, 8), Spot(6, 0)],
}

const three_generations = Slope {
  name: "Three Generations",
  story: "Elders like it hot and quiet. Youngsters like it cooler, with a playmate. A mother "
    + "wants her child in her own bath, or in one directly above or below.",
  par: 5,
  springs: [hot_spring(Spot(0, 5), 5, 760), meltwater(Spot(0, 2), 3)],
  troop: [
    Monkey("Goro", :elder, 420, Spot(2, 7)),
    Monkey("Hana", :mother("Mochi"), 380, Spot(4, 1)),
    Monkey("Mochi", :youngster, 340, Spot(5, 1)),
    Monkey("Kuri", :youngster, 330, Spot(6, 7)),
  ],
  crags: [Spot(1, 0), Spot(0, 8), Spot(4, 8)],
}

const little_falls = Slope {
  name: "Little Falls",
  story: "There's no meltwater here, and so strong a stream hardly cools in a pool. Throw it "
    + "over some falls, and let the spray carry the heat away.",
  par: 9,
  springs: [hot_spring(Spot(0, 3), 24, 680)],
  troop: [
    Monkey("Ume", :elder, 410, Spot(3, 1)),
    Monkey("Tetsu", :elder, 420, Spot(2, 7)),
    Monkey("Yuki", :mother("Kuri"), 370, Spot(5, 7)),
    Monkey("Kuri", :youngster, 330, Spot(6, 8)),
    Monkey("Pon", :youngster, 310, Spot(6, 1)),
  ],
  crags: [Spot(1, 1), Spot(1, 5), Spot(2, 2), Spot(3, 3), Spot(3, 6), Spot(5, 0)],
}

const far_bank = Slope {
  name: "The Far Bank",
  story: "The gentle spring is across a scalding torrent. No monkey will wade a stream of 50° "
    + "or more, but any of them will walk round the rim of a pool.",
  par: 5,
  springs: [hot_spring(Spot(0, 3), 30, 980), hot_spring(Spot(0, 7), 6, 470)],
  troop: [
    Monkey("Goro", :elder, 420, Spot(1, 1)),
    Monkey("Hana", :mother("Mochi"), 380, Spot(3, 0)),
    Monkey("Mochi", :youngster, 340, Spot(4, 1)),
    Monkey("Kuri", :youngster, 330, Spot(6, 0)),
    Monkey("Pon", :youngster, 310, Spot(6, 2)),
  ],
  crags: [Spot(0, 4), Spot(1, 5), Spot(2, 4), Spot(3, 4), Spot(5, 4), Spot(6, 5), Spot(2, 2)],
}

const fair_share = Slope {
  name: "A Fair Share",
  story: "A ridge splits the troop, and there's one hot spring between them. Where water has "
    + "several ways down, it's divided evenly, and the leftmost get the odd units.",
  par: 11,
  springs: [hot_spring(Spot(0, 4), 11, 840), meltwater(Spot(0, 0), 4), meltwater(Spot(1, 8), 5)],
  troop: [
    Monkey("Goro", :elder, 420, Spot(4, 0)),
    Monkey("Ume", :elder, 410, Spot(5, 3)),
    Monkey("Tetsu", :elder, 420, Spot(6, 1)),
    Monkey("Yuki", :mother("Kuri"), 370, Spot(3, 5)),
    Monkey("Kuri", :youngster, 330, Spot(6, 5)),
    Monkey("Pon", :youngster, 310, Spot(6, 7)),
  ],
  crags: [Spot(1, 4), Spot(2, 4), Spot(3, 4), Spot(4, 4), Spot(5, 4), Spot(6, 4)],
}

const thin_water = Slope {
  name: "Thin Water",
  story: "These springs barely run, and a thin stream goes cold in a broad bath. Let each one "
    + "warm up what the last has left behind.",
  par: 7,
  springs: [
    hot_spring(Spot(0, 1), 2, 660),
    hot_spring(Spot(2, 4), 1, 920),
    hot_spring(Spot(4, 7), 1, 700),
  ],
  troop: [
    Monkey("Goro", :elder, 420, Spot(0, 5)),
    Monkey("Ume", :elder, 410, Spot(3, 0)),
    Monkey("Tetsu", :elder, 420, Spot(1, 7)),
    Monkey("Hana", :mother("Mochi"), 380, Spot(5, 2)),
    Monkey("Mochi", :youngster, 340, Spot(6, 2)),
    Monkey("Kuri", :youngster, 330, Spot(6, 0)),
    Monkey("Pon", :youngster, 310, Spot(3, 8)),
  ],
  crags: [Spot(0, 8), Spot(2, 6), Spot(4, 2)],
}

const whole_troop = Slope {
  name: "The Whole Troop",
  story: "Word has got round, and everyone has come. There's water enough for all twelve, and "
    + "room to build something beautiful.",
  par: 12,
  springs: [
    hot_spring(Spot(0, 2), 8, 900),
    meltwater(Spot(0, 4), 11),
    hot_spring(Spot(0, 7), 7, 720),
  ],
  troop: [
    Monkey("Goro", :elder, 420, Spot(1, 0)),
    Monkey("Ume", :elder, 410, Spot(2, 8)),
    Monkey("Tetsu", :elder, 420, Spot(3, 0)),
    Monkey("Kiku", :elder, 460, Spot(0, 5)),
    Monkey("Hana", :mother("Mochi"), 380, Spot(4, 8)),
    Monkey("Yuki", :mother("Kuri"), 370, Spot(5, 0)),
    Monkey("Sora", :mother("Pon"), 360, Spot(6, 6)),
    Monkey("Mochi", :youngster, 340, Spot(5, 8)),
    Monkey("Kuri", :youngster, 330, Spot(6, 0)),
    Monkey("Pon", :youngster, 310, Spot(6, 8)),
    Monkey("Momo", :youngster, 350, Spot(6, 1)),
    Monkey("Chibi", :youngster, 290, Spot(6, 3)),
  ],
  crags: [Spot(0, 0), Spot(4, 1), Spot(3, 5)],
}
