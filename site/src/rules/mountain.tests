import ./carving { Carving, Cut }
import ./outcome { Outcome }
import ./own { OwnId, OwnSlope }
import ./shape { Shape }

// Each word is a level, a column, and the first letter of a cut.
const solutions: List<Text> = [
  "44p 45p",
  "02r 13r 07l 16l 24p 25p",
  "05l 14l 52p 53p 62p",
  "03f 13f 23p 24p 34f 44p 44f 54p 64p",
  "17p 27p 36p 37p 43p",
  "04r 04l 15r 20p 21p 22p 23p 46p 47p 48p 56p",
  "01f 01l 31p 40p 41p 64p 65p",
  "14l 14r 22p 23p 32p 33p 34p 43p 52p 53p 57p 62p",
]

fn read_carving(word: Str) -> Carving {
  cut = Cut.all.first_where(cut => cut.name[0] == word[2]) else panic("no such cut")
  Carving(Spot(word[0] - '0', word[1] - '0'), cut)
}

test "each slope starts with nobody content, and can be solved in its par" {
  at = each(0..slopes.size)
  slope = slopes[at]
  carvings = solutions[at].words().list().map(read_carving)
  expect Outcome(slope, []).content_count() == 0
  expect carvings.size == slope.par and carvings.all(carving => slope.allows(carving))
  expect Outcome(slope, carvings).is_solved()
}

test "a solved copy keeps its par when it's mirrored, but for the two that lean left" {
  at = each(0..slopes.size)
  var own = OwnSlope.made("Mine", Shape.of_slope(slopes[at]))
  own.offer(solutions[at].words().list().map(read_carving))
  leans_left = slopes[at].name is "A Fair Share" | "The Whole Troop"
  expect own.par() == slopes[at].par
  expect own.mirrored().par() == if leans_left { none } else { slopes[at].par }
}

test "nothing shares a spot or a name, and each mother's child is there" {
  slope = slopes[each(0..slopes.size)]
  spots = slope.crags + slope.springs.map(it => it.spot) + slope.troop.map(it => it.home)
  expect Set.of(spots).size == spots.size
  expect Set.of(slope.troop.map(it => it.name)).size == slope.troop.size
  for monkey in slope.troop {
    if monkey.kind is :mother(child) {
      expect slope.troop.any(other => other.name == child and other.kind == :youngster)
    }
  }
}

test "each slope keeps the name that players' saves know it by, and no two share one" {
  names = Set.of(slopes.map(slope => slope.name))
  expect names.size == slopes.size
  expect slopes.all(slope => slope.id() == slope.name and OwnId.of(slope.name) is none)
  for name in [
    "First Soak", "Scald and Snowmelt", "Three Generations", "Little Falls", "The Far Bank",
    "A Fair Share", "Thin Water", "The Whole Troop",
  ] {
    expect names.has(name)
  }
}
