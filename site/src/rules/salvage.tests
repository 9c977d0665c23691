import ./grid { Spot }
import ./mountain { slopes }

// These describe a save in which any part may be damaged. A u8 picks the junk that's in its place.
type CarvingPart = sound(Carving) | junk(u8)
type ListPart = sound(List<CarvingPart>) | junk(u8)
type ScorePart = sound(Size?) | junk(u8)
type EntryPart = sound(carvings: ListPart, best: ScorePart) | junk(u8)
type WorksPart = sound(List<EntryPart>) | junk(u8)
type ChoicePart = sound(Text) | junk(u8)

const junk_anywhere: List<Text> = ["-1", "2.5", "true", "1e999", "99999999999999999999"]

const junk_carvings: List<Text> = [
  `{"spot":{"level":4,"column":9},"cut":"pool"}`,
  `{"spot":{"level":-1,"column":3},"cut":"pool"}`,
  `{"spot":{"level":3,"column":3},"cut":"tunnel"}`,
  `{"spot":{"level":3,"column":3}}`,
  `{"spot":{"level":3},"cut":"pool"}`,
  `{"spot":{"level":3,"column":3,"column":4},"cut":"pool"}`,
  "null",
  "[".repeat(200) + "]".repeat(200),
]

// Builds the text of a save, and keeps track of what a reader should get from it.
data Scribe { readable: Progress = Progress {}, is_damaged: Bool = false }

fn Scribe.junk(edit self, pick: u8, here: [Text]) -> Text {
  @is_damaged = true
  choices = here + junk_anywhere
  choices[Int(pick) % choices.size]
}

fn Scribe.carvings(edit self, part: ListPart, edit work: Work) -> Text {
  match part {
    :junk(pick) => @junk(pick, ["\{}", `"pool"`])
    :sound(items) => {
      var written = List<Text>()
      for item in items {
        match item {
          :junk(pick) => written.push(@junk(pick, junk_carvings))
          :sound(carving) => {
            written.push(json.encode(carving))
            work.carvings.push(carving)
          }
        }
      }

      "[{written.join(",")}]"
    }
  }
}

fn Scribe.entry(edit self, name: Str, part: EntryPart) -> Text {
  match part {
    :junk(pick) => @junk(pick, ["7", "null", "[2]"])
    :sound(carvings, best) => {
      var work = Work {}
      list = @carvings(carvings, edit work)
      score = match best {
        :junk(pick) => @junk(pick, [`"2"`, "[2]"])
        :sound(fewest) => {
          work.best = fewest
          json.encode(fewest)
        }
      }

      @readable.works[name] = work
      "\{\"carvings\":{list},\"best\":{score}}"
    }
  }
}

fn Scribe.save(edit self, choice: ChoicePart, works: WorksPart) -> Text {
  current = match choice {
    :junk(pick) => @junk(pick, [`["Thin Water"]`])
    :sound(name) => {
      @readable.current = name
      json.quote(name)
    }
  }

  entries = match works {
    :junk(pick) => @junk(pick, ["[7]"])
    :sound(parts) => {
      var written = List<Text>()
      for at, part in parts {
        name = slopes.get(at)?.name else "Slope {at}"
        written.push("{json.quote(name)}:{@entry(name, part)}")
      }

      "\{{written.join(",")}}"
    }
  }

  "\{\"current\":{current},\"works\":{entries}}"
}

test "whatever is damaged, a save gives all that can be read in it, and nothing else" (
  choice: ChoicePart,
  works: WorksPart,
) {
  var scribe = Scribe {}
  text = scribe.save(choice, works)
  found = read_save(text) else Progress {}
  expect found.current == scribe.readable.current and found.has_lost_work == scribe.is_damaged
  for name in found.works.keys() + scribe.readable.works.keys() {
    expect (found.works.get(name) else Work {}) == (scribe.readable.works.get(name) else Work {})
  }
}

test "a save that's cut short anywhere gives a fresh game, and says that work was lost" {
  var whole = Progress { current: "Thin Water" }
  whole.works["Thin Water"] = Work { carvings: [Carving(Spot(3, 1), :pool)], best: 12 }
  text = json.encode(whole)
  expect read_save(text) == whole
  expect read_save(text.first_bytes(each(0..text.size))) == Progress { has_lost_work: true }
}

test "a name that's repeated costs nothing that's under either copy" {
  (pool, fall) = (Carving(Spot(3, 1), :pool), Carving(Spot(2, 2), :fall))
  text = `{"current":"A","current":7,"works":{"A":{"carvings":[POOL],"best":4,"best":-1},`
    + `"A":{"carvings":[FALL],"carvings":7,"best":9},"A":7},"works":7}`
  found = read_save(text.replace("POOL", json.encode(pool)).replace("FALL", json.encode(fall)))
  expect found?.current == "A" and found?.works.get("A") == Work { carvings: [pool, fall], best: 4 }
}

const solution: List<Carving> = [Carving(Spot(5, 3), :pool), Carving(Spot(5, 4), :pool)]

// Both are copies of the first slope, which is solved too.
fn save_with_two(is_received: Bool) -> Progress {
  var whole = Progress {}
  for id in ["own-1", "own-2"] {
    expect whole.add(id, OwnSlope {
      name: id,
      shape: Shape.of_slope(slopes[0]),
      solution,
      is_received,
    }) == :done
  }

  for id in ["own-1", "own-2", "First Soak"] { whole.carve(id, [], solution) }
  whole
}

// Damages the first of the player's own slopes.
fn read_damaged(whole: Progress, good: Str, bad: Str) -> Progress? {
  (works, some(own)) = json.encode(whole).cut_text(`"own":`) else panic("it has own slopes")
  (before, some(after)) = own.cut_text(good) else panic("there's no {good}")
  read_save("{works}\"own\":{before}{bad}{after}")
}

test "a player's slope that can't be read, or breaks a rule, costs only itself" {
  (good, bad) = each(
    (`"springs":`, `"springs":7,"was":`),
    (`"springs":`, `"was":`),
    (`"units":8`, `"units":31`),
    (`"name":"own-1"`, `"name":" "`),
    (`"name":"Ume"`, `"name":"Goro"`),
    (`"own-1":`, `"own-1":7,"own-3":7,"was":`),
    (`"own-1":`, `"First Soak":`),
  )
  var whole = save_with_two(each(false, true))
  expect read_save(json.encode(whole)) == whole
  found = read_damaged(whole, good, bad)
  whole.delete("own-1")
  expect found == Progress { ..whole, has_lost_work: true }
}

test "a par that isn't backed up costs a made slope its par, and a received one is lost" {
  (good, bad) = each(
    (`"temperature":520`, `"temperature":200`),
    (`"solution":`, `"solution":7,"was":`),
    (`"solution":[`, `"solution":[{"spot":{"level":1,"column":0},"cut":"pool"},`),
    (`"solution":[`, `"solution":[{"spot":{"level":5,"column":3},"cut":"pool"},`),
  )
  is_received = each(false, true)
  whole = save_with_two(is_received)
  found = read_damaged(whole, good, bad) else panic("there's always something")
  expect found.has_lost_work and found.own.get("own-2") == whole.own["own-2"]
  expect found.own.has("own-1") == not is_received and found.own.get("own-1")?.par() is none
  expect found.works.has("own-1") == not is_received
}

test "damage to a made slope's par one way round leaves its par the other way round" {
  var whole = save_with_two(false)
  expect whole.mirror("own-1") == :done
  var kept = copy whole.own["own-1"]
  name = each("solution", "other_way")
  if name == "solution" { kept.solution = none } else { kept.other_way = none }
  found = read_damaged(whole, "\"{name}\":", "\"{name}\":7,\"was\":")
  expect found?.own.get("own-1") == kept and found?.has_lost_work == true
}

test "a slope of either kind is lost if its mark of being received can't be read" {
  var whole = save_with_two(each(false, true))
  bad = each(`"is_received":0,"was":`, `"is_recieved":`)
  found = read_damaged(whole, `"is_received":`, bad)
  whole.delete("own-1")
  expect found == Progress { ..whole, has_lost_work: true }
}

test "a misspelled name silently costs what's under it, unless that can't be done without" {
  whole = save_with_two(false)
  (name, is_noticed) = each(
    ("current", false),
    ("works", false),
    ("own", false),
    ("First Soak", false),
    ("carvings", false),
    ("best", false),
    ("solution", false),
    ("cut", true),
    ("name", true),
    ("shape", true),
    ("crags", true),
  )
  found = read_save(json.encode(whole).replace("\"{name}\":", "\"{name}x\":"))
  expect found != whole and found?.has_lost_work == is_noticed
}

test "a received slope is lost if the name of its par is misspelled" {
  var whole = save_with_two(true)
  found = read_damaged(whole, `"solution":`, `"solutiom":`)
  whole.delete("own-1")
  expect found == Progress { ..whole, has_lost_work: true }
}

test "a made slope's damaged par is set again only by the next change, even if it's solved" {
  var found = read_damaged(save_with_two(false), `"pool"`, `"poll"`) else panic("it can be read")
  expect found.own["own-1"].par() is none and found.works["own-1"].carvings == solution
  found.carve("own-1", solution, solution + [Carving(Spot(6, 0), :pool)])
  expect found.own["own-1"].par() == 3
}
