import ./grid { Spot }
import ./mountain { slopes }

// These describe a save in which any part may be damaged. A u8 picks the junk that's in its place.
type CarvingPart = sound(Carving) | junk(u8)
type ListPart = sound(List<CarvingPart>) | junk(u8)
type ScorePart = sound(Size?) | junk(u8)
type EntryPart = sound(carvings: ListPart, best: ScorePart) | junk(u8)
type WorksPart = sound(List<EntryPart>) | junk(u8)
type ChoicePart = sound(Text) | junk(u8)

const junk_anywhere: List<Text> = ["-1", "2.5", "true", "1e999", "99999999999999999999"]

const junk_carvings: List<Text> = [
  `{"spot":{"level":4,"column":9},"cut":"pool"}`,
  `{"spot":{"level":-1,"column":3},"cut":"pool"}`,
  `{"spot":{"level":3,"column":3},"cut":"tunnel"}`,
  `{"spot":{"level":3,"column":3}}`,
  `{"spot":{"level":3},"cut":"pool"}`,
  `{"spot":{"level":3,"column":3,"column":4},"cut":"pool"}`,
  "null",
  "[".repeat(200) + "]".repeat(200),
]

// Builds the text of a save, and keeps track of what a reader should get from it.
data Scribe { readable: Progress = Progress {}, is_damaged: Bool = false }

fn Scribe.junk(edit self, pick: u8, here: [Text]) -> Text {
  @is_damaged = true
  choices = here + junk_anywhere
  choices[Int(pick) % choices.size]
}

fn Scribe.carvings(edit self, part: ListPart, edit work: Work) -> Text {
  match part {
    :junk(pick) => @junk(pick, ["\{}", `"pool"`])
    :sound(items) => {
      var written = List<Text>()
      for item in items {
        match item {
          :junk(pick) => written.push(@junk(pick, junk_carvings))
          :sound(carving) => {
            written.push(json.encode(carving))
            work.carvings.push(carving)
          }
        }
      }

      "[{written.join(",")}]"
    }
  }
}

fn Scribe.entry(edit self, name: Str, part: EntryPart) -> Text {
  match part {
    :junk(pick) => @junk(pick, ["7", "null", "[2]"])
    :sound(carvings, best) => {
      var work = Work {}
      list = @carvings(carvings, edit work)
      score = match best {
        :junk(pick) => @junk(pick, [`"2"`, "[2]"])
        :sound(fewest) => {
          work.best = fewest
          json.encode(fewest)
        }
      }

      @readable.works[name] = work
      "\{\"carvings\":{list},\"best\":{score}}"
    }
  }
}

fn Scribe.save(edit self, choice: ChoicePart, works: WorksPart) -> Text {
  current = match choice {
    :junk(pick) => @junk(pick, [`["Thin Water"]`])
    :sound(name) => {
      @readable.current = name
      json.quote(name)
    }
  }

  entries = match works {
    :junk(pick) => @junk(pick, ["[7]"])
    :sound(parts) => {
      var written = List<Text>()
      for at, part in parts {
        name = slopes.get(at)?.name else "Slope {at}"
        written.push("{json.quote(name)}:{@entry(name, part)}")
      }

      "\{{written.join(",")}}"
    }
  }

  "\{\"current\":{current},\"works\":{entries}}"
}

test "whatever is damaged, a save gives all that can be read in it, and nothing else" (
  choice: ChoicePart,
  works: WorksPart,
) {
  var scribe = Scribe {}
  text = scribe.save(choice, works)
  found = read_save(text) else Progress {}
  expect found.current == scribe.readable.current and found.has_lost_work == scribe.is_damaged
  for name in found.works.keys() + scribe.readable.works.keys() {
    expect (found.works.get(name) else Work {}) == (scribe.readable.works.get(name) else Work {})
  }
}

test "a save that's cut short anywhere gives a fresh game, and says that work was lost" {
  var whole = Progress { current: "Thin Water" }
  whole.works["Thin Water"] = Work { carvings: [Carving(Spot(3, 1), :pool)], best: 12 }
  text = json.encode(whole)
  expect read_save(text) == whole
  expect read_save(text.first_bytes(each(0..text.size))) == Progress { has_lost_work: true }
}

test "a name that's repeated costs nothing that's under either copy" {
  (pool, fall) = (Carving(Spot(3, 1), :pool), Carving(Spot(2, 2), :fall))
  text = `{"current":"A","current":7,"works":{"A":{"carvings":[POOL],"best":4,"best":-1},`
    + `"A":{"carvings":[FALL],"carvings":7,"best":9},"A":7},"works":7}`
  found = read_save(text.replace("POOL", json.encode(pool)).replace("FALL", json.encode(fall)))
  expect found?.current == "A" and found?.works.get("A") == Work { carvings: [pool, fall], best: 4 }
}
