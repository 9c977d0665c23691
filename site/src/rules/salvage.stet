// Reading a save that may be damaged.
import json
import ./carving { Carving }
import ./progress { Progress, Work }

pub fn read_save(text: Str) -> Progress? { salvage(text) else json.try_decode<Progress>(text) }

// Gives all that can be read of a damaged save, or none if there's nothing wrong with it.
pub fn salvage(text: Str) -> Progress? {
  claim (result is none) == (json.try_decode<Progress>(text) is not none)
  claim if result is some(kept) { kept.has_lost_work }

  if json.try_decode<Progress>(text) is not none { return none }
  var kept = Progress { has_lost_work: true }
  save = parse_loosely(text) else return kept
  for part in members(save.root()) {
    match part.name {
      "current" => if part.value.as_text() is some(name) { kept.current = name }
      "works" => for entry in members(part.value) {
        salvage_work(entry.value, edit kept.works.get_or_insert(entry.name, Work {}))
      }
      else => {}
    }
  }

  kept
}

fn salvage_work(entry: json.Node, edit work: Work) {
  for part in members(entry) {
    match part.name {
      "carvings" => work.carvings.append(readable_items<Carving>(part.value))
      "best" => {
        best = part.value.decode<Size>() catch _ { continue }
        work.best = min(best, work.best else best)
      }
      else => {}
    }
  }
}

// A name that's repeated, or a value that's nested too deeply, mustn't spoil the rest.
pub fn parse_loosely(text: Str) -> json.Doc? {
  options = json.Options { allow_duplicates: true, keep_deeper_raw: true }
  json.parse_with(text, options) catch _ { return none }
}

pub fn members(object: json.Node) -> json.Members { object.as_object() else json.no_members }

pub fn readable_items<T: json.Json + Owned>(list: json.Node) -> List<T> {
  var kept = List<T>()
  for item in list.as_list() else json.no_items {
    kept.push(item.decode<T>() catch _ { continue })
  }

  kept
}
