// Reading the progress and the minerals from text that may be damaged.
import json { Json }
import ./carving { Carving }
import ./minerals { Crust, Deposits }
import ./own { Name, OwnId, OwnSlope }
import ./progress { Progress, Work }
import ./shape { Shape }

pub fn read_save(text: Str) -> Progress? { salvage(text) else json.try_decode<Progress>(text) }

// Gives all that can be read of a damaged save, or none if there's nothing wrong with it.
pub fn salvage(text: Str) -> Progress? {
  claim (result is none) == (json.try_decode<Progress>(text) is not none)
  claim if result is some(kept) { kept.has_lost_work }

  if json.try_decode<Progress>(text) is not none { return none }
  var kept = Progress { has_lost_work: true }
  save = parse_loosely(text) else return kept
  for part in members(save.root()) {
    match part.name {
      "current" => if part.value.as_text() is some(name) { kept.current = name }
      "works" => for entry in members(part.value) {
        salvage_work(entry.value, edit kept.works.get_or_insert(entry.name, Work {}))
      }
      "own" => for entry in members(part.value) {
        id = OwnId.of(entry.name) else continue
        if not kept.own.has(id) { kept.own[id] = salvage_own(entry.value) else continue }
      }
      else => {}
    }
  }

  // Nothing could show or delete the work on a slope that's lost.
  kept.works.retain((id, _) => OwnId.of(id) is none or kept.own.has(id))
  kept
}

data WithoutPar is Json { name: Name, shape: Shape, is_received: Bool }

// A slope that the player made can do without either of its pars, but one that was received can't.
fn salvage_own(entry: json.Node) -> OwnSlope? {
  entry.decode<OwnSlope>() catch _ {
    rest = entry.decode<WithoutPar>() catch _ { return none }
    if rest.is_received or rest.shape.flaw() is not none { return none }
    var own = OwnSlope.made(rest.name, rest.shape)
    own.other_way = carvings_in(entry.at("other_way"))
    if carvings_in(entry.at("solution")) is some(solution) { own.offer(solution) }
    own
  }
}

fn carvings_in(list: json.Node) -> List<Carving>? {
  list.decode<List<Carving>>() catch _ { return none }
}

fn salvage_work(entry: json.Node, edit work: Work) {
  for part in members(entry) {
    match part.name {
      "carvings" => work.carvings.append(readable_items<Carving>(part.value))
      "best" => {
        best = part.value.decode<Size>() catch _ { continue }
        work.best = min(best, work.best else best)
      }
      else => {}
    }
  }
}

pub fn read_deposits(text: Str) -> Deposits {
  json.try_decode<Deposits>(text) else salvage_deposits(text) else Deposits {}
}

// Gives none if there's nothing wrong with the save, or nothing to be had from it.
pub fn salvage_deposits(text: Str) -> Deposits? {
  if json.try_decode<Deposits>(text) is not none { return none }
  save = try parse_loosely(text)
  var kept = Deposits {}
  for entry in members(save.at("by_slope")) {
    kept.by_slope.get_or_insert(entry.name, []).append(readable_items<Crust>(entry.value))
  }

  kept
}

// A name that's repeated, or a value that's nested too deeply, mustn't spoil the rest.
fn parse_loosely(text: Str) -> json.Doc? {
  options = json.Options { allow_duplicates: true, keep_deeper_raw: true }
  json.parse_with(text, options) catch _ { return none }
}

fn members(object: json.Node) -> json.Members { object.as_object() else json.no_members }

fn readable_items<T: json.Json + Owned>(list: json.Node) -> List<T> {
  var kept = List<T>()
  for item in list.as_list() else json.no_items {
    kept.push(item.decode<T>() catch _ { continue })
  }

  kept
}
