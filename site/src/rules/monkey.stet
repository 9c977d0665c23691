import ./grid { Spot }
import ./water { Temperature }

// A monkey is comfortable within two degrees of its favorite temperature.
pub const tolerance = 20

// These are in order of rank, which is the order in which they choose their baths.
pub type Kind = elder | mother(child: Text) | youngster

pub table rank(kind: Kind) -> Int {
  :elder     => 0
  :mother(_) => 1
  :youngster => 2
}

// `home` is the stone that it sits on while it has no bath.
pub data Monkey { key name: Text, kind: Kind, favorite: Temperature, home: Spot }

pub fn Monkey.new(name: Str, take kind: Kind, favorite: Temperature, home: Spot) -> Monkey {
  Monkey { name, kind, favorite, home }
}
