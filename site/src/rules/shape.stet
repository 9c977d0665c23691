// The springs, monkeys and crags that a player lays out, and the rules that they have to keep.
import ./carving { Carving }
import ./flow { Spring }
import ./grid { Spot }
import ./monkey { Monkey }
import ./mountain { slopes }
import ./repeats { has_no_repeats, has_repeat }
import ./slope { Slope }

pub const most_springs = 6
pub const most_monkeys = 12

// Both ends are allowed.
pub data Limits { lowest: Int, highest: Int }

fn Limits.has(self, number: Int) -> Bool { @lowest <= number <= @highest }

fn Limits.has_whole_degrees(self, tenths: Int) -> Bool { tenths % 10 == 0 and @has(tenths / 10) }

fn Limits.in_words(self, unit: Str) -> Text { "from {@lowest}{unit} to {@highest}{unit}" }

pub const spring_units = Limits { lowest: 1, highest: 30 }
pub const spring_degrees = Limits { lowest: 1, highest: 99 }
pub const liked_degrees = Limits { lowest: 25, highest: 48 }

// The last slope has the whole troop, so it has a name for each monkey that there's room for.
pub const namesakes: List<Monkey> = slopes[slopes.size - 1].troop

// `monkeys` are in the order that they were placed.
pub data Shape { springs: List<Spring>, monkeys: List<Monkey>, crags: List<Spot> }

pub const bare_snow = Shape { springs: [], monkeys: [], crags: [] }

pub fn Shape.of_slope(slope: Slope) -> Shape {
  Shape { springs: slope.springs, monkeys: slope.troop, crags: slope.crags }
}

// The monkeys choose by rank, and within a rank in the order that they were placed.
pub fn Shape.to_slope(self) -> Slope {
  claim result.springs == @springs and result.crags == @crags
  claim result.troop
    == @monkeys.filter(monkey => monkey.kind == :elder)
      + @monkeys.filter(monkey => monkey.kind is :mother(_))
      + @monkeys.filter(monkey => monkey.kind == :youngster)

  troop = @monkeys.filter(monkey => monkey.kind == :elder)
    + @monkeys.filter(monkey => monkey.kind is :mother(_))
    + @monkeys.filter(monkey => monkey.kind == :youngster)
  Slope { name: "", springs: @springs, troop, crags: @crags }
}

pub fn Shape.mirrored(self) -> Shape {
  claim result.springs.size == @springs.size and every at, spring in @springs {
    result.springs[at] == Spring { ..spring, spot: spring.spot.mirrored() }
  }

  claim result.monkeys.size == @monkeys.size and every at, monkey in @monkeys {
    result.monkeys[at] == Monkey { ..monkey, home: monkey.home.mirrored() }
  }

  claim result.crags == @crags.map(crag => crag.mirrored())

  Shape {
    springs: @springs.map(spring => Spring { ..spring, spot: spring.spot.mirrored() }),
    monkeys: @monkeys.map(monkey => Monkey { ..monkey, home: monkey.home.mirrored() }),
    crags: @crags.map(Spot.mirrored),
  }
}

// Mirroring can't break a rule of shaping, or leave a carving where it isn't allowed.
pub proof fn mirrors_safely(shape: Shape) {
  claim if is_lawful(shape) { is_lawful(shape.mirrored()) }
  claim every carving: Carving {
    shape.mirrored().to_slope().allows(carving.mirrored()) == shape.to_slope().allows(carving)
  }
}

pub proof fn mirrors_back(shape: Shape, carvings: [Carving]) {
  claim shape.mirrored().mirrored() == shape
  claim carvings.map(Carving.mirrored).map(Carving.mirrored) == carvings
}

// What's wrong with a shape, or with a change to one.
pub table Flaw     | reason: Str {
  too_many_springs | "A slope can have only {most_springs} springs."
  too_many_monkeys | "A slope can have only {most_monkeys} monkeys."
  spot_taken       | "There's something on that spot already."
  spring_units     | "A spring gives a whole number of units, {spring_units.in_words("")}."
  spring_degrees   | "A spring is a whole number of degrees, {spring_degrees.in_words("°")}."
  favorite         | "A monkey likes a whole number of degrees, {liked_degrees.in_words("°")}."
  name             | "Each monkey needs a name of its own."
  no_child         | "A mother needs a youngster that has no mother."
  has_mother       | "While it has a mother, a child can't be removed or change rank."
  nothing_there    | "There's no crag, spring or monkey's stone there."
  plain_crag       | "A crag has nothing to change, but it can be moved or removed."
}

pub fn Shape.flaw(self) -> Flaw? {
  claim (result is none) == is_lawful(self)

  if @springs.size > most_springs { return :too_many_springs }
  if @monkeys.size > most_monkeys { return :too_many_monkeys }
  if has_repeat(@spots()) { return :spot_taken }
  if not @springs.all(spring => spring_units.has(spring.water.units)) { return :spring_units }
  if not @springs.all(spring => spring_degrees.has_whole_degrees(spring.water.temperature)) {
    return :spring_degrees
  }

  if not @monkeys.all(monkey => liked_degrees.has_whole_degrees(monkey.favorite)) {
    return :favorite
  }

  if has_repeat(@monkeys.map(monkey => monkey.name)) { return :name }
  if not @monkeys.all(monkey => namesakes.any(it => it.name == monkey.name)) { return :name }
  if not @monkeys.all(monkey => @has_own_child(monkey)) { return :no_child }
  none
}

pub fn Shape.spots(self) -> List<Spot> {
  @springs.map(spring => spring.spot) + @monkeys.map(monkey => monkey.home) + @crags
}

// It's true of any monkey that isn't a mother.
fn Shape.has_own_child(self, monkey: Monkey) -> Bool {
  :mother(child) = monkey.kind else return true
  @monkeys.any(other => other.name == child and other.kind == :youngster)
    and @monkeys.count(other => other.kind == monkey.kind) == 1
}

// The rest is what the claims mean. Its numbers are written out, apart from the code's.

pub spec fn is_lawful(shape: Shape) -> Bool {
  opaque
  shape.springs.size <= 6
    and shape.monkeys.size <= 12
    and has_no_repeats(
      shape.springs.map(spring => spring.spot)
        + shape.monkeys.map(monkey => monkey.home)
        + shape.crags
    )
    and has_no_repeats(shape.monkeys.map(monkey => monkey.name))
    and (every spring in shape.springs { is_lawful_spring(spring) })
    and every monkey in shape.monkeys { is_lawful_monkey(monkey, shape.monkeys) }
}

spec fn is_lawful_spring(spring: Spring) -> Bool {
  1 <= spring.water.units <= 30
    and 10 <= spring.water.temperature <= 990
    and spring.water.temperature % 10 == 0
}

spec fn is_lawful_monkey(monkey: Monkey, troop: [Monkey]) -> Bool {
  250 <= monkey.favorite <= 480
    and monkey.favorite % 10 == 0
    and (any known in namesakes { known.name == monkey.name })
    and if monkey.kind is :mother(child) {
      (any other in troop { other.name == child and other.kind == :youngster })
        and troop.count(other => other.kind == :mother(child)) == 1
    }
}
