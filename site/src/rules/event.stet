// The things that a pupil can write in the diary.
import ./ledger { Label, Place }
import ./reading { Reading, Unit }

pub type Event =
  | mix(Mix)
  | top_up(TopUp)
  | temperature(Temperature)
  | level(Level)
  | pour(Pour)
  | spill(Spill)
  | spill_powder(PowderSpill)
  | weigh(Weighing)
  | scrape(Scraping)
  | redissolve(Redissolving)
  | move(Move)
  | breakage(Breakage)

// Where dry alum can be taken from.
pub type Source = bag | leftovers

pub fn Source.place(self) -> Place {
  match self {
    :bag => :bag
    :leftovers => :leftovers
  }
}

pub data Mix {
  jar: Label,
  source: Source = :bag,
  powder: Reading,
  water: Reading? = none,
  temperature: Reading? = none,
}

pub data TopUp { jar: Label, water: Reading }

// A jar that was heated has cooled by the next day. Any other temperature lasts until the next one.
pub data Temperature { jar: Label, temperature: Reading, was_heated: Bool = false }

// How much liquid the jar was seen to hold.
pub data Level { jar: Label, liquid: Reading }

pub data Pour { from: Label, to: Label, portion: Reading, with_solids: Bool = false }
  where from != to

pub data Spill { jar: Label, portion: Reading, with_solids: Bool = false }
pub data PowderSpill { source: Source = :bag, powder: Reading }

// The jar is the one that the crystal has been growing in. Only the final weighing has a size.
pub data Weighing { crystal: Label, jar: Label, weight: Reading, size: Dimensions? = none }
pub data Dimensions { length: Reading, width: Reading, height: Reading }

// Where crust went. What's thrown away is lost.
pub type Destination = leftovers | bag | lost

pub fn Destination.place(self) -> Place {
  match self {
    :leftovers => :leftovers
    :bag => :bag
    :lost => :lost
  }
}

// Crust or stray crystals that were taken out of a jar. With no weight, the jar was washed out.
pub data Scraping { jar: Label, weight: Reading?, destination: Destination = :leftovers }
  where weight is not none or destination == :lost

pub data Redissolving { crystal: Label, jar: Label }

// A place that's none is out of the liquid.
pub data Move { crystal: Label, from: Label?, to: Label? } where from != to

// Where a broken piece went. The jar is the one that its crystal grew in.
pub type Fate = leftovers | lost | jar

pub data Breakage { crystal: Label, jar: Label, left: Reading, piece: Reading? = none, fate: Fate }

// Each kind of measurement has the range of values that is believable on a school bench.
pub table Field | label: Str    | least: Int | most: Int {
  powder        | "Powder"      | 100        | 100_000_000
  water         | "Water"       | 1000       | 5_000_000
  liquid        | "Liquid"      | 1000       | 5_000_000
  portion       | "How much"    | 1000       | 5_000_000
  temperature   | "Temperature" | 0          | 100_000
  weight        | "Weight"      | 10         | 100_000_000
  length        | "Length"      | 1000       | 500_000
  width         | "Width"       | 1000       | 500_000
  height        | "Height"      | 1000       | 500_000
  left          | "What's left" | 10         | 100_000_000
  piece         | "Piece"       | 10         | 100_000_000
}

// The first unit is the usual one.
pub fn Field.units(self) -> List<Unit> {
  match self {
    :powder | :weight | :left | :piece => [:g, :mg, :kg, :oz]
    :water | :liquid => [:ml, :litres, :tbsp]
    :portion => [:percent, :ml, :litres, :tbsp]
    :temperature => [:celsius, :fahrenheit]
    :length | :width | :height => [:mm, :cm, :inches]
  }
}

pub fn Event.reading(self, field: Field) -> Reading? {
  match (self, field) {
    (:mix(mix), :powder) => mix.powder
    (:mix(mix), :water) => mix.water
    (:mix(mix), :temperature) => mix.temperature
    (:top_up(top_up), :water) => top_up.water
    (:temperature(taken), :temperature) => taken.temperature
    (:level(level), :liquid) => level.liquid
    (:pour(pour), :portion) => pour.portion
    (:spill(spill), :portion) => spill.portion
    (:spill_powder(spill), :powder) => spill.powder
    (:weigh(weighing), :weight) => weighing.weight
    (:weigh(weighing), :length) => weighing.size?.length
    (:weigh(weighing), :width) => weighing.size?.width
    (:weigh(weighing), :height) => weighing.size?.height
    (:scrape(scraping), :weight) => scraping.weight
    (:breakage(breakage), :left) => breakage.left
    (:breakage(breakage), :piece) => breakage.piece
    else => none
  }
}

pub spec fn Event.mentions_water(self) -> Bool {
  @reading(:water) is not none or @reading(:liquid) is not none
}

pub fn Event.jars(self) -> List<Label> {
  match self {
    :mix(mix) => [mix.jar]
    :top_up(top_up) => [top_up.jar]
    :temperature(taken) => [taken.jar]
    :level(level) => [level.jar]
    :pour(pour) => [pour.from, pour.to]
    :spill(spill) => [spill.jar]
    :spill_powder(_) => []
    :weigh(weighing) => [weighing.jar]
    :scrape(scraping) => [scraping.jar]
    :redissolve(redissolving) => [redissolving.jar]
    :move(move) => [move.from, move.to].filter_map(place => place)
    :breakage(breakage) => [breakage.jar]
  }
}

// The jar that the event may put water into.
pub fn Event.filled_jar(self) -> Label? {
  match self {
    :mix(mix) => mix.jar
    :top_up(top_up) => top_up.jar
    :pour(pour) => pour.to
    else => none
  }
}

pub spec fn Event.washed_jar(self) -> Label? {
  if self is :scrape(it) and it.weight is none { it.jar } else { none }
}

pub fn Event.crystal(self) -> Label? {
  match self {
    :weigh(weighing) => weighing.crystal
    :redissolve(redissolving) => redissolving.crystal
    :move(move) => move.crystal
    :breakage(breakage) => breakage.crystal
    else => none
  }
}

// The jar that a crystal grew in, if the event puts one on the scales.
pub fn Event.grew_in(self) -> Label? {
  match self {
    :weigh(weighing) => weighing.jar
    :breakage(breakage) => breakage.jar
    else => none
  }
}

// What that crystal weighs once the event is over.
pub fn Event.weight_left(self) -> Reading? {
  match self {
    :weigh(weighing) => weighing.weight
    :breakage(breakage) => breakage.left
    else => none
  }
}

// Replaces one of the event's readings. A field that it has no reading for is ignored.
pub fn Event.with_reading(self, field: Field, reading: Reading) -> Event {
  claim every other: Field { other == field or result.reading(other) == @reading(other) }
  claim if @reading(field) is not none { result.reading(field) == reading }

  match (self, field) {
    (:mix(mix), :powder) => :mix(Mix { ..mix, powder: reading })
    (:mix(mix), :water) if mix.water is not none => :mix(Mix { ..mix, water: reading })
    (:mix(mix), :temperature) if mix.temperature is not none =>
      :mix(Mix { ..mix, temperature: reading })
    (:top_up(top_up), :water) => :top_up(TopUp { ..top_up, water: reading })
    (:temperature(taken), :temperature) =>
      :temperature(Temperature { ..taken, temperature: reading })
    (:level(level), :liquid) => :level(Level { ..level, liquid: reading })
    (:pour(pour), :portion) => :pour(Pour { ..pour, portion: reading })
    (:spill(spill), :portion) => :spill(Spill { ..spill, portion: reading })
    (:spill_powder(spill), :powder) => :spill_powder(PowderSpill { ..spill, powder: reading })
    (:weigh(weighing), :weight) => :weigh(Weighing { ..weighing, weight: reading })
    (:weigh(weighing), _) =>
      :weigh(Weighing { ..weighing, size: weighing.size?.with_reading(field, reading) })
    (:scrape(scraping), :weight) if scraping.weight is not none =>
      :scrape(Scraping { ..scraping, weight: reading })
    (:breakage(breakage), :left) => :breakage(Breakage { ..breakage, left: reading })
    (:breakage(breakage), :piece) if breakage.piece is not none =>
      :breakage(Breakage { ..breakage, piece: reading })
    else => self
  }
}

fn Dimensions.with_reading(self, field: Field, reading: Reading) -> Dimensions {
  match field {
    :length => Dimensions { ..self, length: reading }
    :width => Dimensions { ..self, width: reading }
    :height => Dimensions { ..self, height: reading }
    else => self
  }
}
