// Decides whether an event is worth a question, given the bench as it was just before.
import ./bench { Bench, hundred_percent, place_of, slack }
import ./diary { Topic }
import ./event { Dimensions, Event, Field, Level, Mix, Redissolving, Weighing }
import ./jar { alum_density, warmest_room }
import ./ledger { Label, Ledger, Place }
import ./reading { Reading }

pub type Doubt =
  | long_gap(days: Int)
  | unusual(field: Field, is_high: Bool)
  | hot_room
  | not_enough(place: Place, available: Int)
  | no_water(jar: Label)
  | wont_dissolve(capacity: Int)
  | too_much_liquid(jar: Label, liquid: Int)
  | too_little_liquid(jar: Label, least_water: Int)
  | impossible_growth(jar: Label, most: Int)
  | unlikely_growth(jar: Label, most: Int)
  | shrank(from: Int)
  | wrong_size(lightest: Int, heaviest: Int)

pub fn Doubt.topic(self) -> Topic {
  match self {
    :long_gap(_) => :date
    :unusual(_, _) | :hot_room => :measurement
    :not_enough(_, _) => :supply
    :no_water(_) | :wont_dissolve(_) => :dissolving
    :too_much_liquid(_, _) => :liquid
    :too_little_liquid(_, _) => :drying
    :impossible_growth(_, _) | :unlikely_growth(_, _) => :growth
    :shrank(_) => :shrinking
    :wrong_size(_, _) => :size
  }
}

// One slip often breaks several checks, so only the most basic doubt is raised. Alum that's stirred
// in with no water is checked with `later_water`, which is what its jar gets later that day.
pub fn doubt_about(bench: Bench, event: Event, later_water: Int = 0) -> Doubt? {
  // A crystal that gains more than all the alum in its jar is always questioned.
  claim if event is :weigh(it) and result is none {
    it.weight.amount() <= bench.ledger.at(:crystal(it.crystal)) + bench.alum_in(it.jar)
  }

  // So is one that gains more than the table lets its jar release, and the growth of any other
  // isn't.
  claim if bench.believes_only_what_is_there() and result is none { bench.keeps_to_table(event) }
  claim if event is :weigh(it)
      and result is some(:impossible_growth(_, _) | :unlikely_growth(_, _)) {
    not bench.can_release(it.jar, it.weight.amount() - bench.ledger.at(:crystal(it.crystal)))
  }

  // Powder that meets no water is questioned, as is a crystal that's weighed before any mix.
  claim if event is :mix(it) and it.water is none and later_water == 0 and bench.is_dry() {
    result is not none
  }

  claim if event is :weigh(_) and bench.is_unmixed() { result is not none }

  // A level can't stand in for water that was never written.
  claim if event is :level(_) and bench.is_dry() { result is not none }

  // No level writes off most of the water that has to be in its jar, without a question.
  claim if event is :level(it) and result is none {
    2 * it.liquid.amount() >= bench.jar(it.jar).least_water
  }

  if unusual_reading(event) is some(doubt) { return doubt }
  match event {
    :mix(mix) => check_mix(bench, mix, later_water)
    :top_up(_) => none
    :temperature(taken) if not taken.was_heated and taken.temperature.value() > warmest_room =>
      :hot_room
    :temperature(_) => none
    :level(level) => check_level(bench, level)
    :pour(pour) => check_liquid(bench, pour.from, pour.portion)
    :spill(spill) => check_liquid(bench, spill.jar, spill.portion)
    :spill_powder(spill) => check_supply(bench, place_of(spill.source), spill.powder)
    :weigh(weighing) => check_weighing(bench, weighing)
    :scrape(scraping) => check_scraping(bench, scraping.jar, scraping.weight.amount())
    :redissolve(redissolving) => check_redissolving(bench, redissolving, later_water)
  }
}

// Whatever the kind of entry, alum that goes into a dry jar is questioned unless water goes in too.
// The one exception is a piece that a crystal is found to have lost.
pub proof fn alum_needs_water(bench: Bench, event: Event, after: Ledger, jar: Label) {
  require bench.leads_to(event, after) and bench.jar(jar).water == 0
  claim if after.at(:jar(jar)) > bench.alum_in(jar) and doubt_about(bench, event) is none {
    match event {
      :pour(it) => bench.jar(it.from).water > 0
      :weigh(it) => it.weight.amount() < bench.ledger.at(:crystal(it.crystal))
      else => (event.reading(:water)?.amount() else 0) > 0
    }
  }

  prove bench.dissolved_in(jar) == 0

  if event is :pour(it) and bench.jar(it.from).water == 0 {
    prove bench.dissolved_in(it.from) == 0
    prove bench.liquid_in(it.from) == 0
    prove doubt_about(bench, event) is not none
  }
}

fn unusual_reading(event: Event) -> Doubt? {
  claim if result is none and event is :weigh(it) { it.weight.amount() > 0 }
  claim if result is none and event is :level(it) { it.liquid.amount() > 0 }
  claim if result is none and event is :pour(it) { it.portion.amount() > 0 }

  for field in Field.all {
    reading = event.reading(field) else continue
    most = if reading.unit == :percent { hundred_percent } else { field.most }
    if reading.value() < field.least { return :unusual(field, false) }
    if reading.value() > most { return :unusual(field, true) }
  }

  none
}

fn check_supply(bench: Bench, place: Place, powder: Reading) -> Doubt? {
  available = bench.ledger.at(place)
  if powder.amount() > available + slack { :not_enough(place, available) } else { none }
}

fn check_mix(bench: Bench, mix: Mix, later_water: Int) -> Doubt? {
  if check_supply(bench, place_of(mix.source), mix.powder) is some(doubt) { return doubt }

  added_water = mix.water?.amount() else later_water
  check_dissolving(bench, mix.jar, mix.powder.amount(), added_water, mix.temperature?.value())
}

fn check_redissolving(bench: Bench, redissolving: Redissolving, later_water: Int) -> Doubt? {
  crystal = Place.crystal(redissolving.crystal)
  if not bench.crystals.has(redissolving.crystal) { return :not_enough(crystal, 0) }

  check_dissolving(bench, redissolving.jar, bench.ledger.at(crystal), later_water, none)
}

// Some alum is often left on the bottom, so this asks only if most of it would be.
fn check_dissolving(bench: Bench, jar: Label, alum: Int, added_water: Int, heat: Int?) -> Doubt? {
  water = bench.jar(jar).water + added_water
  if water == 0 { return :no_water(jar) }

  capacity = bench.contest.capacity(water, heat else bench.contest.hottest())
  if alum > 2 * capacity { :wont_dissolve(capacity) } else { none }
}

// The marks on a jar are rough, so a volume may be a tenth over.
fn check_liquid(bench: Bench, jar: Label, portion: Reading) -> Doubt? {
  liquid = bench.liquid_in(jar)
  is_too_much = if portion.unit == :percent {
    liquid == 0
  } else {
    portion.amount() > liquid + liquid / 10
  }

  if is_too_much { :too_much_liquid(jar, liquid) } else { none }
}

// A level replaces the guess at drying, so one that's far too low would excuse any growth.
fn check_level(bench: Bench, level: Level) -> Doubt? {
  if check_liquid(bench, level.jar, level.liquid) is some(doubt) { return doubt }

  least = bench.jar(level.jar).least_water
  if 2 * level.liquid.amount() < least { :too_little_liquid(level.jar, least) } else { none }
}

fn check_scraping(bench: Bench, jar: Label, weight: Int) -> Doubt? {
  if weight > bench.alum_in(jar) + slack { return :not_enough(:jar(jar), bench.alum_in(jar)) }

  most = max(0, bench.spare_in(jar))
  if weight > most + slack { :unlikely_growth(jar, most) } else { none }
}

fn check_weighing(bench: Bench, weighing: Weighing) -> Doubt? {
  (crystal, jar, weight) = (weighing.crystal, weighing.jar, weighing.weight.amount())
  possible = bench.ledger.at(:crystal(crystal)) + bench.alum_in(jar)
  if weight > possible { return :impossible_growth(jar, possible) }

  likely = bench.heaviest_likely(crystal, jar)
  if weight > likely { return :unlikely_growth(jar, likely) }

  // A warm day takes a little off a crystal, but not a quarter of it.
  earlier = bench.believed_weight(crystal)
  if earlier - weight > max(slack, earlier / 4) { return :shrank(earlier) }

  (lightest, heaviest) = weights_for(try weighing.size)
  if lightest <= weight <= heaviest { none } else { :wrong_size(lightest, heaviest) }
}

// A crystal can't overfill the box that it's measured by, and an octahedron that's measured from
// tip to tip fills a sixth of it. Both limits leave some room for a rough ruler.
fn weights_for(size: Dimensions) -> (Int, Int) {
  var full_box = F64(alum_density)
  for side in [size.length, size.width, size.height] { full_box *= F64(side.amount()) / 10_000.0 }
  milligrams = full_box.round().to_int_clamped(0, Int.max_value() / 2)
  (milligrams / 8, milligrams + milligrams / 10)
}
