// Decides whether an event is worth a question, given the bench as it was just before.
import ./bench { Bench, Weighed, hundred_percent }
import ./diary { Topic }
import ./event { Dimensions, Event, Field, Level, Scraping }
import ./half_gram { half_gram }
import ./jar { alum_density, warmest_room }
import ./ledger { Label, Ledger, Place }
import ./reading { Reading }
import ./whereabouts { Whereabouts }

// A longer silence than this is more likely a wrong month or year.
const longest_gap = 45

pub type Doubt =
  | long_gap(days: Int)
  | missing_move(crystal: Label, left: Whereabouts)
  | unusual(field: Field, is_high: Bool)
  | hot_room
  | not_enough(place: Place, available: Int)
  | no_water(jar: Label)
  | wont_dissolve(capacity: Int)
  | too_much_liquid(jar: Label, liquid: Int)
  | too_little_liquid(jar: Label, least_water: Int)
  | not_drained(jar: Label)
  | impossible_growth(jar: Label, most: Int)
  | unlikely_growth(jar: Label, most: Int)
  | grew_while_out(most: Int)
  | shrank(from: Int)
  | wrong_size(lightest: Int, heaviest: Int)
  | too_fast(most: Int)
  | no_temperature(jar: Label, assumed: Int)

// What the rest of the diary says about an event, which the bench doesn't show.
pub data Context {
  days_since_last_entry: Int = 0,
  // Alum that's stirred in with no water is checked with what its jar gets later that day.
  later_water: Int = 0,
  // The most that a weighed crystal has had time to grow to.
  heaviest_in_time: Int? = none,
  // This is a mix with Temperature blank, and a pour later that day had to assume one.
  assumed_temperature: Int? = none,
  // This is a level, and an earlier one of its jar is still in question for being too low.
  follows_low_level: Bool = false,
}

pub fn Doubt.topic(self) -> Topic {
  match self {
    :long_gap(_) => :date
    :missing_move(_, _) => :whereabouts
    :unusual(_, _) | :hot_room => :measurement
    :not_enough(_, _) => :supply
    :no_water(_) | :wont_dissolve(_) => :dissolving
    :too_much_liquid(_, _) | :not_drained(_) => :liquid
    :too_little_liquid(_, _) => :drying
    :impossible_growth(_, _) | :unlikely_growth(_, _) | :grew_while_out(_) => :growth
    :shrank(_) => :shrinking
    :wrong_size(_, _) => :size
    :too_fast(_) => :pace
    :no_temperature(_, _) => :warmth
  }
}

// A guess can only correct a number that's written, so no other doubt is offered one.
pub fn Doubt.is_about_numbers(self) -> Bool { @topic() is not (:date | :whereabouts | :warmth) }

// One slip often breaks several checks, so each doubt waits until the one before is answered. None
// waits for the one about the dates.
pub fn Doubt.holds_back_the_rest(self) -> Bool { @topic() != :date }

// All that's doubtful about an entry, in the order that it's asked. A new question goes here, or
// else with those about the numbers, where it also rules out any guess that would raise it.
pub fn doubts_about(bench: Bench, event: Event, context: Context) -> List<Doubt> {
  var doubts = List<Doubt>()
  if check_date(context.days_since_last_entry) is some(doubt) { doubts.push(doubt) }
  if check_place(bench, event) is some(doubt) { doubts.push(doubt) }
  doubts.append(doubts_about_numbers(bench, event, context))
  if check_warmth(event, context.assumed_temperature) is some(doubt) { doubts.push(doubt) }
  doubts
}

// All that's doubtful about an event's numbers, with the most basic first.
pub fn doubts_about_numbers(
  bench: Bench,
  event: Event,
  context: Context = Context {},
) -> List<Doubt> {
  // A crystal's growth is doubted if it gains more than the table lets its jar release, and only
  // then.
  claim if bench.believes_only_what_is_there() and not bench.keeps_to_table(event) {
    result.any(doubt => doubt.topic() == :growth)
  }

  claim if bench.weighed_in(event) is some(it) and result.any(doubt => doubt.topic() == :growth) {
    not bench.can_grow_to(it)
  }

  // Its pace is doubted just if it weighs more than it has had time to.
  claim every most: Int {
    result.has(:too_fast(most))
      == (context.heaviest_in_time == most
        and bench.weighed_in(event) is some(it)
        and it.weight > most)
  }

  // No level writes off most of the water that has to be in its jar, without a doubt.
  claim if event is :level(it) and 2 * it.liquid.amount() < bench.jar(it.jar).least_water {
    result.any(doubt => doubt.topic() == :drying)
  }

  // Washing out is doubted just if the jar still has liquid.
  claim if event.washed_jar() is some(jar) {
    if bench.washes_out_liquid(event) { result == [:not_drained(jar)] } else { result.is_empty() }
  }

  // An answer is kept by its topic, so it can't settle two of these.
  claim every later in 0..result.size {
    every earlier in 0..later { result[earlier].topic() != result[later].topic() }
  }

  var doubts = List<Doubt>()
  if check_readings(event) is some(doubt) { doubts.push(doubt) }
  if check_amount(bench, event) is some(doubt) { doubts.push(doubt) }
  if check_proportions(bench, event, context.later_water) is some(doubt) { doubts.push(doubt) }
  if check_pace(bench, event, context.heaviest_in_time) is some(doubt) { doubts.push(doubt) }
  doubts
}

// Whether none of an event's numbers is doubtful. Its date, place and warmth may still be.
pub fn numbers_fit(bench: Bench, event: Event, context: Context = Context {}) -> Bool {
  // A crystal that gains over half a gram more than all the alum in its jar is always questioned.
  claim if bench.weighed_in(event) is some(it) and result {
    it.weight <= bench.ledger.at(:crystal(it.crystal)) + bench.alum_in(it.jar) + 500
  }

  // Powder that meets no water is questioned, as is a crystal that's weighed before any mix.
  claim if event is :mix(it) and it.water is none and context.later_water == 0 and bench.is_dry() {
    not result
  }

  claim if event is :weigh(_) and bench.is_unmixed() { not result }

  // A level can't stand in for water that was never written.
  claim if event is :level(_) and bench.is_dry() { not result }

  doubts_about_numbers(bench, event, context).is_empty()
}

// Whatever the kind of entry, alum that goes into a dry jar is questioned unless water goes in too.
// The one exception is a piece that a crystal is found to have lost.
pub proof fn alum_needs_water(bench: Bench, event: Event, after: Ledger, jar: Label) {
  require bench.leads_to(event, after) and bench.jar(jar).water == 0
  claim if after.at(:jar(jar)) > bench.alum_in(jar) and numbers_fit(bench, event) {
    match event {
      :pour(it) => bench.jar(it.from).water > 0
      :weigh(it) => it.weight.amount() < bench.ledger.at(:crystal(it.crystal))
      :breakage(it) => it.left.amount() < bench.ledger.at(:crystal(it.crystal))
      else => (event.reading(:water)?.amount() else 0) > 0
    }
  }

  prove bench.dissolved_in(jar) == 0

  if event is :pour(it) and bench.jar(it.from).water == 0 {
    prove bench.dissolved_in(it.from) == 0
    prove bench.liquid_in(it.from) == 0
    prove not numbers_fit(bench, event)
  }
}

fn check_date(gap: Int) -> Doubt? {
  if gap > longest_gap { :long_gap(gap) } else { none }
}

// Whether an event finds its crystal where the previous move left it.
pub fn check_place(bench: Bench, event: Event) -> Doubt? {
  crystal = try event.crystal()
  left = try bench.whereabouts(crystal)
  if left.disagrees_with(event) { :missing_move(crystal, left) } else { none }
}

fn check_warmth(event: Event, assumed_temperature: Int?) -> Doubt? {
  :mix(mix) = event else return none
  :no_temperature(mix.jar, try assumed_temperature)
}

// Whether each number belongs on a school bench.
fn check_readings(event: Event) -> Doubt? {
  claim result is none or result?.topic() == :measurement
  claim if result is none and event is :weigh(it) { it.weight.amount() > 0 }
  claim if result is none and event is :level(it) { it.liquid.amount() > 0 }
  claim if result is none and event is :pour(it) { it.portion.amount() > 0 }

  for field in Field.all {
    reading = event.reading(field) else continue
    most = if reading.unit == :percent { hundred_percent } else { field.most }
    if reading.value() < field.least { return :unusual(field, false) }
    if reading.value() > most { return :unusual(field, true) }
  }

  :temperature(taken) = event else return none
  if not taken.was_heated and taken.temperature.value() > warmest_room { :hot_room } else { none }
}

// Whether the bench has what the event takes from it, or shows of it.
fn check_amount(bench: Bench, event: Event) -> Doubt? {
  match event {
    :mix(mix) => check_supply(bench, mix.source.place(), mix.powder)
    :top_up(_) | :temperature(_) | :move(_) => none
    :level(level) => check_level(bench, level)
    :pour(pour) => check_liquid(bench, pour.from, pour.portion)
    :spill(spill) => check_liquid(bench, spill.jar, spill.portion)
    :spill_powder(spill) => check_supply(bench, spill.source.place(), spill.powder)
    :weigh(_) | :breakage(_) => check_growth(bench, event)
    :scrape(scraping) => check_scraping(bench, scraping)
    :redissolve(redissolving) if bench.crystals.has(redissolving.crystal) => none
    :redissolve(redissolving) => :not_enough(:crystal(redissolving.crystal), 0)
  }
}

// Whether alum suits the water that it goes into, and a crystal's weight suits its size.
fn check_proportions(bench: Bench, event: Event, later_water: Int) -> Doubt? {
  claim result?.topic() is none | some(:dissolving | :size)

  match event {
    :mix(mix) => {
      water = mix.water?.amount() else later_water
      check_dissolving(bench, mix.jar, mix.powder.amount(), water, mix.temperature?.value())
    }
    :redissolve(it) if bench.crystals.has(it.crystal) =>
      check_dissolving(bench, it.jar, bench.ledger.at(:crystal(it.crystal)), later_water, none)
    :weigh(weighing) => check_size(try weighing.size, weighing.weight.amount())
    else => none
  }
}

fn check_pace(bench: Bench, event: Event, heaviest_in_time: Int?) -> Doubt? {
  weighed = try bench.weighed_in(event)
  most = try heaviest_in_time
  if weighed.weight > most { :too_fast(most) } else { none }
}

fn check_supply(bench: Bench, place: Place, powder: Reading) -> Doubt? {
  available = bench.ledger.at(place)
  if powder.amount() > available + half_gram { :not_enough(place, available) } else { none }
}

// Some alum is often left on the bottom, so this asks only if most of it would be.
fn check_dissolving(bench: Bench, jar: Label, alum: Int, added_water: Int, heat: Int?) -> Doubt? {
  water = bench.jar(jar).water + added_water
  if water == 0 { return :no_water(jar) }

  capacity = bench.contest.capacity(water, heat else bench.contest.hottest())
  if alum > 2 * capacity { :wont_dissolve(capacity) } else { none }
}

// The marks on a jar are rough, so a volume may be a tenth over.
fn check_liquid(bench: Bench, jar: Label, portion: Reading) -> Doubt? {
  liquid = bench.liquid_in(jar)
  is_too_much = if portion.unit == :percent {
    liquid == 0
  } else {
    portion.amount()
      > liquid + liquid / 10 + if liquid > 0 { bench.jar(jar).unsure_water } else { 0 }
  }

  if is_too_much { :too_much_liquid(jar, liquid) } else { none }
}

// A level replaces the guess at drying, so one that's far too low would excuse any growth.
fn check_level(bench: Bench, level: Level) -> Doubt? {
  if check_liquid(bench, level.jar, level.liquid) is some(doubt) { return doubt }

  least = bench.jar(level.jar).least_water
  if 2 * level.liquid.amount() < least { :too_little_liquid(level.jar, least) } else { none }
}

fn check_scraping(bench: Bench, scraping: Scraping) -> Doubt? {
  jar = scraping.jar
  weight = scraping.weight?.amount() else {
    return if bench.liquid_in(jar) > 0 { :not_drained(jar) } else { none }
  }

  if weight > bench.alum_in(jar) + half_gram { return :not_enough(:jar(jar), bench.alum_in(jar)) }

  // Crust gets half a gram twice. The first is for the rough table, and is part of the limit that
  // the pupil is told. That limit is 0 g in a weak solution, which leaves nothing for the scales,
  // so they get the second, as they do for powder.
  most = max(0, bench.plus_half_gram(jar, bench.could_release(jar)))
  if weight > most + half_gram { :unlikely_growth(jar, most) } else { none }
}

fn check_growth(bench: Bench, event: Event) -> Doubt? {
  claim if result?.topic() == :growth {
    bench.weighed_in(event) is some(it) and not bench.can_grow_to(it)
  } else if bench.believes_only_what_is_there() {
    bench.keeps_to_table(event)
  }

  Weighed { crystal, jar, weight } = try bench.weighed_in(event)
  likely = bench.heaviest_likely(crystal, jar)
  if weight > likely and bench.is_out_of(crystal, jar) { return :grew_while_out(likely) }
  if weight > bench.heaviest_possible(crystal, jar) {
    return :impossible_growth(jar, bench.within_reach(crystal, jar))
  }

  if weight > likely { return :unlikely_growth(jar, likely) }

  // A warm day takes a little off a crystal, but not a quarter of it.
  earlier = bench.believed_weight(crystal)
  if earlier - weight > max(half_gram, earlier / 4) { :shrank(earlier) } else { none }
}

fn check_size(size: Dimensions, weight: Int) -> Doubt? {
  (lightest, heaviest) = weights_for(size)
  if lightest <= weight <= heaviest { none } else { :wrong_size(lightest, heaviest) }
}

// A crystal can't overfill the box that it's measured by, and an octahedron that's measured from
// tip to tip fills a sixth of it. Both limits leave some room for a rough ruler.
fn weights_for(size: Dimensions) -> (Int, Int) {
  var full_box = F64(alum_density)
  for side in [size.length, size.width, size.height] { full_box *= F64(side.amount()) / 10_000.0 }
  milligrams = full_box.round().to_int_clamped(0, Int.max_value() / 2)
  (milligrams / 8, milligrams + milligrams / 10)
}
