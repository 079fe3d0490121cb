// A made-up pupil at a made-up bench, who does things at random and writes down only what really
// happens. The bench works in grams and millilitres, and mustn't share any arithmetic with the
// rules.
import random
import ./contest { Contest }
import ./event { Destination, Event, Fate, Source }
import ./helpers { wrote }
import ./ledger { Label }

type Units = usual | large | kitchen

const grams_per_ml = 1.75

// The pupil uses three jars and three crystals, and keeps a fourth jar for a last attempt. A fourth
// crystal may be moved about.
pub const spare_jar = 4
pub const traveller = 4

pub data Glass {
  water: F64 = 0.0,
  // This is dissolved, or else solid that hasn't been weighed yet.
  alum: F64 = 0.0,
  heated_to: F64? = none,
  // It has stood for a day or more since its level was read.
  has_dried_unseen: Bool = false,
  // What's left of the solid that it had this morning, which may have been taken out then.
  morning_solid: F64 = 0.0,
}

pub data World {
  dice: random.Rng,
  contest: Contest,
  // The millilitres that a jar really loses in a day.
  drying: F64,
  units: Units,
  // A careful pupil reads a jar's level before any liquid leaves it. Any other never reads one, and
  // spills liquid but doesn't move it.
  is_careful: Bool = true,
  room: F64,
  bag: F64,
  leftovers: F64 = 0.0,
  lost: F64 = 0.0,
  // These two are indexed by label.
  jars: List<Glass> = List.filled(spare_jar + 1, Glass {}),
  crystals: List<F64> = List.filled(spare_jar + 1, 0.0),
  // The jar that the traveller hangs in or last left, and what it has gained since it was weighed.
  home: Label = 1,
  is_out: Bool = false,
  unweighed: F64 = 0.0,
  towel: F64 = 0.0,
  // A weak solution was measured in millilitres meanwhile, and the rules can't tell its strength.
  has_unsure_volume: Bool = false,
  today: Int = 1,
  diary: List<(Int, Event)> = [],
}

// Jars dry at `pace` percent of the most that the contest allows. The diary has its first mix.
pub fn World.new(contest: Contest, pace: Int, seed: Int) -> World {
  var world = World {
    dice: random.new(seed),
    contest,
    drying: F64(contest.daily_evaporation * pace) / 100_000.0,
    units: Units.all[seed.floor_mod(3)],
    room: F64(contest.room_temperature) / 1000.0,
    bag: F64(contest.issued) / 1000.0,
  }

  world.stir_in(1, :bag, 30.0, world.between(60, 400), 60.0)
  world
}

pub fn World.label(edit self) -> Label { Label(1 + @dice.below(3)) }
pub fn World.is_lucky(edit self, one_in: Int) -> Bool { @dice.below(one_in) == 0 }

pub fn World.between(edit self, low: Int, high: Int) -> F64 {
  F64(low + @dice.below(high - low + 1))
}

// Taking everything tries the limits hardest, so it's the likeliest choice.
pub fn World.percent(edit self) -> F64 { min(100.0, @between(2, 150)) }

// The scales read to a hundredth of a gram, and a few specks always stay behind.
pub fn part_of(grams: F64, percent: F64) -> F64 {
  max(0.0, ((grams - 0.05) * percent).floor() / 100.0)
}

fn World.holds(self, water: F64, degrees: F64) -> F64 {
  rows =
    @contest.solubility.map(row => (F64(row.temperature) / 1000.0, F64(row.dissolves) / 100_000.0))

  var per_ml = rows[0].1
  for i in 1..rows.size {
    along = (degrees - rows[i - 1].0) / (rows[i].0 - rows[i - 1].0)
    per_ml += (rows[i].1 - rows[i - 1].1) * along.clamp(0.0, 1.0)
  }

  water * per_ml
}

fn World.degrees(self, jar: Label) -> F64 { @jars[jar].heated_to else @room }

fn World.dissolved(self, jar: Label) -> F64 {
  min(@jars[jar].alum, @holds(@jars[jar].water, @degrees(jar)))
}

pub fn World.solid(self, jar: Label) -> F64 { @jars[jar].alum - @dissolved(jar) }

// The most that could be taken out of a jar today, even by waiting for it to cool.
pub fn World.most_solid(self, jar: Label) -> F64 {
  cooled = @jars[jar].alum - @holds(@jars[jar].water, min(@room, @degrees(jar)))
  max(0.0, max(cooled, @jars[jar].morning_solid))
}

pub fn World.liquid(self, jar: Label) -> F64 { @jars[jar].water + @dissolved(jar) / grams_per_ml }

fn World.mass(self, grams: F64) -> Text {
  match @units {
    :usual => "{grams.to_fixed(2)} g"
    :large => "{(grams / 1000.0).to_fixed(5)} kg"
    :kitchen => "{(grams / 28.35).to_fixed(6)} oz"
  }
}

fn World.volume(self, ml: F64) -> Text {
  match @units {
    :usual => "{ml.to_fixed(3)} ml"
    :large => "{(ml / 1000.0).to_fixed(6)} litres"
    :kitchen => "{(ml / 15.0).to_fixed(6)} tbsp"
  }
}

fn World.warmth(self, degrees: F64) -> Text {
  if @units == :kitchen { return "{(degrees * 1.8 + 32.0).to_fixed(4)} fahrenheit" }
  "{degrees.to_fixed(3)} celsius"
}

fn World.length(self, cm: F64) -> Text {
  match @units {
    :usual => "{(cm * 10.0).to_fixed(2)} mm"
    :large => "{cm.to_fixed(3)} cm"
    :kitchen => "{(cm / 2.54).to_fixed(3)} inches"
  }
}

fn World.write(edit self, happened: Event) { @diary.push((@today, happened)) }

// A deed that can't be done, or is too small to measure, is left out.
pub fn World.do_something(edit self) {
  (jar, other, crystal, percent) = (@label(), @label(), @label(), @percent())
  source: Source = if @is_lucky(3) { :leftovers } else { :bag }
  match @dice.below(16) {
    0 | 1 => @mix(jar, source, percent)
    2 | 3 | 4 => @wait(1 + @dice.below(14))
    5 => @top_up(jar)
    6 => if @is_lucky(2) { @heat(jar, @between(46, 95)) } else { @change_room(@between(2, 40)) }
    7 | 8 | 9 if not @is_careful => @pour(jar, none, percent, with_solids: @is_lucky(4))
    7 => @read_level(jar)
    8 | 9 => {
      if @jars[jar].has_dried_unseen { @read_level(jar) }
      to: Label? = if other == jar { none } else { other }
      @pour(jar, to, percent, is_in_ml: @is_lucky(2), with_solids: @is_lucky(4))
    }
    10 => @drop_powder(source, percent)
    11 | 12 => @weigh(crystal, jar, part_of(@solid(jar), percent))
    13 => {
      // The crystal comes out first thing in the morning, and is weighed after the top-up.
      @wait(1)
      grown = part_of(@solid(jar), percent)
      @top_up(jar)
      @weigh(crystal, jar, grown)
    }
    14 => if @is_lucky(3) { @wash_out(jar, other) } else { @scrape(jar, percent) }
    else => @redissolve(crystal, jar)
  }
}

// The last 5 g of the bag is kept for the spare jar.
fn World.supply(self, source: Source) -> F64 {
  if source == :bag { (@bag - 5.0) / 2.0 } else { @leftovers }
}

fn World.use_up(edit self, source: Source, grams: F64) {
  if source == :bag { @bag -= grams } else { @leftovers -= grams }
}

// Either box may be blank, and the pupil uses no more powder than will dissolve.
pub fn World.mix(edit self, jar: Label, source: Source, percent: F64) {
  water: F64? = if @is_lucky(4) { none } else { @between(5, 300) }
  degrees: F64? = if @is_lucky(4) { none } else { @between(10, 90) }
  most = @holds(@jars[jar].water + (water else 0.0), degrees else @degrees(jar))
  grams = part_of(min(@supply(source), most), percent)
  if grams >= 0.2 { @stir_in(jar, source, grams, water, degrees) }
}

fn World.stir_in(edit self, jar: Label, source: Source, grams: F64, water: F64?, degrees: F64?) {
  @use_up(source, grams)
  @jars[jar].alum += grams
  @jars[jar].water += water else 0.0
  if degrees is not none { @jars[jar].heated_to = degrees }
  @write(:mix(event.Mix {
    jar,
    source,
    powder: wrote(@mass(grams)),
    water: water.map(it => wrote(@volume(it))),
    temperature: degrees.map(it => wrote(@warmth(it))),
  }))
}

fn World.drop_powder(edit self, source: Source, percent: F64) {
  grams = part_of(@supply(source) / 4.0, percent)
  if grams < 0.2 { return }
  @use_up(source, grams)
  @lost += grams
  @write(:spill_powder(event.PowderSpill { source, powder: wrote(@mass(grams)) }))
}

// A silence of over 45 days is questioned, so the pupil takes the temperature to break it.
pub fn World.wait(edit self, days: Int) {
  if days == 0 { return }
  if @today + days - @diary[@diary.size - 1].0 > 45 { @change_room(@room) }
  @today += days
  for edit jar in @jars {
    if jar.water > 0.0 { jar.has_dried_unseen = true }
    jar.water = max(0.0, jar.water - @drying * F64(days))
    jar.heated_to = none
  }

  for jar in 1..=spare_jar { @jars[jar].morning_solid = @solid(Label(jar)) }
}

pub fn World.top_up(edit self, jar: Label) { @pour_water(jar, @between(2, 200)) }

pub fn World.pour_water(edit self, jar: Label, ml: F64) {
  @jars[jar].water += ml
  @write(helpers.top_up(jar, @volume(ml)))
}

pub fn World.heat(edit self, jar: Label, degrees: F64) {
  @jars[jar].heated_to = degrees
  @write(helpers.temperature(jar, @warmth(degrees), was_heated: true))
}

fn World.change_room(edit self, degrees: F64) {
  @room = degrees
  for jar in 1..=spare_jar {
    @jars[jar].heated_to = none
    @write(helpers.temperature(Label(jar), @warmth(degrees)))
  }
}

fn World.measure(edit self, jar: Label) {
  if @solid(jar) == 0.0 and @unweighed > 0.0 { @has_unsure_volume = true }
}

pub fn World.read_level(edit self, jar: Label) {
  if @liquid(jar) < 2.0 { return }
  @jars[jar].has_dried_unseen = false
  @measure(jar)
  @write(helpers.level(jar, @volume(@liquid(jar))))
}

// With no jar to go to, the liquid is spilled. The marks on a jar begin at 10 ml.
pub fn World.pour(
  edit self,
  from: Label,
  to: Label?,
  percent: F64,
  is_in_ml: Bool = false,
  with_solids: Bool = false,
) {
  ml = percent / 100.0 * @liquid(from)
  if ml < 2.0 { return }
  if is_in_ml { @measure(from) }
  portion =
    wrote(if is_in_ml and ml >= 10.0 { @volume(ml) } else { "{percent.to_fixed(0)} percent" })
  alum = percent / 100.0 * (if with_solids { @jars[from].alum } else { @dissolved(from) })
  water = percent / 100.0 * @jars[from].water
  @jars[from].alum -= alum
  @jars[from].water -= water
  jar = to else {
    @lost += alum
    @write(:spill(event.Spill { jar: from, portion, with_solids }))
    return
  }

  @write(:pour(event.Pour { from, to: jar, portion, with_solids }))
  if @degrees(from) != @degrees(jar) {
    had = @jars[jar].water
    @heat(jar, (had * @degrees(jar) + water * @degrees(from)) / (had + water))
  }

  @jars[jar].alum += alum
  @jars[jar].water += water
}

fn World.take_out(edit self, jar: Label, grams: F64) {
  @jars[jar].alum -= grams
  @jars[jar].morning_solid -= grams
}

pub fn World.weigh(edit self, crystal: Label, jar: Label, grown: F64) {
  if @crystals[crystal] + grown < 0.02 { return }
  @take_out(jar, grown)
  @crystals[crystal] += grown
  @write(helpers.weigh(crystal, jar, @mass(@crystals[crystal])))
}

pub fn World.scrape(edit self, jar: Label, percent: F64) {
  grams = part_of(@solid(jar), percent)
  if grams < 0.02 { return }
  @take_out(jar, grams)
  destination = Destination.all[@dice.below(3)]
  match destination {
    :leftovers => @leftovers += grams
    :bag => @bag += grams
    :lost => @lost += grams
  }

  @write(helpers.scrape(jar, @mass(grams), destination: destination))
}

// The liquid is poured off first, or else spilled.
fn World.wash_out(edit self, jar: Label, other: Label) {
  if @liquid(jar) < 2.0 { return }
  if @is_careful and @jars[jar].has_dried_unseen { @read_level(jar) }
  @pour(jar, if @is_careful and other != jar { other } else { none }, 100.0)
  @lost += replace(edit @jars[jar].alum, 0.0)
  @write(helpers.wash_out(jar))
}

// The pupil adds water until there's enough to dissolve the crystal, if it were boiled.
fn World.redissolve(edit self, crystal: Label, jar: Label) {
  if @crystals[crystal] == 0.0 { return }
  while @holds(@jars[jar].water, 100.0) < @crystals[crystal] { @top_up(jar) }
  @jars[jar].alum += replace(edit @crystals[crystal], 0.0)
  @write(helpers.redissolve(crystal, jar))
}

// The traveller has a share of its jar's solid, unless it's out. That's settled only when it leaves
// or is weighed, since till then it dissolves or is spilled like the rest.
fn World.grow(edit self, percent: F64) {
  if @is_out { return }
  grown = @solid(@home) * percent / 100.0
  @take_out(@home, grown)
  @unweighed += grown
}

pub fn World.move(edit self, to: Label?, share: F64) {
  from: Label? = if @is_out { none } else { @home }
  if from == to { return }
  @grow(share)
  @write(helpers.move(traveller, from, to))
  (@home, @is_out) = (to else @home, to is none)
}

// It's lifted onto the scales with all of its jar's solid, and a few specks stay on the towel.
pub fn World.lift_traveller(edit self) -> F64 {
  @grow(100.0)
  kept = part_of(@unweighed, 100.0)
  @towel += replace(edit @unweighed, 0.0) - kept
  @crystals[traveller] += kept
  @crystals[traveller]
}

pub fn World.weigh_traveller(edit self) {
  _ = @lift_traveller()
  @weigh(traveller, @home, 0.0)
}

pub fn World.break_traveller(edit self, percent: F64, fate: Fate) {
  piece = part_of(@lift_traveller() / 2.0, percent)
  if piece < 0.02 {
    @weigh_traveller()
    return
  }

  @crystals[traveller] -= piece
  match fate {
    :leftovers => @leftovers += piece
    :lost => @lost += piece
    :jar => @jars[@home].alum += piece
  }

  // In ounces, two rounded weights could add up to more than the crystal has ever weighed.
  (left, written_piece) = (@mass(@crystals[traveller]), @mass(piece - 0.0001))
  @write(helpers.breakage(traveller, @home, left, written_piece, fate))
}

// The crystal takes all the solid in a jar. If that leaves nothing to enter, the pupil grows one
// overnight from the last of the bag.
pub fn World.finish(edit self) {
  (crystal, jar) = (@label(), @label())
  if @crystals[crystal] + @solid(jar) >= 0.2 {
    @enter(crystal, jar, part_of(@solid(jar), 100.0))
    return
  }

  @stir_in(spare_jar, :bag, 5.0, 8.0, 70.0)
  @wait(1)
  @enter(crystal, spare_jar, part_of(@solid(spare_jar), 100.0))
}

// The crystal fills half of the box that it's measured by. A fib changes only what's written.
pub fn World.enter(edit self, crystal: Label, jar: Label, grown: F64, fib: F64 = 0.0) {
  @take_out(jar, grown)
  @crystals[crystal] += grown
  grams = @crystals[crystal] + fib
  side = (2.0 * grams / grams_per_ml).cbrt()
  @write(helpers.finish(crystal, jar, @mass(grams), @length(side)))
}
