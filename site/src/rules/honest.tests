// Whole diaries, from the first mix to the final crystal, that are written at the bench in
// world.tests.
import ./contest { Contest, parse_solubility }
import ./doubt { Doubt }
import ./event { Fate }
import ./helpers { diary_of, topics }
import ./ledger { Label }
import ./outcome { outcome_of }
import ./review { Review }
import ./world { World, part_of, spare_jar, traveller }

// Each run of a test writes a diary of every length up to this many deeds.
const most_deeds = 40

// Half of the seeds get a contest in which no figure is the usual one. The made-up crystals take
// their jar's solid at once, so both contests allow any growth, and pace.tests tries that limit.
fn contest_for(seed: Int) -> Contest {
  usual = Contest { fastest_growth: 1_000_000 }
  if seed % 2 == 0 { return usual }
  solubility = parse_solubility("5 4\n25 9\n45 30\n70 64") catch _ { panic("that's a table") }
  Contest {
    ..usual,
    issued: 250_000,
    solubility,
    room_temperature: 17_000,
    daily_evaporation: 2500,
  }
}

// How fast the jars really dry, in percent of the contest's limit.
fn pace_for(seed: Int) -> Int { [100, 0, 100, 40, 85][seed % 5] }

// An honest mix may be asked how warm it was, and filtering.tests says when. This pupil leaves
// Temperature blank only if the jar is as the check assumes, and so stands by it.
fn stood_by(world: World) -> Review {
  var diary = diary_of(world.diary)
  review = Review(world.contest, diary.in_order())
  if not asks_warmth(review) { return review }

  for step in review.steps {
    asked = step.questions.first_where(it => it.doubt.topic() == :warmth) else continue
    diary.answer(step.entry.id, :warmth, asked.finding, "It was.")
  }

  Review(world.contest, diary.in_order())
}

fn asks_warmth(review: Review) -> Bool { topics(review).has(:warmth) }

fn open_doubts(review: Review) -> List<Doubt> {
  review.steps.flat_map(step => step.questions.filter(it => it.answer is none).map(it => it.doubt))
}

// The rules round down at each step, by a milligram or so.
fn is_about(milligrams: Int, grams: F64) -> Bool { grams.is_near(F64(milligrams) / 1000.0, 0.05) }

fn expect_possible(review: Review) {
  expect open_doubts(review) == []
  expect outcome_of(review)?.verdict == if asks_warmth(review) { :explained } else { :possible }
}

test "an honest diary is possible, and its alum is found where it really is" (seed: u32) {
  var so_far = World(contest_for(seed), pace_for(seed), seed)
  for _ in 0..most_deeds {
    so_far.do_something()
    var world = copy so_far
    world.finish()
    review = stood_by(world)
    expect_possible(review)

    ledger = review.bench.ledger
    expect is_about(ledger.at(:bag), world.bag) and is_about(ledger.at(:lost), world.lost)
    expect is_about(ledger.at(:leftovers), world.leftovers)
    for label in 1..=spare_jar {
      expect is_about(ledger.at(:jar(label)), world.jars[label].alum)
      expect is_about(ledger.at(:crystal(label)), world.crystals[label])
    }
  }
}

test "an honest diary with spills and no levels is possible, however fast its jars dried" (
  seed: u32,
) {
  var so_far = World { ..World(contest_for(seed), pace_for(seed), seed), is_careful: false }
  for _ in 0..most_deeds {
    so_far.do_something()
    var world = copy so_far
    world.finish()
    expect_possible(stood_by(world))
  }
}

test "an honest diary may pour a jar off with no level, and then harvest both jars" (seed: u32) {
  var world = World(contest_for(seed), pace_for(seed), seed)
  world.wait(1 + world.dice.below(30))
  if world.is_lucky(2) { world.top_up(2) }
  world.pour(1, 2, world.percent(), with_solids: world.is_lucky(4))
  if world.is_lucky(2) { world.top_up(2) }
  world.wait(world.dice.below(12))

  (first, second): (Label, Label) = if world.is_lucky(2) { (1, 2) } else { (2, 1) }
  for jar in [first, second] {
    world.weigh(jar, jar, part_of(world.solid(jar), world.percent()))
    world.scrape(jar, 100.0)
  }

  world.finish()
  expect_possible(stood_by(world))
}

// A pupil who never reads a level, and has left two jars to dry.
fn careless(seed: Int, pace: Int) -> World {
  var world = World { ..World(contest_for(seed), pace, seed), is_careful: false }
  world.mix(2, :bag, 100.0)
  world.wait(1 + world.dice.below(25))
  world
}

fn in_any_order(edit world: World) -> List<Label> {
  var jars: List<Label> = [1, 2, 3]
  world.dice.shuffle(edit jars)
  jars
}

// A crystal is lifted out of one jar in the morning. That jar is fed from another and topped up,
// and then both are harvested.
fn feed(edit world: World, from: Label, to: Label) {
  world.wait(1)
  grown = part_of(world.solid(to), 100.0)
  world.pour(from, to, world.percent())
  world.top_up(to)
  if world.is_lucky(2) { world.scrape(from, 100.0) }
  world.weigh(to, to, grown)
}

test "an honest diary with no levels is possible, however often it pours or spills" (seed: u32) {
  var so_far = careless(seed, pace_for(seed))
  for _ in 0..most_deeds {
    (jar, other, percent) = (so_far.label(), so_far.label(), so_far.percent())
    to: Label? = if other == jar { none } else { other }
    match so_far.dice.below(10) {
      0 | 1 | 2 => so_far.do_something()
      3 if other != jar => feed(edit so_far, jar, other)
      else => so_far.pour(jar, to, percent, with_solids: so_far.is_lucky(5))
    }

    var world = copy so_far
    if world.is_lucky(3) { world.wait(world.dice.below(40)) }
    for label in in_any_order(edit world) { world.scrape(label, 100.0) }
    world.finish()
    expect_possible(stood_by(world))
  }
}

// The jars dry as fast as they may, and no solid is thrown away or dissolved again. So once they've
// all been harvested, no drying is left to explain any more. Each harvest is allowed half a gram,
// and leaves a few specks.
test "however liquid is poured about, its drying can be harvested only once" (seed: u32) {
  var so_far = careless(seed, 100)
  for _ in 0..most_deeds / 4 {
    (jar, other, percent) = (so_far.label(), so_far.label(), so_far.percent())
    match so_far.dice.below(8) {
      0 => so_far.wait(1 + so_far.dice.below(10))
      1 => {
        so_far.scrape(jar, 100.0)
        so_far.top_up(jar)
      }
      _ if other == jar => so_far.pour(jar, none, percent)
      else => {
        with_solids = so_far.is_lucky(4)
        if with_solids { so_far.scrape(jar, 100.0) }
        so_far.scrape(other, 100.0)
        so_far.pour(jar, other, percent, with_solids: with_solids)
      }
    }

    var world = copy so_far
    for label in in_any_order(edit world) { world.scrape(label, 100.0) }
    harvests = world.diary.count(((_, happened)) => happened is :scrape(_))
    world.enter(1, jar, 0.0, fib: 0.6 * F64(harvests + 1))
    expect open_doubts(stood_by(world)).map(doubt => doubt.topic()) == [:growth]
  }
}

// Each jar in turn is said to have grown a crystal by 0.6 g more than it could have. The rules can
// tell if they know how much water it has.
fn expect_exaggeration_questioned(so_far: World, reads_level: Bool) {
  for jar in 1..spare_jar {
    var world = copy so_far
    if reads_level {
      world.read_level(jar)
      if world.jars[jar].has_dried_unseen { continue }
    }

    world.enter(world.label(), jar, world.most_solid(jar) + 0.6)
    review = stood_by(world)
    expect open_doubts(review).map(doubt => doubt.topic()) == [:growth]
    expect outcome_of(review)?.verdict is some(:unanswered | :unaccounted)
  }
}

test "a crystal can't take alum that the water must still hold" (seed: u32) {
  var world = World(contest_for(seed), 100, seed)
  for _ in 0..most_deeds {
    world.do_something()
    expect_exaggeration_questioned(world, reads_level: false)
  }
}

test "a crystal can't count on drying that the day's level rules out" (seed: u32) {
  var world = World(contest_for(seed), pace_for(seed), seed)
  for _ in 0..most_deeds {
    world.do_something()
    expect_exaggeration_questioned(world, reads_level: true)
  }
}

// A crystal is taken out, and its jar is emptied and perhaps rinsed. Then it's weighed a few times,
// on scales that read high by up to half a gram. It's none if there's no crystal to take out.
fn reweighed(so_far: World, jar: Label, last_error: F64) -> World? {
  var world = copy so_far
  world.read_level(jar)
  world.weigh(jar, jar, part_of(world.solid(jar), 80.0))
  if world.liquid(jar) < 2.0 or not (0.2 < world.crystals[jar] < 29.0) { return none }

  world.pour(jar, none, 100.0, with_solids: true)
  world.wait(world.dice.below(3))
  if world.is_lucky(2) { world.pour_water(jar, 100.0) }
  for _ in 0..world.dice.below(4) {
    world.enter(jar, jar, 0.0, fib: world.between(0, 48) / 100.0)
  }

  world.enter(jar, jar, 0.0, fib: last_error)
  world
}

test "an emptied jar's crystal may read half a gram high, however often it's weighed" (seed: u32) {
  var world = World(contest_for(seed), pace_for(seed), seed)
  for _ in 0..most_deeds {
    world.do_something()
    jar = world.label()
    if reweighed(world, jar, 0.48) is some(rough) {
      review = stood_by(rough)
      expect_possible(review)
      expect is_about(outcome_of(review)?.accounted else 0, rough.crystals[jar])
    }

    if reweighed(world, jar, 0.55) is some(fibbed) {
      expect outcome_of(stood_by(fibbed))?.verdict == :unaccounted
    }
  }
}

type Errand = weigh | read_level | move_liquid

// On a later day, the pupil does each errand once, in any order, and enters all the solid in a jar.
// The level is read wherever most of the liquid is by then. It's none if there's too little.
fn harvested(so_far: World, jar: Label, fib: F64) -> World? {
  var world = copy so_far, errands = Errand.all.list(), measured = jar
  world.wait(1 + world.dice.below(10))
  world.dice.shuffle(edit errands)
  if world.liquid(jar) < 20.0 or world.solid(jar) + fib < 0.3 { return none }

  for errand in errands {
    match errand {
      :weigh => world.enter(world.label(), jar, part_of(world.solid(jar), 100.0), fib: fib)
      :read_level => world.read_level(measured)
      :move_liquid if world.is_lucky(3) => world.pour(jar, none, world.between(0, 50))
      :move_liquid => {
        percent = world.percent()
        world.pour(jar, spare_jar, percent)
        if percent > 50.0 { measured = spare_jar }
      }
    }
  }

  world
}

test "a level tells a true weight from a fib, wherever it comes in the day" (seed: u32) {
  var world = World(contest_for(seed), pace_for(seed), seed)
  for _ in 0..most_deeds {
    world.do_something()
    jar = world.label()
    if harvested(world, jar, 0.0) is some(honest) { expect_possible(stood_by(honest)) }
    if harvested(world, jar, 0.7) is some(fibbed) {
      expect open_doubts(stood_by(fibbed)).map(doubt => doubt.topic()) == [:growth]
    }
  }
}

// The pupil lifts a crystal out in the morning, pours or spills some of its liquid, and then fills
// the jar again in a few ways. The crystal is weighed last. It's none if there's too little of it.
fn refilled(so_far: World, jar: Label, is_fib: Bool) -> World? {
  var world = copy so_far
  world.wait(1 + world.dice.below(10))
  for label in 1..spare_jar { world.read_level(label) }
  grown = part_of(world.solid(jar), 100.0)
  if grown < 0.2 or world.jars[1..spare_jar].any(glass => glass.has_dried_unseen) { return none }

  world.pour(jar, if world.is_lucky(2) { spare_jar } else { none }, world.percent())
  for _ in 0..=world.dice.below(3) {
    match world.dice.below(5) {
      0 => world.top_up(jar)
      1 => world.mix(jar, :bag, world.percent())
      2 => world.heat(jar, world.between(46, 95))
      3 => world.pour(spare_jar, jar, world.percent())
      else => world.pour(jar % 3 + 1, jar, world.percent())
    }
  }

  world.enter(world.label(), jar, if is_fib { world.most_solid(jar) + 0.6 } else { grown })
  world
}

test "what was solid in the morning can be weighed however the jar is refilled, and no more" (
  seed: u32,
) {
  var world = World(contest_for(seed), pace_for(seed), seed)
  for _ in 0..most_deeds {
    world.do_something()
    jar = world.label()
    if refilled(world, jar, false) is some(honest) { expect_possible(stood_by(honest)) }
    if refilled(world, jar, true) is some(fibbed) {
      expect open_doubts(stood_by(fibbed)).map(doubt => doubt.topic()) == [:growth]
    }
  }
}

fn any_place(edit world: World) -> Label? {
  if world.is_lucky(4) { none } else { world.label() }
}

fn do_chores(edit world: World) {
  (jar, other, percent) = (world.label(), world.label(), world.percent())
  if jar == other or not world.is_lucky(4) {
    world.do_something()
  } else {
    world.pour(jar, other, percent, with_solids: world.is_lucky(5))
  }
}

test "a crystal that's fed and moved unweighed is possible, whatever happens to its jars" (
  seed: u32,
) {
  var so_far = careless(seed, pace_for(seed))
  for _ in 0..most_deeds {
    do_chores(edit so_far)
    if so_far.is_lucky(3) { so_far.move(any_place(edit so_far), so_far.percent()) }
    var world = copy so_far
    if world.lift_traveller() < 0.2 { continue }
    world.enter(traveller, world.home, 0.0)
    expect_possible(stood_by(world))
  }
}

// The jars dry as fast as they may, and the crystal has all their solid, first thing in the
// morning. So the table allows it no more than it has, but for the specks on the towel.
test "a crystal that's moved, weighed and broken is possible, and 0.6 g more isn't" (seed: u32) {
  var so_far = World(contest_for(seed), 100, seed)
  for _ in 0..most_deeds {
    var tried = copy so_far
    tried.do_something()

    // README.md gives that kind of measurement as a limit.
    if tried.has_unsure_volume { so_far.dice = tried.dice } else { so_far = tried }
    errand = so_far.dice.below(8)
    if errand < 5 { so_far.wait(1) }
    match errand {
      0 | 1 | 2 => so_far.move(any_place(edit so_far), 100.0)
      3 => so_far.weigh_traveller()
      4 => so_far.break_traveller(so_far.percent(), Fate.all[so_far.dice.below(3)])
      else => {}
    }

    var world = copy so_far
    world.wait(1)
    if world.lift_traveller() < 0.2 { continue }

    var fibbed = copy world
    fibbed.enter(traveller, world.home, 0.0, fib: 0.6 + world.towel)
    expect open_doubts(stood_by(fibbed)).map(doubt => doubt.topic()) == [:growth]
    world.enter(traveller, world.home, 0.0)
    expect_possible(stood_by(world))
  }
}
