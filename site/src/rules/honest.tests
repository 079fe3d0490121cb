// Whole diaries, from the first mix to the final crystal, that are written at the bench in
// world.tests.
import ./contest { Contest, parse_solubility }
import ./doubt { Doubt }
import ./helpers { diary_of }
import ./outcome { outcome_of }
import ./review { Review }
import ./world { World, spare_jar }

// Each run of a test writes a diary of every length up to this many deeds.
const most_deeds = 40

// Half of the seeds get a contest in which no figure is the usual one.
fn contest_for(seed: Int) -> Contest {
  if seed % 2 == 0 { return Contest {} }
  solubility = parse_solubility("5 4\n25 9\n45 30\n70 64") catch _ { panic("that's a table") }
  Contest { issued: 250_000, solubility, room_temperature: 17_000, daily_evaporation: 2500 }
}

// How fast the jars really dry, in percent of the contest's limit.
fn pace_for(seed: Int) -> Int { [100, 0, 100, 40, 85][seed % 5] }

fn reviewed(world: World) -> Review { Review(world.contest, diary_of(world.diary).in_order()) }

fn doubts(review: Review) -> List<Doubt> {
  review.steps.flat_map(step => step.questions.map(question => question.doubt))
}

// The rules round down at each step, by a milligram or so.
fn is_about(milligrams: Int, grams: F64) -> Bool { grams.is_near(F64(milligrams) / 1000.0, 0.05) }

test "an honest diary is possible, and its alum is found where it really is" (seed: u32) {
  var so_far = World(contest_for(seed), pace_for(seed), seed)
  for _ in 0..most_deeds {
    so_far.do_something()
    var world = copy so_far
    world.finish()
    review = reviewed(world)
    expect doubts(review) == []
    expect outcome_of(review)?.verdict == :possible

    ledger = review.bench.ledger
    expect is_about(ledger.at(:bag), world.bag) and is_about(ledger.at(:lost), world.lost)
    expect is_about(ledger.at(:leftovers), world.leftovers)
    for label in 1..=spare_jar {
      expect is_about(ledger.at(:jar(label)), world.jars[label].alum)
      expect is_about(ledger.at(:crystal(label)), world.crystals[label])
    }
  }
}
