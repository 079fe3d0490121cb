// Short ways to write a diary in a test, and to read what the check makes of it.
import time { Date }
import ./bench { Bench }
import ./contest { Contest }
import ./diary { Diary, Topic, Writing }
import ./doubt { Doubt }
import ./event { Destination, Event, Fate, Mix, Weighing }
import ./ledger { Label }
import ./outcome { outcome_of }
import ./reading { Reading, Unit }
import ./review { Question, Review, Step }

// Reads a measurement such as "4.2 g" or "50 percent".
pub fn wrote(text: Str) -> Reading {
  (number, name) = text.cut(' ')
  unit = Unit.from_name(name else "") else panic("no such unit")
  Reading.parse(number, unit) else panic("not a number")
}

// Day 1 is 1 March 2027.
pub fn day(number: Int) -> Date {
  Date { year: 2027, month: 3, day: 1 }.plus_days(number - 1) else panic("no such day")
}

pub fn mix(jar: Label, powder: Str, water: Str, temperature: Str = "60 celsius") -> Event {
  :mix(Mix { jar, powder: wrote(powder), water: wrote(water), temperature: wrote(temperature) })
}

// A mix whose boxes may be left blank.
pub fn rough_mix(jar: Label, powder: Str, water: Str? = none, temperature: Str? = none) -> Event {
  :mix(Mix {
    jar,
    powder: wrote(powder),
    water: water.map(it => wrote(it)),
    temperature: temperature.map(it => wrote(it)),
  })
}

pub fn weigh(crystal: Label, jar: Label, weight: Str) -> Event {
  :weigh(Weighing { crystal, jar, weight: wrote(weight) })
}

pub fn finish(crystal: Label, jar: Label, weight: Str, side: Str) -> Event {
  size = event.Dimensions { length: wrote(side), width: wrote(side), height: wrote(side) }
  :weigh(Weighing { crystal, jar, weight: wrote(weight), size })
}

pub fn top_up(jar: Label, water: Str) -> Event { :top_up(event.TopUp { jar, water: wrote(water) }) }

pub fn level(jar: Label, liquid: Str) -> Event {
  :level(event.Level { jar, liquid: wrote(liquid) })
}

pub fn temperature(jar: Label, reading: Str, was_heated: Bool = false) -> Event {
  :temperature(event.Temperature { jar, temperature: wrote(reading), was_heated })
}

pub fn pour(from: Label, to: Label, portion: Str, with_solids: Bool = false) -> Event {
  :pour(event.Pour { from, to, portion: wrote(portion), with_solids })
}

pub fn spill(jar: Label, portion: Str, with_solids: Bool = false) -> Event {
  :spill(event.Spill { jar, portion: wrote(portion), with_solids })
}

pub fn spill_powder(powder: Str) -> Event {
  :spill_powder(event.PowderSpill { powder: wrote(powder) })
}

pub fn scrape(jar: Label, weight: Str, destination: Destination = :leftovers) -> Event {
  :scrape(event.Scraping { jar, weight: wrote(weight), destination })
}

pub fn wash_out(jar: Label) -> Event {
  :scrape(event.Scraping { jar, weight: none, destination: :lost })
}

pub fn reuse(jar: Label, powder: Str) -> Event {
  :mix(Mix { jar, source: :leftovers, powder: wrote(powder) })
}

pub fn redissolve(crystal: Label, jar: Label) -> Event {
  :redissolve(event.Redissolving { crystal, jar })
}

// A place that's none is out of the liquid.
pub fn move(crystal: Label, from: Label?, to: Label?) -> Event {
  :move(event.Move { crystal, from, to })
}

pub fn breakage(crystal: Label, jar: Label, left: Str, piece: Str?, fate: Fate) -> Event {
  :breakage(event.Breakage {
    crystal,
    jar,
    left: wrote(left),
    piece: piece.map(it => wrote(it)),
    fate,
  })
}

// Each event comes with the number of its day.
pub fn diary_of(events: [(Int, Event)]) -> Diary {
  var diary = Diary()
  for (number, happened) in events {
    _ = diary.add(Writing { date: day(number), event: happened })
  }

  diary
}

// Answers an entry's last question in the words that it has in the usual contest, under this topic.
pub fn reply(edit diary: Diary, id: Int, topic: Topic, reason: Str) {
  step = Review(Contest {}, diary.in_order()).steps.first_where(it => it.entry.id == id)
  diary.answer(id, topic, step?.questions.last()?.finding else panic("nothing is asked"), reason)
}

pub fn reviewed(events: [(Int, Event)], contest: Contest = Contest {}) -> Review {
  Review(contest, diary_of(events).in_order())
}

// Jar A could release 12 g of this by cooling, and 0.6 g more with each day of drying.
pub fn usual_mix() -> (Int, Event) { (1, mix(1, "60 g", "400 ml")) }

pub fn with_usual_mix(events: [(Int, Event)]) -> Review { reviewed([usual_mix()] + events) }

// These go by every question that's shown, whether or not it has an answer.
pub fn doubts_at(step: Step) -> List<Doubt> { step.questions.map(question => question.doubt) }
pub fn topics_at(step: Step) -> List<Topic> { doubts_at(step).map(doubt => doubt.topic()) }
pub fn doubts(review: Review) -> List<Doubt> { review.steps.flat_map(doubts_at) }
pub fn topics(review: Review) -> List<Topic> { review.steps.flat_map(topics_at) }

pub fn findings(review: Review) -> List<Text> {
  review.steps.flat_map(step => step.questions.map(question => question.finding))
}

// Each question that's asked of a diary, with its entry's id and what the pupil reads.
pub fn shown(rules: Contest, diary: Diary) -> List<(Int, Text, Question)> {
  Review(rules, diary.in_order()).steps
    .flat_map(step => step.questions.map(it => (step.entry.id, it.finding, it)))
}

// The jar starts just saturated. In twenty days it may lose 100 ml, which releases 12 g.
pub fn after_drying(events: [Event]) -> Review {
  reviewed([(1, mix(1, "24 g", "200 ml"))] + events.map(event => (21, event)))
}

// After the usual mix and these events, crystal 1 is entered, and is 30 mm each way.
pub fn entered(events: [(Int, Event)], last_day: Int, jar: Label, weight: Str) -> Review {
  with_usual_mix(events + [(last_day, finish(1, jar, weight, "30 mm"))])
}

// That crystal passes with exactly this many milligrams, and is questioned with 0.1 g more.
pub fn expect_limit(events: [(Int, Event)], last_day: Int, jar: Label, most: Int) {
  expect outcome_of(entered(events, last_day, jar, "{most} mg"))?.verdict == :possible
  expect doubts(entered(events, last_day, jar, "{most + 100} mg")) == [:unlikely_growth(jar, most)]
}

// Jar A started with 50 g in 200 ml ten days ago, and crystal 1 has taken 8 g of that.
pub fn bench_with_crystal() -> Bench {
  var bench = Bench(Contest {})
  bench.follow(mix(1, "50 g", "200 ml"))
  bench.stand(10)
  bench.follow(weigh(1, 1, "8 g"))
  bench
}
