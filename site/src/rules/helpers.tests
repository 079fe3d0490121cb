// Short ways to write a diary in a test.
import time { Date }
import ./contest { Contest }
import ./diary { Diary, Topic, Writing }
import ./event { Destination, Event, Fate, Mix, Weighing }
import ./ledger { Label }
import ./reading { Reading, Unit }
import ./review { Review }

// Reads a measurement such as "4.2 g" or "50 percent".
pub fn wrote(text: Str) -> Reading {
  (number, name) = text.cut(' ')
  unit = Unit.from_name(name else "") else panic("no such unit")
  Reading.parse(number, unit) else panic("not a number")
}

// Day 1 is 1 March 2027.
pub fn day(number: Int) -> Date {
  Date { year: 2027, month: 3, day: 1 }.plus_days(number - 1) else panic("no such day")
}

pub fn mix(jar: Label, powder: Str, water: Str, temperature: Str = "60 celsius") -> Event {
  :mix(Mix { jar, powder: wrote(powder), water: wrote(water), temperature: wrote(temperature) })
}

// A mix whose boxes may be left blank.
pub fn rough_mix(jar: Label, powder: Str, water: Str? = none, temperature: Str? = none) -> Event {
  :mix(Mix {
    jar,
    powder: wrote(powder),
    water: water.map(it => wrote(it)),
    temperature: temperature.map(it => wrote(it)),
  })
}

pub fn weigh(crystal: Label, jar: Label, weight: Str) -> Event {
  :weigh(Weighing { crystal, jar, weight: wrote(weight) })
}

pub fn finish(crystal: Label, jar: Label, weight: Str, side: Str) -> Event {
  size = event.Dimensions { length: wrote(side), width: wrote(side), height: wrote(side) }
  :weigh(Weighing { crystal, jar, weight: wrote(weight), size })
}

pub fn top_up(jar: Label, water: Str) -> Event { :top_up(event.TopUp { jar, water: wrote(water) }) }

pub fn level(jar: Label, liquid: Str) -> Event {
  :level(event.Level { jar, liquid: wrote(liquid) })
}

pub fn temperature(jar: Label, reading: Str, was_heated: Bool = false) -> Event {
  :temperature(event.Temperature { jar, temperature: wrote(reading), was_heated })
}

pub fn pour(from: Label, to: Label, portion: Str, with_solids: Bool = false) -> Event {
  :pour(event.Pour { from, to, portion: wrote(portion), with_solids })
}

pub fn spill(jar: Label, portion: Str, with_solids: Bool = false) -> Event {
  :spill(event.Spill { jar, portion: wrote(portion), with_solids })
}

pub fn spill_powder(powder: Str) -> Event {
  :spill_powder(event.PowderSpill { powder: wrote(powder) })
}

pub fn scrape(jar: Label, weight: Str, destination: Destination = :leftovers) -> Event {
  :scrape(event.Scraping { jar, weight: wrote(weight), destination })
}

pub fn wash_out(jar: Label) -> Event {
  :scrape(event.Scraping { jar, weight: none, destination: :lost })
}

pub fn reuse(jar: Label, powder: Str) -> Event {
  :mix(Mix { jar, source: :leftovers, powder: wrote(powder) })
}

pub fn redissolve(crystal: Label, jar: Label) -> Event {
  :redissolve(event.Redissolving { crystal, jar })
}

// A place that's none is out of the liquid.
pub fn move(crystal: Label, from: Label?, to: Label?) -> Event {
  :move(event.Move { crystal, from, to })
}

pub fn breakage(crystal: Label, jar: Label, left: Str, piece: Str?, fate: Fate) -> Event {
  :breakage(event.Breakage {
    crystal,
    jar,
    left: wrote(left),
    piece: piece.map(it => wrote(it)),
    fate,
  })
}

// Each event comes with the number of its day.
pub fn diary_of(events: [(Int, Event)]) -> Diary {
  var diary = Diary()
  for (number, happened) in events {
    _ = diary.add(Writing { date: day(number), event: happened })
  }

  diary
}

// Answers an entry's last question in the words that it has in the usual contest, under this topic.
pub fn reply(edit diary: Diary, id: Int, topic: Topic, reason: Str) {
  step = Review(Contest {}, diary.in_order()).steps.first_where(it => it.entry.id == id)
  diary.answer(id, topic, step?.questions.last()?.finding else panic("nothing is asked"), reason)
}
