// How amounts, places and events are put into words.
import ./rules/event { Breakage, Event, Move, Scraping, Source, Weighing }
import ./rules/ledger { Label, nearest_ten }
import ./rules/reading { Reading, decimal_text }

pub fn grams(milligrams: Int) -> Text { "{decimal_text(nearest_ten(milligrams), 3)} g" }
pub fn millilitres(thousandths: Int) -> Text { "{(thousandths + 500) / 1000} ml" }
pub fn degrees(thousandths: Int) -> Text { "{(thousandths + 500).floor_div(1000)} °C" }

pub fn letter(jar: Label) -> Text { "ABCDEFGHIJKLMNOPQRSTUVWXYZ"[jar - 1..jar] }

pub table source_name(source: Source) -> Str {
  :bag       => "the bag"
  :leftovers => "the leftovers"
}

// Tells an event with the pupil's own digits and units.
pub fn describe(event: Event) -> Text {
  match event {
    :mix(mix) => {
      water = mix.water.map(it => " with {it.text()} of water") else ""
      heat = mix.temperature.map(it => " at {it.text()}") else ""
      "Mixed {mix.powder.text()} from {source_name(mix.source)} into jar {letter(mix.jar)}{water}{heat}."
    }
    :top_up(top_up) => "Added {top_up.water.text()} of water to jar {letter(top_up.jar)}."
    :temperature(it) if it.was_heated => "Heated jar {letter(it.jar)} to {it.temperature.text()}."
    :temperature(it) => "Jar {letter(it.jar)} was at {it.temperature.text()}."
    :level(level) => "Jar {letter(level.jar)} had {level.liquid.text()} of liquid in it."
    :pour(pour) => "Poured {portion(pour.portion, pour.from)} into jar {letter(pour.to)}{solids(pour.with_solids)}."
    :spill(spill) => "Lost {portion(spill.portion, spill.jar)}{solids(spill.with_solids)}."
    :spill_powder(spill) => "Lost {spill.powder.text()} from {source_name(spill.source)}."
    :weigh(weighing) => describe_weighing(weighing)
    :scrape(scraping) => describe_scraping(scraping)
    :redissolve(it) => "Redissolved crystal {it.crystal} in jar {letter(it.jar)}."
    :move(move) => describe_move(move)
    :breakage(breakage) => describe_breakage(breakage)
  }
}

fn describe_scraping(scraping: Scraping) -> Text {
  jar = letter(scraping.jar)
  weight = scraping.weight else return "Washed out jar {jar}, and threw its crust away."
  went = match scraping.destination {
    :leftovers => "put it in the leftovers"
    :bag => "put it back in the bag"
    :lost => "threw it away"
  }

  "Took {weight.text()} of crust out of jar {jar}, and {went}."
}

fn describe_breakage(breakage: Breakage) -> Text {
  (crystal, jar) = (breakage.crystal, letter(breakage.jar))
  piece = breakage.piece.map(it => "A piece of {it.text()}") else "The piece"
  fate = match breakage.fate {
    :leftovers => "went to the leftovers"
    :lost => "was lost"
    :jar => "went back into the jar"
  }

  "Crystal {crystal} from jar {jar} broke, leaving {breakage.left.text()}. {piece} {fate}."
}

fn describe_move(move: Move) -> Text {
  (crystal, from, to) = (move.crystal, move.from.map(letter), move.to.map(letter))
  match (from, to) {
    (some(left), some(joined)) => "Moved crystal {crystal} from jar {left} to jar {joined}."
    (some(left), none) => "Took crystal {crystal} out of jar {left}."
    (none, some(joined)) => "Put crystal {crystal} into jar {joined}, from out of the liquid."
    (none, none) => panic("a move names a jar")
  }
}

fn describe_weighing(weighing: Weighing) -> Text {
  (crystal, jar, weight) = (weighing.crystal, letter(weighing.jar), weighing.weight.text())
  size = weighing.size else return "Crystal {crystal} from jar {jar} weighed {weight}."
  "Entered crystal {crystal} from jar {jar}: {weight}, {measures([size.length, size.width, size.height])}."
}

// Joins readings as in "3 × 2 × 2 cm", naming the unit once if they share it.
pub fn measures(readings: [Reading]) -> Text {
  last = readings.last() else return ""
  is_one_unit = readings.all(reading => reading.unit == last.unit)
  earlier =
    readings[..readings.size - 1].map(it => if is_one_unit { "{it.written}" } else { it.text() })
  (earlier + [last.text()]).join(" × ")
}

fn portion(reading: Reading, jar: Label) -> Text {
  if reading.unit == :percent { return "{reading.written}% of jar {letter(jar)}" }
  "{reading.text()} from jar {letter(jar)}"
}

fn solids(did_go: Bool) -> Str {
  if did_go { ", solid bits and all" } else { "" }
}
