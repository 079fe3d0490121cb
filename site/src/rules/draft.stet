// An entry while it's in the form, where it may be half filled in.
import time { Date }
import ./bench { Bench }
import ./diary { Writing }
import ./event { Destination, Event, Fate, Field, Source }
import ./ledger { Label }
import ./reading { Reading, Unit }
import ./review { Review }

pub table Kind | label: Str {
  mix          | "Mix in alum"
  weigh        | "Weigh a crystal"
  move         | "Move a crystal"
  top_up       | "Add water"
  temperature  | "Take a temperature"
  level        | "Check a level"
  pour         | "Pour between jars"
  scrape       | "Take out crust"
  redissolve   | "Redissolve"
  breakage     | "Break a crystal"
  spill        | "Spill liquid"
  spill_powder | "Lose powder"
  finish       | "Final crystal"
}

pub fn Kind.fields(self) -> List<Field> {
  match self {
    :mix => [:powder, :water, :temperature]
    :weigh | :scrape => [:weight]
    :top_up => [:water]
    :temperature => [:temperature]
    :level => [:liquid]
    :pour | :spill => [:portion]
    :redissolve | :move => []
    :breakage => [:left, :piece]
    :spill_powder => [:powder]
    :finish => [:weight, :length, :width, :height]
  }
}

pub fn kind_of(happened: Event) -> Kind {
  match happened {
    :mix(_) => :mix
    :top_up(_) => :top_up
    :temperature(_) => :temperature
    :level(_) => :level
    :pour(_) => :pour
    :spill(_) => :spill
    :spill_powder(_) => :spill_powder
    :weigh(weighing) => if weighing.size is none { :weigh } else { :finish }
    :scrape(_) => :scrape
    :redissolve(_) => :redissolve
    :move(_) => :move
    :breakage(_) => :breakage
  }
}

pub data Input { text: Text = "", unit: Unit }

pub data Draft {
  kind: Kind,
  date: Date?,
  jar: Label = 1,
  to_jar: Label = 2,
  crystal: Label = 1,
  // In a move, none is out of the liquid.
  moved_from: Label? = 1,
  moved_to: Label? = 2,
  source: Source = :bag,
  fate: Fate = :leftovers,
  destination: Destination = :leftovers,
  was_heated: Bool = false,
  with_solids: Bool = false,
  // There's one for each Field, in the same order.
  inputs: List<Input> = Field.all.map(field => Input { unit: field.units()[0] }),
  note: Text = "",
}

pub fn Draft.is_optional(self, field: Field) -> Bool {
  match @kind {
    :mix => field != :powder
    :scrape => @destination == :lost
    else => field == :piece
  }
}

pub fn Draft.from_writing(writing: Writing) -> Draft {
  happened = writing.event
  var draft = Draft { kind: kind_of(happened), date: writing.date, note: writing.note }
  if happened.jars().get(0) is some(jar) { draft.jar = jar }
  if happened.jars().get(1) is some(jar) { draft.to_jar = jar }
  if happened.crystal() is some(crystal) { draft.crystal = crystal }
  for field in Field.all {
    reading = happened.reading(field) else continue
    draft.inputs[Int(field)] = Input { text: reading.written, unit: reading.unit }
  }

  match happened {
    :mix(mix) => draft.source = mix.source
    :spill_powder(spill) => draft.source = spill.source
    :temperature(taken) => draft.was_heated = taken.was_heated
    :pour(pour) => draft.with_solids = pour.with_solids
    :spill(spill) => draft.with_solids = spill.with_solids
    :scrape(scraping) => draft.destination = scraping.destination
    :move(move) => (draft.moved_from, draft.moved_to) = (move.from, move.to)
    :breakage(breakage) => draft.fate = breakage.fate
    else => {}
  }

  draft
}

// The form refuses only what can't be recorded. A number that's merely hard to believe goes in.
pub type Problem = no_date | same_jar | same_place | missing(Field) | not_a_number(Field)

pub fn Draft.writing(self) -> Writing {
  Writing { date: @date else fail Problem.no_date, event: @event(), note: @note.trim() }
}

fn Draft.event(self) -> Event {
  (jar, crystal, source, with_solids) = (@jar, @crystal, @source, @with_solids)
  match @kind {
    :mix => :mix(event.Mix {
      jar,
      source,
      powder: @needed(:powder),
      water: @given(:water),
      temperature: @given(:temperature),
    })
    :weigh => :weigh(event.Weighing { crystal, jar, weight: @needed(:weight) })
    :finish => :weigh(event.Weighing { crystal, jar, weight: @needed(:weight), size: @size() })
    :top_up => :top_up(event.TopUp { jar, water: @needed(:water) })
    :temperature => {
      temperature = @needed(:temperature)
      :temperature(event.Temperature { jar, temperature, was_heated: @was_heated })
    }
    :level => :level(event.Level { jar, liquid: @needed(:liquid) })
    :pour if jar == @to_jar => fail Problem.same_jar
    :pour => :pour(event.Pour { from: jar, to: @to_jar, portion: @needed(:portion), with_solids })
    :scrape => {
      weight = if @is_optional(:weight) { @given(:weight) } else { some(@needed(:weight)) }
      :scrape(event.Scraping { jar, weight, destination: @destination })
    }
    :redissolve => :redissolve(event.Redissolving { crystal, jar })
    :move if @moved_from == @moved_to => fail Problem.same_place
    :move => :move(event.Move { crystal, from: @moved_from, to: @moved_to })
    :breakage => {
      (left, piece) = (@needed(:left), @given(:piece))
      :breakage(event.Breakage { crystal, jar, left, piece, fate: @fate })
    }
    :spill => :spill(event.Spill { jar, portion: @needed(:portion), with_solids })
    :spill_powder => :spill_powder(event.PowderSpill { source, powder: @needed(:powder) })
  }
}

fn Draft.size(self) -> event.Dimensions {
  event.Dimensions { length: @needed(:length), width: @needed(:width), height: @needed(:height) }
}

fn Draft.needed(self, field: Field) -> Reading { @given(field) else fail Problem.missing(field) }

fn Draft.given(self, field: Field) -> Reading? {
  input = @inputs[Int(field)]
  if input.text.is_blank() { return none }
  reading = Reading.parse(input.text, input.unit) else fail Problem.not_a_number(field)
  reading
}

// Picks the jar and the crystal that the diary mentioned last.
pub fn Draft.continue_from(edit self, review: Review) {
  for step in review.steps {
    happened = step.entry.writing.event
    if happened.jars().last() is some(jar) { @jar = jar }
    if happened.crystal() is some(crystal) and review.bench.crystals.has(crystal) {
      @crystal = crystal
    }
  }

  @find_crystal(review.bench)
  @to_jar = next_to(@jar)
}

// Offers the place where the diary last had the chosen crystal. If no move left it there, and
// that jar has been emptied, its next weighing is likelier to come from elsewhere.
pub fn Draft.find_crystal(edit self, bench: Bench) {
  last = bench.whereabouts(@crystal)
  if @kind == :move {
    @moved_from = if last is some(it) { it.hangs_in() } else { @jar }
    @moved_to = match @moved_from {
      none => last?.jar
      some(from) => if from == @jar { next_to(from) } else { @jar }
    }
  } else if @kind == :breakage and last is some(it) {
    @jar = it.jar
  } else if @kind is :weigh | :finish and last is some(it) {
    is_likely = it.seen == :weighed and bench.jar(it.jar).water > 0
    if is_likely or it.seen is :moved_in | :moved_out { @jar = it.jar }
  }
}

fn next_to(jar: Label) -> Label {
  if jar == 1 { 2 } else { 1 }
}
