// Guesses what a pupil meant, by trying the usual slips on a doubtful event and keeping the ones
// that would settle the doubt. A guess is only ever offered.
import ./bench { Bench }
import ./doubt { Context, numbers_fit }
import ./event { Event, Field }
import ./reading { Reading, Unit }

const max_guesses = 2
pub const sides = [Field.length, Field.width, Field.height]

// The event as it would be if these fields were corrected.
pub data Guess { event: Event, fields: List<Field> }

spec fn Guess.is_true_to(self, event: Event) -> Bool {
  every field: Field {
    @fields.has(field) or @event.reading(field) == event.reading(field)
  }
}

pub fn guesses(bench: Bench, event: Event, context: Context = Context {}) -> List<Guess> {
  claim every guess in result { numbers_fit(bench, guess.event, context) }

  // Taking a guess changes only the numbers that its button shows.
  claim every guess in result { guess.is_true_to(event) }

  // The only guess that would settle this level would make it as wrong as the low one.
  if context.follows_low_level { return [] }

  // A wrong unit is likelier than a wrong decimal point, which would often give the same value.
  var found = with_other_units(event).filter(guess => numbers_fit(bench, guess.event, context))
  if found.is_empty() {
    found = with_point_moved(event).filter(guess => numbers_fit(bench, guess.event, context))
  }

  // Giving all three sides one unit may change just one of them, which is a guess of its own too.
  var offered = List<Guess>()
  for guess in found {
    is_new = offered.all(other => other.event != guess.event)
    if is_new and offered.size < max_guesses { offered.push(guess) }
  }

  offered
}

fn with_other_units(event: Event) -> List<Guess> {
  claim every guess in result { guess.is_true_to(event) }

  // The three sides are read from one ruler, and a broken crystal's parts from one pair of scales,
  // so they're tried together first.
  var groups: List<List<Field>> = [sides, [:left, :piece]]
  for field in Field.all { groups.push([field]) }
  groups.flat_map(fields => fields[0].units().filter_map(unit => with_unit(event, fields, unit)))
}

fn with_unit(event: Event, fields: [Field], unit: Unit) -> Guess? {
  claim if result is some(guess) { guess.is_true_to(event) }

  var changed = event
  for field in fields {
    reading = try event.reading(field)
    changed = changed.with_reading(field, Reading { ..reading, unit })
  }

  Guess { event: changed, fields }
}

fn with_point_moved(event: Event) -> List<Guess> {
  claim every guess in result { guess.is_true_to(event) }

  var moved = List<Guess>()
  for places in [-1, 1, -2, 2] {
    invariant every guess in moved { guess.is_true_to(event) }

    for field in Field.all {
      reading = event.reading(field) else continue
      shifted = reading.shifted(places) else continue
      moved.push(Guess { event: event.with_reading(field, shifted), fields: [field] })
    }
  }

  moved
}
