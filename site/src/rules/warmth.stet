// A mix whose Temperature is blank may have been hot. That matters if it's poured off the same day,
// since the check then leaves alum behind that may really have gone with the liquid.
import ./bench { Bench }
import ./diary { Entry, Writing, events_on }
import ./event { Event }
import ./half_gram { half_gram }
import ./ledger { Label }

// If the entry at this position is such a mix, the temperature that its jar is assumed to have at
// the first pour that leaves solid behind, unless the diary has given it one by then.
pub fn assumed_temperature(bench: Bench, entries: [Entry], at: Int) -> Int? {
  Writing { date, event: written, .. } = entries[at].writing
  :mix(mix) = written else return none
  if mix.temperature is not none { return none }

  jar = mix.jar
  (earlier, later) = (events_on(date, entries[..at]), events_on(date, entries[at..]))
  last_pour = try later.find_last_where(event => leaves_solids(event, jar))
  if earlier.any(event => gives_temperature(event, jar)) { return none }

  var ahead = copy bench
  for event in later[..last_pour + 1] {
    if gives_temperature(event, jar) { break }
    if leaves_solids(event, jar) and ahead.alum_in(jar) - ahead.dissolved_in(jar) > half_gram {
      return ahead.jar(jar).temperature()
    }

    ahead.play(event)
  }

  none
}

fn leaves_solids(event: Event, jar: Label) -> Bool {
  event is :pour(it) and it.from == jar and not it.with_solids
}

fn gives_temperature(event: Event, jar: Label) -> Bool {
  event.reading(:temperature) is not none and event.jars().has(jar)
}
