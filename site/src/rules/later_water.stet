// Powder or a crystal may be written as going into a jar before its water does. This finds the
// water that comes later that day.
import ./bench { Bench }
import ./diary { Entry, events_on }
import ./event { Event }
import ./jar { Share }
import ./ledger { Label }

pub spec fn has_no_water_or_level(entries: [Entry]) -> Bool {
  entries.all(entry => not entry.writing.event.mentions_water())
}

// The water that follows a redissolving, or a mix whose Water is blank, on the same day. The entry
// itself is left out, so that neither its temperature nor a guess at its powder changes the answer.
pub fn water_after(bench: Bench, entry: Entry, later: [Entry]) -> Int {
  claim if bench.is_dry() and has_no_water_or_level(later) { result == 0 }

  jar = match entry.writing.event {
    :mix(mix) if mix.water is none => mix.jar
    :redissolve(redissolving) => redissolving.jar
    else => return 0
  }

  water_coming_to(bench, jar, events_on(entry.writing.date, later))
}

// The water that these events would mix, add or pour into a jar. Water that's poured out of it and
// back again isn't new, or pouring to and fro would make a spoonful dissolve anything.
fn water_coming_to(bench: Bench, jar: Label, events: [Event]) -> Int {
  claim if bench.is_dry() and events.all(event => not event.mentions_water()) { result == 0 }

  last_filling = events.find_last_where(event => event.filled_jar() == jar) else return 0
  var ahead = copy bench, coming = 0

  // The share of each jar's water that has already been in this one.
  var used = Map<Label, Share>()
  used[jar] = Share { part: 1, whole: 1 }
  for event in events[..last_filling + 1] {
    invariant if bench.is_dry() and events.all(it => not it.mentions_water()) {
      ahead.is_dry() and coming == 0
    }

    target = event.filled_jar().map(label => (label, ahead.jar(label).water))
    ahead.play(event)
    (filled, had) = target else continue
    added = ahead.jar(filled).water - had
    reused = if event is :pour(pour) { used.get(pour.from)?.taken_from(added) else 0 } else { 0 }
    if filled == jar {
      coming += added - reused
    } else if added > 0 {
      part = (used.get(filled)?.taken_from(had) else 0) + reused
      used[filled] = Share { part, whole: had + added }
    }
  }

  coming
}
