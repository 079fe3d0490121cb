// How much a crystal has had time to grow. This goes by the weights as they're written, whatever
// the ledger could bring to them.
import ./contest { Contest }
import ./diary { Entry }
import ./ledger { Label }
import ./whereabouts { Whereabouts, whereabouts_after }

// The most that the contest's pace allows for the entry at this position, if it's a weighing or a
// break. The entries have to be in order of date. `broken_off` is what its crystal has lost today.
pub fn heaviest_in_time(contest: Contest, entries: [Entry], at: Int, broken_off: Int = 0) -> Int? {
  claim (result is none) == (entries[at].writing.event is not (:weigh(_) | :breakage(_)))

  crystal = match entries[at].writing.event {
    :weigh(it) => it.crystal
    :breakage(it) => it.crystal
    else => return none
  }

  (weight, first_day) = counted_from(entries, at, crystal) else return 0
  nights = day_of(entries[at]) - first_day
  if nights <= 0 { return 0 }

  days = max(1, nights - nights_out(entries[..at + 1], crystal, first_day))
  max(0, weight + days * contest.fastest_growth - broken_off)
}

fn day_of(entry: Entry) -> Int { entry.writing.date.day_number() }

// The weight that a crystal's growth is counted from, and its day.
fn counted_from(entries: [Entry], at: Int, crystal: Label) -> (Int, Int)? {
  for entry in reverse entries[..at] {
    event = entry.writing.event
    if event.crystal() != crystal { continue }
    if event is :redissolve(_) { break }
    if event.weight_left() is some(earlier) and day_of(entry) < day_of(entries[at]) {
      return (earlier.amount(), day_of(entry))
    }
  }

  // It grew from nothing, starting on the day before the first mix.
  first_mix = try entries.first_where(entry => entry.writing.event is :mix(_))
  (0, day_of(first_mix) - 1)
}

// The nights from `first_day` to the last of these entries that a crystal spent out of the liquid.
// It's the entry at the end of a spell that says where that was spent.
fn nights_out(entries: [Entry], crystal: Label, first_day: Int) -> Int {
  if not entries.any(entry => entry.writing.event is :move(_)) { return 0 }

  var whereabouts: Whereabouts? = none, spell_began = first_day, nights = 0
  for entry in entries {
    event = entry.writing.event
    if event.crystal() != crystal { continue }

    whereabouts = whereabouts_after(whereabouts, event)
    if event is :redissolve(_) {
      (spell_began, nights) = (first_day, 0)
    } else if event is :move(_) or whereabouts?.seen != :moved_out {
      day = max(first_day, day_of(entry))
      if event is :move(move) and move.from is none { nights += day - spell_began }
      spell_began = day
    }
  }

  if whereabouts?.seen != :moved_out { return nights }
  nights + day_of(entries[entries.size - 1]) - spell_began
}
