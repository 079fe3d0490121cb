// How much a crystal has had time to grow. This goes by the weights as they're written, whatever
// the ledger could bring to them.
import ./contest { Contest }
import ./diary { Entry }

// The most that the contest's pace allows for the entry at this position, if it's a weighing. The
// entries have to be in order of date.
pub fn heaviest_in_time(contest: Contest, entries: [Entry], at: Int) -> Int? {
  claim (result is none) == (entries[at].writing.event is not :weigh(_))

  :weigh(weighing) = entries[at].writing.event else return none
  today = entries[at].writing.date.day_number()
  for entry in reverse entries[..at] {
    (event, days) = (entry.writing.event, today - entry.writing.date.day_number())
    if event.crystal() != weighing.crystal { continue }
    if event is :redissolve(_) { break }
    if event is :weigh(earlier) and days > 0 {
      return earlier.weight.amount() + days * contest.fastest_growth
    }
  }

  // It grew from nothing, starting on the day before the first mix.
  first_mix = entries.first_where(entry => entry.writing.event is :mix(_)) else return 0
  max(0, today - first_mix.writing.date.day_number() + 1) * contest.fastest_growth
}
