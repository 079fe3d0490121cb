// What has come out of the bag. Its alum is in the ledger, like a jar's. The rules use five
// amounts, and this is how they differ.
//
// Two are what the diary says, whether or not the bag had that much. Only the claims use them.
// - `written_as_taken` is what one event takes from the bag, to mix or to lose.
// - `written_as_mixed` is all that some entries mix from it. Crust counts again if it's reused.
//
// Three are what the check could follow.
// - `Ledger.out_of_bag` is what's out now. Lost powder counts, and crust that goes back comes off.
// - `Review.most_out_of_bag` is the most that this has been. README.md calls it the powder used.
// - `Bag.new_powder_mixed` is what has gone into jars for the first time, so neither lost powder
//   nor crust counts, and it never goes down. README.md calls it the powder mixed.
import ./diary { Entry }
import ./event { Event }

pub type Bag {
  pub readonly new_powder_mixed: Int = 0,
  // Crust that has gone back in the bag, and hasn't been mixed again yet.
  pub readonly crust_waiting: Int = 0,
}

pub fn Bag.new() -> Bag { Bag {} }

pub fn Bag.note_crust(edit self, crust: Int) { @crust_waiting += crust }

// A mix counts as that crust first.
pub fn Bag.note_mix(edit self, taken: Int) {
  reused = min(taken, @crust_waiting)
  @crust_waiting -= reused
  @new_powder_mixed += taken - reused
}

pub spec fn written_as_taken(event: Event) -> Int {
  match event {
    :mix(mix) if mix.source == :bag => mix.powder.amount()
    :spill_powder(spill) if spill.source == :bag => spill.powder.amount()
    else => 0
  }
}

pub spec fn written_as_mixed(entries: [Entry]) -> Int {
  entries.sum(entry => if entry.writing.event is :mix(_) {
    written_as_taken(entry.writing.event)
  } else {
    0
  })
}
