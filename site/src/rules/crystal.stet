// What the check knows of one crystal. Its alum is in the ledger, and its promises are with the
// estimates, since both are shares of alum that other places could have instead.
import ./half_gram { Allowance, Tracing }
import ./whereabouts { Whereabouts }

pub data Crystal {
  whereabouts: Whereabouts,
  // What was traced of the last weight that wasn't more than its jar was likely to give.
  believed_weight: Int = 0,
  allowance: Allowance = Allowance(),
  // A break counts as a weighing.
  is_weighed_today: Bool = false,
  broken_off_today: Int = 0,
}

pub fn Crystal.start_day(edit self) {
  @is_weighed_today = false
  @broken_off_today = 0
}

pub fn Crystal.weigh(edit self, tracing: Tracing, is_likely: Bool) {
  if is_likely { @believed_weight = tracing.to }
  @allowance.note_weighing(tracing, @believed_weight)
  @is_weighed_today = true
}

// This follows the weighing of the whole crystal, which found alum for `traced` of the piece.
pub fn Crystal.break_off(edit self, left: Int, piece: Int, traced: Int) {
  @believed_weight = min(@believed_weight, left)
  @allowance.note_break(left, piece - traced)
  @broken_off_today += piece
}
