// A crystal may weigh half a gram more than the table allows, but weighing it again mustn't bring
// another. There are two rules for that, and both are in this file.
//
// A crystal that's never moved or broken gets half a gram from each jar that it's weighed from.
// What it takes leaves that jar short, so the jar keeps count, unless it has next to no alum. Then
// the count is from the crystal's `exact_weight`.
//
// One that has been moved or broken gets one half gram in all, or it could gain another in each jar
// that it's carried to, and with each piece. Its `loans` keep that count.
//
// The stricter rule can't serve for both, since it would question diaries that pass by the first.
import ./jar { Share }
import ./ledger { Label, Place }

// School scales and tables are rough, so a difference of half a gram isn't worth a question.
pub const half_gram = 500

// What one crystal has had of its half gram. Both counts are kept from its first weighing, since
// any crystal may yet be moved or broken.
pub type Allowance {
  pub readonly is_one_in_all: Bool = false,
  // The crystal's believed weight, less any of it that needed the half gram.
  pub readonly exact_weight: Int = 0,
  // The alum that it was lent, though the table says that it's still dissolved. Each amount is kept
  // by the place where the liquid that lent it is now. The bench is copied at every entry, and the
  // copies share these.
  loans: Frozen<Map<Place, Int>> = Frozen.of(Map()),
}
  claim every _, amount in @loans.value { amount >= 0 }

pub fn Allowance.new() -> Allowance { Allowance {} }

// What's left of the half gram when the crystal comes to a jar. What it has had there already shows
// in that jar's alum.
pub fn Allowance.left_in(self, jar: Label) -> Int {
  if not @is_one_in_all { return half_gram }
  elsewhere = @loans.value.values().sum() - @lent_by(:jar(jar))
  half_gram - elsewhere.clamp(0, half_gram)
}

// The most that the scales may read if the crystal has gained nothing in this jar.
pub fn Allowance.heaviest_ungrown(self, jar: Label, traced: Int) -> Int {
  if @is_one_in_all {
    traced - @lent_by(:jar(jar)) + @left_in(jar)
  } else {
    @exact_weight + half_gram
  }
}

// A weighing brings a crystal's traced weight `from` one amount `to` another.
pub data Tracing { jar: Label, from: Int, to: Int, could_release: Int, is_out: Bool }

// Counts any of a crystal's new weight that's more than its jar can have released.
pub fn Allowance.note_weighing(edit self, tracing: Tracing, believed_weight: Int) {
  Tracing { jar, from, to, could_release, is_out } = tracing
  @exact_weight = min(believed_weight, max(@exact_weight, from + could_release))

  released = if is_out { 0 } else { max(0, could_release + @lent_by(:jar(jar))) }
  @lend(:jar(jar), to - from - released)
}

pub fn Allowance.note_move(edit self) { @is_one_in_all = true }

// Any of the piece that's `untraced` is put down to the scales, and so uses up the half gram.
pub fn Allowance.note_break(edit self, left: Int, untraced: Int) {
  @is_one_in_all = true
  @exact_weight = min(@exact_weight, left)
  @lend(:lost, untraced)
}

// A jar that's no longer as short of saturated as it was has since released that much of its loan.
pub fn Allowance.settle(edit self, jar: Label, could_release: Int) {
  excess = @lent_by(:jar(jar)) - max(0, -could_release)
  if excess > 0 { @lend(:jar(jar), -excess) }
}

// A loan that isn't settled by then goes with the liquid that lent it.
pub fn Allowance.note_pour(edit self, from: Label, could_release: Int, to: Place, share: Share) {
  if @loans.value.is_empty() or @lent_by(:jar(from)) == 0 { return }

  @settle(from, could_release)
  poured = share.taken_from(@lent_by(:jar(from)))
  @lend(:jar(from), -poured)
  @lend(to, poured)
}

fn Allowance.lent_by(self, place: Place) -> Int { @loans.value.get(place) else 0 }

// A negative amount pays some back.
fn Allowance.lend(edit self, place: Place, amount: Int) {
  owed = @lent_by(place) + amount
  @loans.edit_value(loans => {
    if owed > 0 { loans[place] = owed } else { _ = loans.swap_remove(place) }
  })
}
