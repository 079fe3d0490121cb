// A crystal that reads high is lent alum that the table says is still dissolved. That
// leaves its own jar short, but not the next one, so this keeps count of what it has had.
import ./jar { Share }
import ./ledger { Label, Place }

// Each amount is kept by its crystal, and by the place where the liquid that lent it is now.
pub type Loans { amounts: Map<(Label, Place), Int> = Map() }
  claim every _, amount in @amounts { amount >= 0 }

pub fn Loans.new() -> Loans { Loans {} }

pub fn Loans.at(self, crystal: Label, place: Place) -> Int { @amounts.get((crystal, place)) else 0 }

pub fn Loans.total(self, crystal: Label) -> Int {
  @amounts.map((key, amount) => if key.0 == crystal { amount } else { 0 }).sum()
}

// A negative amount pays some back.
pub fn Loans.add(edit self, crystal: Label, place: Place, amount: Int) {
  owed = @at(crystal, place) + amount
  if owed > 0 { @amounts[(crystal, place)] = owed } else { @amounts.swap_remove((crystal, place)) }
}

pub fn Loans.forget(edit self, crystal: Label) { @amounts.retain((key, _) => key.0 != crystal) }

// A jar is now only this far short of saturated, so it has since released the rest.
pub fn Loans.settle(edit self, jar: Label, short: Int) {
  for key, edit amount in @amounts {
    if key.1 == :jar(jar) { amount = min(amount, max(0, short)) }
  }
}

pub fn Loans.pour(edit self, from: Label, to: Place, share: Share) {
  for (crystal, place) in @amounts.keys() {
    if place != :jar(from) { continue }
    poured = share.taken_from(@at(crystal, place))
    @add(crystal, place, -poured)
    @add(crystal, to, poured)
  }
}
