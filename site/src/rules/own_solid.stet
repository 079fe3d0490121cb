// A crystal that's weighed after a top-up may have grown before it, but only in its own jar. Liquid
// that's poured in can bring another jar's drying with it, so this keeps what the jar had till
// then.
import ./estimates { Estimates }
import ./ledger { Label }

pub data OwnSolid {
  // This is negative if the jar's water had room for more.
  amount: Int,
  // The coolest that the jar was this morning, or that any such liquid was when it came.
  coolest: Int,
  // As they were before the pour. What the jar could have taken back then was its own too.
  estimates: Frozen<Estimates>,
}

// Finding what could have been taken back is slow, so it's left until some solid needs it.
pub fn OwnSolid.raise_toward(edit self, jar: Label, wanted: Int) {
  claim @amount >= old @amount and @coolest == old @coolest

  if @amount >= wanted { return }

  var estimates = copy @estimates.value
  while @amount < wanted {
    (_, found) = estimates.take_back(jar, wanted - @amount) else break
    @amount += found
  }

  @estimates = Frozen.of(estimates)
}

// Solid has come out of the jar. It needn't have been the morning's, if all its water has
// `released` enough for both.
pub fn OwnSolid.give(edit self, taken: Int, released: Int) {
  @amount = min(@amount, max(@amount, released) - taken)
}

// The jar has been emptied with its solids, so none of what it has from now on is its own.
pub fn OwnSolid.empty(edit self) {
  @amount = min(@amount, 0)
  @estimates = Frozen.of(Estimates())
}
