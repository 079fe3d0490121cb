// Where every milligram of a pupil's alum is. Alum can only move from one place to another, so none
// is ever made or destroyed, whatever the diary says.

// Jars are lettered from A to Z, and as many crystals can be numbered.
pub const max_label = 26

pub type Label = Int where 1 <= it <= max_label
pub type Place = bag | jar(Label) | crystal(Label) | leftovers | lost

pub type Ledger { pub readonly issued: Int, amounts: Map<Place, Int> }
  // The bag, the jars, the crystals, the leftovers and the losses add up to the amount issued.
  claim @amounts.values().sum() == @issued
  // The sum is never made to work by letting a place owe alum.
  claim every _, amount in @amounts { amount >= 0 }

pub fn Ledger.new(issued: Size) -> Ledger {
  claim result.issued == issued and result.at(:bag) == issued

  var amounts = Map<Place, Int>()
  amounts[:bag] = issued
  Ledger { issued, amounts }
}

pub fn Ledger.at(self, place: Place) -> Int {
  claim result >= 0

  @amounts.get(place) else 0
}

// All the alum that has left the bag and not gone back.
pub fn Ledger.out_of_bag(self) -> Int { @issued - @at(:bag) }

// Alum that's in the bag, left over or lost isn't in a crystal too.
pub proof fn crystal_is_apart(ledger: Ledger, crystal: Label) {
  claim ledger.at(:crystal(crystal)) + ledger.at(:bag) + ledger.at(:leftovers) + ledger.at(:lost)
    <= ledger.issued

  // The other headings, and the other crystals, can't be negative.
  prove ledger.totals().sum() == ledger.issued
}

// Moves what's wanted, or all that there is if that's less, and says how much.
pub fn Ledger.move(edit self, from: Place, to: Place, wanted: Int) -> ignorable Int {
  proved require to != from
  spec moved = min(max(wanted, 0), old @at(from))
  claim result == moved and @issued == old @issued
  claim @at(from) == old @at(from) - moved and @at(to) == old @at(to) + moved
  claim every other: Place { other == from or other == to or @at(other) == old @at(other) }

  amount = min(max(wanted, 0), @at(from))
  (left, joined) = (@at(from) - amount, @at(to) + amount)
  @amounts[from] = left
  @amounts[to] = joined
  amount
}

// This ledger is the earlier one with just one change: as much of `wanted` as there was has moved.
pub spec fn Ledger.has_moved(self, earlier: Ledger, from: Place, to: Place, wanted: Int) -> Bool {
  moved = min(wanted, earlier.at(from))
  @at(from) == earlier.at(from) - moved
    and @at(to) == earlier.at(to) + moved
    and every other: Place {
      other == from or other == to or @at(other) == earlier.at(other)
    }
}

// The five headings under which the page shows the alum.
pub data Totals {
  bag: Int = 0,
  jars: Int = 0,
  crystals: Int = 0,
  leftovers: Int = 0,
  lost: Int = 0,
}

pub fn Totals.sum(self) -> Int { @bag + @jars + @crystals + @leftovers + @lost }

spec fn Ledger.in_jars(self, places: [Place]) -> Int {
  places.sum(place => if place is :jar(_) { @at(place) } else { 0 })
}

spec fn Ledger.in_crystals(self, places: [Place]) -> Int {
  places.sum(place => if place is :crystal(_) { @at(place) } else { 0 })
}

pub fn Ledger.totals(self) -> Totals {
  claim result.sum() == @issued

  // Each place is under its own heading.
  claim result.bag == @at(:bag)
    and result.leftovers == @at(:leftovers)
    and result.lost == @at(:lost)
  claim result.jars == @in_jars(@amounts.keys())
  claim result.crystals == @in_crystals(@amounts.keys())

  var totals = Totals {}
  (places, amounts) = (@amounts.keys(), @amounts.values())
  for i, amount in amounts {
    invariant totals.sum() == amounts[..i].sum()
    invariant totals.bag == if places[..i].has(:bag) { @at(:bag) } else { 0 }
    invariant totals.leftovers == if places[..i].has(:leftovers) { @at(:leftovers) } else { 0 }
    invariant totals.lost == if places[..i].has(:lost) { @at(:lost) } else { 0 }
    invariant totals.jars == @in_jars(places[..i])
    invariant totals.crystals == @in_crystals(places[..i])

    prove amount == @at(places[i]) and not places[..i].has(places[i])

    match places[i] {
      :bag => totals.bag += amount
      :jar(_) => totals.jars += amount
      :crystal(_) => totals.crystals += amount
      :leftovers => totals.leftovers += amount
      :lost => totals.lost += amount
    }
  }

  totals
}

// Rounds to hundredths of a gram, so that a pupil who adds up the figures on the page gets the
// amount issued. It's the running sum that is rounded, and the jars come last because nobody weighs
// what's in them.
pub fn Totals.rounded(self) -> Totals {
  claim result.sum() == nearest_ten(@sum())
  claim every part in [result.bag, result.jars, result.crystals, result.leftovers, result.lost] {
    part % 10 == 0
  }

  claim every error in [
    result.bag - @bag,
    result.jars - @jars,
    result.crystals - @crystals,
    result.leftovers - @leftovers,
    result.lost - @lost,
  ] {
    -10 < error < 10
  }

  crystals = nearest_ten(@crystals)
  with_bag = nearest_ten(@crystals + @bag)
  with_leftovers = nearest_ten(@crystals + @bag + @leftovers)
  with_lost = nearest_ten(@crystals + @bag + @leftovers + @lost)
  Totals {
    crystals,
    bag: with_bag - crystals,
    leftovers: with_leftovers - with_bag,
    lost: with_lost - with_leftovers,
    jars: nearest_ten(@sum()) - with_lost,
  }
}

pub fn nearest_ten(milligrams: Int) -> Int { (milligrams + 5).floor_div(10) * 10 }
