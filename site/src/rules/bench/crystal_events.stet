// What the events that name a crystal do to the bench.
part of bench

// No alum moves until the crystal is weighed. It's only promised what it could have weighed now,
// and nothing if it has been weighed today.
fn Bench.move(edit self, move: Move) {
  claim every crystal: Label {
    @promised_to(crystal) - (old self).promised_to(crystal)
      <= (old self).released_to(:move(move), crystal)
  }

  claim @whereabouts(move.crystal) is some(now) and now.hangs_in() == move.to
  claim (old self).keeps_others_still(self, move.crystal)
  claim identical(@ledger, old @ledger) and @lost_for_good() == (old self).lost_for_good()
  claim every jar: Label { @unsure_from(jar) == (old self).unsure_from(jar) }
  claim if (old self).believes_only_what_is_there() { @believes_only_what_is_there() }

  if move.from is some(jar) {
    var best = copy self
    best.take_back(jar, @ledger.issued)
    most = best.could_release(jar)
    in_jar = min(most, @over_table(jar))
    if not @weighed.has(move.crystal) { @estimates.leave(move.crystal, jar, in_jar, most) }
    @loans.settle(jar, -most)
  }

  whereabouts = whereabouts_after(@whereabouts(move.crystal), :move(move))
    else panic("a move leaves its crystal somewhere")
  @crystals.get_or_insert(move.crystal, Crystal { whereabouts }).whereabouts = whereabouts
}

// A crystal takes what it has gained from its jar, and gives back what it has lost.
fn Bench.weigh(edit self, event: Event) {
  claim (old self).weighed_in(event) is some(it)
    and (old self).grows_into(it, @ledger)
    and (old self).ends_promises_to(self, it.crystal)
  claim if (old self).believes_only_what_is_there() { @believes_only_what_is_there() }

  Weighed { crystal, jar, weight } = @weighed_in(event) else panic("this is a weighing")
  is_likely = weight <= @heaviest_likely(crystal, jar)
  believed = if is_likely {
    min(weight, @within_reach(crystal, jar))
  } else {
    @believed_weight(crystal)
  }

  @lend(crystal, jar, min(weight, @within_reach(crystal, jar)))
  @crystals[crystal] = Crystal {
    whereabouts: whereabouts_after(@whereabouts(crystal), event)
      else panic("a weighing leaves its crystal somewhere"),
    believed_weight: believed,
    exact_weight: min(believed, max(@exact_weight(crystal), @weight_by_table(crystal, jar))),
    is_broken: event is :breakage(_) or @crystals.get(crystal)?.is_broken == true,
  }

  @weighed.add(crystal)
  @estimates.end_promises(crystal)
  growth = weight - @ledger.at(:crystal(crystal))
  if growth >= 0 {
    @harvest(jar, :crystal(crystal), growth)
  } else {
    @ledger.move(:crystal(crystal), :jar(jar), -growth)
    if edit @own_solid.get(jar) is some(own) { own.amount -= growth }
  }
}

fn Bench.break_off(edit self, breakage: Breakage) {
  claim (old self).breaks_into(breakage, @ledger)
  claim (old self).ends_promises_to(self, breakage.crystal)
  claim if (old self).believes_only_what_is_there() { @believes_only_what_is_there() }

  (crystal, left, piece) = (breakage.crystal, breakage.left.amount(), @piece_of(breakage))
  @weigh(:breakage(breakage))
  traced = max(0, @ledger.at(:crystal(crystal)) - left)
  match breakage.fate {
    :leftovers => @ledger.move(:crystal(crystal), :leftovers, traced)
    :lost => @ledger.move(:crystal(crystal), :lost, traced)
    :jar => @bring(:crystal(crystal), breakage.jar, traced)
  }

  // Any of the piece that's put down to the scales uses up the crystal's half gram.
  @loans.add(crystal, :lost, piece - traced)
  @pieces.get_or_insert(crystal, 0) += piece
  if edit @crystals.get(crystal) is some(it) {
    it.believed_weight = min(it.believed_weight, left)
    it.exact_weight = min(it.exact_weight, left)
  }
}

// Notes how much of a crystal's new weight is more than its jar can have released.
fn Bench.lend(edit self, crystal: Label, jar: Label, weight: Int) {
  solid = @could_release(jar) + @loans.at(crystal, :jar(jar))
  released = if @is_out_of(crystal, jar) { 0 } else { max(0, solid) }
  @loans.add(crystal, :jar(jar), weight - @ledger.at(:crystal(crystal)) - released)
}
