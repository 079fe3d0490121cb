// What the events that name a crystal do to the bench.
part of bench

// No alum moves until the crystal is weighed. It's only promised what it could have weighed now,
// and nothing if it has been weighed today.
fn Bench.move(edit self, move: Move) {
  claim every crystal: Label {
    @promised_to(crystal) - (old self).promised_to(crystal)
      <= (old self).released_to(:move(move), crystal)
  }

  claim @whereabouts(move.crystal) is some(now) and now.hangs_in() == move.to
  claim (old self).keeps_others_still(self, move.crystal)
    and (old self).keeps_weighings_in(self, none)
  claim identical(@ledger, old @ledger) and @lost_for_good() == (old self).lost_for_good()
  claim every jar: Label { @unsure_from(jar) == (old self).unsure_from(jar) }
  claim if (old self).believes_only_what_is_there() { @believes_only_what_is_there() }

  if move.from is some(jar) {
    var best = copy self
    best.take_back(jar, @ledger.issued)
    most = best.could_release(jar)
    in_jar = min(most, @over_table(jar))
    if not @is_weighed_today(move.crystal) { @estimates.leave(move.crystal, jar, in_jar, most) }
    for _, edit crystal in @crystals { crystal.allowance.settle(jar, most) }
  }

  @note_whereabouts(move.crystal, :move(move))
  @crystals[move.crystal].allowance.note_move()
}

// A crystal takes what it has gained from its jar, and gives back what it has lost.
fn Bench.weigh(edit self, event: Event) {
  claim (old self).weighed_in(event) is some(it)
    and (old self).grows_into(it, @ledger)
    and (old self).ends_promises_to(self, it.crystal)
    and (old self).keeps_weighings_in(self, it.crystal)
  claim if (old self).believes_only_what_is_there() { @believes_only_what_is_there() }

  Weighed { crystal, jar, weight } = @weighed_in(event) else panic("this is a weighing")
  is_likely = weight <= @heaviest_likely(crystal, jar)
  tracing = Tracing {
    jar,
    from: @ledger.at(:crystal(crystal)),
    to: min(weight, @within_reach(crystal, jar)),
    could_release: @could_release(jar),
    is_out: @is_out_of(crystal, jar),
  }

  @note_whereabouts(crystal, event)
  @crystals[crystal].weigh(tracing, is_likely)
  @estimates.end_promises(crystal)
  growth = weight - @ledger.at(:crystal(crystal))
  if growth >= 0 {
    solid = @confirm_solid(jar, growth)
    @ledger.move(:jar(jar), :crystal(crystal), solid)
  } else {
    @ledger.move(:crystal(crystal), :jar(jar), -growth)
    if edit @own_solid.get(jar) is some(own) { own.amount -= growth }
  }
}

fn Bench.break_off(edit self, breakage: Breakage) {
  claim (old self).breaks_into(breakage, @ledger)
  claim (old self).ends_promises_to(self, breakage.crystal)
  claim (old self).keeps_weighings_in(self, breakage.crystal)
  claim if (old self).believes_only_what_is_there() { @believes_only_what_is_there() }

  (crystal, left, piece) = (breakage.crystal, breakage.left.amount(), @piece_of(breakage))
  @weigh(:breakage(breakage))
  traced = max(0, @ledger.at(:crystal(crystal)) - left)
  match breakage.fate {
    :leftovers => @ledger.move(:crystal(crystal), :leftovers, traced)
    :lost => @ledger.move(:crystal(crystal), :lost, traced)
    :jar => @bring(:crystal(crystal), breakage.jar, traced)
  }

  @crystals[crystal].break_off(left, piece, traced)
}

// A later crystal with the same number starts afresh.
fn Bench.redissolve(edit self, redissolving: Redissolving) {
  Redissolving { crystal, jar } = redissolving
  @bring(:crystal(crystal), jar, @ledger.at(:crystal(crystal)))
  @crystals.swap_remove(crystal)
  @estimates.end_promises(crystal)
}

// The crystal may be a new one.
fn Bench.note_whereabouts(edit self, crystal: Label, event: Event) {
  whereabouts = whereabouts_after(@whereabouts(crystal), event)
    else panic("a move or a weighing leaves its crystal somewhere")
  @crystals.get_or_insert(crystal, Crystal { whereabouts }).whereabouts = whereabouts
}
