// How alum comes back. What the ledger has in a jar is only an estimate once liquid has been poured
// or a crystal has been moved, and a later weighing can show that it was wrong.
part of bench

// Puts right the estimates that an event shows to be wrong, before it's checked and followed. A
// moved crystal collects from its earlier jars first, and then the named jar takes back any alum
// that it's still short of.
pub fn Bench.correct_estimates(edit self, event: Event) {
  claim @bag.new_powder_mixed == old @bag.new_powder_mixed
  claim @ledger.issued == old @ledger.issued and @ledger.at(:bag) == old @ledger.at(:bag)
  claim identical(@jars, old @jars) and identical(@crystals, old @crystals)
  claim if (old self).is_unmixed() { @is_unmixed() }
  claim @lost_for_good() >= (old self).lost_for_good()

  // A crystal gains no more than it was promised, and can't collect the same promise twice.
  claim every crystal: Label {
    0
      <= @ledger.at(:crystal(crystal)) - old @ledger.at(:crystal(crystal))
      <= (old self).promised_to(crystal) - @promised_to(crystal)
  }

  if @weighed_in(event) is some(it) { @collect(it.crystal, it.weight) }
  @take_back_shortfall(event)
}

// The bench with all that an event's crystal could collect, for trying other weights on. It's none
// if there's nothing to collect, which saves a copy.
pub fn Bench.at_best_for(self, event: Event) -> Bench? {
  crystal = try event.crystal()
  if not @estimates.has_promises(crystal) { return none }

  var best = copy self
  best.collect(crystal, @ledger.issued)
  best
}

// Brings a crystal up toward a weight, with what it could have gained in the jars that it has left.
// That comes from wherever their alum has got to since.
fn Bench.collect(edit self, crystal: Label, weight: Int) {
  spec had = old @ledger.at(:crystal(crystal))
  claim @bag.new_powder_mixed == old @bag.new_powder_mixed and @ledger.issued == old @ledger.issued
  claim identical(@jars, old @jars) and identical(@crystals, old @crystals)
  claim if (old self).is_unmixed() { @is_unmixed() }
  claim @lost_for_good() >= (old self).lost_for_good()
  claim had <= @ledger.at(:crystal(crystal)) <= max(had, weight)
  claim @ledger.at(:crystal(crystal)) - had
    <= (old self).promised_to(crystal) - @promised_to(crystal)
  claim every other: Label { @promised_to(other) <= (old self).promised_to(other) }

  // It never comes from the bag, the leftovers or another crystal.
  claim every place: Place {
    if place is :jar(_) | :lost {
      @ledger.at(place) <= old @ledger.at(place)
    } else {
      place == :crystal(crystal) or @ledger.at(place) == old @ledger.at(place)
    }
  }

  while @ledger.at(:crystal(crystal)) < weight {
    gain = @estimates.collect(crystal, weight - @ledger.at(:crystal(crystal))) else return
    if gain.giver == :jar(gain.jar) { @use_own_solid(gain.jar, gain.amount) }
    @ledger.move(gain.giver, :crystal(crystal), gain.amount)
  }
}

// A pupil often pours off the liquid, and only then weighs what has grown. If that weighing needs
// alum that may never have left the jar, this takes it back from wherever the liquid has got to.
fn Bench.take_back_shortfall(edit self, event: Event) {
  claim @bag.new_powder_mixed == old @bag.new_powder_mixed
  claim @ledger.issued == old @ledger.issued and @ledger.at(:bag) == old @ledger.at(:bag)
  claim identical(@jars, old @jars) and identical(@crystals, old @crystals)
  claim if (old self).is_unmixed() { @is_unmixed() }
  claim every crystal: Label { @promised_to(crystal) == (old self).promised_to(crystal) }

  // A jar gets back only what was unsure when it left, and can't get the same alum back twice.
  claim every jar: Label {
    @alum_in(jar) - (old self).alum_in(jar) <= (old self).unsure_from(jar) - @unsure_from(jar)
  }

  // It gets no more than the event is short of. Nothing else gains, and nothing dry is touched.
  claim every jar: Label {
    @alum_in(jar) - (old self).alum_in(jar) <= (old self).shortfall(event, jar)
  }

  claim every place: Place {
    place is :jar(_) | :lost or @ledger.at(place) == old @ledger.at(place)
  }

  claim @ledger.at(:lost) <= old @ledger.at(:lost)
    and @lost_for_good() >= (old self).lost_for_good()

  if @weighed_in(event) is some(it) {
    @take_back(it.jar, it.weight - @ledger.at(:crystal(it.crystal)))
  } else if event is :scrape(it) and it.weight is some(weight) {
    @take_back(it.jar, weight.amount())
  }
}

fn Bench.take_back(edit self, jar: Label, solid: Int) {
  spec most = if solid > 0 { max(0, solid - (old self).can_give(jar, solid)) } else { 0 }
  claim identical(@jars, old @jars) and @contest == old @contest
  claim @alum_in(jar) + @unsure_from(jar) <= (old self).alum_in(jar) + (old self).unsure_from(jar)
  claim every label: Label {
    @alum_in(label) - (old self).alum_in(label) <= if label == jar { most } else { 0 }
  }

  if solid <= 0 { return }
  if edit @own_solid.get(jar) is some(own) { own.raise_toward(jar, solid) }
  var short = solid - @can_give(jar, solid)
  while short > 0 {
    invariant short >= 0 or @alum_in(jar) == (old self).alum_in(jar)
    invariant short + @alum_in(jar) - (old self).alum_in(jar)
      <= solid - (old self).can_give(jar, solid)

    (giver, amount) = @estimates.take_back(jar, short) else return
    short -= @ledger.move(giver, :jar(jar), amount)
  }
}

// Solid is about to come out of a jar as crystal or crust, and this returns as much of it as the
// jar has. That can no longer be taken back, or the same drying would count in two jars.
fn Bench.confirm_solid(edit self, jar: Label, wanted: Int) -> Int {
  claim result == min(max(0, wanted), @alum_in(jar))
  claim @estimates.at(:jar(jar)).less <= @alum_in(jar) - result
  claim identical(@ledger, old @ledger) and identical(@crystals, old @crystals)
  claim @lost_for_good() == (old self).lost_for_good()
  claim every label: Label { @unsure_from(label) == (old self).unsure_from(label) }
  claim every crystal: Label { @promised_to(crystal) == (old self).promised_to(crystal) }

  taken = min(wanted, @alum_in(jar))
  if taken <= 0 { return 0 }

  // Drying that was poured in counts here, since the jar that it came from may still need it.
  solid = @over_table(jar)

  // What's promised to a moved crystal was solid when it left, whatever the water holds now. That
  // crystal has its own half gram.
  promised = @estimates.promised_from(jar)
  unsure = if promised > 0 { max(promised, solid) } else { @plus_half_gram(jar, solid) }
  @use_own_solid(jar, taken)
  @estimates.confirm(jar, max(0, unsure - taken))
  taken
}

// The leeway in the alum that goes with a share of a jar's liquid, and in the alum that remains.
// The least goes if the jar has dried as fast as it may, and has the least alum that it may.
fn Bench.leeways(self, from: Label, share: Share, with_solids: Bool) -> (Leeway, Leeway) {
  proved require 0 <= share.part <= share.whole
  spec alum = if with_solids { @alum_in(from) } else { @dissolved_in(from) }
  spec held = @jar(from).least_water * @contest.dissolves(@jar(from).temperature()) / 100_000
  claim result.0.less <= alum * share.part / share.whole <= @alum_in(from) - result.1.less
  claim result.0.more <= @unsure_from(from)
  claim result.1.more
    == if not with_solids {
      @unsure_from(from) + max(0, alum - held) * share.part / share.whole
    } else if share.part < share.whole {
      @unsure_from(from)
    } else {
      0
    }

  (jar, leeway) = (@jar(from), @estimates.at(:jar(from)))
  (least, most) = (@alum_in(from) - leeway.less, @alum_in(from) + leeway.more)
  driest = @contest.capacity(jar.least_water, jar.temperature())

  // The share is taken from only this much of the jar's alum.
  (loose, least_loose, most_loose) = if with_solids {
    (@alum_in(from), least, most)
  } else {
    (@dissolved_in(from), min(least, driest), jar.dissolved(@contest, most))
  }

  poured = share.taken_from(loose)
  goes = Leeway {
    less: poured - share.taken_from(least_loose),
    more: share.taken_from(most_loose - loose),
  }

  // Whatever solid earlier pours left behind has gone too, once the jar is emptied.
  left_behind = if with_solids { 0 } else { share.taken_from(max(0, loose - driest)) }
  remains = Leeway {
    less: leeway.less - (poured - share.taken_from(min(least, loose))),
    more: if with_solids and share.is_whole() { 0 } else { leeway.more + left_behind },
  }

  (goes, remains)
}

// An estimate is about to be poured into a jar, in liquid of this temperature.
fn Bench.note_own_solid(edit self, jar: Label, temperature: Int) {
  if edit @own_solid.get(jar) is some(own) {
    own.coolest = min(own.coolest, temperature)
    return
  }

  held = @jar(jar).capacity_this_morning(@contest) else return
  @own_solid[jar] = OwnSolid {
    amount: @alum_in(jar) - held,
    coolest: min(temperature, @jar(jar).morning?.temperature else temperature),
    estimates: Frozen.of(@estimates),
  }
}

fn Bench.use_own_solid(edit self, jar: Label, taken: Int) {
  released = @outlasts_top_ups(jar)
  if edit @own_solid.get(jar) is some(own) { own.give(taken, released) }
}
