// The words that the claims about a bench are written in. Some of these work out the same thing as
// the code does, with their own arithmetic and a literal 500 for the half gram. Keep them apart
// from it, or one slip would change both.
part of bench

// Where an event leaves the alum.

// Whether the alum is where an event should leave it, given the bench just before.
pub spec fn Bench.leads_to(self, event: Event, after: Ledger) -> Bool {
  opaque

  match event {
    :mix(it) if it.source == :bag =>
      after.has_moved(@ledger, :bag, :jar(it.jar), it.powder.amount())
    :mix(it) => after.has_moved(@ledger, :leftovers, :jar(it.jar), it.powder.amount())
    :spill_powder(it) if it.source == :bag =>
      after.has_moved(@ledger, :bag, :lost, it.powder.amount())
    :spill_powder(it) => after.has_moved(@ledger, :leftovers, :lost, it.powder.amount())
    :pour(it) => after.has_moved(
      @ledger,
      :jar(it.from),
      :jar(it.to),
      @poured(it.from, it.portion, it.with_solids),
    )
    :spill(it) =>
      after.has_moved(@ledger, :jar(it.jar), :lost, @poured(it.jar, it.portion, it.with_solids))
    :scrape(it) if it.destination == :leftovers =>
      after.has_moved(@ledger, :jar(it.jar), :leftovers, @crust_in(it))
    :scrape(it) if it.destination == :bag =>
      after.has_moved(@ledger, :jar(it.jar), :bag, @crust_in(it))
    :scrape(it) => after.has_moved(@ledger, :jar(it.jar), :lost, @crust_in(it))
    :weigh(_) => @weighed_in(event) is some(it) and @grows_into(it, after)
    :redissolve(it) =>
      after.has_moved(@ledger, :crystal(it.crystal), :jar(it.jar), @ledger.at(:crystal(it.crystal)))
    :breakage(it) => @breaks_into(it, after)
    :top_up(_) | :temperature(_) | :level(_) | :move(_) => identical(after, @ledger)
  }
}

// A portion takes its share of the alum that's dissolved, or of all of it if the solids go too.
spec fn Bench.poured(self, jar: Label, portion: Reading, with_solids: Bool) -> Int {
  @share_of(if with_solids { @alum_in(jar) } else { @dissolved_in(jar) }, jar, portion)
}

// The share of some alum that goes with a portion of a jar's liquid.
spec fn Bench.share_of(self, alum: Int, jar: Label, portion: Reading) -> Int {
  if portion.unit == :percent { return alum * min(portion.amount(), 100_000) / 100_000 }
  liquid = max(1, @liquid_in(jar))
  alum * min(portion.amount(), liquid) / liquid
}

// Crust is as much as was weighed. Washing out takes all of a drained jar's alum, and none of any
// other's.
spec fn Bench.crust_in(self, scraping: Scraping) -> Int {
  if scraping.weight is some(weight) { return weight.amount() }
  if @liquid_in(scraping.jar) == 0 { @alum_in(scraping.jar) } else { 0 }
}

spec fn Bench.grows_into(self, weighed: Weighed, after: Ledger) -> Bool {
  growth = weighed.weight - @ledger.at(:crystal(weighed.crystal))
  if growth >= 0 {
    after.has_moved(@ledger, :jar(weighed.jar), :crystal(weighed.crystal), growth)
  } else {
    after.has_moved(@ledger, :crystal(weighed.crystal), :jar(weighed.jar), -growth)
  }
}

// The whole crystal is traced as far as its jar has alum. What's left is traced first, and the rest
// goes, once, where the piece went.
spec fn Bench.breaks_into(self, breakage: Breakage, after: Ledger) -> Bool {
  (crystal, jar) = (Place.crystal(breakage.crystal), Place.jar(breakage.jar))
  reach = @ledger.at(crystal) + @ledger.at(jar)
  left = min(breakage.left.amount(), reach)
  piece = min(@piece_of(breakage), reach - left)
  after.at(crystal) == left
    and after.at(jar) == reach - left - (if breakage.fate == :jar { 0 } else { piece })
    and after.at(:leftovers)
      == @ledger.at(:leftovers) + (if breakage.fate == :leftovers { piece } else { 0 })
    and after.at(:lost) == @ledger.at(:lost) + (if breakage.fate == :lost { piece } else { 0 })
    and every other: Place {
      other == crystal
        or other == jar
        or other is :leftovers | :lost
        or after.at(other) == @ledger.at(other)
    }
}

// The crust that an event puts back in the bag, as far as its jar has alum.
pub spec fn Bench.put_back(self, event: Event) -> Int {
  claim result >= 0

  :scrape(it) = event else return 0
  if it.destination == :bag { min(@crust_in(it), @alum_in(it.jar)) } else { 0 }
}

// What can come back after a pour or a spill.

// The most that could still be taken back into a jar.
pub spec fn Bench.unsure_from(self, jar: Label) -> Int {
  claim result >= 0

  @estimates.at(:jar(jar)).more
}

// The losses that can never be taken back.
pub spec fn Bench.lost_for_good(self) -> Int {
  claim result <= @ledger.at(:lost)

  @ledger.at(:lost) - @estimates.at(:lost).less
}

spec fn Bench.explained_by_drying(self, event: Event, jar: Label) -> Int {
  match event {
    :pour(it) if it.from == jar and not it.with_solids =>
      @share_of(@solid_if_dried(jar), jar, it.portion)
    :spill(it) if it.jar == jar and not it.with_solids =>
      @share_of(@solid_if_dried(jar), jar, it.portion)
    else => 0
  }
}

// This much of a jar's dissolved alum would have been solid, if it had dried as fast as the contest
// allows.
spec fn Bench.solid_if_dried(self, jar: Label) -> Int {
  driest = @jar(jar).least_water * @contest.dissolves(@jar(jar).temperature()) / 100_000
  max(0, @dissolved_in(jar) - driest)
}

// Whether an event leaves nothing in a jar, by washing it out or tipping out its solids too.
spec fn Bench.empties(self, event: Event, jar: Label) -> Bool {
  match event {
    :pour(it) => it.from == jar and it.with_solids and @is_all_of(jar, it.portion)
    :spill(it) => it.jar == jar and it.with_solids and @is_all_of(jar, it.portion)
    else => event.washed_jar() == jar and @liquid_in(jar) == 0
  }
}

spec fn Bench.is_all_of(self, jar: Label, portion: Reading) -> Bool {
  portion.amount() >= if portion.unit == :percent { 100_000 } else { max(1, @liquid_in(jar)) }
}

// How much more solid an event takes from a jar than the jar can spare.
spec fn Bench.shortfall(self, event: Event, jar: Label) -> Int {
  taken = if @weighed_in(event) is some(it) and it.jar == jar {
    it.weight - @ledger.at(:crystal(it.crystal))
  } else if event is :scrape(it) and it.jar == jar and it.weight is some(weight) {
    weight.amount()
  } else {
    0
  }

  if taken > 0 { max(0, taken - @can_give(jar, taken)) } else { 0 }
}

// What a moved crystal can collect.

// The most that a crystal could still collect from the jars that it has left.
pub spec fn Bench.promised_to(self, crystal: Label) -> Int { @estimates.promised_to(crystal) }

// What the table lets a jar have released by the time that an event moves a crystal out of it. A
// crystal that was weighed today already has all that it gained.
spec fn Bench.released_to(self, event: Event, crystal: Label) -> Int {
  :move(move) = event else return 0
  jar = move.from else return 0
  if move.crystal != crystal or @is_weighed_today(crystal) { return 0 }
  max(0, @alum_in(jar) + @unsure_from(jar) - @jar(jar).least_capacity(@contest))
}

// All that's unsure is as it was, apart from what this crystal was promised.
spec fn Bench.ends_promises_to(self, after: Bench, crystal: Label) -> Bool {
  after.lost_for_good() >= @lost_for_good()
    and @keeps_others_still(after, crystal)
    and (every other: Label {
      after.promised_to(other) == if other == crystal { 0 } else { @promised_to(other) }
    })
    and every jar: Label {
      after.unsure_from(jar) == @unsure_from(jar)
        or (@estimates.has_promises(crystal) and after.unsure_from(jar) < @unsure_from(jar))
    }
}

// Every other crystal is where it was.
spec fn Bench.keeps_others_still(self, after: Bench, crystal: Label?) -> Bool {
  every other: Label {
    crystal == other or after.whereabouts(other) == @whereabouts(other)
  }
}

// Each crystal is in the same place, with the same weights and the same rule for its half gram.
spec fn Bench.keeps_crystals_in(self, after: Bench) -> Bool {
  every crystal: Label {
    after.whereabouts(crystal) == @whereabouts(crystal)
      and after.believed_weight(crystal) == @believed_weight(crystal)
      and after.exact_weight(crystal) == @exact_weight(crystal)
      and after.crystals.get(crystal)?.allowance.is_one_in_all
        == @crystals.get(crystal)?.allowance.is_one_in_all
  }
}

// The same crystals count as weighed today, and so does this one if there is one.
spec fn Bench.keeps_weighings_in(self, after: Bench, weighed: Label?) -> Bool {
  every crystal: Label {
    after.is_weighed_today(crystal) == (weighed == crystal or @is_weighed_today(crystal))
  }
}

// What may pass without a question.

// A weighing or a break gains nothing, or only what the table lets its jar release. It may gain
// half a gram if there's less alum than that in the jar, or the crystal has just been moved or is
// out.
pub spec fn Bench.keeps_to_table(self, event: Event) -> Bool {
  opaque

  it = @weighed_in(event) else return true
  gain = it.weight - @ledger.at(:crystal(it.crystal))
  gain <= 0
    or @can_grow_to(it)
    or (gain <= 500 and (@alum_in(it.jar) < 500 or @was_just_moved(it.crystal)))
}

// Whether a weighing leaves its jar saturated, to within what's left of its half gram, when the jar
// is as cool and as dry as it can have been now or this morning. Only the jar's own solid can come
// before a top-up, and none to a crystal that's out. A gain that isn't there to take has to be
// within half a gram, and can't bring the crystal above the powder that was mixed.
pub spec fn Bench.can_grow_to(self, weighing: Weighed) -> Bool {
  (jar, alum, weight) = (@jar(weighing.jar), @alum_in(weighing.jar), weighing.weight)
  gain = weight - @ledger.at(:crystal(weighing.crystal))
  (left, rough) = (alum - gain, @half_gram_left(weighing.crystal, weighing.jar))
  cool = min(jar.resting_temperature, jar.temperature())
  is_own = if @own_solid.get(weighing.jar) is some(own) {
    gain <= own.amount + rough
      or left + rough >= jar.least_water * @contest.dissolves(min(own.coolest, cool)) / 100_000
  } else {
    true
  }

  is_own
    and not @is_out_of(weighing.crystal, weighing.jar)
    and (left >= 0 or (left >= -500 and weight <= @bag.new_powder_mixed))
    and (left + rough >= jar.least_water * @contest.dissolves(cool) / 100_000
      or (jar.morning is some(morning)
        and left + rough - morning.added_alum
          >= morning.least_water * @contest.dissolves(morning.temperature) / 100_000))
}

spec fn Bench.exact_weight(self, crystal: Label) -> Int {
  @crystals.get(crystal)?.allowance.exact_weight else 0
}

pub spec fn Bench.believes_only_what_is_there(self) -> Bool {
  every crystal: Label {
    @exact_weight(crystal) <= @believed_weight(crystal) <= @ledger.at(:crystal(crystal))
  }
}

pub spec fn Bench.washes_out_liquid(self, event: Event) -> Bool {
  event.washed_jar() is some(jar) and @liquid_in(jar) > 0
}

pub spec fn Bench.is_dry(self) -> Bool {
  every _, jar in @jars { jar.water == 0 and jar.least_water == 0 }
}

// All of the alum is in the bag, or was lost straight from it.
pub spec fn Bench.is_unmixed(self) -> Bool {
  @bag.new_powder_mixed == 0
    and (every jar: Label { @unsure_from(jar) == 0 })
    and @lost_for_good() == @ledger.at(:lost)
    and every place: Place { place is :bag | :lost or @ledger.at(place) == 0 }
}
