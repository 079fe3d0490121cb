// What a jar could have released, and so what a crystal may weigh.
part of bench

// The alum that a jar can't have released, now or this morning.
fn Bench.held_in(self, jar: Label) -> Int {
  least = @jar(jar).least_capacity(@contest)
  own = @own_solid.get(jar) else return least
  max(least, min(@alum_in(jar) - own.amount, @held_after_top_ups(jar)))
}

// What all of a jar's water holds, as if nothing had warmed it today.
fn Bench.held_after_top_ups(self, label: Label) -> Int {
  jar = @jar(label)
  own = @own_solid.get(label) else return jar.least_capacity(@contest)
  coolest = min(own.coolest, min(jar.resting_temperature, jar.temperature()))
  max(jar.least_capacity(@contest), @contest.capacity(jar.least_water, coolest))
}

// The most alum that can have come out of solution. It's negative if the water has room for more.
pub fn Bench.spare_in(self, jar: Label) -> Int { @spare_over(jar, @held_in(jar)) }

// The alum that's over what the table lets a jar hold, whichever jar's drying that was.
fn Bench.solid_in(self, jar: Label) -> Int {
  claim result <= @alum_in(jar)

  @alum_in(jar) - max(0, @jar(jar).least_capacity(@contest))
}

fn Bench.spare_over(self, jar: Label, held: Int) -> Int { @alum_in(jar) - max(0, held - slack) }

// The same, for this much solid. If that's more than was the jar's own this morning, all its water
// has to release it.
fn Bench.spare_for(self, jar: Label, solid: Int) -> Int {
  if @own_solid.get(jar) is some(own) and solid > own.amount + slack {
    @spare_over(jar, @held_after_top_ups(jar))
  } else {
    @spare_over(jar, @jar(jar).least_capacity(@contest))
  }
}

// All the alum that a crystal could have after growing in a jar.
pub fn Bench.within_reach(self, crystal: Label, jar: Label) -> Int {
  @ledger.at(:crystal(crystal)) + @alum_in(jar)
}

// Scales may read more than that, but not more than all the powder that was mixed.
pub fn Bench.heaviest_possible(self, crystal: Label, jar: Label) -> Int {
  reach = @within_reach(crystal, jar)
  max(reach, min(reach + slack, @mixed))
}

// What a crystal would weigh if it left its jar just saturated.
fn Bench.weight_by_table(self, crystal: Label, jar: Label) -> Int {
  @within_reach(crystal, jar) - @held_in(jar)
}

// Such a crystal gets one half gram in all, where any other gets one from each jar.
fn Bench.shares_its_slack(self, crystal: Label) -> Bool {
  @crystals.get(crystal) is some(it) and (it.whereabouts.has_moved or it.is_broken)
}

// What's left of a crystal's half gram when it comes to a jar. What it has had there already shows
// in that jar's alum.
fn Bench.slack_left(self, crystal: Label, jar: Label) -> Int {
  claim 0 <= result <= 500 and (result == 500 or @shares_its_slack(crystal))

  if not @shares_its_slack(crystal) { return slack }
  slack - (@loans.total(crystal) - @loans.at(crystal, :jar(jar))).clamp(0, slack)
}

// The most that the table lets a crystal weigh after growing in a jar. In water that has next to no
// alum, the table would leave nothing for the scales, so they're allowed for from its last weight.
// The same goes for a crystal that's out, or that may have done all its growing in earlier jars.
pub fn Bench.heaviest_likely(self, crystal: Label, jar: Label) -> Int {
  grown = @weight_by_table(crystal, jar) + @slack_left(crystal, jar)
  ungrown = if @shares_its_slack(crystal) {
    @ledger.at(:crystal(crystal)) - @loans.at(crystal, :jar(jar)) + @slack_left(crystal, jar)
  } else {
    @exact_weight(crystal) + slack
  }

  most = if @is_out_of(crystal, jar) {
    ungrown
  } else if @was_just_moved(crystal) or @alum_in(jar) < slack {
    max(grown, ungrown)
  } else {
    grown
  }

  max(@believed_weight(crystal), min(most, @heaviest_possible(crystal, jar)))
}
