// What a jar could have released, and so what a crystal may weigh.
part of bench

// The most alum that can have come out of a jar's water, now or this morning. It's negative if the
// water has room for more, and has no half gram in it. Solid that a top-up would have dissolved
// counts only if it was the jar's own.
pub fn Bench.could_release(self, jar: Label) -> Int {
  by_table = @alum_in(jar) - @jar(jar).least_capacity(@contest)
  own = @own_solid.get(jar) else return by_table
  min(by_table, max(own.amount, @outlasts_top_ups(jar)))
}

// The alum that's over what the table lets a jar hold, whichever jar's drying that was.
fn Bench.over_table(self, jar: Label) -> Int {
  claim result <= @alum_in(jar)

  @alum_in(jar) - max(0, @jar(jar).least_capacity(@contest))
}

// The alum that all of a jar's water can't hold, as if nothing had warmed it today.
fn Bench.outlasts_top_ups(self, label: Label) -> Int {
  jar = @jar(label)
  own = @own_solid.get(label) else return @alum_in(label) - jar.least_capacity(@contest)
  coolest = min(own.coolest, min(jar.resting_temperature, jar.temperature()))
  @alum_in(label) - max(jar.least_capacity(@contest), @contest.capacity(jar.least_water, coolest))
}

// Adds the half gram to one of the amounts above, as far as the jar has that much alum.
pub fn Bench.plus_half_gram(self, jar: Label, solid: Int) -> Int {
  min(solid + half_gram, @alum_in(jar))
}

// As much solid as a jar can give, with the half gram, when this much is wanted. If that's more
// than was the jar's own this morning, all its water has to release it.
fn Bench.can_give(self, jar: Label, wanted: Int) -> Int {
  if @own_solid.get(jar) is some(own) and wanted > own.amount + half_gram {
    @plus_half_gram(jar, @outlasts_top_ups(jar))
  } else {
    @plus_half_gram(jar, @over_table(jar))
  }
}

// All the alum that a crystal could have after growing in a jar.
pub fn Bench.within_reach(self, crystal: Label, jar: Label) -> Int {
  @ledger.at(:crystal(crystal)) + @alum_in(jar)
}

// Scales may read more than that, but not more than all the powder that was mixed.
pub fn Bench.heaviest_possible(self, crystal: Label, jar: Label) -> Int {
  reach = @within_reach(crystal, jar)
  max(reach, min(reach + half_gram, @bag.new_powder_mixed))
}

fn Bench.half_gram_left(self, crystal: Label, jar: Label) -> Int {
  // `can_grow_to` rests on this, so it says how much that can be.
  claim 0 <= result <= 500
    and (result == 500 or @crystals.get(crystal)?.allowance.is_one_in_all == true)

  @crystals.get(crystal)?.allowance.left_in(jar) else half_gram
}

// The most that the table lets a crystal weigh after growing in a jar. In water that has next to no
// alum, the table would leave nothing for the scales, so they're allowed for from its last weight.
// The same goes for a crystal that's out, or that may have done all its growing in earlier jars.
pub fn Bench.heaviest_likely(self, crystal: Label, jar: Label) -> Int {
  traced = @ledger.at(:crystal(crystal))
  grown = traced + @could_release(jar) + @half_gram_left(crystal, jar)
  ungrown = @crystals.get(crystal)?.allowance.heaviest_ungrown(jar, traced) else half_gram
  most = if @is_out_of(crystal, jar) {
    ungrown
  } else if @was_just_moved(crystal) or @alum_in(jar) < half_gram {
    max(grown, ungrown)
  } else {
    grown
  }

  max(@believed_weight(crystal), min(most, @heaviest_possible(crystal, jar)))
}
