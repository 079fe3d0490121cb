// A pupil's bench at one moment, and what each event in the diary does to it. An event is followed
// as it's written, as far as there's alum to follow it with.
import ./contest { Contest }
import ./estimates { Estimates, Leeway }
import ./event { Breakage, Destination, Event, Mix, Move, Scraping, Source }
import ./jar { Jar, Share }
import ./ledger { Label, Ledger, Place }
import ./loans { Loans }
import ./own_solid { OwnSolid }
import ./reading { Reading }
import ./whereabouts { Whereabouts, whereabouts_after }

// School scales and tables are rough, so a difference of half a gram isn't worth a question.
pub const slack = 500

pub const hundred_percent = 100_000

pub data Crystal {
  whereabouts: Whereabouts,
  // What was traced of the last weight that wasn't more than its jar was likely to give.
  believed_weight: Int = 0,
  // That weight, less any of it that needed the slack, so that the slack is given only once.
  exact_weight: Int = 0,
  is_broken: Bool = false,
}

// A crystal on the scales. A broken one is weighed whole, with its piece.
pub data Weighed { crystal: Label, jar: Label, weight: Int }

pub type Bench {
  pub readonly contest: Contest,
  pub readonly ledger: Ledger,
  pub readonly jars: Map<Label, Jar> = Map(),
  pub readonly crystals: Map<Label, Crystal> = Map(),
  // The new powder that has gone from the bag into jars.
  pub readonly mixed: Int = 0,
  // Crust that has gone back in the bag, and won't be new powder when it's mixed again.
  returned: Int = 0,
  estimates: Estimates = Estimates(),
  loans: Loans = Loans(),
  // The crystals that have been weighed or broken today.
  weighed: Set<Label> = Set(),
  // The weight of the pieces that each crystal has lost today.
  pieces: Map<Label, Int> = Map(),
  // This has only the jars that an estimate has been poured into today.
  own_solid: Map<Label, OwnSolid> = Map(),
}
  claim @ledger.issued == @contest.issued
  claim 0 <= @mixed <= @ledger.issued
  claim @returned >= 0 and @mixed - @returned <= @ledger.out_of_bag()
  // A place always has the alum that could be taken back from it.
  claim every place: Place { @estimates.at(place).less <= @ledger.at(place) }

pub fn Bench.new(contest: Contest) -> Bench { Bench { contest, ledger: Ledger(contest.issued) } }

// A jar that the diary hasn't mentioned yet is empty.
pub fn Bench.jar(self, label: Label) -> Jar { @jars.get(label) else Jar(@contest.room_temperature) }

pub fn Bench.alum_in(self, jar: Label) -> Int { @ledger.at(:jar(jar)) }
pub fn Bench.liquid_in(self, jar: Label) -> Int { @jar(jar).liquid(@contest, @alum_in(jar)) }
pub fn Bench.dissolved_in(self, jar: Label) -> Int { @jar(jar).dissolved(@contest, @alum_in(jar)) }

pub fn Bench.whereabouts(self, crystal: Label) -> Whereabouts? {
  @crystals.get(crystal)?.whereabouts
}

pub fn Bench.believed_weight(self, crystal: Label) -> Int {
  @crystals.get(crystal)?.believed_weight else 0
}

fn Bench.exact_weight(self, crystal: Label) -> Int { @crystals.get(crystal)?.exact_weight else 0 }

pub fn Bench.weighed_in(self, event: Event) -> Weighed? {
  // The claims on growth and pace rest on this, so it says that they judge what was written.
  claim result?.jar == event.grew_in() and (result is none or result?.crystal == event.crystal())
  claim if event is :weigh(it) { result?.weight == it.weight.amount() }
  claim if event is :breakage(it) and it.piece is some(piece) {
    result?.weight == it.left.amount() + piece.amount()
  }

  match event {
    :weigh(it) => Weighed { crystal: it.crystal, jar: it.jar, weight: it.weight.amount() }
    :breakage(it) => Weighed {
      crystal: it.crystal,
      jar: it.jar,
      weight: it.left.amount() + @piece_of(it),
    }
    else => none
  }
}

// A piece that wasn't weighed is whatever is missing from the weight that was last traced.
pub fn Bench.piece_of(self, breakage: Breakage) -> Int {
  claim result >= 0

  traced = @ledger.at(:crystal(breakage.crystal)) - @estimates.collected_by(breakage.crystal)
  breakage.piece?.amount() else max(0, traced - breakage.left.amount())
}

pub fn Bench.broken_off_today(self, event: Event) -> Int {
  @pieces.get(event.crystal() else return 0) else 0
}

// The alum that a jar can't have released, now or this morning.
fn Bench.held_in(self, jar: Label) -> Int {
  least = @jar(jar).least_capacity(@contest)
  own = @own_solid.get(jar) else return least
  max(least, min(@alum_in(jar) - own.amount, @held_after_top_ups(jar)))
}

// What all of a jar's water holds, as if nothing had warmed it today.
fn Bench.held_after_top_ups(self, label: Label) -> Int {
  jar = @jar(label)
  own = @own_solid.get(label) else return jar.least_capacity(@contest)
  coolest = min(own.coolest, min(jar.resting_temperature, jar.temperature()))
  max(jar.least_capacity(@contest), @contest.capacity(jar.least_water, coolest))
}

// The most alum that can have come out of solution. It's negative if the water has room for more.
pub fn Bench.spare_in(self, jar: Label) -> Int { @spare_over(jar, @held_in(jar)) }

// The alum that's over what the table lets a jar hold, whichever jar's drying that was.
fn Bench.solid_in(self, jar: Label) -> Int {
  claim result <= @alum_in(jar)

  @alum_in(jar) - max(0, @jar(jar).least_capacity(@contest))
}

fn Bench.spare_over(self, jar: Label, held: Int) -> Int { @alum_in(jar) - max(0, held - slack) }

// The same, for this much solid. If that's more than was the jar's own this morning, all its water
// has to release it.
fn Bench.spare_for(self, jar: Label, solid: Int) -> Int {
  if @own_solid.get(jar) is some(own) and solid > own.amount + slack {
    @spare_over(jar, @held_after_top_ups(jar))
  } else {
    @spare_over(jar, @jar(jar).least_capacity(@contest))
  }
}

pub fn Bench.is_out_of(self, crystal: Label, jar: Label) -> Bool {
  @whereabouts(crystal)?.is_out_of(jar) == true
}

// It hasn't been weighed since it was moved, or else it's still out.
fn Bench.was_just_moved(self, crystal: Label) -> Bool {
  @whereabouts(crystal)?.seen is some(:moved_in | :moved_out)
}

// Whether some of a jar's solid may have left it on a crystal.
pub fn Bench.may_have_lost_solid(self, jar: Label) -> Bool { @estimates.promised_from(jar) > 0 }

// All the alum that a crystal could have after growing in a jar.
pub fn Bench.within_reach(self, crystal: Label, jar: Label) -> Int {
  @ledger.at(:crystal(crystal)) + @alum_in(jar)
}

// Scales may read more than that, but not more than all the powder that was mixed.
pub fn Bench.heaviest_possible(self, crystal: Label, jar: Label) -> Int {
  reach = @within_reach(crystal, jar)
  max(reach, min(reach + slack, @mixed))
}

// What a crystal would weigh if it left its jar just saturated.
fn Bench.weight_by_table(self, crystal: Label, jar: Label) -> Int {
  @within_reach(crystal, jar) - @held_in(jar)
}

// Such a crystal gets one half gram in all, where any other gets one from each jar.
fn Bench.shares_its_slack(self, crystal: Label) -> Bool {
  @crystals.get(crystal) is some(it) and (it.whereabouts.has_moved or it.is_broken)
}

// What's left of a crystal's half gram when it comes to a jar. What it has had there already shows
// in that jar's alum.
fn Bench.slack_left(self, crystal: Label, jar: Label) -> Int {
  claim 0 <= result <= 500 and (result == 500 or @shares_its_slack(crystal))

  if not @shares_its_slack(crystal) { return slack }
  slack - (@loans.total(crystal) - @loans.at(crystal, :jar(jar))).clamp(0, slack)
}

// The most that the table lets a crystal weigh after growing in a jar. In water that has next to no
// alum, the table would leave nothing for the scales, so they're allowed for from its last weight.
// The same goes for a crystal that's out, or that may have done all its growing in earlier jars.
pub fn Bench.heaviest_likely(self, crystal: Label, jar: Label) -> Int {
  grown = @weight_by_table(crystal, jar) + @slack_left(crystal, jar)
  ungrown = if @shares_its_slack(crystal) {
    @ledger.at(:crystal(crystal)) - @loans.at(crystal, :jar(jar)) + @slack_left(crystal, jar)
  } else {
    @exact_weight(crystal) + slack
  }

  most = if @is_out_of(crystal, jar) {
    ungrown
  } else if @was_just_moved(crystal) or @alum_in(jar) < slack {
    max(grown, ungrown)
  } else {
    grown
  }

  max(@believed_weight(crystal), min(most, @heaviest_possible(crystal, jar)))
}

// Whether a weighing leaves its jar saturated, to within what's left of its half gram, when the jar
// is as cool and as dry as it can have been now or this morning. Only the jar's own solid can come
// before a top-up, and none to a crystal that's out. A gain that isn't there to take has to be
// within half a gram, and can't bring the crystal above the powder that was mixed.
pub spec fn Bench.can_grow_to(self, weighing: Weighed) -> Bool {
  (jar, alum, weight) = (@jar(weighing.jar), @alum_in(weighing.jar), weighing.weight)
  gain = weight - @ledger.at(:crystal(weighing.crystal))
  (left, rough) = (alum - gain, @slack_left(weighing.crystal, weighing.jar))
  cool = min(jar.resting_temperature, jar.temperature())
  is_own = if @own_solid.get(weighing.jar) is some(own) {
    gain <= own.amount + rough
      or left + rough >= jar.least_water * @contest.dissolves(min(own.coolest, cool)) / 100_000
  } else {
    true
  }

  is_own
    and not @is_out_of(weighing.crystal, weighing.jar)
    and (left >= 0 or (left >= -500 and weight <= @mixed))
    and (left + rough >= jar.least_water * @contest.dissolves(cool) / 100_000
      or (jar.morning is some(morning)
        and left + rough - morning.added_alum
          >= morning.least_water * @contest.dissolves(morning.temperature) / 100_000))
}

// A weighing or a break gains nothing, or only what the table lets its jar release. It may gain
// half a gram if there's less alum than that in the jar, or the crystal has just been moved or is
// out.
pub spec fn Bench.keeps_to_table(self, event: Event) -> Bool {
  opaque

  it = @weighed_in(event) else return true
  gain = it.weight - @ledger.at(:crystal(it.crystal))
  gain <= 0
    or @can_grow_to(it)
    or (gain <= 500 and (@alum_in(it.jar) < 500 or @was_just_moved(it.crystal)))
}

pub spec fn Bench.believes_only_what_is_there(self) -> Bool {
  every crystal: Label {
    @exact_weight(crystal) <= @believed_weight(crystal) <= @ledger.at(:crystal(crystal))
  }
}

pub spec fn Bench.is_dry(self) -> Bool {
  every _, jar in @jars { jar.water == 0 and jar.least_water == 0 }
}

// All of the alum is in the bag, or was lost straight from it.
pub spec fn Bench.is_unmixed(self) -> Bool {
  @mixed == 0
    and (every jar: Label { @unsure_from(jar) == 0 })
    and @lost_for_good() == @ledger.at(:lost)
    and every place: Place { place is :bag | :lost or @ledger.at(place) == 0 }
}

// The most that could still be taken back into a jar.
pub spec fn Bench.unsure_from(self, jar: Label) -> Int {
  claim result >= 0

  @estimates.at(:jar(jar)).more
}

// The most that a crystal could still collect from the jars that it has left.
pub spec fn Bench.promised_to(self, crystal: Label) -> Int { @estimates.promised_to(crystal) }

// What the table lets a jar have released by the time that an event moves a crystal out of it. A
// crystal that was weighed today already has all that it gained.
spec fn Bench.released_to(self, event: Event, crystal: Label) -> Int {
  :move(move) = event else return 0
  jar = move.from else return 0
  if move.crystal != crystal or @weighed.has(crystal) { return 0 }
  max(0, @alum_in(jar) + @unsure_from(jar) - @jar(jar).least_capacity(@contest))
}

// The losses that can never be taken back.
pub spec fn Bench.lost_for_good(self) -> Int {
  claim result <= @ledger.at(:lost)

  @ledger.at(:lost) - @estimates.at(:lost).less
}

pub table place_of(source: Source) -> Place {
  :bag       => :bag
  :leftovers => :leftovers
}

table place_for(destination: Destination) -> Place {
  :leftovers => :leftovers
  :bag       => :bag
  :lost      => :lost
}

pub fn Bench.stand(edit self, days: Int) {
  claim identical(@ledger, old @ledger) and identical(@estimates, old @estimates)
  claim identical(@crystals, old @crystals)
  claim if (old self).is_dry() { @is_dry() }
  claim if (old self).is_unmixed() { @is_unmixed() }

  if days <= 0 { return }
  @own_solid.clear()
  @weighed.clear()
  @pieces.clear()
  for _, edit jar in @jars { jar.stand(@contest, days) }
}

// Tells the jars how much water they're known to have had this morning.
pub fn Bench.start_day_with(edit self, least_water: Map<Label, Int>) {
  claim identical(@ledger, old @ledger) and identical(@estimates, old @estimates)
  claim identical(@crystals, old @crystals)
  claim if (old self).is_dry() { @is_dry() }
  claim if (old self).is_unmixed() { @is_unmixed() }

  for label, edit jar in @jars {
    if least_water.get(label) is some(water) { jar.start_day_with(water) }
  }
}

// How much more solid an event takes from a jar than the jar can spare.
spec fn Bench.shortfall(self, event: Event, jar: Label) -> Int {
  taken = if @weighed_in(event) is some(it) and it.jar == jar {
    it.weight - @ledger.at(:crystal(it.crystal))
  } else if event is :scrape(it) and it.jar == jar and it.weight is some(weight) {
    weight.amount()
  } else {
    0
  }

  if taken > 0 { max(0, taken - @spare_for(jar, taken)) } else { 0 }
}

// Puts right the estimates that an event shows to be wrong, before it's checked and followed.
pub fn Bench.prepare_for(edit self, event: Event) {
  claim @mixed == old @mixed
  claim @ledger.issued == old @ledger.issued and @ledger.at(:bag) == old @ledger.at(:bag)
  claim identical(@jars, old @jars) and identical(@crystals, old @crystals)
  claim if (old self).is_unmixed() { @is_unmixed() }
  claim @lost_for_good() >= (old self).lost_for_good()

  // A crystal gains no more than it was promised, and can't collect the same promise twice.
  claim every crystal: Label {
    0
      <= @ledger.at(:crystal(crystal)) - old @ledger.at(:crystal(crystal))
      <= (old self).promised_to(crystal) - @promised_to(crystal)
  }

  if @weighed_in(event) is some(it) { @collect(it.crystal, it.weight) }
  @allow_for(event)
}

// The bench with all that an event's crystal could collect, for trying other weights on. It's none
// if there's nothing to collect, which saves a copy.
pub fn Bench.at_best_for(self, event: Event) -> Bench? {
  crystal = try event.crystal()
  if not @estimates.has_stays(crystal) { return none }

  var best = copy self
  best.collect(crystal, @ledger.issued)
  best
}

// Brings a crystal up toward a weight, with what it could have gained in the jars that it has left.
// That comes from wherever their alum has got to since.
fn Bench.collect(edit self, crystal: Label, weight: Int) {
  spec had = old @ledger.at(:crystal(crystal))
  claim @mixed == old @mixed and @ledger.issued == old @ledger.issued
  claim identical(@jars, old @jars) and identical(@crystals, old @crystals)
  claim if (old self).is_unmixed() { @is_unmixed() }
  claim @lost_for_good() >= (old self).lost_for_good()
  claim had <= @ledger.at(:crystal(crystal)) <= max(had, weight)
  claim @ledger.at(:crystal(crystal)) - had
    <= (old self).promised_to(crystal) - @promised_to(crystal)
  claim every other: Label { @promised_to(other) <= (old self).promised_to(other) }

  // It never comes from the bag, the leftovers or another crystal.
  claim every place: Place {
    if place is :jar(_) | :lost {
      @ledger.at(place) <= old @ledger.at(place)
    } else {
      place == :crystal(crystal) or @ledger.at(place) == old @ledger.at(place)
    }
  }

  while @ledger.at(:crystal(crystal)) < weight {
    gain = @estimates.collect(crystal, weight - @ledger.at(:crystal(crystal))) else return
    if gain.giver == :jar(gain.jar) { @use_own_solid(gain.jar, gain.amount) }
    @ledger.move(gain.giver, :crystal(crystal), gain.amount)
  }
}

// A pupil often pours off the liquid, and only then weighs what has grown. If that weighing needs
// alum that may never have left the jar, this takes it back from wherever the liquid has got to.
fn Bench.allow_for(edit self, event: Event) {
  claim @mixed == old @mixed
  claim @ledger.issued == old @ledger.issued and @ledger.at(:bag) == old @ledger.at(:bag)
  claim identical(@jars, old @jars) and identical(@crystals, old @crystals)
  claim if (old self).is_unmixed() { @is_unmixed() }
  claim every crystal: Label { @promised_to(crystal) == (old self).promised_to(crystal) }

  // A jar gets back only what was unsure when it left, and can't get the same alum back twice.
  claim every jar: Label {
    @alum_in(jar) - (old self).alum_in(jar) <= (old self).unsure_from(jar) - @unsure_from(jar)
  }

  // It gets no more than the event is short of. Nothing else gains, and nothing dry is touched.
  claim every jar: Label {
    @alum_in(jar) - (old self).alum_in(jar) <= (old self).shortfall(event, jar)
  }

  claim every place: Place {
    place is :jar(_) | :lost or @ledger.at(place) == old @ledger.at(place)
  }

  claim @ledger.at(:lost) <= old @ledger.at(:lost)
    and @lost_for_good() >= (old self).lost_for_good()

  if @weighed_in(event) is some(it) {
    @take_back(it.jar, it.weight - @ledger.at(:crystal(it.crystal)))
  } else if event is :scrape(it) and it.weight is some(weight) {
    @take_back(it.jar, weight.amount())
  }
}

fn Bench.take_back(edit self, jar: Label, solid: Int) {
  spec most = if solid > 0 { max(0, solid - (old self).spare_for(jar, solid)) } else { 0 }
  claim identical(@jars, old @jars) and @contest == old @contest
  claim @alum_in(jar) + @unsure_from(jar) <= (old self).alum_in(jar) + (old self).unsure_from(jar)
  claim every label: Label {
    @alum_in(label) - (old self).alum_in(label) <= if label == jar { most } else { 0 }
  }

  if solid <= 0 { return }
  if edit @own_solid.get(jar) is some(own) { own.raise_toward(jar, solid) }
  var short = solid - @spare_for(jar, solid)
  while short > 0 {
    invariant short >= 0 or @alum_in(jar) == (old self).alum_in(jar)
    invariant short + @alum_in(jar) - (old self).alum_in(jar)
      <= solid - (old self).spare_for(jar, solid)

    (giver, amount) = @estimates.take_back(jar, short) else return
    short -= @ledger.move(giver, :jar(jar), amount)
  }
}

// The powder that an event says was taken from the bag.
pub spec fn new_powder(event: Event) -> Int {
  match event {
    :mix(mix) if mix.source == :bag => mix.powder.amount()
    :spill_powder(spill) if spill.source == :bag => spill.powder.amount()
    else => 0
  }
}

// The share of some alum that goes with a portion of a jar's liquid.
spec fn Bench.share_of(self, alum: Int, jar: Label, portion: Reading) -> Int {
  if portion.unit == :percent { return alum * min(portion.amount(), 100_000) / 100_000 }
  liquid = max(1, @liquid_in(jar))
  alum * min(portion.amount(), liquid) / liquid
}

// A portion takes its share of the alum that's dissolved, or of all of it if the solids go too.
spec fn Bench.poured(self, jar: Label, portion: Reading, with_solids: Bool) -> Int {
  @share_of(if with_solids { @alum_in(jar) } else { @dissolved_in(jar) }, jar, portion)
}

// This much of a jar's dissolved alum would have been solid, if it had dried as fast as the contest
// allows.
spec fn Bench.solid_if_dried(self, jar: Label) -> Int {
  driest = @jar(jar).least_water * @contest.dissolves(@jar(jar).temperature()) / 100_000
  max(0, @dissolved_in(jar) - driest)
}

// Crust is as much as was weighed. Washing out takes all of a drained jar's alum, and none of any
// other's.
spec fn Bench.crust_in(self, scraping: Scraping) -> Int {
  if scraping.weight is some(weight) { return weight.amount() }
  if @liquid_in(scraping.jar) == 0 { @alum_in(scraping.jar) } else { 0 }
}

// The crust that an event puts back in the bag, as far as its jar has alum.
pub spec fn Bench.put_back(self, event: Event) -> Int {
  claim result >= 0

  :scrape(it) = event else return 0
  if it.destination == :bag { min(@crust_in(it), @alum_in(it.jar)) } else { 0 }
}

pub spec fn Bench.washes_out_liquid(self, event: Event) -> Bool {
  event.washed_jar() is some(jar) and @liquid_in(jar) > 0
}

// Whether an event leaves nothing in a jar, by washing it out or tipping out its solids too.
spec fn Bench.empties(self, event: Event, jar: Label) -> Bool {
  match event {
    :pour(it) => it.from == jar and it.with_solids and @is_all_of(jar, it.portion)
    :spill(it) => it.jar == jar and it.with_solids and @is_all_of(jar, it.portion)
    else => event.washed_jar() == jar and @liquid_in(jar) == 0
  }
}

spec fn Bench.is_all_of(self, jar: Label, portion: Reading) -> Bool {
  portion.amount() >= if portion.unit == :percent { 100_000 } else { max(1, @liquid_in(jar)) }
}

spec fn Bench.explained_by_drying(self, event: Event, jar: Label) -> Int {
  match event {
    :pour(it) if it.from == jar and not it.with_solids =>
      @share_of(@solid_if_dried(jar), jar, it.portion)
    :spill(it) if it.jar == jar and not it.with_solids =>
      @share_of(@solid_if_dried(jar), jar, it.portion)
    else => 0
  }
}

// Whether the alum is where an event should leave it, given the bench just before.
pub spec fn Bench.leads_to(self, event: Event, after: Ledger) -> Bool {
  opaque

  match event {
    :mix(it) if it.source == :bag =>
      after.has_moved(@ledger, :bag, :jar(it.jar), it.powder.amount())
    :mix(it) => after.has_moved(@ledger, :leftovers, :jar(it.jar), it.powder.amount())
    :spill_powder(it) if it.source == :bag =>
      after.has_moved(@ledger, :bag, :lost, it.powder.amount())
    :spill_powder(it) => after.has_moved(@ledger, :leftovers, :lost, it.powder.amount())
    :pour(it) => after.has_moved(
      @ledger,
      :jar(it.from),
      :jar(it.to),
      @poured(it.from, it.portion, it.with_solids),
    )
    :spill(it) =>
      after.has_moved(@ledger, :jar(it.jar), :lost, @poured(it.jar, it.portion, it.with_solids))
    :scrape(it) if it.destination == :leftovers =>
      after.has_moved(@ledger, :jar(it.jar), :leftovers, @crust_in(it))
    :scrape(it) if it.destination == :bag =>
      after.has_moved(@ledger, :jar(it.jar), :bag, @crust_in(it))
    :scrape(it) => after.has_moved(@ledger, :jar(it.jar), :lost, @crust_in(it))
    :weigh(_) => @weighed_in(event) is some(it) and @grows_into(it, after)
    :redissolve(it) =>
      after.has_moved(@ledger, :crystal(it.crystal), :jar(it.jar), @ledger.at(:crystal(it.crystal)))
    :breakage(it) => @breaks_into(it, after)
    :top_up(_) | :temperature(_) | :level(_) | :move(_) => identical(after, @ledger)
  }
}

spec fn Bench.grows_into(self, weighed: Weighed, after: Ledger) -> Bool {
  growth = weighed.weight - @ledger.at(:crystal(weighed.crystal))
  if growth >= 0 {
    after.has_moved(@ledger, :jar(weighed.jar), :crystal(weighed.crystal), growth)
  } else {
    after.has_moved(@ledger, :crystal(weighed.crystal), :jar(weighed.jar), -growth)
  }
}

// The whole crystal is traced as far as its jar has alum. What's left is traced first, and the rest
// goes, once, where the piece went.
spec fn Bench.breaks_into(self, breakage: Breakage, after: Ledger) -> Bool {
  (crystal, jar) = (Place.crystal(breakage.crystal), Place.jar(breakage.jar))
  reach = @ledger.at(crystal) + @ledger.at(jar)
  left = min(breakage.left.amount(), reach)
  piece = min(@piece_of(breakage), reach - left)
  after.at(crystal) == left
    and after.at(jar) == reach - left - (if breakage.fate == :jar { 0 } else { piece })
    and after.at(:leftovers)
      == @ledger.at(:leftovers) + (if breakage.fate == :leftovers { piece } else { 0 })
    and after.at(:lost) == @ledger.at(:lost) + (if breakage.fate == :lost { piece } else { 0 })
    and every other: Place {
      other == crystal
        or other == jar
        or other is :leftovers | :lost
        or after.at(other) == @ledger.at(other)
    }
}

// Every other crystal is where it was.
spec fn Bench.keeps_others_still(self, after: Bench, crystal: Label?) -> Bool {
  every other: Label {
    crystal == other or after.whereabouts(other) == @whereabouts(other)
  }
}

pub fn Bench.follow(edit self, event: Event) {
  claim @ledger.issued == old @ledger.issued
  claim (old self).leads_to(event, @ledger)

  // Only what drying explains can be taken back later, so dry powder that's lost stays lost. A jar
  // that's emptied has no alum, and can get none back. One that's poured into may have been given
  // some of what the other could take back. Weighing a moved crystal can only narrow the estimates.
  claim every jar: Label {
    gain = @unsure_from(jar) - (old self).unsure_from(jar)
    if (old self).empties(event, jar) {
      @alum_in(jar) == 0 and @unsure_from(jar) == 0
    } else if event is :pour(it) and it.to == jar {
      0 <= gain <= (old self).unsure_from(it.from)
    } else if event.crystal() is some(crystal) and (old @estimates).has_stays(crystal) {
      gain <= 0
    } else {
      gain == (old self).explained_by_drying(event, jar)
    }
  }

  // A crystal is promised alum only as it leaves a jar, and only until it's next weighed, broken or
  // redissolved.
  claim every crystal: Label {
    if event.crystal() == crystal and event is not :move(_) {
      @promised_to(crystal) == 0
    } else {
      @promised_to(crystal) - (old self).promised_to(crystal)
        <= (old self).released_to(event, crystal)
    }
  }

  // It counts as weighed today from a weighing or a break on, unless it's then redissolved.
  claim every crystal: Label {
    @weighed.has(crystal)
      == if event.crystal() == crystal and event is not :move(_) {
        event is not :redissolve(_)
      } else {
        (old @weighed).has(crystal)
      }
  }

  // A move leaves its crystal where it says, and nothing moves any other.
  claim if event is :move(it) {
    @whereabouts(it.crystal) is some(now) and now.hangs_in() == it.to
  }

  claim (old self).keeps_others_still(self, event.crystal())

  claim @lost_for_good() >= (old self).lost_for_good()
  claim if event is :spill_powder(_) | :scrape(_) and event.washed_jar() is none {
    @lost_for_good() - (old self).lost_for_good() == @ledger.at(:lost) - old @ledger.at(:lost)
  }

  // Only powder from the bag is new, so a redissolved crystal or a reused crust never counts. Crust
  // that goes back in the bag comes off, so it counts just once however often it's mixed.
  claim @ledger.out_of_bag()
    == min(@ledger.issued, old @ledger.out_of_bag() + new_powder(event))
      - (old self).put_back(event)

  claim 0 <= @mixed - old @mixed <= if event is :mix(_) { new_powder(event) } else { 0 }
  claim @mixed <= max(old @mixed, @ledger.out_of_bag())

  // A crystal gets all of its written weight, if its jar has that much to give.
  claim if event is :weigh(it) {
    @ledger.at(:crystal(it.crystal)) == min(
      it.weight.amount(),
      (old @ledger).at(:crystal(it.crystal)) + (old self).alum_in(it.jar),
    )
  }

  // A redissolved crystal is in its jar once, and nowhere else.
  claim if event is :redissolve(it) {
    @ledger.at(:crystal(it.crystal)) == 0
      and @alum_in(it.jar) == (old self).alum_in(it.jar) + (old @ledger).at(:crystal(it.crystal))
  }

  claim if (old self).believes_only_what_is_there() { @believes_only_what_is_there() }

  // Water never comes from nowhere, and only a mix gets alum into the jars.
  claim if (old self).is_dry() and not event.mentions_water() { @is_dry() }
  claim if (old self).is_dry() and (old self).is_unmixed() and event is not :mix(_) {
    @is_unmixed()
  }

  match event {
    :mix(mix) => @mix(mix)
    :top_up(top_up) => @change_jar(top_up.jar, jar => jar.add_water(top_up.water.amount()))
    :temperature(taken) => @change_jar(
      taken.jar,
      jar => jar.set_temperature(taken.temperature.value(), taken.was_heated),
    )
    :level(level) => {
      var jar = @jar(level.jar)
      promised = @estimates.promised_from(level.jar)
      jar.set_liquid(@contest, @alum_in(level.jar), promised, level.liquid.amount())
      @jars[level.jar] = jar
    }
    :pour(pour) => {
      share = @share_for(pour.from, pour.portion)
      poured = @pour_out(pour.from, :jar(pour.to), share, pour.with_solids)
      @change_jar(pour.to, jar => jar.pour_in(poured))
    }
    :spill(spill) =>
      _ = @pour_out(spill.jar, :lost, @share_for(spill.jar, spill.portion), spill.with_solids)
    :spill_powder(spill) => @ledger.move(place_of(spill.source), :lost, spill.powder.amount())
    :weigh(_) => @weigh(event)
    :scrape(scraping) => @scrape(scraping)
    :redissolve(redissolving) => {
      crystal = Place.crystal(redissolving.crystal)
      @bring(crystal, redissolving.jar, @ledger.at(crystal))
      @crystals.swap_remove(redissolving.crystal)
      @estimates.end_stays(redissolving.crystal)
      @loans.forget(redissolving.crystal)
      @weighed.swap_remove(redissolving.crystal)
      @pieces.swap_remove(redissolving.crystal)
    }
    :move(move) => @move(move)
    :breakage(breakage) => @break_off(breakage)
  }

  prove if (old self).is_dry() and not event.mentions_water() { @is_dry() }

  // A jar that has had no water yet still belongs on the shelf.
  for label in event.jars() { @jars[label] = @jar(label) }
}

// The water that these events would mix, add or pour into a jar. Water that's poured out of it and
// back again isn't new, or pouring to and fro would make a spoonful dissolve anything.
pub fn Bench.water_coming_to(self, jar: Label, events: [Event]) -> Int {
  claim if @is_dry() and events.all(event => not event.mentions_water()) { result == 0 }

  var ahead = copy self, coming = 0

  // The share of each jar's water that has already been in this one.
  var used = Map<Label, Share>()
  used[jar] = Share { part: 1, whole: 1 }
  for event in events {
    invariant if @is_dry() and events.all(it => not it.mentions_water()) {
      ahead.is_dry() and coming == 0
    }

    target = event.filled_jar().map(label => (label, ahead.jar(label).water))
    ahead.prepare_for(event)
    ahead.follow(event)
    (filled, had) = target else continue
    added = ahead.jar(filled).water - had
    reused = if event is :pour(pour) { used.get(pour.from)?.taken_from(added) else 0 } else { 0 }
    if filled == jar {
      coming += added - reused
    } else if added > 0 {
      part = (used.get(filled)?.taken_from(had) else 0) + reused
      used[filled] = Share { part, whole: had + added }
    }
  }

  coming
}

fn Bench.change_jar(edit self, label: Label, change: fn(edit Jar)) {
  var jar = @jar(label)
  change(edit jar)
  @jars[label] = jar
}

// Puts powder or a crystal into a jar, and tells the jar what it has been given today.
fn Bench.bring(edit self, from: Place, to: Label, wanted: Int) {
  proved require from is not (:jar(_) | :lost)
  claim @ledger.has_moved(old @ledger, from, :jar(to), max(0, wanted))
  claim identical(@estimates, old @estimates) and identical(@crystals, old @crystals)
  claim if (old self).is_dry() { @is_dry() }

  moved = @ledger.move(from, :jar(to), wanted)
  if edit @jars.get(to) is some(jar) { jar.add_alum(moved) }
}

// If a jar that's washed out still has liquid, there's no telling how much crust went.
fn Bench.scrape(edit self, scraping: Scraping) {
  spec to = place_for(scraping.destination)
  claim @ledger.has_moved(old @ledger, :jar(scraping.jar), to, (old self).crust_in(scraping))
  claim identical(@crystals, old @crystals) and @mixed == old @mixed
  claim every jar: Label {
    @unsure_from(jar)
      == if (old self).empties(:scrape(scraping), jar) { 0 } else { (old self).unsure_from(jar) }
  }

  claim every crystal: Label { @promised_to(crystal) == (old self).promised_to(crystal) }
  claim if (old self).is_dry() { @is_dry() }
  claim if (old self).is_unmixed() { @is_unmixed() }

  // What's washed out is an estimate, like a spill, but weighed crust is lost for good.
  claim @lost_for_good() >= (old self).lost_for_good()
  claim if scraping.weight is not none {
    @lost_for_good() - (old self).lost_for_good() == @ledger.at(:lost) - old @ledger.at(:lost)
  }

  if scraping.weight is some(weight) {
    @harvest(scraping.jar, place_for(scraping.destination), weight.amount())
  } else if @liquid_in(scraping.jar) == 0 {
    _ = @pour_out(scraping.jar, :lost, Share { part: 1, whole: 1 }, with_solids: true)
  }
}

// Alum that has been counted as crystal or crust can't be taken back, or the same drying would
// count in two jars.
fn Bench.harvest(edit self, jar: Label, to: Place, wanted: Int) {
  proved require to is not :jar(_)
  claim @ledger.has_moved(old @ledger, :jar(jar), to, max(0, wanted))
  claim identical(@crystals, old @crystals)
  claim @lost_for_good() - (old self).lost_for_good() == @ledger.at(:lost) - old @ledger.at(:lost)
  claim every label: Label { @unsure_from(label) == (old self).unsure_from(label) }
  claim every crystal: Label { @promised_to(crystal) == (old self).promised_to(crystal) }

  taken = min(wanted, @alum_in(jar))
  if taken <= 0 { return }

  // Drying that was poured in counts here, since the jar that it came from may still need it.
  held = @jar(jar).least_capacity(@contest)

  // What's promised to a moved crystal was solid when it left, whatever the water holds now. That
  // crystal has its own half gram.
  promised = @estimates.promised_from(jar)
  spare = if promised > 0 { max(promised, @solid_in(jar)) } else { @spare_over(jar, held) }
  @use_own_solid(jar, taken)
  @estimates.confirm(jar, max(0, spare - taken))
  @ledger.move(:jar(jar), to, taken)
  if to == :bag { @returned += taken }
}

fn Bench.use_own_solid(edit self, jar: Label, taken: Int) {
  released = @alum_in(jar) - @held_after_top_ups(jar)
  if edit @own_solid.get(jar) is some(own) { own.give(taken, released) }
}

fn Bench.mix(edit self, mix: Mix) {
  in_bag = @ledger.at(:bag)
  @bring(place_of(mix.source), mix.jar, mix.powder.amount())
  taken = in_bag - @ledger.at(:bag)
  reused = min(taken, @returned)
  @returned -= reused
  @mixed += taken - reused
  @change_jar(mix.jar, jar => {
    if mix.water is some(water) { jar.add_water(water.amount()) }
    if mix.temperature is some(heat) { jar.set_temperature(heat.value(), was_heated: true) }
  })
}

fn Bench.share_for(self, jar: Label, portion: Reading) -> Share {
  whole = if portion.unit == :percent { hundred_percent } else { max(1, @liquid_in(jar)) }
  Share { part: min(portion.amount(), whole), whole }
}

// Moves a share of a jar's alum to its new place, and returns its water.
fn Bench.pour_out(edit self, from: Label, to: Place, share: Share, with_solids: Bool) -> Jar {
  proved require to is :jar(_) | :lost and to != :jar(from) and 0 <= share.part <= share.whole
  spec loose = if with_solids { (old self).alum_in(from) } else { (old self).dissolved_in(from) }
  spec unsure = if with_solids { 0 } else { (old self).solid_if_dried(from) }
  claim @ledger.has_moved(old @ledger, :jar(from), to, loose * share.part / share.whole)
  claim every label: Label {
    gain = @unsure_from(label) - (old self).unsure_from(label)
    if to == :jar(label) {
      0 <= gain <= (old self).unsure_from(from)
    } else if label == from and with_solids and share.part == share.whole {
      @alum_in(from) == 0 and @unsure_from(from) == 0
    } else {
      gain == if label == from { unsure * share.part / share.whole } else { 0 }
    }
  }

  claim @lost_for_good() >= (old self).lost_for_good()
  claim every crystal: Label { @promised_to(crystal) == (old self).promised_to(crystal) }
  claim if (old self).is_dry() { @is_dry() and result.water == 0 }
  claim if (old self).is_unmixed() { @is_unmixed() }

  alum = share.taken_from(if with_solids { @alum_in(from) } else { @dissolved_in(from) })
  (goes, stays) = @leeways(from, share, with_solids)
  if to is :jar(label) and goes != Leeway {} { @note_own_solid(label, @jar(from).temperature()) }
  @loans.settle(from, @held_in(from) - @alum_in(from))
  @loans.pour(from, to, share)
  @ledger.move(:jar(from), to, alum)
  @estimates.pour(from, to, goes, stays)
  if with_solids and share.is_whole() and edit @own_solid.get(from) is some(own) { own.empty() }

  // Alum that may have been solid this morning, and may yet be taken back, doesn't count as new.
  if to is :jar(label) and edit @jars.get(label) is some(filled) {
    filled.add_alum(alum - goes.less)
  }

  var jar = @jar(from)
  poured = jar.pour_out(@contest, share, alum)
  @jars[from] = jar
  poured
}

// An estimate is about to be poured into a jar, in liquid of this temperature.
fn Bench.note_own_solid(edit self, jar: Label, temperature: Int) {
  if edit @own_solid.get(jar) is some(own) {
    own.coolest = min(own.coolest, temperature)
    return
  }

  held = @jar(jar).capacity_this_morning(@contest) else return
  @own_solid[jar] = OwnSolid {
    amount: @alum_in(jar) - held,
    coolest: min(temperature, @jar(jar).morning?.temperature else temperature),
    estimates: Frozen.of(@estimates),
  }
}

// The leeway in the alum that goes with a share of a jar's liquid, and in the alum that stays. The
// least goes if the jar has dried as fast as it may, and has the least alum that it may.
fn Bench.leeways(self, from: Label, share: Share, with_solids: Bool) -> (Leeway, Leeway) {
  proved require 0 <= share.part <= share.whole
  spec alum = if with_solids { @alum_in(from) } else { @dissolved_in(from) }
  spec held = @jar(from).least_water * @contest.dissolves(@jar(from).temperature()) / 100_000
  claim result.0.less <= alum * share.part / share.whole <= @alum_in(from) - result.1.less
  claim result.0.more <= @unsure_from(from)
  claim result.1.more
    == if not with_solids {
      @unsure_from(from) + max(0, alum - held) * share.part / share.whole
    } else if share.part < share.whole {
      @unsure_from(from)
    } else {
      0
    }

  (jar, leeway) = (@jar(from), @estimates.at(:jar(from)))
  (least, most) = (@alum_in(from) - leeway.less, @alum_in(from) + leeway.more)
  driest = @contest.capacity(jar.least_water, jar.temperature())

  // The share is taken from only this much of the jar's alum.
  (loose, least_loose, most_loose) = if with_solids {
    (@alum_in(from), least, most)
  } else {
    (@dissolved_in(from), min(least, driest), jar.dissolved(@contest, most))
  }

  poured = share.taken_from(loose)
  goes = Leeway {
    less: poured - share.taken_from(least_loose),
    more: share.taken_from(most_loose - loose),
  }

  // Whatever solid earlier pours left behind has gone too, once the jar is emptied.
  left_behind = if with_solids { 0 } else { share.taken_from(max(0, loose - driest)) }
  stays = Leeway {
    less: leeway.less - (poured - share.taken_from(min(least, loose))),
    more: if with_solids and share.is_whole() { 0 } else { leeway.more + left_behind },
  }

  (goes, stays)
}

// No alum moves until the crystal is weighed. It's only promised what it could have weighed now,
// and nothing if it has been weighed today.
fn Bench.move(edit self, move: Move) {
  claim every crystal: Label {
    @promised_to(crystal) - (old self).promised_to(crystal)
      <= (old self).released_to(:move(move), crystal)
  }

  claim @whereabouts(move.crystal) is some(now) and now.hangs_in() == move.to
  claim (old self).keeps_others_still(self, move.crystal)
  claim identical(@ledger, old @ledger) and @lost_for_good() == (old self).lost_for_good()
  claim every jar: Label { @unsure_from(jar) == (old self).unsure_from(jar) }
  claim if (old self).believes_only_what_is_there() { @believes_only_what_is_there() }

  if move.from is some(jar) {
    var best = copy self
    best.take_back(jar, @ledger.issued)
    most = best.alum_in(jar) - best.held_in(jar)
    spare = min(most, @solid_in(jar))
    if not @weighed.has(move.crystal) { @estimates.leave(move.crystal, jar, spare, most) }
    @loans.settle(jar, -most)
  }

  whereabouts = whereabouts_after(@whereabouts(move.crystal), :move(move))
    else panic("a move leaves its crystal somewhere")
  @crystals.get_or_insert(move.crystal, Crystal { whereabouts }).whereabouts = whereabouts
}

// All that's unsure is as it was, apart from what this crystal was promised.
spec fn Bench.ends_stays_in(self, after: Bench, crystal: Label) -> Bool {
  after.lost_for_good() >= @lost_for_good()
    and @keeps_others_still(after, crystal)
    and (every other: Label {
      after.promised_to(other) == if other == crystal { 0 } else { @promised_to(other) }
    })
    and every jar: Label {
      after.unsure_from(jar) == @unsure_from(jar)
        or (@estimates.has_stays(crystal) and after.unsure_from(jar) < @unsure_from(jar))
    }
}

// A crystal takes what it has gained from its jar, and gives back what it has lost.
fn Bench.weigh(edit self, event: Event) {
  claim (old self).weighed_in(event) is some(it)
    and (old self).grows_into(it, @ledger)
    and (old self).ends_stays_in(self, it.crystal)
  claim if (old self).believes_only_what_is_there() { @believes_only_what_is_there() }

  Weighed { crystal, jar, weight } = @weighed_in(event) else panic("this is a weighing")
  is_likely = weight <= @heaviest_likely(crystal, jar)
  believed = if is_likely {
    min(weight, @within_reach(crystal, jar))
  } else {
    @believed_weight(crystal)
  }

  @lend(crystal, jar, min(weight, @within_reach(crystal, jar)))
  @crystals[crystal] = Crystal {
    whereabouts: whereabouts_after(@whereabouts(crystal), event)
      else panic("a weighing leaves its crystal somewhere"),
    believed_weight: believed,
    exact_weight: min(believed, max(@exact_weight(crystal), @weight_by_table(crystal, jar))),
    is_broken: event is :breakage(_) or @crystals.get(crystal)?.is_broken == true,
  }

  @weighed.add(crystal)
  @estimates.end_stays(crystal)
  growth = weight - @ledger.at(:crystal(crystal))
  if growth >= 0 {
    @harvest(jar, :crystal(crystal), growth)
  } else {
    @ledger.move(:crystal(crystal), :jar(jar), -growth)
    if edit @own_solid.get(jar) is some(own) { own.amount -= growth }
  }
}

fn Bench.break_off(edit self, breakage: Breakage) {
  claim (old self).breaks_into(breakage, @ledger)
  claim (old self).ends_stays_in(self, breakage.crystal)
  claim if (old self).believes_only_what_is_there() { @believes_only_what_is_there() }

  (crystal, left, piece) = (breakage.crystal, breakage.left.amount(), @piece_of(breakage))
  @weigh(:breakage(breakage))
  traced = max(0, @ledger.at(:crystal(crystal)) - left)
  match breakage.fate {
    :leftovers => @ledger.move(:crystal(crystal), :leftovers, traced)
    :lost => @ledger.move(:crystal(crystal), :lost, traced)
    :jar => @bring(:crystal(crystal), breakage.jar, traced)
  }

  // Any of the piece that's put down to the scales uses up the crystal's half gram.
  @loans.add(crystal, :lost, piece - traced)
  @pieces.get_or_insert(crystal, 0) += piece
  if edit @crystals.get(crystal) is some(it) {
    it.believed_weight = min(it.believed_weight, left)
    it.exact_weight = min(it.exact_weight, left)
  }
}

// Notes how much of a crystal's new weight is more than its jar can have released.
fn Bench.lend(edit self, crystal: Label, jar: Label, weight: Int) {
  spare = @alum_in(jar) - @held_in(jar) + @loans.at(crystal, :jar(jar))
  released = if @is_out_of(crystal, jar) { 0 } else { max(0, spare) }
  @loans.add(crystal, :jar(jar), weight - @ledger.at(:crystal(crystal)) - released)
}
