// What each event does to the bench. An event is followed as it's written, as far as there's alum
// to follow it with.
part of bench

// Takes an event as a review would, but asks nothing. This is for looking ahead, on a copy.
pub fn Bench.play(edit self, event: Event) {
  @correct_estimates(event)
  @follow(event)
}

// The estimates have to be corrected first. A review asks its questions between the two, and other
// callers want `play`.
pub fn Bench.follow(edit self, event: Event) {
  claim @ledger.issued == old @ledger.issued
  claim (old self).leads_to(event, @ledger)

  // Only what drying explains can be taken back later, so dry powder that's lost stays lost. A jar
  // that's emptied has no alum, and can get none back. One that's poured into may have been given
  // some of what the other could take back. Weighing a moved crystal can only narrow the estimates.
  claim every jar: Label {
    gain = @unsure_from(jar) - (old self).unsure_from(jar)
    if (old self).empties(event, jar) {
      @alum_in(jar) == 0 and @unsure_from(jar) == 0
    } else if event is :pour(it) and it.to == jar {
      0 <= gain <= (old self).unsure_from(it.from)
    } else if event.crystal() is some(crystal) and (old @estimates).has_promises(crystal) {
      gain <= 0
    } else {
      gain == (old self).explained_by_drying(event, jar)
    }
  }

  // A crystal is promised alum only as it leaves a jar, and only until it's next weighed, broken or
  // redissolved.
  claim every crystal: Label {
    if event.crystal() == crystal and event is not :move(_) {
      @promised_to(crystal) == 0
    } else {
      @promised_to(crystal) - (old self).promised_to(crystal)
        <= (old self).released_to(event, crystal)
    }
  }

  // It counts as weighed today from a weighing or a break on, unless it's then redissolved.
  claim every crystal: Label {
    @is_weighed_today(crystal)
      == if event.crystal() == crystal and event is not :move(_) {
        event is not :redissolve(_)
      } else {
        (old self).is_weighed_today(crystal)
      }
  }

  // A move leaves its crystal where it says, and nothing moves any other.
  claim if event is :move(it) {
    @whereabouts(it.crystal) is some(now) and now.hangs_in() == it.to
  }

  claim (old self).keeps_others_still(self, event.crystal())

  claim @lost_for_good() >= (old self).lost_for_good()
  claim if event is :spill_powder(_) | :scrape(_) and event.washed_jar() is none {
    @lost_for_good() - (old self).lost_for_good() == @ledger.at(:lost) - old @ledger.at(:lost)
  }

  // Only powder from the bag is new, so a redissolved crystal or a reused crust never counts. Crust
  // that goes back in the bag comes off, so it counts just once however often it's mixed.
  claim @ledger.out_of_bag()
    == min(@ledger.issued, old @ledger.out_of_bag() + written_as_taken(event))
      - (old self).put_back(event)

  claim 0
    <= @bag.new_powder_mixed - old @bag.new_powder_mixed
    <= if event is :mix(_) { written_as_taken(event) } else { 0 }
  claim @bag.new_powder_mixed <= max(old @bag.new_powder_mixed, @ledger.out_of_bag())

  // A crystal gets all of its written weight, if its jar has that much to give.
  claim if event is :weigh(it) {
    @ledger.at(:crystal(it.crystal)) == min(
      it.weight.amount(),
      (old @ledger).at(:crystal(it.crystal)) + (old self).alum_in(it.jar),
    )
  }

  // A redissolved crystal is in its jar once, and nowhere else.
  claim if event is :redissolve(it) {
    @ledger.at(:crystal(it.crystal)) == 0
      and @alum_in(it.jar) == (old self).alum_in(it.jar) + (old @ledger).at(:crystal(it.crystal))
  }

  claim if (old self).believes_only_what_is_there() { @believes_only_what_is_there() }

  // Water never comes from nowhere, and only a mix gets alum into the jars.
  claim if (old self).is_dry() and not event.mentions_water() { @is_dry() }
  claim if (old self).is_dry() and (old self).is_unmixed() and event is not :mix(_) {
    @is_unmixed()
  }

  match event {
    :mix(mix) => @mix(mix)
    :top_up(top_up) => @change_jar(top_up.jar, jar => jar.add_water(top_up.water.amount()))
    :temperature(taken) => @change_jar(
      taken.jar,
      jar => jar.set_temperature(taken.temperature.value(), taken.was_heated),
    )
    :level(level) => {
      var jar = @jar(level.jar)
      promised = @estimates.promised_from(level.jar)
      jar.set_liquid(@contest, @alum_in(level.jar), promised, level.liquid.amount())
      @jars[level.jar] = jar
    }
    :pour(pour) => {
      share = @share_for(pour.from, pour.portion)
      poured = @pour_out(pour.from, :jar(pour.to), share, pour.with_solids)
      @change_jar(pour.to, jar => jar.pour_in(poured))
    }
    :spill(spill) =>
      _ = @pour_out(spill.jar, :lost, @share_for(spill.jar, spill.portion), spill.with_solids)
    :spill_powder(spill) => @ledger.move(spill.source.place(), :lost, spill.powder.amount())
    :weigh(_) => @weigh(event)
    :scrape(scraping) => @scrape(scraping)
    :redissolve(redissolving) => @redissolve(redissolving)
    :move(move) => @move(move)
    :breakage(breakage) => @break_off(breakage)
  }

  prove if (old self).is_dry() and not event.mentions_water() { @is_dry() }

  // A jar that has had no water yet still belongs on the shelf.
  for label in event.jars() { @jars[label] = @jar(label) }
}

fn Bench.change_jar(edit self, label: Label, change: fn(edit Jar)) {
  var jar = @jar(label)
  change(edit jar)
  @jars[label] = jar
}

fn Bench.mix(edit self, mix: Mix) {
  in_bag = @ledger.at(:bag)
  @bring(mix.source.place(), mix.jar, mix.powder.amount())
  @bag.note_mix(in_bag - @ledger.at(:bag))
  @change_jar(mix.jar, jar => {
    if mix.water is some(water) { jar.add_water(water.amount()) }
    if mix.temperature is some(heat) { jar.set_temperature(heat.value(), was_heated: true) }
  })
}

// Puts powder or a crystal into a jar, and tells the jar what it has been given today.
fn Bench.bring(edit self, from: Place, to: Label, wanted: Int) {
  proved require from is not (:jar(_) | :lost)
  claim @ledger.has_moved(old @ledger, from, :jar(to), max(0, wanted))
  claim identical(@estimates, old @estimates) and identical(@crystals, old @crystals)
  claim if (old self).is_dry() { @is_dry() }

  moved = @ledger.move(from, :jar(to), wanted)
  if edit @jars.get(to) is some(jar) { jar.add_alum(moved) }
}

// If a jar that's washed out still has liquid, there's no telling how much crust went.
fn Bench.scrape(edit self, scraping: Scraping) {
  spec to = scraping.destination.place()
  claim @ledger.has_moved(old @ledger, :jar(scraping.jar), to, (old self).crust_in(scraping))
  claim (old self).keeps_crystals_in(self) and (old self).keeps_weighings_in(self, none)
  claim if (old self).believes_only_what_is_there() { @believes_only_what_is_there() }
  claim @bag.new_powder_mixed == old @bag.new_powder_mixed
  claim every jar: Label {
    @unsure_from(jar)
      == if (old self).empties(:scrape(scraping), jar) { 0 } else { (old self).unsure_from(jar) }
  }

  claim every crystal: Label { @promised_to(crystal) == (old self).promised_to(crystal) }
  claim if (old self).is_dry() { @is_dry() }
  claim if (old self).is_unmixed() { @is_unmixed() }

  // What's washed out is an estimate, like a spill, but weighed crust is lost for good.
  claim @lost_for_good() >= (old self).lost_for_good()
  claim if scraping.weight is not none {
    @lost_for_good() - (old self).lost_for_good() == @ledger.at(:lost) - old @ledger.at(:lost)
  }

  if scraping.weight is some(weight) {
    crust = @confirm_solid(scraping.jar, weight.amount())
    @ledger.move(:jar(scraping.jar), scraping.destination.place(), crust)
    if scraping.destination == :bag { @bag.note_crust(crust) }
  } else if @liquid_in(scraping.jar) == 0 {
    _ = @pour_out(scraping.jar, :lost, Share { part: 1, whole: 1 }, with_solids: true)
  }
}

fn Bench.share_for(self, jar: Label, portion: Reading) -> Share {
  whole = if portion.unit == :percent { hundred_percent } else { max(1, @liquid_in(jar)) }
  Share { part: min(portion.amount(), whole), whole }
}

// Moves a share of a jar's alum to its new place, and returns its water.
fn Bench.pour_out(edit self, from: Label, to: Place, share: Share, with_solids: Bool) -> Jar {
  proved require to is :jar(_) | :lost and to != :jar(from) and 0 <= share.part <= share.whole
  spec loose = if with_solids { (old self).alum_in(from) } else { (old self).dissolved_in(from) }
  spec unsure = if with_solids { 0 } else { (old self).solid_if_dried(from) }
  claim @ledger.has_moved(old @ledger, :jar(from), to, loose * share.part / share.whole)
  claim every label: Label {
    gain = @unsure_from(label) - (old self).unsure_from(label)
    if to == :jar(label) {
      0 <= gain <= (old self).unsure_from(from)
    } else if label == from and with_solids and share.part == share.whole {
      @alum_in(from) == 0 and @unsure_from(from) == 0
    } else {
      gain == if label == from { unsure * share.part / share.whole } else { 0 }
    }
  }

  claim @lost_for_good() >= (old self).lost_for_good()
  claim every crystal: Label { @promised_to(crystal) == (old self).promised_to(crystal) }
  claim (old self).keeps_crystals_in(self) and (old self).keeps_weighings_in(self, none)
  claim if (old self).believes_only_what_is_there() { @believes_only_what_is_there() }
  claim if (old self).is_dry() { @is_dry() and result.water == 0 }
  claim if (old self).is_unmixed() { @is_unmixed() }

  alum = share.taken_from(if with_solids { @alum_in(from) } else { @dissolved_in(from) })
  (goes, remains) = @leeways(from, share, with_solids)
  if to is :jar(label) and goes != Leeway {} { @note_own_solid(label, @jar(from).temperature()) }
  solid = @could_release(from)
  for _, edit crystal in @crystals { crystal.allowance.note_pour(from, solid, to, share) }
  @ledger.move(:jar(from), to, alum)
  @estimates.pour(from, to, goes, remains)
  if with_solids and share.is_whole() and edit @own_solid.get(from) is some(own) { own.empty() }

  // Alum that may have been solid this morning, and may yet be taken back, doesn't count as new.
  if to is :jar(label) and edit @jars.get(label) is some(filled) {
    filled.add_alum(alum - goes.less)
  }

  var jar = @jar(from)
  poured = jar.pour_out(@contest, share, alum)
  @jars[from] = jar
  poured
}
