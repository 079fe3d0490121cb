// A pupil's bench at one moment: the alum, the jars and the crystals. Its parts, in bench/, say
// what each event does to it, how alum comes back, and what a crystal may weigh.
import ./bag { Bag, written_as_taken }
import ./contest { Contest }
import ./crystal { Crystal }
import ./estimates { Estimates, Leeway }
import ./event { Breakage, Event, Mix, Move, Redissolving, Scraping }
import ./half_gram { Tracing, half_gram }
import ./jar { Jar, Share }
import ./ledger { Label, Ledger, Place }
import ./own_solid { OwnSolid }
import ./reading { Reading }
import ./whereabouts { Whereabouts, whereabouts_after }

part bench/events, bench/crystal_events, bench/coming_back, bench/limits, bench/specs

pub const hundred_percent = 100_000

// A crystal on the scales. A broken one is weighed whole, with its piece.
pub data Weighed { crystal: Label, jar: Label, weight: Int }

pub type Bench {
  pub readonly contest: Contest,
  pub readonly ledger: Ledger,
  pub readonly jars: Map<Label, Jar> = Map(),
  pub readonly crystals: Map<Label, Crystal> = Map(),
  pub readonly bag: Bag = Bag(),
  estimates: Estimates = Estimates(),
  // This has only the jars that an estimate has been poured into today.
  own_solid: Map<Label, OwnSolid> = Map(),
}
  claim @ledger.issued == @contest.issued
  claim 0 <= @bag.new_powder_mixed <= @ledger.issued
  claim @bag.crust_waiting >= 0
    and @bag.new_powder_mixed - @bag.crust_waiting <= @ledger.out_of_bag()
  // A place always has the alum that could be taken back from it.
  claim every place: Place { @estimates.at(place).less <= @ledger.at(place) }

pub fn Bench.new(contest: Contest) -> Bench { Bench { contest, ledger: Ledger(contest.issued) } }

// A jar that the diary hasn't mentioned yet is empty.
pub fn Bench.jar(self, label: Label) -> Jar { @jars.get(label) else Jar(@contest.room_temperature) }

pub fn Bench.alum_in(self, jar: Label) -> Int { @ledger.at(:jar(jar)) }
pub fn Bench.liquid_in(self, jar: Label) -> Int { @jar(jar).liquid(@contest, @alum_in(jar)) }
pub fn Bench.dissolved_in(self, jar: Label) -> Int { @jar(jar).dissolved(@contest, @alum_in(jar)) }

pub fn Bench.whereabouts(self, crystal: Label) -> Whereabouts? {
  @crystals.get(crystal)?.whereabouts
}

pub fn Bench.believed_weight(self, crystal: Label) -> Int {
  @crystals.get(crystal)?.believed_weight else 0
}

pub fn Bench.weighed_in(self, event: Event) -> Weighed? {
  // The claims on growth and pace rest on this, so it says that they judge what was written.
  claim result?.jar == event.grew_in() and (result is none or result?.crystal == event.crystal())
  claim if event is :weigh(it) { result?.weight == it.weight.amount() }
  claim if event is :breakage(it) and it.piece is some(piece) {
    result?.weight == it.left.amount() + piece.amount()
  }

  match event {
    :weigh(it) => Weighed { crystal: it.crystal, jar: it.jar, weight: it.weight.amount() }
    :breakage(it) => Weighed {
      crystal: it.crystal,
      jar: it.jar,
      weight: it.left.amount() + @piece_of(it),
    }
    else => none
  }
}

// A piece that wasn't weighed is whatever is missing from the weight that was last traced.
pub fn Bench.piece_of(self, breakage: Breakage) -> Int {
  claim result >= 0

  traced = @ledger.at(:crystal(breakage.crystal)) - @estimates.collected_by(breakage.crystal)
  breakage.piece?.amount() else max(0, traced - breakage.left.amount())
}

pub fn Bench.broken_off_today(self, event: Event) -> Int {
  @crystals.get(event.crystal() else return 0)?.broken_off_today else 0
}

fn Bench.is_weighed_today(self, crystal: Label) -> Bool {
  @crystals.get(crystal)?.is_weighed_today == true
}

pub fn Bench.is_out_of(self, crystal: Label, jar: Label) -> Bool {
  @whereabouts(crystal)?.is_out_of(jar) == true
}

// It hasn't been weighed since it was moved, or else it's still out.
fn Bench.was_just_moved(self, crystal: Label) -> Bool {
  @whereabouts(crystal)?.seen is some(:moved_in | :moved_out)
}

// Whether some of a jar's solid may have left it on a crystal.
pub fn Bench.may_have_lost_solid(self, jar: Label) -> Bool { @estimates.promised_from(jar) > 0 }

pub fn Bench.stand(edit self, days: Int) {
  claim identical(@ledger, old @ledger) and identical(@estimates, old @estimates)
  claim (old self).keeps_crystals_in(self)
  claim if (old self).is_dry() { @is_dry() }
  claim if (old self).is_unmixed() { @is_unmixed() }

  if days <= 0 { return }
  @own_solid.clear()
  for _, edit crystal in @crystals { crystal.start_day() }
  for _, edit jar in @jars { jar.stand(@contest, days) }
}

// Tells the jars how much water they're known to have had this morning.
pub fn Bench.start_day_with(edit self, least_water: Map<Label, Int>) {
  claim identical(@ledger, old @ledger) and identical(@estimates, old @estimates)
  claim identical(@crystals, old @crystals)
  claim if (old self).is_dry() { @is_dry() }
  claim if (old self).is_unmixed() { @is_unmixed() }

  for label, edit jar in @jars {
    if least_water.get(label) is some(water) { jar.start_day_with(water) }
  }
}
