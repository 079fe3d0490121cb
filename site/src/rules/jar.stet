// The water in a jar and how warm it is. The jar's alum is in the ledger, and is passed in.
import ./contest { Contest, hundred_ml }
import ./reading { scale }

// No room is warmer than this, so a hotter jar is taken to have cooled by the next day.
pub const warmest_room = 45_000

// A cubic centimetre of alum weighs this many milligrams.
pub const alum_density = 1750

pub type Jar {
  // The water that the diary accounts for.
  pub readonly water: Int = 0,
  // What would be left of it if the jar had dried as fast as the contest allows.
  pub readonly least_water: Int = 0,
  pub readonly resting_temperature: Int,
  heated_to: Int? = none,
  // A level may have shown this much more water, if a moved crystal had taken some of the alum.
  pub readonly unsure_water: Int = 0,
  // A crystal that's weighed just after a top-up grew before it. This is none on a jar's first day.
  pub readonly morning: Morning? = none,
}
  claim 0 <= @least_water <= @water and @unsure_water >= 0

// How a jar stood this morning, and what has gone into it since, less any share that has left.
pub data Morning { least_water: Int, temperature: Int, added_water: Int = 0, added_alum: Int = 0 }

pub fn Jar.new(room_temperature: Int) -> Jar { Jar { resting_temperature: room_temperature } }

pub fn Jar.temperature(self) -> Int { @heated_to else @resting_temperature }

pub fn Jar.set_temperature(edit self, temperature: Int, was_heated: Bool) {
  if was_heated or temperature > warmest_room {
    @heated_to = temperature
  } else {
    (@resting_temperature, @heated_to) = (temperature, none)
  }
}

pub fn Jar.add_water(edit self, water: Int) {
  proved require water >= 0

  @water += water
  @least_water += water
  if edit @morning is some(morning) { morning.added_water += water }
}

// Alum that comes today can't have grown this morning, in less water than there is now.
pub fn Jar.add_alum(edit self, alum: Int) {
  if edit @morning is some(morning) { morning.added_alum += alum }
}

// The rest of the jar's alum is solid: a crust, or growth that hasn't been weighed yet.
pub fn Jar.dissolved(self, contest: Contest, alum: Int) -> Int {
  claim result == min(alum, @water * contest.dissolves(@temperature()) / 100_000)

  min(alum, contest.capacity(@water, @temperature()))
}

fn volume_of(alum: Int) -> Int { scale(alum, 1000, alum_density) }

// Dissolved alum takes up room, so there's more liquid than water.
pub fn Jar.liquid(self, contest: Contest, alum: Int) -> Int {
  @water + volume_of(@dissolved(contest, alum))
}

// There's least water in some liquid if it's saturated.
pub fn Jar.least_water_in(self, contest: Contest, liquid: Int) -> Int {
  scale(liquid, hundred_ml, hundred_ml + volume_of(contest.dissolves(@temperature())))
}

// This undoes `liquid`. Either all the alum is dissolved, or the liquid is saturated. Up to
// `promised` of that alum may really have left on a crystal.
pub fn Jar.set_liquid(edit self, contest: Contest, alum: Int, promised: Int, liquid: Int) {
  proved require liquid >= 0

  @water = max(liquid - volume_of(alum), @least_water_in(contest, liquid))
  @least_water = @water
  @unsure_water = max(0, liquid - volume_of(alum - promised) - @water)

  // Water that's here now, and wasn't added today, can't have dried up by this morning.
  if edit @morning is some(morning) {
    morning.least_water = max(morning.least_water, @water - morning.added_water)
  }
}

// The alum that stays dissolved even if the jar is as cool and as dry as it can have been.
pub fn Jar.least_capacity(self, contest: Contest) -> Int {
  now = @capacity_now(contest)
  min(now, @capacity_this_morning(contest) else now)
}

fn Jar.capacity_now(self, contest: Contest) -> Int {
  contest.capacity(@least_water, min(@resting_temperature, @temperature()))
}

pub fn Jar.capacity_this_morning(self, contest: Contest) -> Int? {
  morning = try @morning
  contest.capacity(morning.least_water, morning.temperature) + morning.added_alum
}

pub fn Jar.stand(edit self, contest: Contest, days: Int) {
  proved require days > 0

  // Drying is never assumed, only allowed for, and at no more than the contest's rate.
  claim @water == old @water
  claim @least_water == max(0, old @least_water - days * contest.daily_evaporation)

  @heated_to = none
  @least_water = max(0, @least_water - days * contest.daily_evaporation)
  @morning = Morning { least_water: @least_water, temperature: @resting_temperature }
}

// Rules out the drying that would have left less water than this in the morning.
pub fn Jar.start_day_with(edit self, least_water: Int) {
  claim @water == old @water and @least_water >= old @least_water

  @least_water = max(@least_water, min(least_water, @water))
  if edit @morning is some(morning) { morning.least_water = @least_water }
}

// A fraction of a jar's contents.
pub data Share { part: Int, whole: Int } where whole > 0

pub fn Share.is_whole(self) -> Bool { @part == @whole }
pub fn Share.taken_from(self, amount: Int) -> Int { scale(amount, @part, @whole) }

// Takes a share of the water out, and returns it as if it were in a jar of its own. The `alum` is
// what goes with it.
pub fn Jar.pour_out(edit self, contest: Contest, share: Share, alum: Int) -> Jar {
  proved require 0 <= share.part <= share.whole
  claim result.water == old @water * share.part / share.whole
    and @water + result.water == old @water

  poured = Jar {
    ..self,
    water: share.taken_from(@water),
    least_water: share.taken_from(@least_water),
    unsure_water: share.taken_from(@unsure_water),
    morning: none,
  }

  @water -= poured.water
  @least_water -= poured.least_water
  @unsure_water -= poured.unsure_water
  if edit @morning is some(morning) { morning.pour_out(contest, share, alum) }
  poured
}

// Water that has gone holds no alum back. But no more can have gone from what the jar was holding
// back than went with the liquid, or a pour would turn today's powder into this morning's growth.
fn Morning.pour_out(edit self, contest: Contest, share: Share, alum: Int) {
  water = share.taken_from(@least_water)
  @least_water -= water
  @added_water -= share.taken_from(@added_water)
  @added_alum -= min(share.taken_from(@added_alum), alum - contest.capacity(water, @temperature))
}

pub fn Jar.pour_in(edit self, poured: Jar) {
  if edit @morning is some(morning) { morning.added_water += poured.water }
  if @water == 0 {
    self = Jar { ..poured, morning: @morning }
    return
  }

  warming = scale(poured.temperature() - @temperature(), poured.water, @water + poured.water)
  if warming != 0 { @heated_to = @temperature() + warming }
  @water += poured.water
  @least_water += poured.least_water
  @unsure_water += poured.unsure_water
}
