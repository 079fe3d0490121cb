// The ledger follows a pour as if the jar hadn't dried. If it had, some of that alum was already
// solid and stayed behind, so every amount from there on is an estimate. This keeps how far out
// each may be, and finds the ones that have to change together when a jar turns out to have more.
// A crystal that's moved without being weighed leaves its jar's alum an estimate in the same way.
import ./ledger { Label, Place }

// How much less alum there may really be than the ledger says, and how much more.
pub data Leeway { less: Int = 0, more: Int = 0 } where less >= 0 and more >= 0

// What's left once the estimate has been raised, or lowered if the change is negative.
fn Leeway.after(self, change: Int) -> Leeway {
  Leeway { less: @less + change, more: @more - change }
}

fn Leeway.plus(self, other: Leeway) -> Leeway {
  Leeway { less: @less + other.less, more: @more + other.more }
}

// A junction is a moment when liquid leaves a jar or comes into one, or a crystal leaves it. Alum
// goes from one junction to another along a leg, either by being poured or by staying in its jar.
data Leg { from: Int, to: Int, leeway: Leeway }

// Every spill leads to this junction.
const drain = 0

// The leeway in what a place holds now, and the junction where that last changed.
data Holding { junction: Int, leeway: Leeway }

// A crystal left a jar at this junction, and may have taken up to `most` that isn't traced to it.
data Promise { crystal: Label, jar: Label, junction: Int, most: Int, collected: Int = 0 }
  where most >= 0

pub type Estimates {
  holdings: Map<Place, Holding> = Map(),
  // The bench is copied at every entry, and the copies share these.
  legs: List<Frozen<Leg>> = [],
  next_junction: Int = drain + 1,
  // The earliest comes first.
  promises: List<Promise> = [],
}
  claim every place, _ in @holdings { place is :jar(_) | :lost }

pub fn Estimates.new() -> Estimates { Estimates {} }

pub fn Estimates.at(self, place: Place) -> Leeway {
  claim place is :jar(_) | :lost or result.less == 0

  @holdings.get(place)?.leeway else Leeway {}
}

// Records the leeway in the alum that goes with some liquid, and in what remains in its jar.
pub fn Estimates.pour(edit self, from: Label, to: Place, goes: Leeway, remains: Leeway) {
  proved require to is :jar(_) | :lost and to != :jar(from)
  claim @at(:jar(from)) == remains and identical(@promises, old @promises)
  claim @at(to).less == old @at(to).less + goes.less
    and @at(to).more == old @at(to).more + goes.more
  claim every other: Place {
    other == :jar(from) or other == to or @at(other) == old @at(other)
  }

  if goes == Leeway {} and remains == @at(:jar(from)) { return }

  joined = @at(to).plus(goes)
  start = @add_junction(:jar(from))
  end = if to == :lost { drain } else { @add_junction(to) }
  @legs.push(Frozen.of(Leg { from: start, to: end, leeway: goes }))
  @holdings[:jar(from)] = Holding { junction: start, leeway: remains }
  @holdings[to] = Holding { junction: end, leeway: joined }
}

fn Estimates.add_junction(edit self, place: Place) -> Int {
  junction = @next_junction
  @next_junction += 1
  if @holdings.get(place) is some(held) {
    @legs.push(Frozen.of(Leg { from: held.junction, to: junction, leeway: held.leeway }))
  }

  junction
}

// Solid has come out of a jar, which shows that all of its alum was there but for `unsure`.
pub fn Estimates.confirm(edit self, jar: Label, unsure: Int) {
  proved require unsure >= 0
  claim identical(@promises, old @promises)
  claim @at(:jar(jar)).less <= unsure and @at(:jar(jar)).more == old @at(:jar(jar)).more
  claim every other: Place { other == :jar(jar) or @at(other) == old @at(other) }

  if edit @holdings.get(:jar(jar)) is some(held) {
    held.leeway.less = min(held.leeway.less, unsure)
  }
}

// Raises the estimate of a jar's alum by up to `wanted`, and lowers another place's by as much. It
// returns that place and the amount, or none if the jar can have no more.
pub fn Estimates.take_back(edit self, jar: Label, wanted: Int) -> (Place, Int)? {
  proved require wanted > 0
  claim identical(@promises, old @promises)
  claim if result is some((giver, amount)) {
    giver is :jar(_) | :lost
      and giver != :jar(jar)
      and 0 < amount <= min(wanted, old @at(:jar(jar)).more)
      and @at(:jar(jar)).more == old @at(:jar(jar)).more - amount
      and @at(:jar(jar)).less == old @at(:jar(jar)).less + amount
      and @at(giver).more == old @at(giver).more + amount
      and @at(giver).less == old @at(giver).less - amount
      and every other: Place {
        other == :jar(jar) or other == giver or @at(other) == old @at(other)
      }
  } else {
    identical(self, old self)
  }

  home = copy try @holdings.get(:jar(jar))
  if home.leeway.more == 0 { return none }

  (giver, amount) = try @draw(home.junction, min(wanted, home.leeway.more), :jar(jar))
  @holdings[:jar(jar)] = Holding { ..home, leeway: home.leeway.after(amount) }
  (giver, amount)
}

// Records that a crystal has left a jar with up to `most` of its alum. The ledger has `in_jar` of
// that in the jar, and the rest would have to be taken back first.
pub fn Estimates.leave(edit self, crystal: Label, jar: Label, in_jar: Int, most: Int) {
  claim @promised_to(crystal) == old @promised_to(crystal) + max(0, most)
  claim every other: Label {
    other == crystal or @promised_to(other) == old @promised_to(other)
  }

  claim @at(:jar(jar)).less <= max(old @at(:jar(jar)).less, in_jar)
    and @at(:jar(jar)).more == old @at(:jar(jar)).more
  claim every other: Place { other == :jar(jar) or @at(other) == old @at(other) }

  if most <= 0 { return }

  leeway = Leeway { less: max(@at(:jar(jar)).less, in_jar), more: @at(:jar(jar)).more }
  junction = @add_junction(:jar(jar))
  @holdings[:jar(jar)] = Holding { junction, leeway }
  @promises.push(Promise { crystal, jar, junction, most })
}

// The most that a crystal could still collect from the jars that it has left.
pub spec fn Estimates.promised_to(self, crystal: Label) -> Int {
  claim result >= 0

  @promises.sum(promise => if promise.crystal == crystal { promise.most } else { 0 })
}

// How much of a jar's alum may really be on crystals that have been moved.
pub fn Estimates.promised_from(self, jar: Label) -> Int {
  claim 0 <= result <= @at(:jar(jar)).less

  held = @holdings.get(:jar(jar)) else return 0
  open = @promises.filter(promise => promise.most > 0)
  if open.is_empty() { return 0 }

  var givers = Map<Int, Place>()
  givers[held.junction] = :jar(jar)
  if @route(open.map(promise => promise.junction), givers) is none { return 0 }
  min(held.leeway.less, open.sum(promise => promise.most))
}

// Alum that a crystal gained in a jar, and the place that the ledger had it in.
pub data Gain { jar: Label, giver: Place, amount: Int }

// Finds up to `wanted` for a crystal, from the earliest jar that has any left to give.
pub fn Estimates.collect(edit self, crystal: Label, wanted: Int) -> Gain? {
  proved require wanted > 0
  claim every other: Label { @promised_to(other) <= old @promised_to(other) }
  claim if result is some(Gain { giver, amount, .. }) {
    giver is :jar(_) | :lost
      and 0 < amount <= min(wanted, old @promised_to(crystal) - @promised_to(crystal))
      and @at(giver).less == old @at(giver).less - amount
      and every other: Place { other == giver or @at(other) == old @at(other) }
  } else {
    every place: Place { @at(place) == old @at(place) }
  }

  for i in 0..@promises.size {
    promise = copy @promises[i]
    if promise.crystal != crystal or promise.most == 0 { continue }
    if @draw(promise.junction, min(wanted, promise.most), none) is some((giver, amount)) {
      @promises[i] = Promise {
        ..promise,
        most: promise.most - amount,
        collected: promise.collected + amount,
      }

      return Gain { jar: promise.jar, giver, amount }
    }

    @promises[i].most = 0
  }

  none
}

pub fn Estimates.collected_by(self, crystal: Label) -> Int {
  @promises.sum(promise => if promise.crystal == crystal { promise.collected } else { 0 })
}

pub fn Estimates.has_promises(self, crystal: Label) -> Bool {
  @promises.any(promise => promise.crystal == crystal)
}

// A crystal has been weighed or redissolved, so it has no more to collect.
pub fn Estimates.end_promises(edit self, crystal: Label) {
  claim every other: Label {
    @promised_to(other) == if other == crystal { 0 } else { old @promised_to(other) }
  }

  claim every place: Place {
    @at(place).less <= old @at(place).less and @at(place).more <= old @at(place).more
  }

  claim (old self).has_promises(crystal) or identical(self, old self)

  if not @has_promises(crystal) { return }

  @promises.retain(promise => promise.crystal != crystal)
  @narrow()
}

// Drops the leeway that only those promises needed, or a later spill would pass it off as drying.
// What leaves a junction one way can change only as far as what arrives, and the other ways out,
// allow.
fn Estimates.narrow(edit self) {
  claim identical(@promises, old @promises)
  claim every place: Place {
    @at(place).less <= old @at(place).less and @at(place).more <= old @at(place).more
  }

  var arriving = List.filled(@next_junction, Leeway {})
  var leaving = List.filled(@next_junction, Leeway {})
  for leg in @legs { leaving[leg.from] = leaving[leg.from].plus(leg.leeway) }
  for _, it in @holdings { leaving[it.junction] = leaving[it.junction].plus(it.leeway) }
  for it in @promises {
    leaving[it.junction] = leaving[it.junction].plus(Leeway { more: it.most })
  }

  // The legs into a junction come before those out of it.
  for edit leg in @legs {
    leeway = leg.leeway.within(arriving[leg.from], edit leaving[leg.from])
    arriving[leg.to] = arriving[leg.to].plus(leeway)
    if leeway != leg.leeway { leg.edit_value(it => it.leeway = leeway) }
  }

  for _, edit it in @holdings {
    it.leeway = it.leeway.within(arriving[it.junction], edit leaving[it.junction])
  }
}

// Narrows one way out of a junction, and the total of them all with it.
fn Leeway.within(self, arriving: Leeway, edit leaving: Leeway) -> Leeway {
  claim result.less <= @less and result.more <= @more

  others = Leeway { less: leaving.less - @less, more: leaving.more - @more }
  narrowed = Leeway {
    less: min(@less, arriving.less + others.more),
    more: min(@more, arriving.more + others.less),
  }

  leaving = others.plus(narrowed)
  narrowed
}

// Brings up to `wanted` to a junction from the nearest place, other than `taker`, that may have
// less than the ledger says.
fn Estimates.draw(edit self, junction: Int, wanted: Int, taker: Place?) -> (Place, Int)? {
  proved require wanted > 0
  claim identical(@promises, old @promises)
  claim if result is some((giver, amount)) {
    giver is :jar(_) | :lost
      and taker != giver
      and 0 < amount <= wanted
      and @at(giver).more == old @at(giver).more + amount
      and @at(giver).less == old @at(giver).less - amount
      and every other: Place { other == giver or @at(other) == old @at(other) }
  } else {
    identical(self, old self)
  }

  var givers = Map<Int, Place>()
  for place, it in @holdings {
    invariant every _, giver in givers { taker != giver and @at(giver).less > 0 }

    if taker != place and it.leeway.less > 0 { givers[it.junction] = place }
  }

  (giver, hops) = try @route([junction], givers)
  held = copy try @holdings.get(giver)
  var amount = min(wanted, held.leeway.less)
  for hop in hops {
    invariant amount > 0

    amount = min(amount, hop.room)
  }

  for hop in hops {
    @legs[hop.leg].edit_value(leg => {
      leg.leeway = leg.leeway.after(if hop.to == leg.to { -amount } else { amount })
    })
  }

  @holdings[giver] = Holding { ..held, leeway: held.leeway.after(-amount) }
  (giver, amount)
}

// A junction that's short of alum can send less along a later leg, or be sent more along an earlier
// one. Either way, the junction at the leg's other end is then short.
data Hop { leg: Int, from: Int, to: Int, room: Int } where room > 0

// The fewest hops from any of these junctions to one of the givers. Later pours are tried first.
fn Estimates.route(self, starts: [Int], givers: Map<Int, Place>) -> (Place, List<Hop>)? {
  claim if result is some((giver, _)) {
    any _, place in givers { place == giver }
  }

  var exits = List.filled(@next_junction, List<Hop>())
  for i, Leg { from, to, leeway } in reverse @legs {
    if leeway.less > 0 {
      exits[from].push(Hop { leg: i, from, to, room: leeway.less })
    }

    if leeway.more > 0 {
      exits[to].push(Hop { leg: i, from: to, to: from, room: leeway.more })
    }
  }

  var reached_by = Map<Int, Hop>(), waiting = Deque<Int>()
  var is_reached = List.filled(@next_junction, false)
  for start in starts {
    is_reached[start] = true
    waiting.push_back(start)
  }

  while waiting.pop_front() is some(junction) {
    if givers.get(junction) is some(giver) {
      var hops = List<Hop>()
      while reached_by.get(hops.last()?.from else junction) is some(hop) { hops.push(hop) }
      return (giver, hops)
    }

    for hop in exits[junction] {
      if is_reached[hop.to] { continue }
      is_reached[hop.to] = true
      reached_by[hop.to] = hop
      waiting.push_back(hop.to)
    }
  }

  none
}
