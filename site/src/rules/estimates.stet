// The ledger follows a pour as if the jar hadn't dried. If it had, some of that alum was already
// solid and stayed behind, so every amount from there on is an estimate. This keeps how far out
// each may be, and finds the ones that have to change together when a jar turns out to have more.
import ./ledger { Label, Place }

// How much less alum there may really be than the ledger says, and how much more.
pub data Leeway { less: Int = 0, more: Int = 0 } where less >= 0 and more >= 0

// What's left once the estimate has been raised, or lowered if the change is negative.
fn Leeway.after(self, change: Int) -> Leeway {
  Leeway { less: @less + change, more: @more - change }
}

// A junction is a moment when liquid leaves a jar or comes into one. Alum goes from one junction to
// another along a leg, either by being poured or by staying in its jar.
data Leg { from: Int, to: Int, leeway: Leeway }

// Every spill leads to this junction.
const drain = 0

// The leeway in what a place holds now, and the junction where that last changed.
data Holding { junction: Int, leeway: Leeway }

pub type Estimates {
  holdings: Map<Place, Holding> = Map(),
  // The bench is copied at every entry, and the copies share these.
  legs: List<Frozen<Leg>> = [],
  next_junction: Int = drain + 1,
}
  claim every place, _ in @holdings { place is :jar(_) | :lost }

pub fn Estimates.new() -> Estimates { Estimates {} }

pub fn Estimates.at(self, place: Place) -> Leeway {
  claim place is :jar(_) | :lost or result.less == 0

  @holdings.get(place)?.leeway else Leeway {}
}

// Records the leeway in the alum that goes with some liquid, and in what stays in its jar.
pub fn Estimates.pour(edit self, from: Label, to: Place, goes: Leeway, stays: Leeway) {
  proved require to is :jar(_) | :lost and to != :jar(from)
  claim @at(:jar(from)) == stays
  claim @at(to).less == old @at(to).less + goes.less
    and @at(to).more == old @at(to).more + goes.more
  claim every other: Place {
    other == :jar(from) or other == to or @at(other) == old @at(other)
  }

  if goes == Leeway {} and stays == @at(:jar(from)) { return }

  joined = Leeway { less: @at(to).less + goes.less, more: @at(to).more + goes.more }
  start = @add_junction(:jar(from))
  end = if to == :lost { drain } else { @add_junction(to) }
  @legs.push(Frozen.of(Leg { from: start, to: end, leeway: goes }))
  @holdings[:jar(from)] = Holding { junction: start, leeway: stays }
  @holdings[to] = Holding { junction: end, leeway: joined }
}

fn Estimates.add_junction(edit self, place: Place) -> Int {
  junction = @next_junction
  @next_junction += 1
  if @holdings.get(place) is some(held) {
    @legs.push(Frozen.of(Leg { from: held.junction, to: junction, leeway: held.leeway }))
  }

  junction
}

// Solid has come out of a jar, which shows that all of its alum was there but for `spare`.
pub fn Estimates.confirm(edit self, jar: Label, spare: Int) {
  proved require spare >= 0
  claim @at(:jar(jar)).less <= spare and @at(:jar(jar)).more == old @at(:jar(jar)).more
  claim every other: Place { other == :jar(jar) or @at(other) == old @at(other) }

  if edit @holdings.get(:jar(jar)) is some(held) { held.leeway.less = min(held.leeway.less, spare) }
}

// Raises the estimate of a jar's alum by up to `wanted`, and lowers another place's by as much. It
// returns that place and the amount, or none if the jar can have no more.
pub fn Estimates.take_back(edit self, jar: Label, wanted: Int) -> (Place, Int)? {
  proved require wanted > 0
  claim if result is some((giver, amount)) {
    giver is :jar(_) | :lost
      and giver != :jar(jar)
      and 0 < amount <= min(wanted, old @at(:jar(jar)).more)
      and @at(:jar(jar)).more == old @at(:jar(jar)).more - amount
      and @at(:jar(jar)).less == old @at(:jar(jar)).less + amount
      and @at(giver).more == old @at(giver).more + amount
      and @at(giver).less == old @at(giver).less - amount
      and every other: Place {
        other == :jar(jar) or other == giver or @at(other) == old @at(other)
      }
  } else {
    identical(self, old self)
  }

  home = copy try @holdings.get(:jar(jar))
  if home.leeway.more == 0 { return none }

  var givers = Map<Int, Place>()
  for place, it in @holdings {
    invariant every _, giver in givers { giver != :jar(jar) and @at(giver).less > 0 }

    if place != :jar(jar) and it.leeway.less > 0 { givers[it.junction] = place }
  }

  (giver, hops) = try @route(home.junction, givers)
  held = copy try @holdings.get(giver)
  var amount = min(wanted, min(home.leeway.more, held.leeway.less))
  for hop in hops {
    invariant amount > 0

    amount = min(amount, hop.room)
  }

  for hop in hops {
    @legs[hop.leg].edit_value(leg => {
      leg.leeway = leg.leeway.after(if hop.to == leg.to { -amount } else { amount })
    })
  }

  @holdings[:jar(jar)] = Holding { ..home, leeway: home.leeway.after(amount) }
  @holdings[giver] = Holding { ..held, leeway: held.leeway.after(-amount) }
  (giver, amount)
}

// A junction that's short of alum can send less along a later leg, or be sent more along an earlier
// one. Either way, the junction at the leg's other end is then short.
data Hop { leg: Int, from: Int, to: Int, room: Int } where room > 0

// The fewest hops from a junction to one of the givers. Later pours are tried first.
fn Estimates.route(self, start: Int, givers: Map<Int, Place>) -> (Place, List<Hop>)? {
  claim if result is some((giver, _)) {
    any _, place in givers { place == giver }
  }

  var exits = List.filled(@next_junction, List<Hop>())
  for i, Leg { from, to, leeway } in reverse @legs {
    if leeway.less > 0 {
      exits[from].push(Hop { leg: i, from, to, room: leeway.less })
    }

    if leeway.more > 0 {
      exits[to].push(Hop { leg: i, from: to, to: from, room: leeway.more })
    }
  }

  var reached_by = Map<Int, Hop>(), waiting = Deque<Int>()
  waiting.push_back(start)
  while waiting.pop_front() is some(junction) {
    if givers.get(junction) is some(giver) {
      var hops = List<Hop>()
      while reached_by.get(hops.last()?.from else junction) is some(hop) { hops.push(hop) }
      return (giver, hops)
    }

    for hop in exits[junction] {
      if hop.to == start or reached_by.has(hop.to) { continue }
      reached_by[hop.to] = hop
      waiting.push_back(hop.to)
    }
  }

  none
}
