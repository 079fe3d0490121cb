// The parts that random diaries are drawn from. Unlike the pupil in world.tests, these write down
// anything at all, whether or not it could have happened.
import ./event { Destination, Event, Fate }
import ./helpers {
  breakage, finish, level, mix, move, pour, redissolve, reuse, scrape, spill, spill_powder,
  temperature, top_up, wash_out, weigh,
}
import ./ledger { Label }

// A few jars and awkward numbers make generated events meet each other.
pub type Few = Label where it <= 3
pub type Pick = Int where 0 <= it < 12
pub type Kind = Int where 0 <= it < 18
pub data Jotting { kind: Kind, number: Pick, day: u8, jar: Few, crystal: Few }
pub type Jottings = List<Jotting> where it.size <= 12

pub type Count = Int where 0 <= it <= 9
pub type Splash = Int where 1 <= it <= 30
pub type Drying = Int where 0 <= it <= 1500

pub const numbers: List<Text> = [
  "20", "50", "3.333", "100", "0.7", "250", "12.5", "0", "-4", "68", "0.001", "999999",
]

pub fn Jotting.event(self) -> Event {
  number = numbers[@number]
  match @kind {
    0 => mix(@jar, "{number} g", "150 ml")
    1 => weigh(@crystal, @jar, "{number} g")
    2 => redissolve(@crystal, @jar)
    3 => pour(@jar, @jar % 3 + 1, "{number} percent", with_solids: @crystal == 1)
    4 => spill(@jar, "{number} ml")
    5 => scrape(@jar, "{number} g", destination: Destination.all[@crystal - 1])
    6 => reuse(@jar, "{number} g")
    7 => top_up(@jar, "{number} litres")
    8 => level(@jar, "{number} ml")
    9 => temperature(@jar, "{number} celsius")
    10 => spill_powder("{number} oz")
    11 => move(@crystal, @jar, @jar % 3 + 1)
    12 => move(@crystal, @jar, none)
    13 => move(@crystal, none, @jar)
    14 => breakage(@crystal, @jar, "{number} g", none, Fate.all[@day % 3])
    15 => breakage(@crystal, @jar, "3 g", "{number} g", Fate.all[@day % 3])
    16 => wash_out(@jar)
    else => finish(@crystal, @jar, "{number} kg", "{number} inches")
  }
}

// Water comes 12.8 ml at a time, which can be halved nine times with nothing to round.
pub type Chore = top_up(Few) | mix(Few) | pour(from: Few, is_back: Bool, is_half: Bool) | spill(Few)

pub fn Chore.event(self) -> Event {
  match self {
    :top_up(jar) => top_up(jar, "12.8 ml")
    :mix(jar) => mix(jar, "1 g", "12.8 ml")
    :pour(from, is_back, is_half) =>
      pour(from, neighbour(from, is_back), if is_half { "50 percent" } else { "100 percent" })
    :spill(jar) => spill(jar, "50 percent")
  }
}

pub fn neighbour(jar: Few, is_back: Bool) -> Label {
  (if is_back { jar + 1 } else { jar }) % 3 + 1
}
