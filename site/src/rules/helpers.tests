// Short ways to write a diary in a test.
import time { Date }
import ./event { Event, Mix, Weighing }
import ./ledger { Label }
import ./reading { Reading, Unit }

// Reads a measurement such as "4.2 g" or "50 percent".
pub fn wrote(text: Str) -> Reading {
  (number, name) = text.cut(' ')
  unit = Unit.from_name(name else "") else panic("no such unit")
  Reading.parse(number, unit) else panic("not a number")
}

// Day 1 is 1 March 2027.
pub fn day(number: Int) -> Date {
  Date { year: 2027, month: 3, day: 1 }.plus_days(number - 1) else panic("no such day")
}

pub fn mix(jar: Label, powder: Str, water: Str, temperature: Str = "60 celsius") -> Event {
  :mix(Mix { jar, powder: wrote(powder), water: wrote(water), temperature: wrote(temperature) })
}

pub fn weigh(crystal: Label, jar: Label, weight: Str) -> Event {
  :weigh(Weighing { crystal, jar, weight: wrote(weight) })
}
