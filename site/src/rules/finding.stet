// The fact that doesn't fit, as the pupil and the judges both read it. An answer is saved with
// these words, so rewording one opens its answered questions again.
import ../words { grams, letter, millilitres }
import ./doubt { Doubt }
import ./event { Event, Field }
import ./ledger { Place }
import ./reading { decimal_text }

pub fn finding(doubt: Doubt, event: Event) -> Text {
  if event is :breakage(_) and doubt.topic() is :growth | :shrinking | :pace {
    return "{fact(doubt, event)} That's for the whole crystal, with its piece."
  }

  fact(doubt, event)
}

fn fact(doubt: Doubt, event: Event) -> Text {
  match doubt {
    :long_gap(days) => "This is {days} days after the entry before it."
    :missing_move(crystal, left) if left.seen == :moved_out =>
      "Crystal {crystal} was taken out of jar {letter(left.jar)}, and hasn't been moved back."
    :missing_move(crystal, left) =>
      "The diary last had crystal {crystal} in jar {letter(left.jar)}."
    :unusual(field, is_high) =>
      "{written(event, field)} is far {if is_high { "more" } else { "less" }} than we'd expect."
    :hot_room => "{written(event, :temperature)} is very hot for a jar that wasn't heated."
    :not_enough(:crystal(crystal), _) => "The diary has no crystal {crystal} at this point."
    :not_enough(place, available) =>
      "The diary leaves {grams(available)} in {name(place)} at this point."
    :no_water(jar) => "The diary has no water in jar {letter(jar)} for this {solid(event)}."
    :wont_dissolve(capacity) => "That water would dissolve only about {grams(capacity)}."
    :too_much_liquid(jar, 0) => "The diary has no liquid in jar {letter(jar)} at this point."
    :too_much_liquid(jar, liquid) =>
      "Jar {letter(jar)} should hold no more than about {millilitres(liquid)}."
    :too_little_liquid(jar, least) =>
      "Jar {letter(jar)} should still hold at least about {millilitres(least)}."
    :not_drained(jar) =>
      "The diary still has liquid in jar {letter(jar)}, so we can't tell how much crust went."
    :impossible_growth(jar, most) =>
      "Even with all the alum in jar {letter(jar)}, it would weigh only {grams(most)}."
    :unlikely_growth(jar, most) =>
      "The water in jar {letter(jar)} holds on to its alum, so we'd expect {grams(most)} at most."
    :grew_while_out(most) =>
      "A crystal doesn't grow out of the liquid, so we'd expect {grams(most)} at most."
    :shrank(from) => "This crystal weighed {grams(from)} before, so it has shrunk a lot."
    :wrong_size(lightest, heaviest) =>
      "An alum crystal of that size weighs from {grams(lightest)} to {grams(heaviest)}."
    :too_fast(most) => "Growing takes time, so on this day we'd expect {grams(most)} at most."
    :no_temperature(jar, assumed) =>
      "With no temperature to go on, we assumed {decimal_text(assumed, 3)} °C, "
        + "so some alum stayed in jar {letter(jar)} when it was poured."
  }
}

fn written(event: Event, field: Field) -> Text {
  event.reading(field)?.text() else panic("a doubt is about a reading that its event has")
}

pub fn solid(event: Event) -> Str {
  if event is :redissolve(_) { "crystal" } else { "powder" }
}

fn name(place: Place) -> Text {
  match place {
    :bag => "the bag"
    :jar(jar) => "jar {letter(jar)}"
    :crystal(crystal) => "crystal {crystal}"
    :leftovers => "the leftovers"
    :lost => "the losses"
  }
}
