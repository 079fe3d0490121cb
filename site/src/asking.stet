// How a doubt is put to the pupil, and how it's reported to the judges.
import ./rules/doubt { Doubt }
import ./rules/event { Event, Field }
import ./rules/ledger { Place }
import ./rules/slips { Guess, sides }
import ./words { grams, letter, measures, millilitres }

// The fact that doesn't fit. The pupil and the judges both read this.
pub fn finding(doubt: Doubt, event: Event) -> Text {
  match doubt {
    :long_gap(days) => "This is {days} days after the entry before it."
    :unusual(field, is_high) =>
      "{written(event, field)} is far {if is_high { "more" } else { "less" }} than we'd expect."
    :hot_room => "{written(event, :temperature)} is very hot for a jar that wasn't heated."
    :not_enough(:crystal(crystal), _) => "The diary has no crystal {crystal} at this point."
    :not_enough(place, available) =>
      "The diary leaves {grams(available)} in {name(place)} at this point."
    :no_water(jar) => "The diary has no water in jar {letter(jar)} for this {solid(event)}."
    :wont_dissolve(capacity) => "That water would dissolve only about {grams(capacity)}."
    :too_much_liquid(jar, 0) => "The diary has no liquid in jar {letter(jar)} at this point."
    :too_much_liquid(jar, liquid) =>
      "Jar {letter(jar)} should hold no more than about {millilitres(liquid)}."
    :too_little_liquid(jar, least) =>
      "Jar {letter(jar)} should still hold at least about {millilitres(least)}."
    :impossible_growth(jar, most) =>
      "Even with all the alum in jar {letter(jar)}, it would weigh only {grams(most)}."
    :unlikely_growth(jar, most) =>
      "The water in jar {letter(jar)} holds on to its alum, so we'd expect {grams(most)} at most."
    :shrank(from) => "This crystal weighed {grams(from)} before, so it has shrunk a lot."
    :wrong_size(lightest, heaviest) =>
      "An alum crystal of that size weighs from {grams(lightest)} to {grams(heaviest)}."
    :too_fast(most) => "Growing takes time, so on this day we'd expect {grams(most)} at most."
  }
}

pub fn question(doubt: Doubt, event: Event) -> Text {
  match doubt {
    :long_gap(_) => "Are both dates right?"
    :unusual(_, _) => "Is that the unit you meant?"
    :hot_room => "Was the jar really that warm?"
    :not_enough(_, _) => "Could an earlier entry be missing, or out of order?"
    :no_water(_) => "How much water did you use?"
    :wont_dissolve(_) => "Did most of the {solid(event)} stay on the bottom?"
    :too_much_liquid(_, _) => "Is there a top-up or a pour that isn't written down?"
    :too_little_liquid(_, _) => "Is there a spill or a pour that isn't written down?"
    :impossible_growth(_, _) => "That's a big crystal! Could you check the weight and the jar?"
    :unlikely_growth(_, _) => "That grew fast! Did the jar get cold, or dry out a lot?"
    :shrank(_) => "Did some of it dissolve, or break off?"
    :wrong_size(_, _) => "Could you check the ruler and the scales?"
    :too_fast(_) => "That was quick! Could you check the weight and the dates?"
  }
}

// One side is shown with the other two, since its unit doesn't say which it is.
pub fn guess_text(guess: Guess) -> Text {
  shown = if guess.fields.any(field => sides.has(field)) { sides[..] } else { guess.fields[..] }
  measures(shown.filter_map(field => guess.event.reading(field)))
}

fn written(event: Event, field: Field) -> Text {
  event.reading(field)?.text() else panic("a doubt is about a reading that its event has")
}

fn solid(event: Event) -> Str {
  if event is :redissolve(_) { "crystal" } else { "powder" }
}

fn name(place: Place) -> Text {
  match place {
    :bag => "the bag"
    :jar(jar) => "jar {letter(jar)}"
    :crystal(crystal) => "crystal {crystal}"
    :leftovers => "the leftovers"
    :lost => "the losses"
  }
}
