// How a doubt is put to the pupil.
import ./rules/doubt { Doubt }
import ./rules/event { Event }
import ./rules/finding { solid }
import ./rules/slips { Guess, sides }
import ./words { measures }

pub fn question(doubt: Doubt, event: Event) -> Text {
  match doubt {
    :long_gap(_) => "Are both dates right?"
    :missing_move(_, _) => "Is a move missing from the diary?"
    :unusual(_, _) => "Is that the unit you meant?"
    :hot_room => "Was the jar really that warm?"
    :not_enough(_, _) => "Could an earlier entry be missing, or out of order?"
    :no_water(_) => "How much water did you use?"
    :wont_dissolve(_) => "Did most of the {solid(event)} stay on the bottom?"
    :too_much_liquid(_, _) => "Is there a top-up or a pour that isn't written down?"
    :too_little_liquid(_, _) => "Is there a spill or a pour that isn't written down?"
    :not_drained(_) => "Is a pour or a spill missing from the diary?"
    :impossible_growth(_, _) => "That's a big crystal! Could you check the weight and the jar?"
    :unlikely_growth(_, _) => "That grew fast! Did the jar get cold, or dry out a lot?"
    :grew_while_out(_) => "Was it still wet, or had it gone back into a jar?"
    :shrank(_) if event is :breakage(_) => "Did some of it dissolve, or is there another piece?"
    :shrank(_) => "Did some of it dissolve, or break off?"
    :wrong_size(_, _) => "Could you check the ruler and the scales?"
    :too_fast(_) => "That was quick! Could you check the weight and the dates?"
    :no_temperature(_, _) => "How warm was the mix?"
  }
}

// One side is shown with the other two, since its unit doesn't say which it is. So is one part of a
// broken crystal.
pub fn guess_text(guess: Guess) -> Text {
  if guess.event is :breakage(it) and it.piece is some(piece) {
    return "{it.left.text()} left and a piece of {piece.text()}"
  }

  shown = if guess.fields.any(field => sides.has(field)) { sides[..] } else { guess.fields[..] }
  measures(shown.filter_map(field => guess.event.reading(field)))
}
