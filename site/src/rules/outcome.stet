// What the judges are told about the entered crystal.
import ./bag { written_as_mixed }
import ./contest { Contest }
import ./diary { Entry }
import ./event { Dimensions }
import ./half_gram { half_gram }
import ./ledger { Label, crystal_is_apart }
import ./reading { Reading }
import ./review { Review, is_waterless, pace_limit, was_out_at_once }

pub type Verdict =
  // Nothing in the diary raised a question.
  | possible
  // The pupil stands by everything that raised one.
  | explained
  | unanswered
  // The diary doesn't bring that much alum to the crystal, whatever the pupil has answered.
  | unaccounted

pub data Outcome {
  crystal: Label,
  weight: Reading,
  size: Dimensions,
  day: Int,
  // As much of the weight as the diary accounts for. The yield is worked out from this.
  accounted: Int,
  // The rest of a weight that passes, which is put down to the scales.
  forgiven: Int,
  verdict: Verdict,
}

// `mixed` is the new powder that had been mixed by then.
data Entered { crystal: Label, weight: Reading, size: Dimensions, day: Int, mixed: Int }

spec fn is_written(review: Review, crystal: Label, weight: Reading, size: Dimensions) -> Bool {
  any step in review.steps {
    step.entry.writing.event is :weigh(it)
      and it.crystal == crystal
      and it.weight == weight
      and it.size == size
  }
}

// The latest final measurement counts, unless anything but being taken out has happened to its
// crystal since.
fn entered_crystal(review: Review) -> Entered? {
  claim if result is some(it) { is_written(review, it.crystal, it.weight, it.size) }
  claim if result is some(it) {
    any step in review.steps { step.before.bag.new_powder_mixed == it.mixed }
  }

  var entered: Entered? = none
  for step in review.steps {
    event = step.entry.writing.event
    if event is :weigh(weighing) and weighing.size is some(size) {
      (crystal, weight) = (weighing.crystal, weighing.weight)
      entered = Entered {
        crystal,
        weight,
        size,
        day: step.day,
        mixed: step.before.bag.new_powder_mixed,
      }
    } else if event.crystal() == entered?.crystal and not (event is :move(it) and it.to is none) {
      entered = none
    }
  }

  entered
}

pub fn outcome_of(review: Review) -> Outcome? {
  spec ledger = review.bench.ledger

  // The judges see a final measurement just as the diary has it.
  claim if result is some(it) { is_written(review, it.crystal, it.weight, it.size) }

  // The yield counts only the crystal's own alum, and none that's unused, lost or left over.
  claim if result is some(it) {
    it.accounted == ledger.at(:crystal(it.crystal))
      and it.accounted <= ledger.out_of_bag() - ledger.at(:lost) - ledger.at(:leftovers)
  }

  // Whatever the pupil answers, a crystal passes just if all of its weight is accounted for, apart
  // from half a gram that doesn't take it above the powder mixed.
  claim if result is some(it) and entered_crystal(review) is some(entered) {
    (weight, most) = (it.weight.amount(), max(it.accounted, min(it.accounted + 500, entered.mixed)))
    (it.verdict == :unaccounted) == (weight > most)
  }

  claim if result is some(it) and it.verdict != :unaccounted {
    it.forgiven == max(0, it.weight.amount() - it.accounted)
  }

  claim if result is some(it) and it.verdict != :unaccounted {
    (it.verdict == :possible) == review.steps.all(step => step.questions.is_empty())
  }

  claim if result?.verdict == :explained {
    every step in review.steps { step.questions.all(question => question.answer is not none) }
  }

  Entered { crystal, weight, size, day, mixed } = try entered_crystal(review)
  accounted = review.bench.ledger.at(:crystal(crystal))
  proof crystal_is_apart(review.bench.ledger, crystal)
  over = max(0, weight.amount() - accounted)
  forgiven = if over <= half_gram and weight.amount() <= mixed { over } else { 0 }
  verdict: Verdict = if over > forgiven {
    :unaccounted
  } else if review.steps.all(step => step.questions.is_empty()) {
    :possible
  } else if review.open_questions() == 0 {
    :explained
  } else {
    :unanswered
  }

  Outcome { crystal, weight, size, day, accounted, forgiven, verdict }
}

// Dropped powder, and alum that's redissolved or reused, never add to what a crystal may weigh.
pub proof fn no_crystal_outweighs_its_powder(contest: Contest, entries: [Entry]) {
  claim if outcome_of(Review(contest, entries)) is some(it) {
    it.accounted <= min(contest.issued, written_as_mixed(entries))
      and (it.verdict == :unaccounted
        or it.weight.amount()
          <= min(it.accounted + 500, min(contest.issued, written_as_mixed(entries))))
  }
}

// Nor does crust that goes back in the bag and is mixed again.
pub proof fn no_crust_counts_twice(contest: Contest, entries: [Entry]) {
  spec review = Review(contest, entries)
  claim if outcome_of(review) is some(it) and it.verdict != :unaccounted {
    it.weight.amount() <= review.bench.ledger.out_of_bag()
      or was_out_at_once(review.steps, it.weight.amount())
  }
}

// If a weight is called possible, no crystal in the diary ever outgrew the table.
pub proof fn no_crystal_outgrows_the_table(contest: Contest, entries: [Entry]) {
  spec review = Review(contest, entries)
  claim if outcome_of(review)?.verdict == :possible {
    every step in review.steps { step.before.keeps_to_table(step.entry.writing.event) }
  }
}

// If it's possible with notes, one of them is about each weighing that did.
pub proof fn no_answer_hides_growth(contest: Contest, entries: [Entry]) {
  spec review = Review(contest, entries)
  claim if outcome_of(review)?.verdict == :explained {
    every step in review.steps {
      step.before.keeps_to_table(step.entry.writing.event)
        or step.questions.any(question => question.doubt.topic() == :growth)
    }
  }
}

// No crystal passes if any weighing or break outgrew the contest's pace, unless that very question
// has an answer.
pub proof fn no_crystal_outgrows_the_pace(contest: Contest, entries: [Entry], at: Int) {
  require 0 <= at < entries.size

  spec review = Review(contest, entries)
  claim if outcome_of(review)?.verdict is some(:possible | :explained)
      and review.steps[at].before.weighed_in(entries[at].writing.event) is some(it)
      and pace_limit(contest, entries, at, review.steps[at].before) is some(most)
      and it.weight > most {
    review.steps[at].questions.any(
      asked => asked.doubt == :too_fast(most) and asked.answer is not none
    )
  }
}

// A diary with no water in it is never called possible, whatever levels it gives.
pub proof fn no_crystal_without_water(contest: Contest, entries: [Entry]) {
  claim if is_waterless(entries) { outcome_of(Review(contest, entries))?.verdict != :possible }
}
