// What the judges are told about the entered crystal.
import ./contest { Contest }
import ./diary { Entry }
import ./event { Dimensions }
import ./ledger { Label }
import ./reading { Reading }
import ./review { Review, is_waterless }

pub type Verdict =
  // Nothing in the diary raised a question.
  | possible
  // The pupil stands by everything that raised one.
  | explained
  | unanswered
  // The diary doesn't bring that much alum to the crystal, whatever the pupil has answered.
  | unaccounted

pub data Outcome {
  crystal: Label,
  weight: Reading,
  size: Dimensions,
  day: Int,
  // As much of the weight as the diary accounts for. The yield is worked out from this.
  accounted: Int,
  verdict: Verdict,
}

data Entered { crystal: Label, weight: Reading, size: Dimensions, day: Int }

// The latest final measurement counts, unless its crystal was weighed again or redissolved.
fn entered_crystal(review: Review) -> Entered? {
  claim if result is not none {
    review.steps.any(step => step.entry.writing.event is :weigh(_))
  }

  var entered: Entered? = none
  for step in review.steps {
    event = step.entry.writing.event
    if event is :weigh(weighing) and weighing.size is some(size) {
      entered = Entered { crystal: weighing.crystal, weight: weighing.weight, size, day: step.day }
    } else if event.crystal() == entered?.crystal {
      entered = none
    }
  }

  entered
}

pub fn outcome_of(review: Review) -> Outcome? {
  // No yield is over 100%, and no crystal passes that outweighs the powder taken from the bag.
  claim if result is some(it) { it.accounted <= review.bench.ledger.powder_used() }
  claim if result is some(it) and it.verdict != :unaccounted {
    it.weight.amount() <= review.bench.ledger.powder_used()
  }

  claim if result?.verdict == :possible { review.steps.all(step => step.questions.is_empty()) }

  Entered { crystal, weight, size, day } = try entered_crystal(review)
  accounted = review.bench.ledger.at(:crystal(crystal))
  verdict: Verdict = if weight.amount() > accounted {
    :unaccounted
  } else if review.steps.all(step => step.questions.is_empty()) {
    :possible
  } else if review.open_questions() == 0 {
    :explained
  } else {
    :unanswered
  }

  Outcome { crystal, weight, size, day, accounted, verdict }
}

// A diary with no water in it is never called possible.
pub proof fn no_crystal_without_water(contest: Contest, entries: [Entry]) {
  claim if is_waterless(entries) { outcome_of(Review(contest, entries))?.verdict != :possible }
}
