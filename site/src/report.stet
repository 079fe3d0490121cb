// The note that the page writes for the judges.
import ./rules/contest { Contest }
import ./rules/outcome { Outcome, Verdict }
import ./rules/reading { decimal_text }
import ./rules/review { Question, Review, Step }
import ./words { describe, grams }

pub table headline(verdict: Verdict) -> Str {
  :possible    => "This weight is possible"
  :explained   => "Possible, with notes for the judges"
  :unanswered  => "Some questions are still open"
  :unaccounted => "The diary doesn't account for this weight"
}

// This rounds down, so that a yield is never overstated.
pub fn percent(part: Int, whole: Int) -> Text {
  require whole > 0

  "{decimal_text(part * 1000 / whole, 1)}%"
}

pub fn summary(review: Review, outcome: Outcome) -> Text {
  ledger = review.bench.ledger
  used = review.most_out_of_bag()
  var sentences: List<Text> = [
    "The diary takes {grams(used)} from the {grams(ledger.issued)} of alum that was issued.",
  ]
  if outcome.verdict == :unaccounted {
    sentences.push(
      "The crystal is entered as {outcome.weight.text()}, but only {grams(outcome.accounted)} can be traced to it."
    )
  } else if outcome.forgiven > 0 {
    // These two aren't rounded, so that they add up to the weight however small the second is.
    (traced, forgiven) = (decimal_text(outcome.accounted, 3), decimal_text(outcome.forgiven, 3))
    share = percent(outcome.accounted, used)
    sentences.push(
      "Of the crystal's {outcome.weight.text()}, {traced} g can be traced to that powder, and is {share} of it."
    )
    sentences.push("The other {forgiven} g is put down to the scales.")
  } else if used > 0 {
    sentences.push(
      "All {outcome.weight.text()} of the crystal can be traced to that powder, and is {percent(outcome.accounted, used)} of it."
    )
  }

  recycled = review.steps.sum(redissolved)
  if recycled > 0 {
    sentences.push(
      "Along the way {grams(recycled)} of crystal was redissolved, which isn't counted as new powder."
    )
  }

  broken = review.steps.sum(broken_off)
  if broken > 0 {
    sentences.push("In all, {grams(broken)} of crystal broke off.")
  }

  crust_put_back = review.steps.sum(put_back)
  if crust_put_back > 0 {
    sentences.push("In all, {grams(crust_put_back)} of crust went back in the bag.")
  }

  sentences.join(" ")
}

fn redissolved(step: Step) -> Int {
  :redissolve(it) = step.entry.writing.event else return 0
  step.before.ledger.at(:crystal(it.crystal))
}

// As much of a piece as the diary could trace.
fn broken_off(step: Step) -> Int {
  :breakage(it) = step.entry.writing.event else return 0
  unused = step.before.within_reach(it.crystal, it.jar) - step.after.ledger.at(:crystal(it.crystal))
  min(step.before.piece_of(it), unused)
}

// Only crust adds to the bag.
fn put_back(step: Step) -> Int {
  max(0, step.after.ledger.at(:bag) - step.before.ledger.at(:bag))
}

// One line for each measurement that's in doubt.
pub fn doubts(review: Review) -> List<Text> {
  review.steps.flat_map(step => step.questions.map(question => doubt_line(step, question)))
}

fn doubt_line(step: Step, question: Question) -> Text {
  event = step.entry.writing.event
  reply = match question.answer {
    none => "Not answered yet."
    some("") => "The pupil says that it's right."
    some(reason) => "The pupil says that it's right: “{reason}”"
  }

  "Day {step.day}: {describe(event)} {question.finding} {reply}"
}

// A pupil can change these figures, so the judges are shown which were used.
pub fn assumptions(contest: Contest) -> Text {
  room = decimal_text(contest.room_temperature, 3)
  drying = decimal_text(contest.daily_evaporation, 3)
  growth = decimal_text(contest.fastest_growth, 3)
  rows = contest.solubility.map(
    row => "{decimal_text(row.dissolves, 3)} at {decimal_text(row.temperature, 3)} °C"
  )
  "Checked for a room at {room} °C, and up to {drying} ml of drying a day. "
    + "Fastest growth: {growth} g a day. "
    + "Grams that dissolve in 100 ml: {rows.join(", ")}."
}
