// Goes through a whole diary from its first day, and notes the bench and the questions at each
// entry.
import time { Date }
import ./bag { written_as_mixed, written_as_taken }
import ./bench { Bench, Weighed }
import ./contest { Contest }
import ./diary { Entry, Topic, events_on }
import ./doubt { Context, Doubt, check_place, doubts_about, numbers_fit }
import ./event { Event }
import ./finding { finding }
import ./later_water { has_no_water_or_level, water_after }
import ./levels { water_seen }
import ./pace { heaviest_in_time }
import ./slips { Guess, guesses }
import ./warmth { assumed_temperature }

pub data Question {
  doubt: Doubt,
  finding: Text,
  guesses: List<Guess>,
  answer: Text?,
  // The last reason that was given on this topic, perhaps when the finding read differently.
  last_reason: Text?,
}

// A question counts as answered just if the pupil answered it in the words that it has now, or
// before the words were kept.
pub spec fn Question.is_true_to(self, entry: Entry) -> Bool {
  opaque

  answers = entry.answers
    .filter(given => given.topic == @doubt.topic())
    .filter(given => given.finding is none or given.finding == @finding)
  if @answer is some(reason) {
    answers.any(given => given.reason == reason)
  } else {
    answers.is_empty()
  }
}

pub data Step {
  entry: Entry,
  // The diary's first day is day 1.
  day: Int,
  before: Bench,
  after: Bench,
  questions: List<Question>,
}

pub fn Step.open_questions(self) -> Int { @questions.count(question => question.answer is none) }

// Once these questions are all answered, the judges have been told if a crystal outgrew the table,
// a level wrote off most of a jar's water, or a jar was washed out with liquid in it. A question
// about something else won't do.
pub spec fn tells_all(questions: [Question], before: Bench, event: Event) -> Bool {
  opaque

  is_low = event is :level(it) and 2 * it.liquid.amount() < before.jar(it.jar).least_water
  questions.any(question => question.answer is none)
    or ((before.keeps_to_table(event) or asks_about(questions, :growth))
      and (not is_low or asks_about(questions, :drying))
      and (not before.washes_out_liquid(event) or asks_about(questions, :liquid)))
}

// Once they're all answered, the judges have been told too if a crystal weighed more than `most`.
pub spec fn tells_pace(questions: [Question], weighed: Weighed?, most: Int?) -> Bool {
  opaque

  it = weighed else return true
  limit = most else return true
  it.weight <= limit
    or questions.any(question => question.answer is none)
    or questions.any(question => question.doubt == :too_fast(limit))
}

// The most that the pace allows for an entry, given the bench just before it.
pub fn pace_limit(contest: Contest, entries: [Entry], at: Int, before: Bench) -> Int? {
  broken_off = before.broken_off_today(entries[at].writing.event)
  heaviest_in_time(contest, entries, at, broken_off: broken_off)
}

// An entry that disagrees with its crystal's last move is asked about that.
pub spec fn tells_place(questions: [Question], before: Bench, event: Event) -> Bool {
  opaque

  doubt = check_place(before, event) else return true
  questions.any(question => question.doubt == doubt)
}

spec fn asks_about(questions: [Question], topic: Topic) -> Bool {
  questions.any(question => question.doubt.topic() == topic)
}

pub type Review { pub readonly steps: List<Step>, pub readonly bench: Bench }

pub fn Review.open_questions(self) -> Int { @steps.sum(step => step.open_questions()) }

// The most that has been out of the bag at once. Crust that goes back doesn't lower it, and doesn't
// raise it by being used again.
pub fn Review.most_out_of_bag(self) -> Int {
  claim every step in @steps { step.after.ledger.out_of_bag() <= result }
  claim was_out_at_once(@steps, result)

  @steps.map(step => step.after.ledger.out_of_bag()).max() else 0
}

// No entry mixes or adds any water, though some may give a level.
pub spec fn is_waterless(entries: [Entry]) -> Bool {
  entries.all(entry => entry.writing.event.reading(:water) is none)
}

pub spec fn was_out_at_once(steps: [Step], alum: Int) -> Bool {
  alum <= 0 or steps.any(step => alum <= step.after.ledger.out_of_bag())
}

spec fn Step.put_back(self) -> Int { @before.put_back(@entry.writing.event) }

// What an entry takes from the bag, as far as there's powder in it.
spec fn Step.taken(self) -> Int {
  min(written_as_taken(@entry.writing.event), @before.ledger.at(:bag))
}

// The entries have to be in order of date.
pub fn Review.new(contest: Contest, entries: [Entry]) -> Review {
  // Every entry comes through as it was written, however doubtful it is.
  claim result.steps.size == entries.size
  claim every i, step in result.steps { step.entry == entries[i] }

  // After each one, the ledger adds up to what the contest issued.
  claim every step in result.steps { step.after.ledger.issued == contest.issued }
  claim result.bench.ledger.issued == contest.issued

  // What's out of the bag is what's taken from it, less the crust that's put back.
  claim result.bench.ledger.out_of_bag() == result.steps.sum(step => step.taken() - step.put_back())
  claim 0
    <= min(contest.issued, entries.sum(entry => written_as_taken(entry.writing.event)))
      - result.bench.ledger.out_of_bag()
    <= result.steps.sum(step => step.put_back())

  // Powder that's lost straight from the bag never turns up again.
  claim result.bench.ledger.out_of_bag() - result.bench.ledger.at(:lost)
    <= written_as_mixed(entries)

  claim every step in result.steps {
    step.before.bag.new_powder_mixed <= min(contest.issued, written_as_mixed(entries))
  }

  // Going round by the bag adds nothing: no more counts as mixed than has been out of it at once.
  claim every step in result.steps {
    was_out_at_once(result.steps, step.before.bag.new_powder_mixed)
  }

  // Each entry moves the alum that it should, and no other.
  claim every step in result.steps {
    step.before.leads_to(step.entry.writing.event, step.after.ledger)
  }

  claim every step in result.steps {
    tells_all(step.questions, step.before, step.entry.writing.event)
  }

  claim every step in result.steps {
    tells_place(step.questions, step.before, step.entry.writing.event)
  }

  claim every at, step in result.steps {
    tells_pace(
      step.questions,
      step.before.weighed_in(step.entry.writing.event),
      pace_limit(contest, entries, at, step.before),
    )
  }

  claim every step in result.steps { step.questions.all(asked => asked.is_true_to(step.entry)) }

  // Without water, a diary can't get as far as weighing a crystal without a question.
  claim if is_waterless(entries) and result.steps.all(step => step.questions.is_empty()) {
    result.steps.all(step => step.entry.writing.event is not :weigh(_))
  }

  var bench = Bench(contest), steps = List<Step>()
  for at in 0..entries.size {
    invariant bench.ledger.out_of_bag() == steps.sum(step => step.taken() - step.put_back())
    invariant 0
      <= min(contest.issued, entries[..at].sum(it => written_as_taken(it.writing.event)))
        - bench.ledger.out_of_bag()
      <= steps.sum(step => step.put_back())
    invariant was_out_at_once(steps, bench.bag.new_powder_mixed)
    invariant bench.believes_only_what_is_there()
    invariant bench.bag.new_powder_mixed <= written_as_mixed(entries[..at])
    invariant every step in steps {
      step.before.bag.new_powder_mixed <= bench.bag.new_powder_mixed
    }

    invariant bench.ledger.out_of_bag() - bench.lost_for_good() <= written_as_mixed(entries[..at])

    // The first level would be of a dry jar, and so be questioned.
    invariant if is_waterless(entries) and steps.all(step => step.questions.is_empty()) {
      bench.is_dry() and has_no_water_or_level(entries[..at])
    }

    invariant if has_no_water_or_level(entries) and steps.all(step => step.questions.is_empty()) {
      bench.is_dry()
        and bench.is_unmixed()
        and steps.all(step => step.entry.writing.event is not :weigh(_))
    }

    steps.push(take_step(edit bench, contest, entries, at, steps))
  }

  Review { steps, bench }
}

// Follows one entry, and asks about it.
fn take_step(
  edit bench: Bench,
  contest: Contest,
  entries: [Entry],
  at: Int,
  earlier: [Step],
) -> Step {
  proved require 0 <= at < entries.size and bench.believes_only_what_is_there()
  spec event = entries[at].writing.event
  spec mixed_in = if event is :mix(_) { written_as_taken(event) } else { 0 }
  claim result.entry == entries[at] and identical(result.after, bench)
  claim bench.believes_only_what_is_there() and bench.ledger.issued == old bench.ledger.issued

  // What happens to the alum.
  claim result.before.leads_to(event, bench.ledger)
  claim result.before.ledger.at(:bag) == old bench.ledger.at(:bag)
  claim bench.ledger.out_of_bag()
    == old bench.ledger.out_of_bag() + result.taken() - result.put_back()
  claim bench.bag.new_powder_mixed <= max(old bench.bag.new_powder_mixed, bench.ledger.out_of_bag())
  claim result.before.bag.new_powder_mixed == old bench.bag.new_powder_mixed
    and 0 <= bench.bag.new_powder_mixed - old bench.bag.new_powder_mixed <= mixed_in
  claim bench.ledger.out_of_bag() - bench.lost_for_good()
    <= old bench.ledger.out_of_bag() - (old bench).lost_for_good() + mixed_in

  // What's asked.
  claim tells_all(result.questions, result.before, event)
  claim tells_place(result.questions, result.before, event)
  claim tells_pace(
    result.questions,
    result.before.weighed_in(event),
    pace_limit(contest, entries, at, result.before),
  )
  claim result.questions.all(asked => asked.is_true_to(result.entry))

  // With no water, a level is questioned, and so is a mix or a weighing.
  claim if (old bench).is_dry() and event.reading(:water) is none and result.questions.is_empty() {
    bench.is_dry() and not event.mentions_water()
  }

  claim if (old bench).is_dry() and (old bench).is_unmixed() and has_no_water_or_level(entries) {
    not result.questions.is_empty() or (bench.is_unmixed() and event is not :weigh(_))
  }

  entry = entries[at]
  date = entry.writing.date
  gap = days_between(entries[max(0, at - 1)].writing.date, date)
  bench.stand(gap)
  if gap > 0 {
    bench.start_day_with(water_seen(bench, events_on(date, entries[at..])))
  }

  bench.correct_estimates(entry.writing.event)
  context = Context {
    days_since_last_entry: gap,
    later_water: water_after(bench, entry, entries[at + 1..]),
    heaviest_in_time: pace_limit(contest, entries, at, bench),
    assumed_temperature: assumed_temperature(bench, entries, at),
    follows_low_level: follows_low_level(earlier, entry.writing.event),
  }

  questions = questions_about(bench, entry, context)
  prove if questions.is_empty() and bench.is_dry() { event is not :level(_) }
  prove if questions.is_empty() and bench.is_unmixed() { event is not :weigh(_) }
  before = copy bench
  bench.follow(entry.writing.event)
  day = days_between(entries[0].writing.date, date) + 1
  Step { entry, day, questions, before, after: bench }
}

fn days_between(first: Date, last: Date) -> Int { last.day_number() - first.day_number() }

fn follows_low_level(earlier: [Step], event: Event) -> Bool {
  :level(level) = event else return false
  earlier.any(step => step.questions.any(question => {
    question.answer is none
      and question.doubt is :too_little_liquid(_, _) | :unusual(:liquid, false)
      and step.entry.writing.event.jars().has(level.jar)
  }))
}

fn questions_about(bench: Bench, entry: Entry, context: Context) -> List<Question> {
  claim if result.is_empty() { numbers_fit(bench, entry.writing.event, context) }
  claim if bench.believes_only_what_is_there() { tells_all(result, bench, entry.writing.event) }
  claim tells_place(result, bench, entry.writing.event)
  claim tells_pace(result, bench.weighed_in(entry.writing.event), context.heaviest_in_time)
  claim result.all(asked => asked.is_true_to(entry))

  event = entry.writing.event
  doubts = doubts_about(bench, event, context)
  var questions = List<Question>()
  for at, doubt in doubts {
    invariant every earlier in doubts[..at] { questions.any(it => it.doubt == earlier) }

    asked = question(entry, doubt, guesses_at(doubt, bench, event, context))
    questions.push(asked)
    if asked.answer is none and doubt.holds_back_the_rest() { return questions }
  }

  questions
}

fn guesses_at(doubt: Doubt, bench: Bench, event: Event, context: Context) -> List<Guess> {
  if not doubt.is_about_numbers() { return [] }

  best = bench.at_best_for(event)
  guesses(best else bench, event, context)
}

fn question(entry: Entry, doubt: Doubt, take offered: List<Guess>) -> Question {
  claim result.doubt == doubt and result.is_true_to(entry)

  words = finding(doubt, entry.writing.event)
  Question {
    doubt,
    finding: words,
    guesses: offered,
    answer: entry.answers.first_where(given => given.is_about(doubt.topic(), words))?.reason,
    last_reason: entry.answers.last_where(given => given.topic == doubt.topic())?.reason,
  }
}
