// The diary holds what the pupil wrote, and nothing that the page has worked out. Only `write`
// can change a measurement.
import json { Json }
import time { Date }
import ./event { Event }

// What a question is about.
pub type Topic =
  | date
  | measurement
  | supply
  | dissolving
  | liquid
  | growth
  | shrinking
  | size
  | drying
  | pace
  | whereabouts
  | warmth

// The pupil says that an entry is right as it's written, and may say why.
pub data Answer {
  topic: Topic,
  reason: Text,
  // The words that the pupil was shown. Older diaries didn't keep them.
  finding: Text? = none,
}

pub fn Answer.is_about(self, topic: Topic, finding: Str) -> Bool {
  @topic == topic and (@finding is none or @finding == finding)
}

pub data Writing { date: Date, event: Event, note: Text = "" }
pub data Entry { key id: Int, writing: Writing, answers: List<Answer> = [] }

// An id alone won't do, since Undo or a new diary in another tab can give it to some other entry.
pub fn Entry.is_still(self, seen: Entry) -> Bool { @id == seen.id and @writing == seen.writing }

pub fn events_on(date: Date, entries: [Entry]) -> List<Event> {
  entries.filter(entry => entry.writing.date == date).map(entry => entry.writing.event)
}

pub type Diary { pub readonly entries: List<Entry> = [], next_id: Int = 1 }
  // An id names just one entry, so a change to one never reaches another.
  claim every entry in @entries { entry.id < @next_id }
  // allow(slow-guard): a diary is typed by hand, so it has a few hundred entries at most.
  claim every later in 0..@entries.size {
    every earlier in 0..later { @entries[earlier].id != @entries[later].id }
  }
  // No other method changes or drops what the pupil wrote, including any that's added later.
  claim every method except [write, rewrite, remove] {
    every before in old @entries { @still_has(before) }
  }

pub Diary is Json

pub fn Diary.new() -> Diary { Diary {} }

// Entries can be written in any order. Those of one day keep the order that they're stored in.
pub fn Diary.in_order(self) -> List<Entry> {
  claim is_permutation(result, @entries)

  @entries.sorted_by(entry => entry.writing.date.day_number())
}

pub fn Diary.add(edit self, writing: Writing) -> Int {
  claim @entries == old @entries + [Entry { id: result, writing }]

  id = @next_id
  @entries.push(Entry { id, writing })
  @next_id += 1
  id
}

pub fn Diary.still_has(self, seen: Entry) -> Bool { @entries.any(entry => entry.is_still(seen)) }

// Puts the writing in place of the entry that the pupil was looking at. If there wasn't one, or it
// has changed or gone since, the writing is added.
pub fn Diary.write(edit self, seen: Entry?, writing: Writing) {
  claim @entries.size >= old @entries.size
  claim every i, before in old @entries {
    if seen?.id == before.id and seen?.writing == before.writing {
      is_same = before.writing.event == writing.event and before.writing.date == writing.date
      @entries[i].writing == writing
        and @entries.size == old @entries.size
        and (is_same or @entries[i].answers.is_empty())
    } else {
      @entries[i] == before
    }
  }

  claim @entries.any(entry => entry.writing == writing)

  if seen is some(entry) and @still_has(entry) {
    @rewrite(entry.id, writing)
  } else {
    _ = @add(writing)
  }
}

// Answers were given about the old measurements, so they go unless only the note has changed.
fn Diary.rewrite(edit self, id: Int, writing: Writing) {
  claim @entries.size == old @entries.size
  claim every i, before in old @entries {
    if before.id == id { @entries[i].writing == writing } else { @entries[i] == before }
  }

  claim every i, before in old @entries {
    if @entries[i].writing.event != before.writing.event
        or @entries[i].writing.date != before.writing.date {
      @entries[i].answers.is_empty()
    }
  }

  for edit entry in @entries {
    if entry.id != id { continue }
    if entry.writing.event != writing.event or entry.writing.date != writing.date {
      entry.answers.clear()
    }

    entry.writing = writing
  }
}

// With no reason, this takes an earlier answer back. Answers to other findings are kept, since the
// diary may change back to one of them.
pub fn Diary.answer(edit self, id: Int, topic: Topic, finding: Str, reason: Text?) {
  claim @entries.size == old @entries.size
  claim every i, before in old @entries { @entries[i].writing == before.writing }

  // An answer settles one question, and never one on another entry or topic, or in other words.
  claim every i, before in old @entries {
    every given in @entries[i].answers {
      before.answers.has(given)
        or (before.id == id and given.topic == topic and given.finding == finding)
    }
  }

  for edit entry in @entries {
    if entry.id != id { continue }
    entry.answers.retain(answer => not answer.is_about(topic, finding))
    if reason is some(given) { entry.answers.push(Answer { topic, reason: given, finding }) }
  }
}

pub fn Diary.remove(edit self, seen: Entry) {
  claim @entries
    == (old @entries).filter(entry => entry.id != seen.id or entry.writing != seen.writing)

  @entries.retain(entry => not entry.is_still(seen))
}

// Puts an entry just before another of the same day, or else last in its day.
pub fn Diary.reorder(edit self, id: Int, before: Int?) {
  claim is_permutation(@entries, old @entries)

  from = @entries.find_where(entry => entry.id == id) else return
  moved = @entries.remove(from)
  to = @entries.find_where(entry => entry.id == before) else @entries.size
  @entries.insert(to, moved)
}
