// The pupil's notebook, which is saved in the browser. Other files change it only through this one.
import locale
import storage
import time { Date }
import extra/undo { History }
import ./rules/contest { Contest }
import ./rules/diary { Entry, Writing }
import ./rules/notebook { Cover, Notebook }
import ./rules/outcome { outcome_of }
import ./rules/review { Question, Review }

var history = History<Notebook>.new(max_steps: 100)

// After another tab has saved, Undo would erase that tab's work.
live store = storage.slot(
  "crystal-notebook",
  Notebook.blank(),
  area: :unsent,
  on.outside_change: @history.clear(),
)

pub live saved = @store.value
pub live is_unreadable = @store.is_unreadable
pub live contest = @store.value.contest
pub live diary = @store.value.diary
pub live cover = @store.value.cover
pub live review = Review(@contest, @diary.in_order())
pub live outcome = outcome_of(@review)
pub live first_questioned = @review.steps.first_where(step => step.open_questions() > 0)?.entry.id
pub live can_undo = @history.can_undo()
pub live can_redo = @history.can_redo()

pub fn today() -> Date {
  locale.local_date(Clock.now()) else panic("today is off the calendar")
}

pub fn loses_nothing_to(replacement: Notebook) -> Bool {
  @saved.loses_nothing_to(replacement) and not @can_redo
}

// Saves a change as one step that can be undone.
fn change(make_change: pure fn(edit Notebook)) {
  @store.read_again()
  var before = copy @store.value
  before.pin_old_answers()
  @store.change(notebook => {
    notebook.pin_old_answers()
    make_change(edit notebook)
  })

  if @store.value != before { @history.record(before) }
}

pub fn write(seen: Entry?, writing: Writing) {
  change(notebook => notebook.diary.write(seen, writing))
}

pub fn answer(id: Int, question: Question, reason: Text?) {
  change(notebook => notebook.diary.answer(id, question.doubt.topic(), question.finding, reason))
}

pub fn remove(seen: Entry) { change(notebook => notebook.diary.remove(seen)) }
pub fn reorder(id: Int, before: Int?) { change(notebook => notebook.diary.reorder(id, before)) }

pub fn set_contest(changed: Contest) { change(notebook => notebook.contest = changed) }

pub fn change_cover(make_change: pure fn(edit Cover)) {
  @store.change(notebook => make_change(edit notebook.cover))
}

// The cover is left as it is, since its fields have the browser's own undo.
pub fn undo() {
  var notebook = copy @store.value
  if @history.undo(edit notebook) {
    @store.set(Notebook { ..notebook, cover: @store.value.cover })
  }
}

pub fn redo() {
  var notebook = copy @store.value
  if @history.redo(edit notebook) {
    @store.set(Notebook { ..notebook, cover: @store.value.cover })
  }
}

pub fn replace_notebook(replacement: Notebook) {
  @store.set(replacement)
  @history.clear()
}
