// The pupil's notebook, which is saved in the browser. Other files change it only through this one.
import locale
import storage
import time { Date }
import ./example { example_notebook }
import ./rules/notebook { Notebook }
import ./rules/review { Review }

live store = storage.slot("crystal-notebook", Notebook.blank(), area: :unsent)

pub live contest = @store.value.contest
pub live diary = @store.value.diary
pub live review = Review(@contest, @diary.in_order())

pub fn today() -> Date {
  locale.local_date(Clock.now()) else panic("today is off the calendar")
}

pub fn open_example() { @store.set(example_notebook(today())) }
