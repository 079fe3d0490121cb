// Everything that's saved for one pupil.
import json { Json }
import ./contest { Contest }
import ./diary { Diary }
import ./review { Review }

pub data Cover { pupil: Text = "", class_name: Text = "", crystal_name: Text = "", note: Text = "" }

pub data Notebook {
  contest: Contest = Contest {},
  diary: Diary,
  cover: Cover = Cover {},
  is_example: Bool = false,
}

pub Notebook is Json

pub fn Notebook.blank() -> Notebook { Notebook { diary: Diary() } }

// An answer from an older diary has no finding, so it's given the one that it's shown with now.
pub fn Notebook.pin_old_answers(edit self) {
  if @diary.entries.all(entry => entry.answers.all(given => given.finding is not none)) { return }

  for step in Review(@contest, @diary.in_order()).steps {
    for question in step.questions {
      reason = question.answer else continue
      @diary.answer(step.entry.id, question.doubt.topic(), question.finding, reason)
    }
  }
}

pub fn Notebook.loses_nothing_to(self, replacement: Notebook) -> Bool {
  // Every part that someone can fill in, including any that's added later, is as the page starts.
  // Only the contest's figures may differ, if the replacement has them too.
  spec blank = Notebook { ..Notebook.blank(), is_example: @is_example }
  claim if result {
    self == blank or self == Notebook { ..blank, contest: replacement.contest }
  }

  // A diary whose entries have been deleted isn't a new one, and Undo may bring them back.
  is_unwritten = @diary == Diary() and @cover == Cover {}
  is_unwritten and (@contest == Contest {} or @contest == replacement.contest)
}
