// Everything that's saved for one pupil.
import json { Json }
import ./contest { Contest }
import ./diary { Diary }

pub data Cover { pupil: Text = "", class_name: Text = "", crystal_name: Text = "", note: Text = "" }

pub data Notebook {
  contest: Contest = Contest {},
  diary: Diary,
  cover: Cover = Cover {},
  is_example: Bool = false,
}

pub Notebook is Json

pub fn Notebook.blank() -> Notebook { Notebook { diary: Diary() } }
