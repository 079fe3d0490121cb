// An entry form for a school's crystal contest, which checks that the crystal's weight is possible.
import icons { Icon }
import widgets/dialog
import widgets/tabs
import widgets/toasts
import widgets/tooltips
import ./desk
import ./rules/diary { Diary }
import ./views/contest_screen { ContestScreen }
import ./views/diary_screen { DiaryScreen }
import ./views/editor { Editor }
import ./views/entry_screen { EntryScreen }
import ./views/file_menu { FileMenu }
import ./views/gem { GemPicture }
import ./views/question

// A measurement stays as written until the pupil changes it. These claims cover every handler,
// action and task on the page. Only an entry's form and a question's buttons can change an entry.
claim never uses Diary.write except [editor.EntryForm, question.Replies]
claim never uses Diary.remove except [editor.EntryForm]

// The whole diary is swapped only by Undo and Redo, or once the pupil has said yes.
claim never uses desk.undo except [UndoButtons]
claim never uses desk.redo except [UndoButtons]

claim before desk.replace_notebook(replacement) {
  dialog.confirm returned true or desk.loses_nothing_to(replacement) returned true
}

// There's no other way to what's saved.
claim never uses Storage.set except [
  desk.write,
  desk.answer,
  desk.remove,
  desk.reorder,
  desk.set_contest,
  desk.change_cover,
  desk.undo,
  desk.redo,
  desk.replace_notebook,
]

table Screen | label: Str {
  diary      | "Diary"
  entry      | "My entry"
  contest    | "The check"
}

var screen = Screen.diary

fn show_questions() {
  @screen = :diary
  if desk.first_questioned is some(id) { Window.scroll_into_view("entry-{id}") }
}

view Page() {
  <header class="masthead">
    <h1><GemPicture/>"Crystal Contest Entry"</h1>
    <tabs.Tabs
      id="screens"
      aria-label="Screens"
      items={Screen.all}
      selected={@screen}
      on.select={@screen = value}
    >
      view label(tab) { {tab.label} }
    </tabs.Tabs>
    <div class="tools">
      <UndoButtons/>
      <FileMenu/>
    </div>
  </header>
  <main>
    if desk.is_unreadable {
      <p class="alert danger" role="alert">
        "The diary in this browser can't be read. If you saved a copy, open that."
      </p>
    }
    <tabs.Panel id="screens">
      match @screen {
        :diary => <DiaryScreen/>
        :entry => <EntryScreen on.show_questions={show_questions()}/>
        :contest => <ContestScreen/>
      }
    </tabs.Panel>
  </main>
  <Editor/>
  <dialog.ConfirmDialog/>
  <toasts.ToastList/>
  <tooltips.Tooltips/>
}

view UndoButtons() {
  <button
    class="ghost icon"
    aria-label="Undo"
    data-tip="Undo"
    disabled={not desk.can_undo}
    on.click={desk.undo()}
  >
    <Icon name={icons.undo_2}/>
  </button>
  <button
    class="ghost icon"
    aria-label="Redo"
    data-tip="Redo"
    disabled={not desk.can_redo}
    on.click={desk.redo()}
  >
    <Icon name={icons.redo_2}/>
  </button>
}
