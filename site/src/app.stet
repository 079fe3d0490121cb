// An entry form for a school's crystal contest, which checks that the crystal's weight is possible.
import icons { Icon }
import widgets/dialog
import widgets/tabs
import widgets/toasts
import widgets/tooltips
import ./desk
import ./views/contest_screen { ContestScreen }
import ./views/diary_screen { DiaryScreen }
import ./views/editor { Editor }
import ./views/entry_screen { EntryScreen }
import ./views/file_menu { FileMenu }
import ./views/gem { GemPicture }

table Screen | label: Str {
  diary      | "Diary"
  entry      | "My entry"
  contest    | "The check"
}

var screen = Screen.diary

fn show_questions() {
  @screen = :diary
  if desk.first_questioned is some(id) { Window.scroll_into_view("entry-{id}") }
}

view Page() {
  <header class="masthead">
    <h1><GemPicture/>"Crystal Contest Entry"</h1>
    <tabs.Tabs
      id="screens"
      aria-label="Screens"
      items={Screen.all}
      selected={@screen}
      on.select={@screen = value}
    >
      view label(tab) { {tab.label} }
    </tabs.Tabs>
    <div class="tools">
      <button
        class="ghost icon"
        aria-label="Undo"
        data-tip="Undo"
        disabled={not desk.can_undo}
        on.click={desk.undo()}
      >
        <Icon name={icons.undo_2}/>
      </button>
      <button
        class="ghost icon"
        aria-label="Redo"
        data-tip="Redo"
        disabled={not desk.can_redo}
        on.click={desk.redo()}
      >
        <Icon name={icons.redo_2}/>
      </button>
      <FileMenu/>
    </div>
  </header>
  <main>
    if desk.is_unreadable {
      <p class="alert danger" role="alert">
        "The diary in this browser can't be read. If you saved a copy, open that."
      </p>
    }
    <tabs.Panel id="screens">
      match @screen {
        :diary => <DiaryScreen/>
        :entry => <EntryScreen on.show_questions={show_questions()}/>
        :contest => <ContestScreen/>
      }
    </tabs.Panel>
  </main>
  <Editor/>
  <dialog.ConfirmDialog/>
  <toasts.ToastList/>
  <tooltips.Tooltips/>
}
