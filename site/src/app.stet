// An entry form for a school's crystal contest, which checks that the crystal's weight is possible.
import icons { Icon }
import widgets/toasts
import widgets/tooltips
import ./desk
import ./views/diary_screen { DiaryScreen }
import ./views/editor { Editor }
import ./views/gem { GemPicture }

view Page() {
  <header class="masthead">
    <h1><GemPicture/>"Crystal Contest Entry"</h1>
    <div class="tools">
      <button
        class="ghost icon"
        aria-label="Undo"
        data-tip="Undo"
        disabled={not desk.can_undo}
        on.click={desk.undo()}
      >
        <Icon name={icons.undo_2}/>
      </button>
      <button
        class="ghost icon"
        aria-label="Redo"
        data-tip="Redo"
        disabled={not desk.can_redo}
        on.click={desk.redo()}
      >
        <Icon name={icons.redo_2}/>
      </button>
    </div>
  </header>
  <main><DiaryScreen/></main>
  <Editor/>
  <toasts.ToastList/>
  <tooltips.Tooltips/>
}
