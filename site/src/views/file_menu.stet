// Saving the notebook as a file, and putting another in its place.
import browser
import icons { Icon }
import json
import uploads
import widgets/dialog
import widgets/menus
import widgets/toasts
import ../desk
import ../example { example_notebook }
import ../rules/notebook { Notebook }

pub view FileMenu() {
  <menus.Popover
    class="ghost icon"
    aria-label="Save, open or start again"
    data-tip="Save, open or start again"
    popup_label="My notebook"
  >
    view label() { <Icon name={icons.folder_open}/> }
    <div class="stack">
      <p class="muted">
        "Your work is kept in this browser. To hand it in or take it home, save a copy."
      </p>
      <button on.click={save_copy()}><Icon name={icons.download}/>"Save a copy"</button>
      <uploads.FileButton
        accept=".json"
        multiple={false}
        on.files={for file in value { open_copy(file) }}
      >
        <Icon name={icons.upload}/>"Open a saved copy"
      </uploads.FileButton>
      <button on.click={start_again()}><Icon name={icons.eraser}/>"Start a new diary"</button>
    </div>
  </menus.Popover>
}

pub view ExampleNotice() {
  <div class="example-notice">
    <p>"This is an example. Answer its questions, replay it, and then look at “My entry”."</p>
    <button class="small" on.click={start_again()}>"Start my own"</button>
  </div>
}

fn save_copy() {
  menus.close_popover()
  Files.download(File([json.encode(desk.saved)], "crystal-entry.json"))
}

action open_copy(file: File) {
  skip if running

  menus.close_popover()
  text = await Files.read_text(file)
  if json.try_decode<Notebook>(text else "") is some(opened) {
    await offer(opened, "Open this copy?")
  } else {
    toasts.show("That file isn't a saved crystal entry.", kind: :error)
  }
}

// The next pupil is most likely in the same contest, so its figures stay.
action start_again() {
  skip if running

  menus.close_popover()
  await offer(Notebook { ..Notebook.blank(), contest: desk.contest }, "Start a new diary?")
}

pub action open_example() {
  skip if running

  await offer(
    Notebook { ..example_notebook(desk.today()), contest: desk.contest },
    "Open the example?",
  )
}

// This asks first, unless nothing would be lost.
fn offer(take replacement: Notebook, question: Str) {
  if not desk.loses_nothing_to(replacement) {
    detail = "It replaces what's here now, and that can't be undone."
    if not await dialog.confirm(question, detail: detail, accept: "Replace", is_destructive: true) {
      return
    }
  }

  desk.replace_notebook(replacement)
}
