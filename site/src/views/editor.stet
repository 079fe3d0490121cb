// The buttons that begin an entry, and the dialog in which one is written or changed.
import time { Date }
import widgets/dialog
import widgets/toasts
import ../desk
import ../rules/diary { Entry }
import ../rules/draft { Draft, Kind, Problem }
import ./editor_fields { Fields }
import ./kind_icon { KindIcon }

// The entry is as it was when the form opened, and is none for a new one.
data Opened { entry: Entry?, draft: Draft }

var opened: Opened? = none

// Someone who is copying from a paper diary wants the date that they used last.
var last_date: Date? = none

pub fn open_new(kind: Kind) {
  var draft = Draft { kind, date: @last_date else desk.today() }
  draft.continue_from(desk.review)
  @opened = Opened { entry: none, draft }
}

pub fn open_entry(entry: Entry) {
  @opened = Opened { entry, draft: Draft.from_writing(entry.writing) }
}

pub view KindButtons() {
  <div class="kinds" role="group" aria-label="Add to the diary">
    for kind in Kind.all {
      <button on.click={open_new(kind)}><KindIcon kind={kind}/>{kind.label}</button>
    }
  </div>
}

pub view Editor() {
  if @opened is some(opened) {
    <dialog.AlertDialog
      class="editor"
      aria-label={opened.draft.kind.label}
      on.close={@opened = none}
    >
      <EntryForm entry={opened.entry} start={opened.draft}/>
    </dialog.AlertDialog>
  }
}

view EntryForm(entry: Entry?, start: Draft) {
  var draft = start
  var problem: Problem? = none

  fn save() {
    writing = @draft.writing() catch found {
      @problem = found
      return
    }

    rewritten = if entry is some(seen) and desk.diary.still_has(seen) {
      some(seen.id)
    } else {
      none
    }

    desk.write(entry, writing)
    if entry is none {
      @last_date = if writing.date == desk.today() { none } else { writing.date }
    } else if rewritten is none {
      toasts.show("Another tab has changed that entry, so this was added as a new one.")
    }

    @opened = none
    if (rewritten else desk.diary.entries.last()?.id) is some(saved) {
      Window.scroll_into_view("entry-{saved}")
    }
  }

  fn delete(seen: Entry) {
    if desk.diary.still_has(seen) {
      desk.remove(seen)
      toasts.show("Deleted. Undo will bring it back.")
    } else {
      toasts.show("Another tab has changed that entry, so nothing was deleted.")
    }

    @opened = none
  }

  <form on.submit={save()}>
    <h2><KindIcon kind={@draft.kind}/>{@draft.kind.label}</h2>
    <p class="muted">{hint(@draft.kind)}</p>
    <Fields
      draft={edit @draft}
      on.choose_crystal={if entry is none { @draft.find_crystal(desk.review.bench) }}
    />
    if @problem is some(found) { <p class="alert danger" role="alert">{explain(found)}</p> }
    <footer>
      <button class="primary">
        if entry is none { "Add to diary" } else { "Save" }
      </button>
      <button type="button" on.click={@opened = none}>"Cancel"</button>
      if entry is some(seen) {
        <button type="button" class="ghost danger end" on.click={delete(seen)}>"Delete"</button>
      }
    </footer>
  </form>
}

table hint(kind: Kind) -> Str {
  :mix          => "Temperature is the whole jar's, once it's stirred. Hot water dissolves far more."
  :weigh        => "Pat it dry first. If it's out of the liquid, choose the jar that it last left."
  :move         => "There's no need to weigh it. Its next weighing counts every jar that it's been in."
  :top_up       => "Plain water, with no alum in it."
  :temperature  => "We'll use this until you take another. A heated jar has cooled by the next day."
  :level        => "Read the liquid from the marks on the jar. It tells us how much has dried up."
  :pour         => "Any crust stays behind, unless you say that it went too."
  :scrape       => "Stray crystals count too. If you washed the jar out, choose “Thrown away” and leave Weight blank. Weigh or move any crystal before you wash it out."
  :redissolve   => "All of the crystal goes back into a jar. It won't count as new powder."
  :breakage     => "Weigh the piece too, if you can find it. If not, we'll go by the crystal's last weight."
  :spill        => "It happens to everyone. Use this for liquid that you poured away, too."
  :spill_powder => "For dry alum that was dropped or thrown away."
  :finish       => "Weigh the crystal that you're entering, and measure it at its widest in each direction."
}

fn explain(problem: Problem) -> Text {
  match problem {
    :no_date => "Choose the date when this happened."
    :same_jar => "Choose two different jars."
    :same_place => "Choose two different places."
    :missing(field) => "“{field.label}” needs a number."
    :not_a_number(field) => "Write “{field.label}” as a plain number, such as 4.5 or 1250."
  }
}
