// The entry sheet, beside the fields for its cover.
import icons { Icon }
import ../desk
import ../rules/notebook { Cover }
import ./editor
import ./sheet { Sheet }

pub view EntryScreen(on.show_questions) {
  <div class="entry-screen">
    <section class="paper cover">
      <h2>"Make it yours"</h2>
      <CoverFields cover={desk.cover}/>
      if desk.first_questioned is not none {
        <button on.click={on.show_questions()}>
          <Icon name={icons.lightbulb}/>"See my questions"
        </button>
      }
      if desk.outcome is none {
        <button on.click={editor.open_new(:finish)}>
          <Icon name={icons.gem}/>"Add my final crystal"
        </button>
      }
      <button class="primary" on.click={Window.print()}>
        <Icon name={icons.printer}/>"Print my entry"
      </button>
    </section>
    <Sheet/>
  </div>
}

view CoverFields(cover: Cover) {
  <label>
    "Your name"
    <input value={cover.pupil} on.input={desk.change_cover(it => it.pupil = copy value)}/>
  </label>
  <label>
    "Class"
    <input value={cover.class_name} on.input={desk.change_cover(it => it.class_name = copy value)}/>
  </label>
  <label>
    "Your crystal's name"
    <input
      value={cover.crystal_name}
      on.input={desk.change_cover(it => it.crystal_name = copy value)}
    />
  </label>
  <label>
    "Your note for the judges"
    <textarea
      rows="5"
      placeholder="What worked? What would you do differently?"
      value={cover.note}
      on.input={desk.change_cover(it => it.note = copy value)}
    ></textarea>
  </label>
}
