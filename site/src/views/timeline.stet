// The diary's entries, day by day.
import icons { Icon }
import locale
import extra/sortable { Sortable }
import ../desk
import ../rules/draft { kind_of }
import ../rules/review { Step }
import ../words
import ./editor
import ./kind_icon { KindIcon }
import ./question { QuestionCard }

pub view Timeline() {
  live days = Set.of(desk.review.steps.map(step => step.day))

  <div class="timeline">
    for day in @days key day {
      <Day steps={desk.review.steps.filter(step => step.day == day)}/>
    }
  </div>
}

view Day(steps: List<Step>) {
  first = steps.first() else return

  <section class="day">
    <h3>"Day {first.day} " <small>{locale.date(first.entry.writing.date)}</small></h3>
    <Sortable
      items={steps}
      id={step => step.entry.id}
      name={step => words.describe(step.entry.writing.event)}
      label="Day {first.day}"
      by_handle_only
      on.move={desk.reorder(value.id, value.before)}
    >
      view row(step) { <EntryRow step={step}/> }
    </Sortable>
  </section>
}

view EntryRow(step: Step) {
  live writing = step.entry.writing

  <div class="entry" id="entry-{step.entry.id}" tabindex="-1">
    <KindIcon kind={kind_of(@writing.event)}/>
    <div class="entry-words">
      <p class="told">{words.describe(@writing.event)}</p>
      if not @writing.note.is_empty() { <p class="jotting">{@writing.note}</p> }
    </div>
    <button
      class="ghost icon"
      aria-label="Change: {words.describe(@writing.event)}"
      on.click={editor.open_entry(step.entry)}
    >
      <Icon name={icons.pencil}/>
    </button>
    for question in step.questions key question.doubt.topic() {
      <QuestionCard entry={step.entry} question={question}/>
    }
  </div>
}
