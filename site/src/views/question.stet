// A question under a diary entry. The pupil can take a guess, change the entry, or stand by it.
import icons { Icon }
import ../asking
import ../desk
import ../rules/diary { Entry, Writing }
import ../rules/review { Question }
import ./editor

pub view QuestionCard(entry: Entry, question: Question) {
  if question.answer is some(reason) {
    <div class="question answered">
      <p><Icon name={icons.check}/><strong>"Kept as you wrote it."</strong></p>
      <p class="finding">{question.finding}</p>
      if not reason.is_empty() { <p class="jotting">{reason}</p> }
      <button class="link" on.click={desk.answer(entry.id, question, none)}>"Ask me again"</button>
    </div>
  } else {
    <div class="question open">
      <p>
        <Icon name={icons.lightbulb}/>
        <strong>{asking.question(question.doubt, entry.writing.event)}</strong>
      </p>
      <p class="finding">{question.finding}</p>
      if desk.first_questioned != entry.id and question.guesses.is_empty() {
        <p class="muted">"An earlier question might clear this one up too."</p>
      }
      if question.last_reason is some(reason) {
        <p class="muted">"You answered this when it read differently."</p>
        if not reason.is_empty() { <p class="jotting">{reason}</p> }
      }
      <Replies entry={entry} question={question}/>
    </div>
  }
}

view Replies(entry: Entry, question: Question) {
  var is_keeping = false
  var reason = question.last_reason else ""

  if @is_keeping {
    <form on.submit={desk.answer(entry.id, question, @reason.trim())}>
      <label>"What should the judges know?" <input autofocus value={edit @reason}/></label>
      <div class="row">
        <button class="small">"Keep it"</button>
        <button type="button" class="small ghost" on.click={@is_keeping = false}>"Back"</button>
      </div>
    </form>
  } else {
    <div class="row">
      for i, guess in question.guesses key i {
        <button
          class="small guess"
          on.click={desk.write(copy entry, Writing { ..entry.writing, event: guess.event })}
        >
          "I meant {asking.guess_text(guess)}"
        </button>
      }
      if question.last_reason is some(kept) and not kept.is_empty() {
        <button class="small" on.click={desk.answer(entry.id, question, kept)}>
          "Keep my reason"
        </button>
      }
      <button class="small" on.click={editor.open_entry(entry)}>"Let me change it"</button>
      <button class="small" on.click={@is_keeping = true}>"It's right as it is"</button>
    </div>
  }
}

// This stays on the page when it's empty, so that a screen reader announces a new question.
pub view QuestionCount() {
  <div class="question-count" role="status">
    if desk.first_questioned is some(id) {
      <button class="small" on.click={Window.scroll_into_view("entry-{id}")}>
        <Icon name={icons.lightbulb}/>
        "{desk.review.open_questions().with_noun("question", "questions")} for you"
      </button>
    }
  </div>
}
