// The diary, with the bench beside it.
import ../desk
import ../rules/review { Step }
import ../words
import ./balance { Balance }
import ./editor { KindButtons }
import ./file_menu { ExampleNotice }
import ./gem { GemPicture }
import ./question { QuestionCount }
import ./shelf { Shelf }
import ./timeline { Timeline }

const smallest_jar = 250_000

pub view DiaryScreen() {
  <div class="diary-screen">
    <div class="stack">
      if desk.diary.entries.is_empty() {
        <Welcome/>
      } else if desk.saved.is_example {
        <ExampleNotice/>
      }
      <section class="paper">
        <h2>"What happened?"</h2>
        <KindButtons/>
      </section>
      if not desk.diary.entries.is_empty() {
        <section class="paper days">
          <header><h2>"My diary"</h2><QuestionCount/></header>
          <Timeline/>
        </section>
      }
    </div>
    // After any change to the diary, the bench goes back to showing its end.
    <BenchPanel key={desk.diary.entries}/>
  </div>
}

view Welcome() {
  <section class="paper welcome">
    <div class="stack">
      <h2>"You have {words.grams(desk.contest.issued)} of alum. How much will become crystal?"</h2>
      <p>
        "Jot down each mix, pour, spill and weighing. We'll follow every gram, ask if a number looks odd, and make your entry for the judges."
      </p>
      <div class="row">
        <button class="primary" on.click={editor.open_new(:mix)}>"Start my diary"</button>
        <button on.click={file_menu.open_example()}>"Explore an example"</button>
      </div>
    </div>
    <GemPicture/>
  </section>
}

view BenchPanel() {
  var rewound_to: Int? = none

  live steps = desk.review.steps
  live position: Int = @rewound_to else @steps.size
  live shown = @steps.get(@position - 1)
  live bench = @shown?.after else desk.review.bench

  <aside class="bench dark" aria-label="My bench">
    <h2>"Where my alum is"</h2>
    if @shown is some(step) and @steps.size > 1 {
      <label class="rewind">
        "Replay the diary"
        <input
          type="range"
          min="1"
          max={@steps.size}
          value={@position}
          on.input={@rewound_to = value}
        />
      </label>
      <p class="moment">
        <strong>"Day {step.day}. "</strong>{words.describe(step.entry.writing.event)}
      </p>
    }
    <Shelf bench={@bench} full_jar={fullest_jar(@steps)}/>
    <Balance ledger={@bench.ledger}/>
  </aside>
}

fn fullest_jar(steps: [Step]) -> Int {
  volumes = steps.flat_map(step => step.after.jars.keys().map(jar => step.after.liquid_in(jar)))
  max(smallest_jar, volumes.max() else 0)
}
