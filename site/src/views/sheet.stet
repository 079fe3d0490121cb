// The sheet that's handed to the judges.
import icons { Icon }
import ../desk
import ../report
import ../rules/outcome { Outcome }
import ../words
import ./balance { Balance }
import ./gem { GemPicture }
import ./growth_chart { GrowthChart }
import ./ledger_table { LedgerTable }

pub view Sheet() {
  <article class="sheet">
    <Banner/>
    if desk.outcome is some(outcome) {
      <Results outcome={outcome}/>
    } else {
      <p class="verdict" data-verdict="unanswered">
        <Icon name={icons.hourglass}/>
        "Still growing. Add “Final crystal” to the diary to finish this entry."
      </p>
    }
    <section>
      <h3>"How it grew"</h3>
      <GrowthChart steps={desk.review.steps} entered={desk.outcome?.crystal}/>
    </section>
    <section><h3>"Where the alum went"</h3><Balance ledger={desk.review.bench.ledger}/></section>
    <JudgesNote/>
    <section class="appendix">
      <h3>"The diary, gram by gram"</h3><LedgerTable steps={desk.review.steps}/>
      <p class="small-print">
        "The alum in poured or spilled liquid is an estimate, which a later weighing can correct."
      </p>
      <p class="small-print assumptions">{report.assumptions(desk.contest)}</p>
    </section>
  </article>
}

view Banner() {
  live names = [desk.cover.pupil, desk.cover.class_name].filter(name => not name.is_blank())

  <header>
    <GemPicture/>
    <div>
      <p class="eyebrow">"Alum crystal contest"</p>
      <h2>
        if desk.cover.crystal_name.is_blank() { "My crystal" } else { {desk.cover.crystal_name} }
      </h2>
      if not @names.is_empty() { <p>"Grown by {@names.join(", ")}"</p> }
    </div>
  </header>
}

view Results(outcome: Outcome) {
  live size = outcome.size
  live share = report.percent(outcome.accounted, desk.contest.issued)
  live has_passed = outcome.verdict is :possible | :explained

  <p class="verdict" data-verdict={outcome.verdict}>
    <Icon name={if @has_passed { icons.badge_check } else { icons.lightbulb }}/>
    {report.headline(outcome.verdict)}
  </p>
  <dl class="results">
    <div>
      <dt>"Weight"</dt><dd>{outcome.weight.text()}</dd>
      <dd>{words.measures([@size.length, @size.width, @size.height])}</dd>
    </div>
    <div>
      <dt>"Yield"</dt>
      <dd>
        if outcome.verdict == :unaccounted { "≤ {@share}" } else { {@share} }
      </dd>
      <dd>"of the {words.grams(desk.contest.issued)} issued"</dd>
    </div>
    <div>
      <dt>"Finished on"</dt><dd>"Day {outcome.day}"</dd>
      <dd>{desk.diary.entries.size.with_noun("diary entry", "diary entries")}</dd>
    </div>
  </dl>
}

view JudgesNote() {
  live doubts = report.doubts(desk.review)

  <section>
    <h3>"Note for the judges"</h3>
    if not desk.cover.note.is_blank() { <p class="jotting">{desk.cover.note}</p> }
    if desk.outcome is some(outcome) {
      <p class="summary">{report.summary(desk.review, outcome)}</p>
    }
    if @doubts.is_empty() {
      <p>"Nothing in the diary raises a question."</p>
    } else {
      <p>"These entries raise a question, and are left as the pupil wrote them."</p>
      <ul class="doubts">
        for i, line in @doubts key i { <li>{line}</li> }
      </ul>
    }
  </section>
}
