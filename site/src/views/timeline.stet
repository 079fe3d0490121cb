// The diary's entries, day by day.
import icons { Icon }
import locale
import ../desk
import ../rules/draft { Kind, kind_of }
import ../rules/review { Step }
import ../words

pub view Timeline() {
  live days = Set.of(desk.review.steps.map(step => step.day))

  <div class="timeline">
    for day in @days key day {
      <Day steps={desk.review.steps.filter(step => step.day == day)}/>
    }
  </div>
}

view Day(steps: List<Step>) {
  first = steps.first() else return

  <section class="day">
    <h3>"Day {first.day} " <small>{locale.date(first.entry.writing.date)}</small></h3>
    <ul>
      for step in steps key step.entry.id { <li><EntryRow step={step}/></li> }
    </ul>
  </section>
}

view EntryRow(step: Step) {
  live writing = step.entry.writing

  <div class="entry">
    <KindIcon kind={kind_of(@writing.event)}/>
    <div class="entry-words">
      <p class="told">{words.describe(@writing.event)}</p>
      if not @writing.note.is_empty() { <p class="jotting">{@writing.note}</p> }
    </div>
  </div>
}

pub view KindIcon(kind: Kind) {
  live icon = match kind {
    :mix => icons.flask_conical
    :weigh => icons.scale
    :top_up => icons.droplet
    :temperature => icons.thermometer
    :level => icons.ruler
    :pour => icons.arrow_right_left
    :scrape => icons.pickaxe
    :redissolve => icons.recycle
    :spill => icons.droplets
    :spill_powder => icons.wind
    :finish => icons.gem
  }

  <span class="kind-icon" data-kind={kind}><Icon name={@icon}/></span>
}
