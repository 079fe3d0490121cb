// The finished entry.
import ../desk
import ./growth_chart { GrowthChart }

pub view EntryScreen() {
  <section class="paper">
    <GrowthChart steps={desk.review.steps} entered={desk.outcome?.crystal}/>
  </section>
}
