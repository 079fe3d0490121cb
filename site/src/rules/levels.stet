// A level can be read at any time of day, so it may come after the weighing or the pour that it
// bears on. This works out what a day's levels say about that morning.
import ./bench { Bench, hundred_percent }
import ./doubt { numbers_fit }
import ./event { Event, Scraping }
import ./ledger { Label }
import ./reading { Reading, scale }

// Where some of a jar's water has got to since the morning, and how much that is if none had dried.
data Trail { from: Label, now_in: Label, water: Int }

// The least water that the levels among a day's events leave each jar with that morning. A level
// that's questioned says nothing, or a slip in it would cast doubt on the entries before it.
pub fn water_seen(morning: Bench, events: [Event]) -> Map<Label, Int> {
  var seen = Map<Label, Int>()
  last_level = events.find_last_where(event => event is :level(_)) else return seen

  var bench = copy morning
  var trails =
    morning.jars.map((label, jar) => Trail { from: label, now_in: label, water: jar.water })
  for written in events[..last_level + 1] {
    event = as_if_kept(written)
    match event {
      :pour(it) => trails = trails.filter_map(trail => trail.after(it.from, it.to, it.portion))
      :spill(it) => trails = trails.filter_map(trail => trail.after(it.jar, none, it.portion))
      :level(it) => {
        jar = bench.jar(it.jar)
        dried = max(0, jar.water - jar.least_water_in(bench.contest, it.liquid.amount()))
        is_believed = numbers_fit(bench, event)
        for trail in trails {
          if is_believed and trail.now_in == it.jar and trail.water > dried {
            seen[trail.from] =
              scale(morning.jar(trail.from).water, trail.water - dried, trail.water)
          }
        }

        // From here on the jar's water is what the level says, so no more is seen to be missing.
        trails.retain(trail => trail.now_in != it.jar)
      }
      else => {}
    }

    bench.play(event)
  }

  seen
}

// Where crust went decides what a later mix can take, and so whether a level is believed. That
// mustn't reach back and change the crust's own question.
fn as_if_kept(event: Event) -> Event {
  :scrape(it) = event else return event
  if it.weight is none { event } else { :scrape(Scraping { ..it, destination: :leftovers }) }
}

// A trail follows the larger part of the liquid, since a little that's measured roughly says little
// about the rest. It ends at an amount in millilitres, which is an unknown share of a drying jar.
fn Trail.after(self, from: Label, to: Label?, portion: Reading) -> Trail? {
  if @now_in != from { return self }
  if portion.unit != :percent { return none }

  poured = scale(@water, min(portion.amount(), hundred_percent), hundred_percent)
  if 2 * poured <= @water { return Trail { ..self, water: @water - poured } }
  Trail { ..self, now_in: try to, water: poured }
}
