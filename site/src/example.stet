// A made-up diary to explore. It has two slips in it, on days 8 and 18.
import time { Date }
import ./rules/diary { Diary, Writing }
import ./rules/event {
  Dimensions, Event, Level, Mix, Pour, Redissolving, Scraping, Spill, Temperature, TopUp, Weighing,
}
import ./rules/notebook { Cover, Notebook }
import ./rules/reading { Reading, Unit }

fn wrote(number: Str, unit: Unit) -> Reading {
  Reading.parse(number, unit) else panic("the example has only numbers")
}

// Each event has its day and its note.
fn story() -> List<(Int, Event, Text)> {
  first_mix = Mix {
    jar: 1,
    powder: wrote("60", :g),
    water: wrote("400", :ml),
    temperature: wrote("55", :celsius),
  }

  second_mix = Mix {
    jar: 1,
    powder: wrote("25", :g),
    water: wrote("120", :ml),
    temperature: wrote("50", :celsius),
  }

  size = Dimensions { length: wrote("38", :mm), width: wrote("36", :mm), height: wrote("27", :mm) }
  [
    (1, :mix(first_mix), "Stirred until my arm hurt."),
    (
      2,
      :pour(Pour { from: 1, to: 2, portion: wrote("100", :percent) }),
      "Through a coffee filter.",
    ),
    (2, :weigh(Weighing { crystal: 1, jar: 1, weight: wrote("0.4", :g) }), "The best seed!"),
    (2, :scrape(Scraping { jar: 1, weight: wrote("9.5", :g) }), ""),
    (6, :weigh(Weighing { crystal: 1, jar: 2, weight: wrote("2.1", :g) }), ""),
    (
      8,
      :temperature(Temperature { jar: 2, temperature: wrote("64", :celsius) }),
      "Grandad's thermometer.",
    ),
    (10, :weigh(Weighing { crystal: 1, jar: 2, weight: wrote("3.9", :g) }), ""),
    (
      10,
      :weigh(Weighing { crystal: 2, jar: 2, weight: wrote("1.2", :g) }),
      "A lumpy one on the thread.",
    ),
    (11, :spill(Spill { jar: 2, portion: wrote("30", :ml) }), "It was the cat."),
    (13, :mix(second_mix), ""),
    (13, :redissolve(Redissolving { crystal: 2, jar: 1 }), "Goodbye, Lumpy."),
    (13, :pour(Pour { from: 1, to: 2, portion: wrote("80", :percent) }), ""),
    (
      18,
      :weigh(Weighing { crystal: 1, jar: 2, weight: wrote("148", :g) }),
      "It has proper faces now.",
    ),
    (21, :top_up(TopUp { jar: 2, water: wrote("1", :tbsp) }), "Rinsed the sides down."),
    (24, :weigh(Weighing { crystal: 1, jar: 2, weight: wrote("19.6", :g) }), ""),
    (32, :level(Level { jar: 2, liquid: wrote("355", :ml) }), ""),
    (32, :weigh(Weighing { crystal: 1, jar: 2, weight: wrote("25.3", :g), size }), ""),
  ]
}

// The story ends today.
pub fn example_notebook(today: Date) -> Notebook {
  events = story()
  last_day = events[events.size - 1].0
  var diary = Diary()
  for (day, event, note) in events {
    date = today.plus_days(day - last_day) else panic("today is off the calendar")
    _ = diary.add(Writing { date, event, note })
  }

  note = "I hung my seed on fishing line and kept the jar in a cupboard. It grew fastest after I fed it on day 13. Next time I would shut the cat out."
  Notebook {
    diary,
    is_example: true,
    cover: Cover { pupil: "Maya Okafor", class_name: "7B", crystal_name: "The Iceberg", note },
  }
}
