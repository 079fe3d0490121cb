import ./rules/bench { Bench }
import ./rules/contest { Contest }
import ./rules/event { Dimensions, Weighing }
import ./rules/helpers { mix, wrote }
import ./rules/slips { guesses }

// The same few digits make a likeness between guesses as likely as it can be.
const lengths: List<Text> = ["3 mm", "30 mm", "300 mm", "3 cm", "30 cm"]
const weights: List<Text> = ["0.2 g", "2 g", "20 g", "200 g"]

test "no two guesses at a final crystal read the same" {
  var bench = Bench(Contest {})
  bench.follow(mix(1, "50 g", "200 ml"))
  (length, width, height) = (wrote(each(lengths)), wrote(each(lengths)), wrote(each(lengths)))
  size = Dimensions { length, width, height }
  for weight in weights {
    final = Event.weigh(Weighing { crystal: 1, jar: 1, weight: wrote(weight), size })
    buttons = guesses(bench, final).map(guess_text)
    expect Set.of(buttons).keys() == buttons
  }
}
