import ./rules/event { Destination, Event }
import ./rules/helpers { finish, mix, reviewed, scrape, spill_powder }
import ./rules/outcome { outcome_of }

type Grams = Int where 1 <= it <= 60
type Deed = mix(Grams) | drop(Grams) | scrape(Grams, Destination)
type Deeds = List<Deed> where it.size <= 12

// The crystal takes its 5 g first. The model counts whole grams, as far as there are any.
test "the note gives the most that was out of the bag at once, and all the crust that went back" (
  deeds: Deeds,
) {
  var events: List<Event> = [mix(1, "30 g", "100 ml"), finish(1, 1, "5 g", "20 mm")]
  var bag = 70, jar = 25, emptiest = 70, returned = 0
  for deed in deeds {
    match deed {
      :mix(amount) => {
        events.push(mix(1, "{amount} g", "100 ml"))
        (bag, jar) = (max(0, bag - amount), jar + min(amount, bag))
      }
      :drop(amount) => {
        events.push(spill_powder("{amount} g"))
        bag = max(0, bag - amount)
      }
      :scrape(amount, destination) => {
        events.push(scrape(1, "{amount} g", destination: destination))
        crust = min(amount, jar)
        jar -= crust
        if destination == :bag { (bag, returned) = (bag + crust, returned + crust) }
      }
    }

    emptiest = min(emptiest, bag)
  }

  review = reviewed(events.map(event => (1, event)))
  used = 100 - emptiest
  expect summary(review, outcome_of(review) else panic("a crystal was entered"))
    == "The diary takes {used} g from the 100 g of alum that was issued. "
      + "All 5 g of the crystal can be traced to that powder, and is {percent(5, used)} of it."
      + if returned > 0 { " In all, {returned} g of crust went back in the bag." } else { "" }
}
