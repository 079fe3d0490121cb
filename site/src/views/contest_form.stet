// The dialog in which the figures from a contest's own sheet are entered.
import widgets/dialog
import ../desk
import ../rules/contest {
  Celsius, Contest, Evaporation, Growth, Issued, TableError, parse_solubility, solubility_text,
}
import ../rules/reading { Reading, decimal_text }

data Refusal { message: Text }

data Typed { issued: Text, room: Text, evaporation: Text, growth: Text, solubility: Text }

fn Typed.contest(self) -> Contest {
  issued = Issued.of(thousandths(@issued))
    else fail Refusal { message: "The powder has to be from 1 g to 100000 g." }
  room_temperature = Celsius.of(thousandths(@room))
    else fail Refusal { message: "The room has to be from 0 °C to 100 °C." }
  daily_evaporation = Evaporation.of(thousandths(@evaporation))
    else fail Refusal { message: "Drying has to be from 0 ml to 1000 ml a day." }
  fastest_growth = Growth.of(thousandths(@growth))
    else fail Refusal { message: "Fastest growth has to be from 0.1 g to 1000 g a day." }
  solubility = parse_solubility(@solubility) catch error {
    fail Refusal { message: explain(error) }
  }

  Contest { issued, room_temperature, daily_evaporation, fastest_growth, solubility }
}

fn thousandths(text: Str) -> Int {
  Reading.parse(text, :g)?.value() else fail Refusal { message: "Each box needs a plain number." }
}

fn explain(error: TableError) -> Text {
  match error {
    :unreadable_line(line) =>
      "Line {line} of the table needs a temperature from 0 to 100, a space, and some grams."
    :too_short => "The table needs at least two lines."
    :not_rising => "Give each temperature once, and don't let warmer water dissolve less."
  }
}

pub view ContestForm(start: Contest, on.close) {
  var typed = Typed {
    issued: decimal_text(start.issued, 3),
    room: decimal_text(start.room_temperature, 3),
    evaporation: decimal_text(start.daily_evaporation, 3),
    growth: decimal_text(start.fastest_growth, 3),
    solubility: solubility_text(start.solubility),
  }

  var problem: Text? = none

  fn save() {
    changed = @typed.contest() catch refusal {
      @problem = refusal.message
      return
    }

    desk.set_contest(changed)
    on.close()
  }

  <dialog.AlertDialog aria-label="The contest's figures" on.close={on.close()}>
    <form on.submit={save()}>
      <h2>"The contest's figures"</h2>
      <p class="muted">"Copy these from your teacher's sheet. They're printed on your entry."</p>
      <label>"Powder issued, in g" <input inputmode="decimal" value={edit @typed.issued}/></label>
      <label>"Room temperature, in °C" <input inputmode="decimal" value={edit @typed.room}/></label>
      <label>
        "Most drying in a day, in ml" <input inputmode="decimal" value={edit @typed.evaporation}/>
      </label>
      <label>
        "Fastest growth, in g a day" <input inputmode="decimal" value={edit @typed.growth}/>
      </label>
      <label>
        "Table: °C, then grams in 100 ml"
        <textarea rows="6" value={edit @typed.solubility}></textarea>
      </label>
      if @problem is some(message) { <p class="alert danger" role="alert">{message}</p> }
      <footer>
        <button class="primary">"Save"</button>
        <button type="button" on.click={on.close()}>"Cancel"</button>
      </footer>
    </form>
  </dialog.AlertDialog>
}
