// Each diary entry, with where the alum was after it.
import fields
import extra/data_table { column }
import ../rules/review { Step }
import ../words

type Grams = Decimal(2)

data Line {
  id: Int,
  day: Text,
  told: Text,
  bag: Grams,
  jars: Grams,
  crystals: Grams,
  leftovers: Grams,
  lost: Grams,
  is_questioned: Bool,
}

pub Line is fields.Fields

fn line_for(step: Step) -> Line {
  totals = step.after.ledger.totals().rounded()
  Line {
    id: step.entry.id,
    day: "Day {step.day}",
    told: words.describe(step.entry.writing.event),
    bag: Grams.units(totals.bag / 10),
    jars: Grams.units(totals.jars / 10),
    crystals: Grams.units(totals.crystals / 10),
    leftovers: Grams.units(totals.leftovers / 10),
    lost: Grams.units(totals.lost / 10),
    is_questioned: not step.questions.is_empty(),
  }
}

pub view LedgerTable(steps: List<Step>) {
  // A running balance makes sense in only one order.
  live columns = [
    column("day", "When", sortable: false, width: 76),
    column("told", "What happened", sortable: false, cell_class: "wrap"),
    column("bag", "Bag", sortable: false, width: 74),
    column("jars", "Jars", sortable: false, width: 74),
    column("crystals", "Crystals", sortable: false, width: 84),
    column("leftovers", "Leftovers", sortable: false, width: 88),
    column("lost", "Lost", sortable: false, width: 72),
  ]
  live table = data_table.table(steps.map(line_for), line => "{line.id}", @columns, is_paged: false)

  <data_table.Table
    class="ledger"
    table={@table}
    label="Grams of alum after each entry"
    empty="The diary is empty."
  >
    view cell(line, field) {
      "{@table.cell_text(line, field)}"
      if field == "told" and line.is_questioned {
        " " <span class="badge warning">"Questioned"</span>
      }
    }
  </data_table.Table>
}
