// The sum that always holds, as a bar and in figures.
import ../rules/ledger { Ledger, Totals }
import ../words { grams }

table Part  | label: Str {
  bag       | "In the bag"
  jars      | "In jars"
  crystals  | "Crystals"
  leftovers | "Leftovers"
  lost      | "Lost"
}

fn Part.amount(self, totals: Totals) -> Int {
  match self {
    :bag => totals.bag
    :jars => totals.jars
    :crystals => totals.crystals
    :leftovers => totals.leftovers
    :lost => totals.lost
  }
}

pub view Balance(ledger: Ledger) {
  live totals = ledger.totals().rounded()

  <div class="balance">
    <div class="balance-bar" aria-hidden="true">
      for part in Part.all {
        <span
          data-part={part}
          style.width="{100.0 * F64(part.amount(@totals)) / F64(ledger.issued)}%"
        ></span>
      }
    </div>
    <dl>
      for part in Part.all {
        <div data-part={part}><dt>{part.label}</dt><dd>{grams(part.amount(@totals))}</dd></div>
      }
      <div class="sum"><dt>"Issued"</dt><dd>{grams(ledger.issued)}</dd></div>
    </dl>
  </div>
}
