test "a move takes no more than is there" {
  var ledger = Ledger(100)
  ledger.move(:bag, :jar(1), 60)
  ledger.move(:jar(1), :crystal(1), 500)
  ledger.move(:crystal(1), :lost, -5)
  expect (ledger.at(:bag), ledger.at(:jar(1)), ledger.at(:crystal(1))) == (40, 0, 60)
  expect ledger.out_of_bag() == 60
}

test "each heading adds up its own places" {
  var ledger = Ledger(100)
  ledger.move(:bag, :jar(1), 50)
  ledger.move(:bag, :jar(2), 30)
  ledger.move(:jar(1), :crystal(1), 8)
  ledger.move(:jar(2), :crystal(2), 4)
  ledger.move(:jar(2), :leftovers, 2)
  ledger.move(:jar(1), :lost, 1)
  expect ledger.totals() == Totals { bag: 20, jars: 65, crystals: 12, leftovers: 2, lost: 1 }
}

test "totals that are rounded for show still add up" {
  thirds = Totals { bag: 33_334, jars: 33_333, crystals: 0, leftovers: 0, lost: 33_333 }
  expect thirds.rounded()
    == Totals { bag: 33_330, jars: 33_330, crystals: 0, leftovers: 0, lost: 33_340 }
}
