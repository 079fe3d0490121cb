fn value_of(text: Str, unit: Unit) -> Int? { Reading.parse(text, unit)?.value() }

test "every unit converts to thousandths of its base unit" {
  expect value_of("2.5", :g) == 2500 and value_of("250", :mg) == 250
  expect value_of("0.05", :kg) == 50_000 and value_of("2", :oz) == 56_700
  expect value_of("30", :ml) == 30_000 and value_of(".25", :litres) == 250_000
  expect value_of("2", :tbsp) == 30_000 and value_of("50", :percent) == 50_000
  expect value_of("-4", :celsius) == -4000
  expect value_of("68", :fahrenheit) == 20_000 and value_of("212", :fahrenheit) == 100_000
  expect value_of("7", :mm) == 7000 and value_of("3,2", :cm) == 32_000
  expect value_of("1", :inches) == 25_400
  expect value_of("999999.999999", :kg) == 999_999_999_999
}

test "what isn't plainly one number is refused" {
  text = each("", " ", ".", "-", "--1", "1.2.3", "1,2.3", "1,250", "1e3", "12 g", "1234567", "1.-2")
  expect Reading.parse(text, :g) is none
}

test "a reading keeps the pupil's own digits" {
  expect Reading.parse(" 02,50 ", :oz)?.text() == "02,50 oz"
  expect Reading.parse("50", :percent)?.text() == "50% of the jar"
}

test "moving the decimal point loses no digit" {
  reading = Reading { written: "42", unit: :g }
  expect reading.shifted(-1)?.text() == "4.2 g"
  expect reading.shifted(-3)?.text() == "0.042 g"
  expect reading.shifted(2)?.text() == "4200 g"
  expect reading.shifted(5) is none
  expect Reading { written: "0.000012", unit: :g }.shifted(-1) is none
}

test "a number that the page writes reads back the same" (thousandths: i16) {
  expect value_of(decimal_text(thousandths, 3), :g) == Int(thousandths)
}
