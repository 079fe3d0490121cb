// A measurement as the pupil wrote it. The page works with its value, but it keeps and shows the
// pupil's own digits and unit, so "2.50 oz" never turns into "70.87 g".

pub type Quantity = mass | volume | share | temperature | length

// Values are whole thousandths of a gram, a millilitre, a percent, a degree Celsius or a
// millimetre. A unit's size is in those thousandths. Fahrenheit is converted in `value`.
pub table Unit | symbol: Str    | quantity: Quantity | size: Int {
  g            | "g"            | :mass              | 1000
  mg           | "mg"           | :mass              | 1
  kg           | "kg"           | :mass              | 1_000_000
  oz           | "oz"           | :mass              | 28_350
  percent      | "% of the jar" | :share             | 1000
  ml           | "ml"           | :volume            | 1000
  litres       | "litres"       | :volume            | 1_000_000
  tbsp         | "tbsp"         | :volume            | 15_000
  celsius      | "°C"           | :temperature       | 1000
  fahrenheit   | "°F"           | :temperature       | 1000
  mm           | "mm"           | :length            | 1000
  cm           | "cm"           | :length            | 10_000
  inches       | "inches"       | :length            | 25_400
}

// This many digits on each side of the point keep every value well within an Int.
const max_digits = 6
const million = 1_000_000

pub type Written = Text where millionths(it) is not none, "must be a number"
pub data Reading { written: Written, unit: Unit }

// Reads a number such as 12, -3, 0.25, .25 or 0,25.
fn millionths(text: Str) -> Int? {
  unsigned = text.strip_prefix("-") else text
  (whole, after_mark) = unsigned.cut(if text.has(',') { ',' } else { '.' })
  fraction = after_mark else ""
  if whole.size > max_digits or fraction.size > max_digits { return none }
  if whole.is_empty() and fraction.is_empty() { return none }

  // Some people would read 1,250 as one and a quarter, and others as over a thousand.
  if text.has(',') and fraction.size == 3 and whole != "0" { return none }

  size = try (whole + fraction + "0".repeat(max_digits - fraction.size)).parse_digits(10)
  if text.starts_with("-") { -size } else { size }
}

pub fn Reading.parse(text: Str, unit: Unit) -> Reading? {
  claim if result is some(reading) { reading.written == text.trim() and reading.unit == unit }

  Reading { written: try Written.of(text.trim()), unit }
}

pub fn Reading.value(self) -> Int {
  number = millionths(@written) else panic("a reading is always a number")
  value = number * @unit.size / million
  if @unit == :fahrenheit { (value - 32_000) * 5 / 9 } else { value }
}

// The value as an amount of something, which can't be less than nothing.
pub fn Reading.amount(self) -> Int { max(0, @value()) }

pub fn Reading.text(self) -> Text {
  if @unit == :percent { "{@written}{@unit.symbol}" } else { "{@written} {@unit.symbol}" }
}

// The same digits with the decimal point moved to the right, or to the left if `places` is
// negative.
pub fn Reading.shifted(self, places: Int) -> Reading? {
  require -max_digits <= places <= max_digits

  number = try millionths(@written)
  factor = 10.pow(places.abs())
  if number <= 0 or (places < 0 and number % factor != 0) { return none }
  moved = if places < 0 { number / factor } else { number * factor }
  Reading.parse(decimal_text(moved, max_digits), @unit)
}

// Writes a count of tenths, hundredths or the like without trailing zeros.
pub fn decimal_text(count: Int, places: Size) -> Text {
  if places == 0 { return "{count}" }
  if count % 10 == 0 { return decimal_text(count / 10, places - 1) }

  one = 10.pow(places)
  sign = if count < 0 { "-" } else { "" }
  "{sign}{count.abs() / one}.{(count.abs() % one).zero_pad(places)}"
}

// Works out amount × part ÷ whole, for which the product may be too large for an Int.
pub fn scale(amount: Int, part: Int, whole: Int) -> Int {
  require whole > 0

  Int(i128(amount) * i128(part) / i128(whole))
}
