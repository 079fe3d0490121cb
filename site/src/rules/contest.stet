// What the contest supplies: the powder, the table of how much of it dissolves, and what to assume
// where a diary is silent.
import ./reading { Reading, decimal_text, scale }

pub data Contest {
  issued: Issued = 100_000,
  solubility: Solubility = usual_solubility,
  room_temperature: Celsius = 20_000,
  // The most water that an open jar is believed to lose in a day.
  daily_evaporation: Evaporation = 5000,
  // The most that a crystal is believed to gain in a day.
  fastest_growth: Growth = 5000,
}

// Like the values of readings, these are in thousandths of a gram, a degree and a millilitre.
pub type Issued = Int where 1000 <= it <= 100_000_000
pub type Celsius = Int where 0 <= it <= 100_000
pub type Evaporation = Int where 0 <= it <= 1_000_000
pub type Growth = Int where 100 <= it <= 1_000_000
pub type Dissolved = Int where 1 <= it <= 10_000_000

// At this temperature, 100 ml of water dissolves this much alum.
pub data Row { temperature: Celsius, dissolves: Dissolved }

pub type Solubility = List<Row> where it.size >= 2 and is_rising(it)

pub const hundred_ml = 100_000

// Rounded figures for potassium alum crystals.
const usual_solubility: Solubility = [
  Row { temperature: 0, dissolves: 5700 },
  Row { temperature: 10_000, dissolves: 8000 },
  Row { temperature: 20_000, dissolves: 12_000 },
  Row { temperature: 30_000, dissolves: 17_000 },
  Row { temperature: 40_000, dissolves: 25_000 },
  Row { temperature: 50_000, dissolves: 37_000 },
  Row { temperature: 60_000, dissolves: 58_000 },
  Row { temperature: 70_000, dissolves: 95_000 },
  Row { temperature: 80_000, dissolves: 195_000 },
]

fn is_rising(rows: [Row]) -> Bool {
  for i in 1..rows.size {
    if rows[i].temperature <= rows[i - 1].temperature { return false }
    if rows[i].dissolves < rows[i - 1].dissolves { return false }
  }

  true
}

proof fn rises_throughout(rows: [Row]) {
  require is_rising(rows)
  claim every later in 0..rows.size {
    every earlier in 0..later {
      rows[earlier].temperature < rows[later].temperature
        and rows[earlier].dissolves <= rows[later].dissolves
    }
  }
}

// How much alum 100 ml of water dissolves. Between two rows of the table it follows a straight
// line, and beyond the table it uses the nearest row.
pub fn Contest.dissolves(self, temperature: Int) -> Int {
  spec coldest = @solubility[0]
  spec hottest = @solubility[@solubility.size - 1]
  claim coldest.dissolves <= result <= hottest.dissolves
  claim if temperature <= coldest.temperature { result == coldest.dissolves }
  claim if temperature >= hottest.temperature { result == hottest.dissolves }

  // It gives each row's own figure, and between two rows it stays between their figures.
  claim every row in @solubility {
    if row.temperature <= temperature { row.dissolves <= result }
  }

  claim every row in @solubility {
    if row.temperature >= temperature { row.dissolves >= result }
  }

  rows = @solubility
  proof rises_throughout(rows)
  above =
    rows.find_where(row => row.temperature >= temperature) else return rows[rows.size - 1].dissolves
  if above == 0 { return rows[0].dissolves }

  (cool, warm) = (rows[above - 1], rows[above])
  rise = (warm.dissolves - cool.dissolves) * (temperature - cool.temperature)
  cool.dissolves + rise / (warm.temperature - cool.temperature)
}

pub fn Contest.hottest(self) -> Int { @solubility[@solubility.size - 1].temperature }

pub fn Contest.capacity(self, water: Int, temperature: Int) -> Int {
  scale(water, @dissolves(temperature), hundred_ml)
}

pub type TableError = unreadable_line(Int) | too_short | not_rising

// Reads a table that has a temperature and a number of grams on each line, in any order.
pub fn parse_solubility(text: Str) -> Solubility {
  var rows = List<Row>()
  for index, line in text.lines() {
    if line.is_blank() { continue }
    rows.push(parse_row(line) else fail TableError.unreadable_line(index + 1))
  }

  if rows.size < 2 { fail TableError.too_short }
  rows.sort_by(row => row.temperature)
  Solubility.of(rows) else fail TableError.not_rising
}

fn parse_row(line: Str) -> Row? {
  [first, second] = line.words().list() else return none
  temperature = try Reading.parse(first.strip_suffix(",") else first, :celsius)
  dissolves = try Reading.parse(second, :g)
  Row {
    temperature: try Celsius.of(temperature.value()),
    dissolves: try Dissolved.of(dissolves.value()),
  }
}

pub fn solubility_text(rows: [Row]) -> Text {
  rows.map(row => "{decimal_text(row.temperature, 3)} {decimal_text(row.dissolves, 3)}").join("\n")
}
