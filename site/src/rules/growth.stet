// The figures behind the growth chart.
import ./ledger { Label }
import ./reading { Reading }
import ./review { Step }

pub data Point {
  day: Int,
  // At a break, this is what's left, and `piece` is the rest.
  weight: Reading,
  piece: Int,
  // The most that the table and the jar's alum allowed.
  limit: Int,
  is_questioned: Bool,
} where piece >= 0

pub fn Point.whole(self) -> Int { @weight.amount() + @piece }
pub fn Point.is_within_limit(self) -> Bool { @whole() <= @limit }

// The weights that the line goes through on the point's day. It drops at a break.
pub fn Point.heights(self) -> List<Int> {
  if @piece == 0 { [@whole()] } else { [@whole(), @weight.amount()] }
}

// The highest of those that isn't wild, which is to say over twice its own limit.
fn Point.tame_height(self) -> Int {
  @heights().first_where(weight => weight <= 2 * @limit) else 0
}

// One crystal's weighings and breaks. If its number is used again after it's redissolved, that's a
// new life.
pub data Life { crystal: Label, points: List<Point> = [], redissolved_on: Int? = none }

pub fn lives_in(steps: [Step]) -> List<Life> {
  var lives = List<Life>()
  for step in steps {
    event = step.entry.writing.event
    crystal = event.crystal() else continue
    living = lives.find_where(life => life.crystal == crystal and life.redissolved_on is none)
    if event.grew_in() is some(jar) and event.weight_left() is some(weight) {
      if living is none { lives.push(Life { crystal }) }
      best = step.before.at_best_for(event)
      limit = (best else step.before).heaviest_likely(crystal, jar)
      is_questioned = not step.questions.is_empty()
      lives[living else (lives.size - 1)].points.push(Point {
        day: step.day,
        weight,
        piece: if event is :breakage(it) { step.before.piece_of(it) } else { 0 },
        limit,
        is_questioned,
      })
    } else if event is :redissolve(_) and living is some(at) {
      lives[at].redissolved_on = step.day
    }
  }

  lives
}

// The weight that the chart has to reach. Neither a wild reading nor a distant limit may flatten
// the line, so they can only double it.
pub fn heaviest_to_show(lives: [Life]) -> Int {
  spec shown = lives.flat_map(life => life.points)

  // It reaches every weighing that isn't wild.
  claim every point in shown { point.whole() > 2 * point.limit or point.whole() <= result }

  // If any is within its limit, a weight that isn't wild reaches halfway up.
  claim if shown.any(point => point.is_within_limit()) {
    shown.any(point => result <= 2 * point.tame_height())
  }

  points = lives.flat_map(life => life.points)
  limit = points.map(point => point.limit).max() else 0
  likely = points.filter(point => point.is_within_limit()).map(point => point.whole()).max()
  heaviest =
    points.flat_map(point => point.heights()).filter(weight => weight <= 2 * limit).max() else 0
  tame = points.map(point => point.tame_height()).max() else 0
  prove every point in points { not point.is_within_limit() or point.whole() <= tame }
  prove if points.any(point => point.is_within_limit()) { likely is some(it) and it <= tame }
  prove points.is_empty() or points.any(point => point.tame_height() == tame)
  max(tame, min(max(limit, heaviest), 2 * (likely else limit)))
}

// Whether a line through a crystal's limits would show, on a chart that ends at this weight.
pub fn Life.has_limit_under(self, end: Int) -> Bool {
  for i in 1..@points.size {
    (from, to) = (@points[i - 1], @points[i])
    is_on_chart = min(from.limit, to.limit) < end or max(from.limit, to.limit) == end
    if from.day < to.day and is_on_chart { return true }
  }

  false
}

// An axis runs from 0 to `end`, with a tick at each `step`.
pub data Axis { step: Int, end: Int }

// Chooses a step of 1, 2, 5, 10, 20 and so on times `unit`, for at most seven steps in all.
pub fn Axis.reaching(most: Int, unit: Int) -> Axis {
  require unit > 0

  var decade = unit
  loop {
    for step in [decade, 2 * decade, 5 * decade] {
      if most <= 7 * step {
        return Axis { step, end: max(1, most.ceil_div(step)) * step }
      }
    }

    decade *= 10
  }
}

pub fn Axis.ticks(self) -> List<Int> { List.filled_by(@end / @step + 1, i => i * @step) }

// How far along the axis a value is, in percent.
pub fn Axis.percent(self, value: Int) -> F64 { (1000.0 * F64(value) / F64(@end)).round() / 10.0 }
