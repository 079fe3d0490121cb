// The parts of a line chart. Everything is placed in percent, so the chart fills any width and its
// words stay the same size.
import ../rules/growth { Axis }
import ../words { grams }

// The y axis is in milligrams, and the x axis's ticks are written in `x_unit`s.
pub view Chart(label: Str, x: Axis, y: Axis, x_title: Str, x_unit: Int, children: view()) {
  <div class="chart">
    <svg role="img" aria-label={label}>
      for tick in y.ticks() {
        level = 100.0 - y.percent(tick)
        <line class="grid" x1="0" x2="100%" y1="{level}%" y2="{level}%"/>
        <text class="y-tick" x="-8" y="{level}%" dy="4">{grams(tick)}</text>
      }
      for tick in x.ticks() {
        <text class="x-tick" x="{x.percent(tick)}%" y="100%" dy="20">"{tick / x_unit}"</text>
      }
      <text x="50%" y="100%" dy="38">{x_title}</text>
      children()
    </svg>
  </div>
}

// The inner <svg> cuts off whatever leaves the chart.
pub view Line(x: Axis, y: Axis, points: List<(Int, Int)>, ...polyline) {
  live corners = points.map(
    ((across, up)) => "{x.percent(across).to_fixed(1)},{(100.0 - y.percent(up)).to_fixed(1)}"
  )

  <svg viewBox="0 0 100 100" preserveAspectRatio="none">
    <polyline points={@corners.join(" ")} .../>
  </svg>
}

// A dot that's too high for the chart is drawn at its top, with an arrow.
pub view Dot(x: Axis, y: Axis, at: (Int, Int), label: Str, ...g) {
  live across = x.percent(at.0)
  live down = 100.0 - y.percent(min(at.1, y.end))

  <g ...>
    <circle cx="{@across}%" cy="{@down}%" r="5"/>
    if not label.is_empty() {
      <text class="dot-label" x="{@across}%" y="{@down}%" dy="-11">
        if at.1 > y.end { "↑ {label}" } else { {label} }
      </text>
    }
  </g>
}
