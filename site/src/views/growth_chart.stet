// Every weighing as the pupil wrote it, with the table's limit for the main crystal.
import ../rules/growth { Axis, Life, heaviest_to_show, lives_in }
import ../rules/ledger { Label }
import ../rules/review { Step }
import ./chart { Chart, Dot, Line }

pub view GrowthChart(steps: List<Step>, entered: Label?) {
  live lives = lives_in(steps)
  live x = Axis.reaching(steps.last()?.day else 1, 1)
  live y = Axis.reaching(heaviest_to_show(@lives), 100)

  // Until a crystal is entered, the one that's been weighed most often stands out.
  live main =
    @lives.last_where(life => life.crystal == entered) else @lives.max_by(life => life.points.size)

  if @main is some(main) {
    has_limit = main.has_limit_under(@y.end)
    <Chart label="The crystal's weight, day by day" x={@x} y={@y} x_title="Day" x_unit={1}>
      if has_limit {
        <Line
          class="limit"
          x={@x}
          y={@y}
          points={main.points.map(point => (point.day, point.limit))}
        />
      }
      for i, life in @lives key i {
        <Trace life={life} x={@x} y={@y} is_main={life == main}/>
      }
    </Chart>
    <ul class="legend">
      <li class="main">"Crystal {main.crystal}"</li>
      if @lives.size > 1 { <li class="other">"Other crystals"</li> }
      if has_limit { <li class="limit">"The most that the table allows"</li> }
      if @lives.any(life => life.points.any(point => point.is_questioned)) {
        <li class="questioned">"Questioned, and shown as written"</li>
      }
    </ul>
  } else {
    <p class="empty">"Weigh a crystal, and its growth will be charted here."</p>
  }
}

// The line passes by a reading that's off the chart, and falls to nothing at a redissolving.
view Trace(life: Life, x: Axis, y: Axis, is_main: Bool) {
  live weighed = life.points
    .flat_map(point => point.heights().map(height => (point.day, height)))
    .filter(at => at.1 <= y.end)
  live corners = if life.redissolved_on is some(day) { @weighed + [(day, 0)] } else { @weighed }

  <g class={if is_main { "main" } else { "other" }}>
    <Line x={x} y={y} points={@corners}/>
    for i, point in life.points key i {
      is_labeled = point.is_questioned or (is_main and i == life.points.size - 1)
      <Dot
        class.questioned={point.is_questioned}
        x={x}
        y={y}
        at={(point.day, point.weight.amount())}
        label={if is_labeled { point.weight.text() } else { "" }}
      />
    }
  </g>
}
