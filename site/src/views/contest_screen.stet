// The contest's figures, and how the page uses them.
import fields
import extra/data_table { column }
import ../desk
import ../rules/contest { Contest, Row }
import ../rules/growth { Axis }
import ../rules/reading { decimal_text }
import ../words { grams }
import ./chart { Chart, Dot, Line }
import ./contest_form { ContestForm }

pub view ContestScreen() {
  var is_changing = false

  <div class="contest-screen">
    <section class="paper">
      <header>
        <h2>"How the check works"</h2>
        <button on.click={@is_changing = true}>"Change the contest's figures"</button>
      </header>
      <Explanation contest={desk.contest}/>
    </section>
    <section class="paper">
      <h2>"How much alum dissolves in 100 ml of water"</h2>
      <Curve rows={desk.contest.solubility}/>
      <SolubilityTable rows={desk.contest.solubility}/>
    </section>
  </div>
  if @is_changing {
    <ContestForm start={desk.contest} on.close={@is_changing = false}/>
  }
}

view Explanation(contest: Contest) {
  <dl class="explanation">
    <dt>"Alum only moves."</dt>
    <dd>
      "You were issued " <b>{grams(contest.issued)}</b> ". All of it is always in your bag, jars, "
      "crystals, leftovers or losses. A redissolved crystal is old alum, and not new powder."
    </dd>
    <dt>"Water holds on to some."</dt>
    <dd>
      "A crystal can only take what the water lets go of as it cools or dries up. At room "
      "temperature, 200 ml keeps "
      <b>{grams(contest.capacity(200_000, contest.room_temperature))}</b>
      " dissolved."
    </dd>
    <dt>"Your diary can be rough."</dt>
    <dd>
      "Unless you say otherwise, we take a jar to be at "
      <b>"{decimal_text(contest.room_temperature, 3)} °C"</b>
      ", and allow that it may lose up to " <b>"{decimal_text(contest.daily_evaporation, 3)} ml"</b>
      " of water a day. Temperatures and levels make the check sharper."
    </dd>
    <dt>"Growing takes time."</dt>
    <dd>
      "The fastest growth that we expect is " <b>"{decimal_text(contest.fastest_growth, 3)} g"</b>
      " a day, since your crystal was last weighed on an earlier day. Nights out of the liquid don't "
      "count, but one day is always allowed."
    </dd>
    <dt>"Size and weight go together."</dt>
    <dd>"A cubic centimetre of alum weighs about 1.75 g, so your ruler can check your scales."</dd>
    <dt>"Your numbers are yours."</dt>
    <dd>
      "If one looks odd, we ask, and we never change it for you. The judges see the question and "
      "your answer. The yield counts only the alum that your diary brings to the crystal."
    </dd>
  </dl>
}

view Curve(rows: List<Row>) {
  live x = Axis.reaching(rows[rows.size - 1].temperature, 1000)
  live y = Axis.reaching(rows[rows.size - 1].dissolves, 1000)
  live points = rows.map(row => (Int(row.temperature), Int(row.dissolves)))

  <Chart
    label="Warmer water dissolves more"
    x={@x}
    y={@y}
    x_title="Temperature in °C"
    x_unit={1000}
  >
    <g class="curve">
      <Line x={@x} y={@y} points={@points}/>
      for i, point in @points key i { <Dot x={@x} y={@y} at={point} label=""/> }
    </g>
  </Chart>
}

data Figures { temperature: Text, dissolves: Text }

pub Figures is fields.Fields

view SolubilityTable(rows: List<Row>) {
  live figures = rows.map(row => Figures {
    temperature: "{decimal_text(row.temperature, 3)} °C",
    dissolves: "{decimal_text(row.dissolves, 3)} g",
  })

  live columns = [
    column("temperature", "Temperature", sortable: false),
    column("dissolves", "Dissolves", sortable: false, numeric: true),
  ]
  live table = data_table.table(@figures, row => row.temperature, @columns, is_paged: false)

  <data_table.Table
    table={@table}
    label="How much dissolves"
    cards={false}
    style.max-height="32rem"
  />
}
