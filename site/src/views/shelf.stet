// A picture of the bench: the bag, the jars, the crystals, the leftovers and what was lost.
import ../rules/bench { Bench }
import ../rules/half_gram { half_gram }
import ../rules/ledger { Label }
import ../words { degrees, grams, letter, millilitres }
import ./gem { Gem }

// Each thing is drawn in a box of 100 by 130, and stands on this line.
const floor = 128.0
const full_depth = 90.0

// A jar is drawn full when it has `full_jar` of liquid.
pub view Shelf(bench: Bench, full_jar: Int) {
  live totals = bench.ledger.totals().rounded()
  live issued = bench.ledger.issued

  <ul class="shelf">
    <Thing name="Bag" amount={@totals.bag}><Bag fullness={ratio(@totals.bag, @issued)}/></Thing>
    for label in bench.jars.keys().sorted() {
      jar = bench.jar(label)
      <Thing
        name="Jar {letter(label)}"
        amount={bench.alum_in(label)}
        detail="{millilitres(bench.liquid_in(label))} · {degrees(jar.temperature())}"
      >
        <JarPicture bench={bench} label={label} full_jar={full_jar}/>
      </Thing>
    }
    for crystal in hanging_in(bench, none) {
      is_out = bench.whereabouts(crystal)?.seen == :moved_out
      <Thing
        name="Crystal {crystal}"
        amount={bench.ledger.at(:crystal(crystal))}
        detail={if is_out { "Out of the liquid" } else { "" }}
      >
        height = gem_height(bench, crystal)
        <Gem x={50.0} y={floor - height / 2.0} height={height}/>
      </Thing>
    }
    if @totals.leftovers > 0 {
      <Thing name="Leftovers" amount={@totals.leftovers}>
        <path class="crust" d="M24,114 l8,-13 7,6 8,-15 9,13 7,-7 13,16 Z"/>
        <path class="glass" d="M12,114 H88 Q82,128 66,128 H34 Q18,128 12,114 Z"/>
      </Thing>
    }
    if @totals.lost > 0 {
      <Thing name="Lost" amount={@totals.lost}>
        <path
          class="puddle"
          d="M16,128 q2,-7 22,-7 q14,-3 28,1 q16,0 18,6 Z M50,90 q9,14 6,19 a7,7 0 0 1 -12,0 q-3,-5 6,-19"
        />
      </Thing>
    }
  </ul>
}

view Thing(name: Str, amount: Int, detail: Str = "", children: view()) {
  <li>
    <svg viewBox="0 0 100 130" aria-hidden="true">children()</svg>
    <p><strong>{name}</strong>" " <span>{grams(amount)}</span>" " <small>{detail}</small></p>
  </li>
}

view Bag(fullness: F64) {
  height = 62.0 * fullness

  <rect class="powder" x="23" y={floor - 2.0 - height} width="54" height={height} rx="4"/>
  <path class="glass" d="M21,48 H79 V122 q0,6 -6,6 H27 q-6,0 -6,-6 Z M21,56 H79"/>
  <rect class="sticker" x="29" y="80" width="42" height="17" rx="3"/>
  <text x="50" y="92.5">"ALUM"</text>
}

view JarPicture(bench: Bench, label: Label, full_jar: Int) {
  live depth = full_depth * ratio(bench.liquid_in(label), full_jar)
  live crystals = hanging_in(bench, label)

  <rect
    class="liquid"
    class.hot={bench.jar(label).temperature() > 35_000}
    x="14"
    y={floor - 2.0 - @depth}
    width="72"
    height={@depth}
    rx="6"
  />

  // Where a crystal hangs or has hung, the solid alum may be on it and not on the bottom.
  has_solid = bench.alum_in(label) > bench.dissolved_in(label) + half_gram

  if has_solid and @crystals.is_empty() and not bench.may_have_lost_solid(label) {
    <path class="crust" d="M19,126 l6,-7 5,4 7,-7 6,7 7,-5 5,5 8,-8 6,8 5,-4 7,7 Z"/>
  }
  for i, crystal in @crystals key crystal {
    x = 14.0 + 72.0 * (F64(i) + 0.5) / F64(@crystals.size)
    <line class="thread" x1={x} y1="12" x2={x} y2="88"/>
    <Gem x={x} y={88.0} height={gem_height(bench, crystal)}/>
  }
  <path
    class="glass"
    d="M20,14 H80 V22 q8,4 8,14 V118 q0,10 -10,10 H22 q-10,0 -10,-10 V36 q0,-10 8,-14 Z"
  />
  <path class="shine" d="M20,42 V76"/>
  if not @crystals.is_empty() {
    <rect class="pencil" x="8" y="8" width="84" height="5" rx="2"/>
  }
}

fn hanging_in(bench: Bench, jar: Label?) -> List<Label> {
  bench.crystals.keys().filter(crystal => bench.whereabouts(crystal)?.hangs_in() == jar).sorted()
}

// A crystal's height goes with the cube root of its weight.
fn gem_height(bench: Bench, crystal: Label) -> F64 {
  max(6.0, 80.0 * ratio(bench.ledger.at(:crystal(crystal)), bench.ledger.issued).cbrt())
}

fn ratio(part: Int, whole: Int) -> F64 { F64(part) / F64(whole) }
