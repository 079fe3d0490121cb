// The fields that each kind of entry has.
import ../desk
import ../rules/draft { Draft, Input, Kind }
import ../rules/event { Field }
import ../rules/ledger { Label, max_label }
import ../words

pub view Fields(edit draft: Draft, on.choose_crystal) {
  live kind = @draft.kind

  <div class="fields">
    <label>"Date" <input type="date" value={edit @draft.date}/></label>
    if @kind is :weigh | :finish | :redissolve | :move | :breakage {
      <CrystalChoice crystal={edit @draft.crystal} on.choose={on.choose_crystal()}/>
    }
    if jar_label(@kind) is some(label) { <JarChoice label={label} jar={edit @draft.jar}/> }
    if @kind == :pour { <JarChoice label="Into" jar={edit @draft.to_jar}/> }
    if @kind == :move {
      <PlaceChoice label="From" place={edit @draft.moved_from}/>
      <PlaceChoice label="To" place={edit @draft.moved_to}/>
    }
    if @kind is :mix | :spill_powder {
      <label>
        "Taken from"
        <select value={edit @draft.source}>
          <option value="bag">"The bag"</option>
          <option value="leftovers">"My leftovers"</option>
        </select>
      </label>
    }
    for i, field in @kind.fields() key field {
      // allow(old-index): each field has a fixed place in the list.
      <ReadingField
        field={field}
        input={edit @draft.inputs[Int(field)]}
        is_first={i == 0}
        is_optional={@draft.is_optional(field)}
      />
    }
    if @kind == :scrape {
      <label>
        "Where it went"
        <select value={edit @draft.destination}>
          <option value="leftovers">"My leftovers"</option>
          <option value="bag">"Back in the bag"</option>
          <option value="lost">"Thrown away"</option>
        </select>
      </label>
    }
    if @kind == :breakage {
      <label>
        "Where the piece went"
        <select value={edit @draft.fate}>
          <option value="leftovers">"My leftovers"</option>
          <option value="lost">"Lost"</option>
          <option value="jar">"Back into that jar"</option>
        </select>
      </label>
    }
  </div>
  if @kind == :temperature {
    <label><input type="checkbox" checked={edit @draft.was_heated}/>"I heated the jar"</label>
  }
  if @kind is :pour | :spill {
    <label>
      <input type="checkbox" checked={edit @draft.with_solids}/>"Any solid bits went too"
    </label>
  }
  <label>"Note" <input placeholder="What did you notice?" value={edit @draft.note}/></label>
}

table jar_label(kind: Kind) -> Str? {
  :mix or :redissolve               => "Into"
  :weigh or :finish or :breakage    => "It grew in"
  :pour or :spill or :scrape        => "From"
  :top_up or :temperature or :level => "Jar"
  :spill_powder or :move            => none
}

view ReadingField(field: Field, edit input: Input, is_first: Bool, is_optional: Bool) {
  <div class="reading">
    <label>
      {field.label}
      <input
        inputmode="decimal"
        autocomplete="off"
        autofocus={is_first}
        placeholder={if is_optional { "optional" } else { "" }}
        value={edit @input.text}
      />
    </label>
    <select aria-label="Unit for {field.label}" value={edit @input.unit}>
      for unit in field.units() { <option value={unit.name}>{unit.symbol}</option> }
    </select>
  </div>
}

view JarChoice(label: Str, edit jar: Label) {
  <label>{label} <select value={edit @jar}><JarOptions/></select></label>
}

view PlaceChoice(label: Str, edit place: Label?) {
  <label>
    {label}
    <select value={edit @place}>
      <JarOptions/>
      <option value="">"Out of the liquid"</option>
    </select>
  </label>
}

view JarOptions() {
  live used = desk.review.bench.jars.keys()

  for choice in offered(@used) {
    <option value="{choice}">"Jar {words.letter(choice)}{new_mark(@used, choice)}"</option>
  }
}

view CrystalChoice(edit crystal: Label, on.choose) {
  live used = desk.diary.entries.filter_map(entry => entry.writing.event.crystal())

  <label>
    "Crystal"
    <select value={edit @crystal} on.change={on.choose()}>
      for choice in offered(@used) {
        <option value="{choice}">"Crystal {choice}{new_mark(@used, choice)}"</option>
      }
    </select>
  </label>
}

// The choices go one past the highest label in use.
fn offered(used: [Label]) -> List<Label> {
  highest = min((used.max() else 1) + 1, max_label)
  List.filled_by(highest, i => Label(i + 1))
}

fn new_mark(used: [Label], choice: Label) -> Str {
  if used.has(choice) { "" } else { " (new)" }
}
