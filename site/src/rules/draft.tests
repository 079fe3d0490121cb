import ./contest { Contest }
import ./helpers { day, diary_of, mix, pour, top_up, weigh }

fn filled(kind: Kind) -> Draft {
  inputs = Field.all.map(field => Input { text: "0{Int(field)},50", unit: field.units()[1] })
  Draft {
    kind,
    date: day(3),
    jar: 4,
    to_jar: 5,
    crystal: 6,
    source: :leftovers,
    was_heated: true,
    with_solids: true,
    inputs,
    note: "Cloudy.",
  }
}

test "opening an entry and saving it changes nothing" (kind: Kind) {
  writing = filled(kind).writing()
  expect kind_of(writing.event) == kind
  expect Field.all.filter(field => writing.event.reading(field) is not none) == kind.fields()
  expect Draft.from_writing(writing).writing() == writing
}

test "a draft says what stops it from being recorded" {
  var draft = Draft { kind: :mix, date: day(1) }
  expect draft.writing() fails :missing(:powder)
  draft.inputs[Int(Field.powder)].text = "5"
  expect draft.writing().event.reading(:water) is none
  draft.inputs[Int(Field.water)].text = "lots"
  expect draft.writing() fails :not_a_number(:water)
  expect Draft { ..filled(:pour), to_jar: 4 }.writing() fails :same_jar
  expect Draft { ..filled(:pour), date: none }.writing() fails :no_date
}

test "only a mix's water and temperature may be left blank" (kind: Kind, field: Field) {
  var draft = filled(kind)
  draft.inputs[Int(field)].text = " "
  if not kind.fields().has(field) { return }
  is_optional = kind == :mix and field is :water | :temperature
  expect kind.is_optional(field) == is_optional
  if is_optional {
    expect Draft.from_writing(draft.writing()).writing().event.reading(field) is none
  } else {
    expect draft.writing() fails :missing(field)
  }
}

// The jar, the other jar and the crystal that a new form starts with.
fn suggested(kind: Kind, events: [Event]) -> (Label, Label, Label) {
  var draft = Draft { kind, date: day(1) }
  draft.continue_from(Review(Contest {}, diary_of(events.map(it => (1, it))).in_order()))
  (draft.jar, draft.to_jar, draft.crystal)
}

test "a new entry starts with the latest jar, and a weighing with the one that its crystal is in" {
  expect suggested(:mix, []) == (1, 2, 1)
  events = [mix(3, "50 g", "200 ml"), weigh(2, 3, "1 g"), top_up(4, "5 ml")]
  expect suggested(:pour, events) == (4, 1, 2)
  expect suggested(:weigh, events) == (3, 1, 2)
  expect suggested(:weigh, events + [pour(3, 5, "100 percent")]) == (5, 1, 2)
}
