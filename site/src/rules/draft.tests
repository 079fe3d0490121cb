import ./helpers { day }

fn filled(kind: Kind) -> Draft {
  inputs = Field.all.map(field => Input { text: "0{Int(field)},50", unit: field.units()[1] })
  Draft {
    kind,
    date: day(3),
    jar: 4,
    to_jar: 5,
    crystal: 6,
    source: :leftovers,
    was_heated: true,
    with_solids: true,
    inputs,
    note: "Cloudy.",
  }
}

test "opening an entry and saving it changes nothing" (kind: Kind) {
  writing = filled(kind).writing()
  expect kind_of(writing.event) == kind
  expect Field.all.filter(field => writing.event.reading(field) is not none) == kind.fields()
  expect Draft.from_writing(writing).writing() == writing
}

test "a draft says what stops it from being recorded" {
  var draft = Draft { kind: :mix, date: day(1) }
  expect draft.writing() fails :missing(:powder)
  draft.inputs[Int(Field.powder)].text = "5"
  expect draft.writing().event.reading(:water) is none
  draft.inputs[Int(Field.water)].text = "lots"
  expect draft.writing() fails :not_a_number(:water)
  expect Draft { ..filled(:pour), to_jar: 4 }.writing() fails :same_jar
  expect Draft { ..filled(:pour), date: none }.writing() fails :no_date
}
