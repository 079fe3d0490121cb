import ./helpers { day, finish, mix, move, pour, reviewed, top_up, weigh }

fn filled(kind: Kind) -> Draft {
  inputs = Field.all.map(field => Input { text: "0{Int(field)},50", unit: field.units()[1] })
  Draft {
    kind,
    date: day(3),
    jar: 4,
    to_jar: 5,
    crystal: 6,
    moved_from: none,
    moved_to: 7,
    source: :leftovers,
    fate: :lost,
    destination: :lost,
    was_heated: true,
    with_solids: true,
    inputs,
    note: "Cloudy.",
  }
}

test "opening an entry and saving it changes nothing" (kind: Kind) {
  writing = filled(kind).writing()
  expect kind_of(writing.event) == kind
  expect Field.all.filter(field => writing.event.reading(field) is not none) == kind.fields()
  expect Draft.from_writing(writing).writing() == writing
}

test "a draft says what stops it from being recorded" {
  var draft = Draft { kind: :mix, date: day(1) }
  expect draft.writing() fails :missing(:powder)
  draft.inputs[Int(Field.powder)].text = "5"
  expect draft.writing().event.reading(:water) is none
  draft.inputs[Int(Field.water)].text = "lots"
  expect draft.writing() fails :not_a_number(:water)
  expect Draft { ..filled(:pour), to_jar: 4 }.writing() fails :same_jar
  expect Draft { ..filled(:move), moved_from: 7 }.writing() fails :same_place
  expect Draft { ..filled(:move), moved_to: none }.writing() fails :same_place
  expect Draft { ..filled(:pour), date: none }.writing() fails :no_date
}

test "only a mix's water and temperature, a piece, and crust that's thrown away may be blank" {
  (kind, field) = (each(Kind.all), each(Field.all))
  var draft = Draft { ..filled(kind), destination: each(Destination.all) }
  draft.inputs[Int(field)].text = " "
  if not kind.fields().has(field) { return }
  is_optional = (kind == :mix and field is :water | :temperature)
    or field == :piece
    or (kind == :scrape and draft.destination == :lost)
  expect draft.is_optional(field) == is_optional
  if is_optional {
    expect Draft.from_writing(draft.writing()).writing().event.reading(field) is none
  } else {
    expect draft.writing() fails :missing(field)
  }
}

fn opened(kind: Kind, events: [Event]) -> Draft {
  var draft = Draft { kind, date: day(1) }
  draft.continue_from(reviewed(events.map(it => (1, it))))
  draft
}

// The jar, the other jar and the crystal that a new form starts with.
fn suggested(kind: Kind, events: [Event]) -> (Label, Label, Label) {
  draft = opened(kind, events)
  (draft.jar, draft.to_jar, draft.crystal)
}

test "a new entry starts with the latest jar, and a weighing with the one that its crystal is in" {
  expect suggested(:mix, []) == (1, 2, 1)
  events = [mix(3, "50 g", "200 ml"), weigh(2, 3, "1 g"), top_up(4, "5 ml")]
  expect suggested(:pour, events) == (4, 1, 2)
  expect suggested(:weigh, events) == (3, 1, 2)
  expect suggested(:weigh, events + [pour(3, 5, "100 percent")]) == (5, 1, 2)
}

test "a weighing starts where a move left its crystal, or with the jar that it was taken out of" {
  kind: Kind = each(:weigh, :finish, :breakage)
  expect opened(kind, [move(1, 3, 4), top_up(5, "5 ml")]).jar == 4
  expect opened(kind, [move(1, 3, none), weigh(1, 3, "1 g"), top_up(5, "5 ml")]).jar == 3
}

test "a move starts from where the diary last had its crystal" {
  (events, from, to): (List<Event>, Label?, Label?) = each(
    ([], 1, 2),
    ([weigh(1, 3, "1 g"), pour(3, 4, "100 percent")], 3, 4),
    ([move(1, 3, 4)], 4, 1),
    ([move(1, 3, none), top_up(5, "5 ml")], none, 3),
    ([finish(1, 3, "1 g", "1 cm")], none, 3),
  )
  draft = opened(:move, events)
  expect (draft.moved_from, draft.moved_to) == (from, to)
}

test "a break starts with the jar that its crystal was last in" {
  last = each(weigh(1, 3, "1 g"), finish(1, 3, "1 g", "1 cm"))
  expect opened(:breakage, [last, pour(3, 4, "100 percent")]).jar == 3
}
