import ./record { Answer, Value }
import ./samples { survey }

const water: QuestionId = 4
const piped: Item = :choice("piped", 1)
const tap: Item = :choice("tap", 2)
const lake: Item = :choice("lake", 1)
const yard: Item = :choice("yard", 4)
const standpipe: Item = :choice("standpipe", 4)

// Settles water in the sample survey's edition 4, where piped could be indoor, standpipe or yard.
fn settled(items: [Item], given: Name, choice: Name, wanted: [Name] = []) -> List<Item>? {
  terms = Terms {
    edition: 4,
    as_of: Stamp { version: 0, version_mark: none, edition: 4, edition_mark: none },
    question: water,
    given,
    choice,
    wanted: Map.of(wanted, name => (water, Value.choice(name))),
  }

  terms.settled_items(survey(), Record { answers: Map.of_pairs([(water, Answer { items })]) })
}

test "only the values that were given so are settled, each in its place" {
  expect settled([lake, piped, tap], "piped", "yard") == [lake, yard, tap]
  expect settled([lake, piped, tap], "tap", "yard") == [lake, piped, yard]
}

test "a value is only settled as one of its own meanings" {
  expect settled([piped, tap], "tap", "standpipe") is none
  expect settled([piped], "piped", "truck") is none
}

test "a clear value stays as it was given" { expect settled([lake], "lake", "surface") is none }

test "a box that was ticked already is displayed once" {
  items = settled([piped, lake, standpipe], "piped", "standpipe") else []
  expect Lens { question: survey().questions[water], edition: 4 }.shown(items)
    == [Value.choice("standpipe"), Value.choice("surface")]
}

test "a record has to meet where before it's settled" {
  expect settled([piped, lake], "piped", "yard", ["surface"]) == [yard, lake]
  expect settled([piped, lake], "piped", "yard", ["yard"]) is none
}
