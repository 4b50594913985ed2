import ./record { Item }
import ./revision { Edition, Name }
import ./samples { survey }

// Ann edits the answer to a question of the sample survey, which is named as in edition 1.
fn merged(name: Name, edition: Edition, base: [Item], current: [Item], sent: [Value]) -> Answer {
  form = survey()
  lens = Lens { question: form.questions[form.layout(1).fields[name].id], edition }
  merge(
    lens,
    Sender { device: "ann", version: 1 },
    Answer { items: base },
    Answer { items: current },
    sent,
  )
}

fn water(edition: Edition, stored: [Item], sent: [Name]) -> Answer {
  merged("water", edition, stored, stored, sent.map(choice => Value.choice(choice)))
}

fn answer(items: [Item]) -> Answer { Answer { items } }

fn disputed(items: [Item], edition: Edition, values: [Value]) -> Answer {
  Answer { items, conflicts: [Conflict { device: "ann", edition, values, raised_in: 1 }] }
}

const piped: Item = :choice("piped", 1)
const well: Item = :choice("well", 1)
const tap: Item = :choice("tap", 2)
const standpipe: Item = :choice("standpipe", 2)
const truck: Item = :choice("truck", 2)
const yard: Item = :choice("yard", 4)
const surface: Item = :choice("surface", 4)

test "an answer that comes back unchanged keeps its detail" {
  expect water(1, [yard], ["piped"]) == answer([yard])
  expect water(1, [truck], []) == answer([truck])
  expect water(4, [piped], []) == answer([piped])
  expect water(3, [yard, truck], ["truck", "tap"]) == answer([yard, truck])
}

test "an old edition can replace or clear what it displays" {
  expect water(1, [yard], ["well"]) == answer([well])
  expect water(1, [yard], []) == answer([])
}

test "an old choice is stored as it was given" {
  expect water(1, [well], ["piped"]) == answer([piped])
}

test "an edition that takes one answer edits only the one that it displays" {
  phones: List<Item> = [:text("1"), :text("2")]
  expect merged("phone", 1, phones, phones, [:text("3")]) == answer([:text("3"), :text("2")])
  expect merged("phone", 1, phones, phones, []) == answer([:text("2")])
  expect water(1, [truck, yard, standpipe], ["well"]) == answer([truck, well, standpipe])
  expect water(1, [yard, truck, standpipe], ["well"]) == answer([well, truck, standpipe])
}

test "a list of texts keeps its order and its repeats" {
  sent: List<Value> = [:text("2"), :text("1"), :text("2")]
  phones: List<Item> = [:text("1"), :text("2")]
  expect merged("phone", 2, phones, phones, sent) == answer([:text("2"), :text("1"), :text("2")])
}

test "filling in what only looks blank is a conflict" {
  expect water(1, [truck], ["well"]) == disputed([truck], 1, [:choice("well")])
  expect water(1, [surface], ["lake"]) == disputed([surface], 1, [:choice("lake")])
  expect water(2, [piped], ["well"]) == disputed([piped], 2, [:choice("well")])
}

test "ticking and unticking leaves the other items alone" {
  expect water(3, [surface, yard, truck], ["lake", "tap"])
    == answer([surface, yard, :choice("lake", 3)])
  expect water(3, [yard, surface, :choice("indoor", 4)], []) == answer([surface])
}

test "picking one of an old choice's meanings replaces it" {
  expect water(2, [piped], ["tap"]) == answer([tap])
  expect water(4, [piped, truck], ["truck", "yard"]) == answer([truck, yard])
}

test "a meaning that was ticked already doesn't replace an old choice" {
  expect water(4, [piped, yard], ["yard", "surface"]) == answer([piped, yard, surface])
}

test "different edits of one answer conflict, and the same edit doesn't" {
  expect merged("water", 1, [well], [truck], [:choice("lake")])
    == disputed([truck], 1, [:choice("lake")])
  expect merged("water", 1, [well], [tap], []) == disputed([tap], 1, [])
  expect merged("water", 1, [well], [], [:choice("lake")]) == disputed([], 1, [:choice("lake")])
  expect merged("water", 1, [well], [tap], [:choice("piped")]) == answer([tap])
}

test "an edit doesn't overwrite a change that its edition can't see" {
  expect merged("water", 1, [tap], [standpipe], [:choice("well")])
    == disputed([standpipe], 1, [:choice("well")])
}

test "an edit merges with a change to another part of the list" {
  expect merged("water", 1, [tap], [tap, truck], [:choice("well")]) == answer([well, truck])
}

fn sizes(numbers: [Int]) -> List<Item> { numbers.map(number => Item.integer(number)) }

// Edition 1 takes one size, so it displays the first of these.
fn resized(base: [Int], current: [Int], sent: [Value]) -> Answer {
  merged("size", 1, sizes(base), sizes(current), sent)
}

test "clearing a value that has been cleared already doesn't clear the next one" {
  expect resized([4, 4, 9], [4, 9], []) == disputed(sizes([4, 9]), 1, [])
  expect resized([4, 9], [9], []) == disputed(sizes([9]), 1, [])
  expect merged("water", 1, [tap, standpipe], [standpipe], []) == disputed([standpipe], 1, [])
}

test "an edit doesn't touch a hidden value that has moved up, and looks like the one it saw" {
  expect resized([4, 4, 9], [4, 9], [:integer(5)]) == disputed(sizes([4, 9]), 1, [:integer(5)])
  expect resized([4, 4, 9], [4, 9, 4], []) == disputed(sizes([4, 9, 4]), 1, [])
  expect merged("water", 1, [tap, standpipe], [standpipe, tap], [:choice("well")])
    == disputed([standpipe, tap], 1, [:choice("well")])
}

test "an edit that someone has really made already is no conflict, whatever is hidden" {
  expect resized([4, 4], [5, 4, 9], [:integer(5)]) == answer(sizes([5, 4, 9]))
  expect merged("water", 1, [well, truck], [truck], []) == answer([truck])
}

test "an edit merges if the value that it saw is still in its place" {
  expect resized([4, 4], [4, 4, 9], [:integer(5)]) == answer(sizes([5, 4, 9]))
  expect resized([4, 9], [4, 4], []) == answer(sizes([4]))
}

test "unticking a box doesn't undo an old tablet's edit that has given that choice again" {
  expect merged("water", 3, [tap, well, yard], [well, well, yard], [:choice("tap")])
    == disputed([well, well, yard], 3, [:choice("tap")])
}

test "unticking a box agrees with someone who has replaced it by what it can't have meant" {
  expect merged("water", 3, [tap], [surface], []) == answer([surface])
}

test "replacing one answer is a conflict if what it meant has only moved out of sight" {
  expect merged("water", 1, [piped, well], [well, tap], [:choice("well")])
    == disputed([well, tap], 1, [:choice("well")])
}

test "an edit doesn't undo the removal of a value that its edition couldn't display" {
  expect merged("water", 3, [surface], [], [:choice("lake")]) == disputed([], 3, [:choice("lake")])
  expect merged("water", 1, [truck], [], [:choice("well")]) == disputed([], 1, [:choice("well")])
  expect merged("water", 3, [surface], [], [:choice("truck")]) == answer([:choice("truck", 3)])
}

test "clearing one answer leaves a repeat of it that a settlement has made since" {
  expect merged("water", 2, [piped, tap], [tap, tap], []) == answer([tap])
}
