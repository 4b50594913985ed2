import ./revision { Edition, Name }
import ./samples { survey }

// Ann corrects one answer of the sample survey, whose questions are named as in edition 1.
data Trial { name: Name, edition: Edition, footing: Footing, stored: Answer }

fn fetched(name: Name, edition: Edition, items: [Item]) -> Trial {
  Trial { name, edition, footing: Footing { answer: Answer { items } }, stored: Answer { items } }
}

fn Trial.send(edit self, values: [Value]) {
  form = survey()
  lens = Lens { question: form.questions[form.layout(1).fields[@name].id], edition: @edition }
  @stored = @footing.correct(lens, Sender { device: "ann", version: 1 }, @stored, values)
}

fn Trial.conflicts(self) -> List<List<Value>> {
  @stored.conflicts.map(conflict => copy conflict.values)
}

fn sizes(numbers: [Int]) -> List<Item> { numbers.map(number => Item.integer(number)) }

test "a cleared value that's put back isn't mistaken for a hidden one like it" {
  var trial = fetched("size", 1, sizes([4, 4]))
  trial.send([])
  trial.send([:integer(4)])
  expect trial.stored == Answer { items: sizes([4, 4]) }
}

test "a value that's given after a clearing is a conflict if someone has changed the rest" {
  var trial = fetched("size", 1, sizes([4, 9]))
  trial.send([])
  trial.stored.items = sizes([7, 9])
  trial.send([:integer(6)])
  expect trial.stored.items == sizes([7, 9]) and trial.conflicts() == [[:integer(6)]]
}

test "an edit that someone else made first isn't the tablet's own to correct" {
  var trial = fetched("size", 1, sizes([4]))
  trial.stored.items = sizes([5])
  trial.send([:integer(5)])
  trial.send([:integer(6)])
  expect trial.stored.items == sizes([5]) and trial.conflicts() == [[:integer(6)]]
}

test "a correction doesn't replace someone's value that looks like the tablet's own" {
  var trial = fetched("size", 1, sizes([4]))
  trial.stored.items = sizes([4, 5])
  trial.send([:integer(5)])
  trial.stored.items = sizes([5])
  trial.send([:integer(6)])
  expect trial.stored.items == sizes([5]) and trial.conflicts() == [[:integer(6)]]
}

test "a correction doesn't untick what someone has added behind a box" {
  var trial = fetched("water", 3, [:choice("yard", 4)])
  trial.stored.items.push(:choice("indoor", 4))
  trial.send([:choice("tap"), :choice("lake")])
  trial.send([:choice("lake")])
  expect trial.stored.items == [:choice("yard", 4), :choice("indoor", 4), :choice("lake", 3)]
  expect trial.conflicts() == [[:choice("lake")]]
}

test "an earlier conflict stays when a correction is applied" {
  var trial = fetched("water", 2, [:choice("piped", 1)])
  trial.send([:choice("well")])
  trial.send([:choice("tap")])
  trial.send([:choice("standpipe")])
  expect trial.stored.items == [:choice("standpipe", 2)]
    and trial.conflicts() == [[:choice("well")]]
}

test "a pick that's changed to what the choice can't mean is a conflict, as it would be alone" {
  var trial = fetched("water", 2, [:choice("piped", 1)])
  trial.send([:choice("tap")])
  trial.send([:choice("lake")])
  expect trial.stored.items == [:choice("piped", 1)] and trial.conflicts() == [[:choice("lake")]]
}

test "taking an edit back keeps its detail, and what someone had added before it" {
  var trial = fetched("water", 3, [:choice("yard", 4)])
  trial.stored.items.push(:choice("surface", 4))
  trial.send([])
  trial.send([:choice("tap")])
  expect trial.stored == Answer { items: [:choice("yard", 4), :choice("surface", 4)] }
}

test "a later send is a conflict if it unticks what someone had made unclear before the first" {
  (lake, surface): (Item, Item) = (:choice("lake", 1), :choice("surface", 4))
  var trial = fetched("water", 3, [lake, :choice("lake", 3)])
  trial.stored.items = [surface, :choice("lake", 3)]
  trial.send([:choice("lake"), :choice("truck")])
  trial.stored.items.push(:choice("piped", 1))
  trial.send([:choice("truck")])
  expect trial.conflicts() == [[:choice("truck")]]
}
