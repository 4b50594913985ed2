// Tries the rules on generated chains of revisions and edits, with one question that has choices.
// What a choice means comes from the model in paths.tests.
import ./edits
import ./form { Form }
import ./lens { Lens }
import ./paths as model { Change, Path, Word, follow, names }
import ./record { Item, Record, Conflict, Value }
import ./revision { AddQuestion, Edition, Step }
import ./sheet { Sheet }

data World { form: Form, paths: List<Path>, list_since: Int? = none }

// Changes that don't fit the form are left out.
fn world_of(changes: [Change]) -> World {
  first = AddQuestion { question: "q", kind: :choice, choices: names([:a, :b, :c]) }
  var world = World { form: Form {}.revised([:add_question(first)]), paths: [[:a], [:b], [:c]] }
  var steps = List<Step>()
  for change in changes.first_items(24) + [Change.publish] {
    step = change.step("q") else {
      if not steps.is_empty() { world.form = world.form.revised(steps) }
      steps.clear()
      continue
    }

    _ = world.form.revised(steps + [step]) catch _ { continue }
    if steps.is_empty() {
      for edit path in world.paths { path.push(path[path.size - 1]) }
    }

    steps.push(step)
    world.paths = follow(world.paths, change)
    if change is :make_list { world.list_since = world.form.newest + 1 }
  }

  world
}

fn World.words_in(self, edition: Edition) -> List<Word> { model.words_in(@paths, edition) }

fn World.meanings(self, item: Item, edition: Edition) -> Set<Word?> {
  model.meanings(@paths, item, edition)
}

fn World.only_meaning(self, item: Item, edition: Edition) -> Word? {
  meanings = @meanings(item, edition)
  if meanings.size == 1 { meanings.key_at(0) } else { none }
}

fn World.is_list(self, edition: Edition) -> Bool { @list_since is some(since) and since <= edition }

// The items that an edition displays.
fn World.visible(self, record: Record, edition: Edition) -> List<Item> {
  clear = record.answer(0).items.filter(item => @only_meaning(item, edition) is not none)
  if @is_list(edition) { clear } else { clear.first_items(1) }
}

fn World.displayed(self, record: Record, edition: Edition) -> Set<Word> {
  Set.of(@visible(record, edition).filter_map(item => @only_meaning(item, edition)))
}

fn values(words: [Word]) -> List<Value> { names(words).map(name => Value.choice(name)) }

fn World.merged(self, base: Record, current: Record, edition: Edition, words: [Word]) -> Record {
  sent = Sheet { edition, answers: Map.of_pairs([(0, values(words))]) }
  edits.merged(@form, base, current, sent)
}

test "a choice reads as all that it could truly mean, and nothing else" (changes: List<Change>) {
  world = world_of(changes)
  for given_in in 1..=world.form.newest {
    offered = world.form.layout(given_in).fields["q"].choices
    expect offered == Set.of(names(world.words_in(given_in)))
    for edition in 1..=world.form.newest {
      lens = Lens { question: world.form.questions[0], edition }
      for choice in offered {
        meanings = world.meanings(:choice(choice, given_in), edition)
        words = names(meanings.filter_map(word => word))
        expect lens.reading(:choice(choice, given_in)) == match words {
          _ if meanings.has(none) => :missing
          [word] => :clear(:choice(word))
          else => :one_of(Set.of(words))
        }
      }
    }
  }
}

// A tablet fetched the record `age` versions ago, and ticks the choices whose bits are set.
data Visit { edition: u8, age: u8, ticks: u8 }

fn World.ticked(self, edition: Edition, ticks: u8) -> List<Word> {
  offered = @words_in(edition)
  if @is_list(edition) {
    return offered.filter(word => ((ticks >> Int(word)) & 1) == 1)
  }

  if offered.get(ticks % (offered.size + 1)) is some(word) { [word] } else { [] }
}

test "no history of edits loses or invents an answer" (changes: List<Change>, visits: List<Visit>) {
  world = world_of(changes)
  var versions: List<Record> = [Record {}]
  for visit in visits {
    edition: Edition = 1 + visit.edition % world.form.newest
    current = versions[versions.size - 1]
    base = versions[versions.size - 1 - visit.age % min(3, versions.size)]
    unchanged = world.displayed(base, edition).into_list()
    expect world.merged(base, current, edition, unchanged) == current

    sent = world.ticked(edition, visit.ticks)
    if Set.of(sent) == Set.of(unchanged) { continue }
    after = world.merged(base, current, edition, sent)
    expect_nothing_lost(world, base, current, after, edition, sent)
    expect_edit_kept(world, current, after, edition, sent)
    versions.push(after)
  }
}

fn expect_nothing_lost(
  world: World,
  base: Record,
  current: Record,
  after: Record,
  edition: Edition,
  sent: [Word],
) {
  was = current.answer(0)
  now = after.answer(0)
  expect was.conflicts.all(conflict => now.conflicts.has(conflict))
  for item in was.items {
    if now.items.has(item) { continue }

    // The tablet had fetched it, and either displayed it or said what it means.
    expect base.answer(0).items.has(item)
    is_older = item is :choice(_, given_in) and given_in < edition
    is_picked = sent.any(word => world.meanings(item, edition).has(word))
    expect world.visible(current, edition).has(item) or (is_older and is_picked)
  }

  given = names(sent).map(name => Item.choice(name, edition))
  expect now.items.all(item => was.items.has(item) or given.has(item))
}

fn expect_edit_kept(world: World, current: Record, after: Record, edition: Edition, sent: [Word]) {
  is_applied = if sent.is_empty() and not world.is_list(edition) {
    // The next item of a list may take the place of the one that was cleared.
    world.displayed(after, edition).is_empty()
      or after.answer(0).items.size < current.answer(0).items.size
  } else {
    world.displayed(after, edition) == Set.of(sent)
  }

  expect is_applied or after.answer(0).conflicts
    .has(Conflict { device: "ann", edition, values: values(sent), raised_in: 1 })
}
