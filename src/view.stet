// A record as one edition sees it, with a flag for whatever needs a person's attention.
import json { Json, Tree }
import ./form { Form }
import ./lens { Lens }
import ./record { Item, Record, Rival, Value }
import ./revision { Edition, Name }

pub data View { answers: Map<Name, Tree>, flags: List<Flag> }

pub View is Json

pub type Flag = ambiguous(Ambiguous) | hidden(Hidden) | conflict(Conflict)

pub Flag is Json { tag = :member("flag") }

// The choices that were `given` have no clear translation into `edition`.
pub data Ambiguous { question: Name, given: List<Name>, edition: Edition, could_be: List<Name> }

// The answer has this many values that the edition has no word or no room for.
pub data Hidden { question: Name, count: Size }

// An edit that wasn't applied. `sent` is in the words of the sender's `edition`, and `answer` is
// its translation, if it has a clear one.
pub data Conflict { question: Name, device: Text, edition: Edition, sent: Tree, answer: Tree? }

pub fn of(form: Form, edition: Edition, record: Record) -> View {
  var answers = Map<Name, Tree>(), flags = List<Flag>()
  for id in record.answers.keys().sorted() {
    lens = Lens { question: form.questions[id], edition }
    name = lens.question.name_in(edition) else continue
    answer = record.answers[id]
    shown = lens.shown(answer.items)
    if not shown.is_empty() { answers[name] = to_json(lens, shown) }

    if ambiguity(lens, name, answer.items) is some(flag) { flags.push(flag) }

    // An old tablet is also told when an answer is unclear to the newest edition.
    if edition < form.newest {
      newest = Lens { question: lens.question, edition: form.newest }
      if ambiguity(newest, name, answer.items) is some(flag) { flags.push(flag) }
    }

    count = count_hidden(lens, answer.items)
    if count > 0 { flags.push(:hidden(Hidden { question: name, count })) }
    for rival in answer.rivals { flags.push(conflict(lens, name, rival)) }
  }

  View { answers, flags }
}

fn ambiguity(lens: Lens, name: Name, items: [Item]) -> Flag? {
  if lens.question.name_in(lens.edition) is none { return none }
  var given = Set<Name>(), could_be = Set<Name>()
  for item in items {
    if item is :choice(choice, _) and lens.reading(item) is :one_of(meanings) {
      given.add(choice)
      could_be.add_all(meanings)
    }
  }

  if given.is_empty() { return none }
  :ambiguous(Ambiguous {
    question: name,
    given: given.into_list(),
    edition: lens.edition,
    could_be: could_be.into_list().sorted(),
  })
}

fn count_hidden(lens: Lens, items: [Item]) -> Size {
  missing = items.count(item => lens.reading(item) is :missing)
  if lens.is_list() { return missing }
  clear = items.count(item => lens.reading(item) is :clear(_))
  missing + if clear > 1 { clear - 1 } else { 0 }
}

fn conflict(lens: Lens, name: Name, rival: Rival) -> Flag {
  items = rival.values.map(value => value.given_in(rival.edition))
  is_clear = items.all(item => lens.value(item) is not none) and count_hidden(lens, items) == 0
  :conflict(Conflict {
    question: name,
    device: rival.device,
    edition: rival.edition,
    sent: to_json(Lens { question: lens.question, edition: rival.edition }, rival.values),
    answer: if is_clear { to_json(lens, lens.shown(items)) } else { none },
  })
}

fn to_json(lens: Lens, values: [Value]) -> Tree {
  if lens.is_list() { return :list(values.map(value => value_to_json(value))) }
  value_to_json(values.first() else return :null)
}

fn value_to_json(value: Value) -> Tree {
  match value {
    :text(text) => :text(text)
    :integer(number) => json.from_int(number)
    :choice(choice) => :text(choice)
  }
}
