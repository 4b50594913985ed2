// A record as one edition sees it, with a flag for whatever needs a person's attention.
import json { Json, Tree }
import ./form { Form }
import ./lens { Lens }
import ./record { Answer, Item, Record, Conflict, Value }
import ./revision { Edition, Name }
import ./sheet { Dismissible }

pub data View { answers: Map<Name, Tree>, flags: List<Flag> }

pub View is Json

pub type Flag = ambiguous(AmbiguousFlag) | hidden(HiddenFlag) | conflict(ConflictFlag)

pub Flag is Json { tag = :member("flag") }

// The choices that were `given` have no clear translation into `edition`.
pub data AmbiguousFlag { question: Name, given: List<Name>, edition: Edition, could_be: List<Name> }

// The answer has this many values that the edition has no word or no room for.
pub data HiddenFlag { question: Name, count: Size }

// An edit that wasn't applied. `sent` is in the words of the sender's `edition`, and `answer` is
// its translation, if it has a clear one.
pub data ConflictFlag { question: Name, device: Text, edition: Edition, sent: Tree, answer: Tree? }

pub fn of(form: Form, edition: Edition, record: Record) -> View {
  // Each answer that the edition asks for has all its flags.
  claim every id, answer in record.answers {
    if form.questions.get(id) is some(question) and question.name_in(edition) is some(name) {
      is_flagged(result.flags, Lens { question, edition }, form.newest, name, answer)
    }
  }

  // An answer holds just what the edition displays, so it's never a guess.
  claim every name, tree in result.answers {
    any id, answer in record.answers {
      form.questions.get(id) is some(question)
        and question.name_in(edition) == name
        and identical(
          tree,
          to_json(Lens { question, edition }, Lens { question, edition }.shown(answer.items)),
        )
    }
  }

  // No answer that it displays is left out, since a tablet would then send it back as cleared.
  claim every id, answer in record.answers {
    if form.questions.get(id) is some(question) and question.name_in(edition) is some(name) {
      result.answers.has(name) or Lens { question, edition }.shown(answer.items).is_empty()
    }
  }

  var answers = Map<Name, Tree>(), flags = List<Flag>()
  ids = record.answers.keys().sorted()
  for at, id in ids {
    invariant every done in ids[..at] {
      if form.questions.get(done) is some(question) and question.name_in(edition) is some(name) {
        record.answers.get(done) is some(answer)
          and is_flagged(flags, Lens { question, edition }, form.newest, name, answer)
          and (answers.has(name) or Lens { question, edition }.shown(answer.items).is_empty())
      }
    }

    lens = Lens { question: form.questions[id], edition }
    name = lens.question.name_in(edition) else continue
    answer = record.answers[id]
    shown = lens.shown(answer.items)
    if not shown.is_empty() { answers[name] = to_json(lens, shown) }
    flags.append(flags_of(lens, form.newest, name, answer))
  }

  View { answers, flags }
}

fn flags_of(lens: Lens, newest: Size, name: Name, answer: Answer) -> List<Flag> {
  claim is_flagged(result, lens, newest, name, answer)

  // A listing goes by `has_flag`, so it has to find just these flags.
  claim if lens.question.name_in(lens.edition) is not none {
    has_flag(lens, newest, answer, :ambiguous) == any flag in result { flag is :ambiguous(_) }
  }

  claim if lens.question.name_in(lens.edition) is not none {
    has_flag(lens, newest, answer, :conflict) == any flag in result { flag is :conflict(_) }
  }

  var flags = List<Flag>()
  if ambiguity(lens, name, answer.items) is some(flag) { flags.push(flag) }

  // An old tablet is also told when an answer is unclear to the newest edition.
  if lens.edition < newest {
    newest_lens = Lens { question: lens.question, edition: newest }
    if ambiguity(newest_lens, name, answer.items) is some(flag) { flags.push(flag) }
  }

  count = count_hidden(lens, answer.items)
  if count > 0 { flags.push(:hidden(HiddenFlag { question: name, count })) }
  flags + answer.conflicts.map(conflict => conflict_flag(lens, name, conflict))
}

// Whether a record that's fetched in the lens's edition has this flag on this answer. It's quicker
// than working the flags out.
pub fn has_flag(lens: Lens, newest: Size, answer: Answer, flag: Dismissible) -> Bool {
  if lens.question.name_in(lens.edition) is none { return false }
  match flag {
    :ambiguous => is_ambiguous(lens, answer.items)
      or (lens.edition < newest
        and is_ambiguous(Lens { question: lens.question, edition: newest }, answer.items))
    :conflict => not answer.conflicts.is_empty()
  }
}

fn is_ambiguous(lens: Lens, items: [Item]) -> Bool {
  lens.question.name_in(lens.edition) is not none
    and items.any(item => lens.reading(item) is :one_of(_))
}

fn ambiguity(lens: Lens, name: Name, items: [Item]) -> Flag? {
  claim every item in items {
    if is_unclear(lens, item) { result is some(flag) and describes(flag, lens, name, item) }
  }

  claim (result is not none) == is_ambiguous(lens, items)
  claim if result is some(flag) { flag is :ambiguous(_) }

  // Nothing is flagged without cause.
  claim if result is not none {
    any item in items { is_unclear(lens, item) }
  }

  if lens.question.name_in(lens.edition) is none { return none }
  var given = Set<Name>(), could_be = Set<Name>()
  for at, item in items {
    invariant every done in items[..at] {
      if is_unclear(lens, done) {
        done is :choice(named, given_in) and given.has(named) and every meaning: Name {
          if lens.can_mean(named, given_in, meaning) { could_be.has(meaning) }
        }
      }
    }

    if item is :choice(choice, _) and lens.reading(item) is :one_of(meanings) {
      given.add(choice)
      could_be.add_all(meanings)
    }
  }

  if given.is_empty() { return none }
  :ambiguous(AmbiguousFlag {
    question: name,
    given: given.into_list(),
    edition: lens.edition,
    could_be: could_be.into_list().sorted(),
  })
}

fn count_hidden(lens: Lens, items: [Item]) -> Size {
  missing = items.count(item => lens.reading(item) is :missing)
  if lens.is_list() { return missing }
  clear = items.count(item => lens.reading(item) is :clear(_))
  missing + if clear > 1 { clear - 1 } else { 0 }
}

fn conflict_flag(lens: Lens, name: Name, conflict: Conflict) -> Flag {
  items = conflict.values.map(value => value.given_in(conflict.edition))
  is_clear = items.all(item => lens.value(item) is not none) and count_hidden(lens, items) == 0
  :conflict(ConflictFlag {
    question: name,
    device: conflict.device,
    edition: conflict.edition,
    sent: to_json(Lens { question: lens.question, edition: conflict.edition }, conflict.values),
    answer: if is_clear { to_json(lens, lens.shown(items)) } else { none },
  })
}

fn to_json(lens: Lens, values: [Value]) -> Tree {
  if lens.is_list() { return :list(values.map(value => value_to_json(value))) }
  value_to_json(values.first() else return :null)
}

fn value_to_json(value: Value) -> Tree {
  match value {
    :text(text) => :text(text)
    :integer(number) => json.from_int(number)
    :choice(choice) => :text(choice)
  }
}

// ## Terms for the claims

spec fn is_flagged(flags: [Flag], lens: Lens, newest: Size, name: Name, answer: Answer) -> Bool {
  flags_unclear(flags, lens, name, answer.items)
    and (newest <= lens.edition
      or flags_unclear(
        flags,
        Lens { question: lens.question, edition: newest },
        name,
        answer.items,
      ))
    and flags_hidden(flags, lens, name, answer.items)
    and flags_conflicts(flags, name, answer.conflicts)
}

spec fn flags_unclear(flags: [Flag], lens: Lens, name: Name, items: [Item]) -> Bool {
  every item in items {
    if is_unclear(lens, item) {
      any flag in flags { describes(flag, lens, name, item) }
    }
  }
}

spec fn is_unclear(lens: Lens, item: Item) -> Bool {
  lens.question.name_in(lens.edition) is not none
    and (is_split(lens, item) or lens.reading(item) is :one_of(_))
}

// An old choice that could mean several new ones, going by the revisions and not by the code that
// translates it.
spec fn is_split(lens: Lens, item: Item) -> Bool {
  :choice(choice, given_in) = item else return false
  given_in <= lens.edition and any first: Name {
    lens.can_mean(choice, given_in, first)
      and any second: Name { second != first and lens.can_mean(choice, given_in, second) }
  }
}

// The flag names the choice, and offers every meaning that it has.
spec fn describes(flag: Flag, lens: Lens, name: Name, item: Item) -> Bool {
  flag is :ambiguous(unclear)
    and unclear.question == name
    and unclear.edition == lens.edition
    and item is :choice(choice, given_in)
    and unclear.given.has(choice)
    and every meaning: Name {
      if lens.can_mean(choice, given_in, meaning) { unclear.could_be.has(meaning) }
    }
}

// There's a flag if the edition has no word for a value, or no room for it.
spec fn flags_hidden(flags: [Flag], lens: Lens, name: Name, items: [Item]) -> Bool {
  has_no_word = items.count(item => lens.reading(item) is :missing) > 0
  has_no_room = not lens.is_list() and items.count(item => lens.reading(item) is :clear(_)) > 1
  if not (has_no_word or has_no_room) { return true }
  any flag in flags { flag is :hidden(hidden) and hidden.question == name }
}

spec fn flags_conflicts(flags: [Flag], name: Name, conflicts: [Conflict]) -> Bool {
  every conflict in conflicts {
    any flag in flags {
      flag is :conflict(unmerged)
        and unmerged.question == name
        and unmerged.device == conflict.device
        and unmerged.edition == conflict.edition
    }
  }
}
