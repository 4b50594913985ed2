// Draws whole forms, with every kind of question and of step, along with a model of what each
// edition asks and displays. The model keeps a plain copy of every edition.
import json { Tree }
import sim { one_of }
import ./form { Field, Form, QuestionId }
import ./paths { Change, Path, Word, follow, meanings, names, words_in }
import ./record { Answer, Item, Record, Conflict, Value }
import ./request { Settle }
import ./revision { AddQuestion, Edition, Kind, Name, RenameQuestion, Step, Target }
import ./stamp { Stamp }
import ./view { AmbiguousFlag, ConflictFlag, Flag, HiddenFlag, View }

pub data Asked { name: Name, is_list: Bool }

// One question. `editions` has none for each edition that doesn't ask it.
pub data Topic { kind: Kind, editions: List<Asked?>, paths: List<Path>, last_reshaped_in: Int = 0 }

pub data Survey { newest: Size = 0, topics: List<Topic> = [] }

pub fn Topic.asked_in(self, edition: Edition) -> Asked? { @editions[edition - 1] }

pub fn Topic.is_list_in(self, edition: Edition) -> Bool { @asked_in(edition)?.is_list == true }

pub fn Survey.ids_in(self, edition: Edition) -> List<QuestionId> {
  ids: List<QuestionId> = List.filled_by(@topics.size, id => id)
  ids.filter(id => @topics[id].asked_in(edition) is not none)
}

// ## Drawing revisions

// With so few, a name that one question gives up is often taken by another.
const question_names: List<Name> = ["p", "q", "r", "s"]

// Adds an edition, and returns the steps that describe it.
pub fn Survey.draw_revision(edit self) -> List<Step> {
  @add_edition()
  var steps = List<Step>()
  for _ in 0..2 + Sim.below(5) {
    if @draw_step() is some(step) { steps.push(step) }
  }

  steps
}

// The same for a form that has just one question, whose choices are nearly always changed.
pub fn Survey.draw_recoding(edit self) -> List<Step> {
  @add_edition()
  if @topics.is_empty() { return [@add_question("q", :choice, Sim.below(3) > 0)] }
  var steps = List<Step>()
  if not @topics[0].is_list_in(@newest) and Sim.below(4) == 0 { steps.push(@make_list(0, "q")) }
  for _ in 0..1 + Sim.below(2) {
    if @draw_change_of(0, "q") is some(step) { steps.push(step) }
  }

  steps
}

fn Survey.add_edition(edit self) {
  for edit topic in @topics {
    topic.editions.push(topic.editions[@newest - 1])
    for edit path in topic.paths { path.push(path[@newest - 1]) }
  }

  @newest += 1
}

// Returns none if what it drew doesn't fit the form.
fn Survey.draw_step(edit self) -> Step? {
  edition: Edition = @newest
  name = one_of(question_names)
  id = @id_of(name) else return @draw_question(name)
  is_list = @topics[id].is_list_in(edition)
  match Sim.below(10) {
    0 => {
      @topics[id].editions[edition - 1] = none
      :remove_question(Target { question: name })
    }
    1 | 2 => {
      to = one_of(question_names)
      if @id_of(to) is not none { return none }
      @topics[id].editions[edition - 1] = Asked { name: to, is_list }
      :rename_question(RenameQuestion { question: name, to })
    }
    3..=5 => if is_list { none } else { @make_list(id, name) }
    else => @draw_change_of(id, name)
  }
}

fn Survey.make_list(edit self, id: QuestionId, name: Name) -> Step {
  @topics[id].editions[@newest - 1] = Asked { name, is_list: true }
  @topics[id].last_reshaped_in = @newest
  :make_list(Target { question: name })
}

fn Survey.draw_change_of(edit self, id: QuestionId, name: Name) -> Step? {
  edit topic = @topics[id]
  if topic.kind is not :choice { return none }
  change = try draw_change(words_in(topic.paths, @newest))
  topic.paths = follow(topic.paths, change)
  topic.last_reshaped_in = @newest
  change.step(name)
}

fn Survey.id_of(self, name: Name) -> Size? {
  @topics.find_where(topic => topic.asked_in(@newest)?.name == name)
}

fn Survey.draw_question(edit self, name: Name) -> Step {
  kind = one_of([Kind.text, :integer, :choice, :choice])
  @add_question(name, kind, Sim.below(5) == 0)
}

fn Survey.add_question(edit self, name: Name, kind: Kind, is_list: Bool) -> Step {
  words: List<Word> = if kind is :choice { [:a, :b] } else { [] }
  @topics.push(Topic {
    kind,
    editions: List<Asked?>.filled(@newest - 1, none) + [some(Asked { name, is_list })],
    paths: words.map(word => List<Word?>.filled(@newest - 1, none) + [some(word)]),
  })

  :add_question(AddQuestion { question: name, kind, list: is_list, choices: names(words) })
}

fn draw_change(offered: [Word]) -> Change? {
  free = Word.all.filter(word => not offered.has(word))
  (word, other) = (one_of(offered), one_of(offered))
  unused = try free.first()
  second = one_of(free[1..] + [word])
  match Sim.below(5) {
    0 => :add(unused)
    1 => :rename(word, unused)
    2 if other != word => :merge(word, other, one_of([word, unused]))
    else => :split(word, unused, second)
  }
}

// ## What an edition displays

// The one value that an item means in an edition, if there's just one.
pub fn Topic.value(self, item: Item, edition: Edition) -> Value? {
  match item {
    :text(text) => :text(text)
    :integer(number) => :integer(number)
    :choice(_, _) => {
      [some(word)] = meanings(@paths, item, edition).into_list() else return none
      :choice(word.name)
    }
  }
}

// The choices that an item could be in an edition. It's empty unless there are several.
pub fn Topic.could_be(self, item: Item, edition: Edition) -> List<Name> {
  if item is not :choice(_, _) { return [] }
  found = meanings(@paths, item, edition)
  if found.has(none) or found.size == 1 { [] } else { names(found.filter_map(word => word)) }
}

// Whether a household that gave this choice could truly have given that one in an edition.
pub fn Topic.may_be(self, item: Item, edition: Edition, value: Value) -> Bool {
  meanings(@paths, item, edition).any(word => word is some(it) and value == :choice(it.name))
}

pub fn Topic.displayed_items(self, items: [Item], edition: Edition) -> List<Item> {
  clear = items.filter(item => @value(item, edition) is not none)
  if @is_list_in(edition) { clear } else { clear.first_items(1) }
}

pub fn Topic.displayed(self, items: [Item], edition: Edition) -> List<Value> {
  var values = List<Value>()
  for item in @displayed_items(items, edition) {
    value = @value(item, edition) else panic("a displayed item has a value")
    if @kind is not :choice or not values.has(value) { values.push(value) }
  }

  values
}

// Ticked boxes may be in any order.
pub fn Topic.are_alike(self, first: [Value], second: [Value]) -> Bool {
  if @kind is :choice { Set.of(first) == Set.of(second) } else { first == second }
}

pub fn copies(items: [Item], item: Item) -> Int { items.count(other => other == item) }

pub fn Topic.json(self, values: [Value], edition: Edition) -> Tree {
  trees: List<Tree> = values.map(value => match value {
    :text(text) => Tree.text(text)
    :integer(number) => json.from_int(number)
    :choice(choice) => Tree.text(choice)
  })

  if @is_list_in(edition) { :list(trees) } else { trees.first() else Tree.null }
}

pub fn Survey.view(self, record: Record, edition: Edition) -> View {
  var answers = Map<Name, Tree>(), flags = List<Flag>()
  for id, topic in @topics {
    name = topic.asked_in(edition)?.name else continue
    answer = record.answer(id)
    values = topic.displayed(answer.items, edition)
    if not values.is_empty() { answers[name] = topic.json(values, edition) }

    for unclear_in in Set.of([edition, @newest]) {
      if topic.ambiguity(name, answer.items, unclear_in) is some(flag) { flags.push(flag) }
    }

    clear_or_missing = answer.items.count(item => topic.could_be(item, edition).is_empty())
    count = clear_or_missing - topic.displayed_items(answer.items, edition).size
    if count > 0 { flags.push(:hidden(HiddenFlag { question: name, count })) }
    for conflict in answer.conflicts { flags.push(topic.conflict_flag(name, conflict, edition)) }
  }

  View { answers, flags }
}

fn Topic.ambiguity(self, question: Name, items: [Item], edition: Edition) -> Flag? {
  if @asked_in(edition) is none { return none }
  var given = List<Name>(), could_be = List<Name>()
  for item in items {
    for meaning in @could_be(item, edition) {
      if item is :choice(choice, _) { given.push_unique(choice) }
      could_be.push_unique(meaning)
    }
  }

  if given.is_empty() { return none }
  :ambiguous(AmbiguousFlag { question, given, edition, could_be: could_be.sorted() })
}

fn Topic.conflict_flag(self, question: Name, conflict: Conflict, edition: Edition) -> Flag {
  items = conflict.values.map(value => value.given_in(conflict.edition))
  is_clear = @displayed_items(items, edition).size == items.size
  :conflict(ConflictFlag {
    question,
    device: conflict.device,
    edition: conflict.edition,
    sent: @json(conflict.values, conflict.edition),
    answer: if is_clear { @json(@displayed(items, edition), edition) } else { none },
  })
}

// ## Downloading some questions

pub fn Survey.names_in(self, edition: Edition) -> List<Name> {
  @topics.filter_map(topic => topic.asked_in(edition)?.name)
}

// Half of the time, it has all of the edition's questions.
pub fn Survey.draw_only(self, edition: Edition) -> List<Name> {
  is_whole = Sim.below(2) == 0
  @names_in(edition).filter(_ => is_whole or Sim.below(2) == 0).reversed()
}

// A tablet is shown nothing of the questions that it doesn't name.
pub fn Survey.part(self, record: Record, edition: Edition, only: [Name]) -> Record {
  var part = Record {}
  for id, topic in @topics {
    if topic.asked_in(edition) is some(asked) and only.has(asked.name) {
      part.set(id, record.answer(id))
    }
  }

  part
}

// ## Drawing answers

// There are few values to draw from, so that a list often has repeats.
pub fn Topic.draw_values(self, edition: Edition) -> List<Value> {
  offered: List<Value> = match @kind {
    :text => [:text(""), :text("\"é\n")]
    :integer => [:integer(4), :integer(-9_007_199_254_740_991)]
    :choice => names(words_in(@paths, edition)).map(name => Value.choice(name))
  }

  count = if @is_list_in(edition) { Sim.below(5) } else { min(Sim.below(3), 1) }
  values = List.filled_by(count, _ => one_of(offered))
  if @kind is :choice { Set.of(values).into_list() } else { values }
}

// The terms of a settlement in the newest edition, which would settle one of this record's values.
pub data Decision { question: QuestionId, given: Name, choice: Name }

pub fn Survey.draw_decision(self, record: Record) -> Decision? {
  var decisions = List<Decision>()
  for question in @ids_in(@newest) {
    for item in record.answer(question).items {
      :choice(given, _) = item else continue
      for choice in @topics[question].could_be(item, @newest) {
        decisions.push(Decision { question, given, choice })
      }
    }
  }

  if decisions.is_empty() { none } else { one_of(decisions) }
}

pub fn Survey.request(self, decision: Decision, name: Name, as_of: Stamp) -> Settle {
  asked = @topics[decision.question].asked_in(@newest) else panic("the newest edition asks it")
  Settle {
    name,
    edition: @newest,
    as_of,
    question: asked.name,
    given: decision.given,
    choice: decision.choice,
  }
}

// An answer that several editions have contributed to.
fn Topic.draw_answer(self) -> Answer {
  var answer = Answer {}
  for at, asked in @editions {
    if asked is none { continue }
    edition: Edition = at + 1
    values = @draw_values(edition)
    match Sim.below(3) {
      0 => answer.items.extend(values.map(value => value.given_in(edition)))
      1 => answer.conflicts.push(Conflict { device: "ann", edition, values })
      else => {}
    }
  }

  answer
}

test "each edition asks and displays what the model says, whatever is published later" (_run: u64) {
  var survey = Survey {}, form = Form {}
  for _ in 0..5 {
    form = form.revised(survey.draw_revision())
    var record = Record {}
    for id, topic in survey.topics { record.set(id, topic.draw_answer()) }

    for edition in 1..=survey.newest {
      var fields = Map<Name, Field>()
      for id, topic in survey.topics {
        asked = topic.asked_in(edition) else continue
        choices = Set.of(names(words_in(topic.paths, edition)))
        fields[asked.name] = Field { id, kind: topic.kind, is_list: asked.is_list, choices }
      }

      expect form.layout(edition).fields == fields
      expect view.of(form, edition, record) == survey.view(record, edition)
    }
  }
}
