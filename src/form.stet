// The form, with the whole chain of its editions.
import json { Json }
import ./question { Naming, Question, Recoding }
import ./refusal { Refusal }
import ./revision { AddQuestion, Edition, Kind, Name, Step }

const max_form_bytes = 2 << 20  // for all its editions together, as JSON

// A question's position in `Form.questions`, which no revision changes.
pub type QuestionId = Size

pub data Form { newest: Size = 0, questions: List<Question> = [] }

pub Form is Json

// ## One edition

pub data Field { id: QuestionId, kind: Kind, is_list: Bool, choices: Set<Name> }

// The questions that an edition asks, by their names there. Later revisions don't change it.
pub data Layout { edition: Edition, fields: Map<Name, Field> }

pub fn Form.check_has(self, edition: Edition) {
  if edition > @newest {
    fail Refusal(:unknown_edition, "edition {edition} is not published")
  }
}

pub fn Form.layout(self, edition: Edition) -> Layout {
  @check_has(edition)
  var fields = Map<Name, Field>()
  for id, question in @questions {
    name = question.name_in(edition) else continue
    fields[name] = Field {
      id,
      kind: question.kind,
      is_list: question.is_list_in(edition),
      choices: question.choices_in(edition),
    }
  }

  Layout { edition, fields }
}

// ## Revising

// Returns the form with one more edition.
pub fn Form.revised(self, steps: [Step]) -> Form {
  var draft = Draft { edition: @newest + 1, questions: copy @questions }
  for id, question in @questions {
    if question.name_in(draft.edition) is some(name) { draft.ids[name] = id }
  }

  for index, step in steps {
    draft.apply(step) catch bad {
      fail Refusal(:bad_revision, "step {index + 1}: {bad.problem}")
    }
  }

  form = Form { newest: draft.edition, questions: take draft.questions }
  if json.encode(form).size > max_form_bytes {
    fail Refusal(:too_large, "the form would take over {max_form_bytes} bytes")
  }

  form
}

// An edition that's being made. Each step uses the names that the steps before it have left.
type Draft { edition: Edition, questions: List<Question>, ids: Map<Name, QuestionId> = Map() }

data BadStep { problem: Text }

fn BadStep.new(take problem: Text) -> BadStep { BadStep { problem } }

fn Draft.apply(edit self, step: Step) {
  match step {
    :add_question(added) => @add_question(added)
    :rename_question(rename) => {
      id = @id_of(rename.question)
      @take_name(rename.to, id)
      @ids.swap_remove(rename.question)
      @questions[id].names.push(Naming { since: @edition, name: rename.to })
    }
    :remove_question(target) => {
      id = @id_of(target.question)
      @ids.swap_remove(target.question)
      @questions[id].removed_in = @edition
    }
    :make_list(target) => {
      id = @id_of(target.question)
      if @questions[id].list_since is not none {
        fail BadStep("{target.question} is a list already")
      }

      @questions[id].list_since = @edition
    }
    :add_choices(added) => {
      if added.choices.is_empty() { fail BadStep("there are no choices to add") }
      @recode(added.question, [], added.choices)
    }
    :rename_choice(rename) => @recode(rename.question, [rename.choice], [rename.to])
    :split_choice(split) => {
      if split.into.size < 2 { fail BadStep("a split makes at least two choices") }
      @recode(split.question, [split.choice], split.into)
    }
    :merge_choices(merge) => {
      if merge.choices.size < 2 { fail BadStep("a merge takes at least two choices") }
      @recode(merge.question, merge.choices, [merge.into])
    }
  }
}

fn Draft.id_of(self, name: Name) -> QuestionId {
  @ids.get(name) else fail BadStep("there is no question {name}")
}

fn Draft.take_name(edit self, name: Name, id: QuestionId) {
  if @ids.has(name) { fail BadStep("there is already a question {name}") }
  @ids[name] = id
}

fn Draft.add_question(edit self, added: AddQuestion) {
  if (added.kind is :choice) == added.choices.is_empty() {
    fail BadStep("a question has choices if its kind is choice, and only then")
  }

  @take_name(added.question, @questions.size)
  @questions.push(Question {
    kind: added.kind,
    names: [Naming { since: @edition, name: added.question }],
    list_since: if added.list { @edition } else { none },
    choices: distinct(added.choices),
  })
}

fn Draft.recode(edit self, name: Name, from: [Name], into: [Name]) {
  recoding = Recoding { edition: @edition, from: distinct(from), into: distinct(into) }
  id = @id_of(name)
  edit question = @questions[id]
  if question.kind is not :choice { fail BadStep("{name} has no choices") }
  for choice in from {
    if not question.choices.swap_remove(choice) { fail BadStep("{name} has no choice {choice}") }
  }

  for choice in into {
    if not question.choices.add(choice) { fail BadStep("{name} already has a choice {choice}") }
  }

  question.recodings.push(recoding)
}

fn distinct(choices: [Name]) -> Set<Name> {
  set = Set.of(choices)
  if set.size < choices.size { fail BadStep("a choice is named twice") }
  set
}
