// Checks the answers that a tablet sends against its edition.
import json { Tree }
import ./form { Field, Layout, QuestionId }
import ./record { Value }
import ./refusal { Refusal }
import ./revision { Edition, Kind, Name }

// Many JSON libraries round a larger integer, and would send a changed answer back.
const max_integer = (1 << 53) - 1

// A person's decision to drop what a question's flags of one kind describe.
pub data Dismissal { flag: Dismissible, question: Name }
pub type Dismissible = ambiguous | conflict

// A whole record as a tablet holds it.
pub data Sheet {
  edition: Edition,
  answers: Map<QuestionId, List<Value>>,
  dismissed: Set<(QuestionId, Dismissible)> = Set(),
}

// A question that has no entry is blank.
pub fn Sheet.values(self, id: QuestionId) -> List<Value> { @answers.get(id) else [] }

pub fn read(layout: Layout, sent: Map<Name, Tree>, dismissals: [Dismissal] = []) -> Sheet {
  var answers = Map<QuestionId, List<Value>>()
  for name, tree in sent {
    field = field_named(layout, name)
    answers[field.id] = read_values(field, tree)
      else fail Refusal(:bad_answer, "{name} takes {expectation(field.kind, field.is_list)}")
  }

  dismissed = dismissals.map(each => (field_named(layout, each.question).id, each.flag))
  Sheet { edition: layout.edition, answers, dismissed: Set.of(dismissed) }
}

// Reads a request's `where`, which has one value for each question, even if it takes a list.
pub fn read_wanted(layout: Layout, sent: Map<Name, Tree>) -> Map<QuestionId, Value> {
  var wanted = Map<QuestionId, Value>()
  for name, tree in sent {
    field = field_named(layout, name)
    wanted[field.id] = read_value(field, tree)
      else fail Refusal(:bad_answer, "{name} takes {expectation(field.kind, false)} in where")
  }

  wanted
}

pub fn field_named(layout: Layout, name: Name) -> read Field {
  layout.fields.get(name)
    else fail Refusal(:bad_answer, "edition {layout.edition} has no question {name}")
}

fn read_values(field: Field, tree: Tree) -> List<Value>? {
  if tree is :null { return [] }
  if not field.is_list { return [try read_value(field, tree)] }
  :list(trees) = tree else return none
  var values = List<Value>()
  for each in trees { values.push(try read_value(field, each)) }

  if field.kind is :choice and Set.of(values).size < values.size { none } else { values }
}

fn read_value(field: Field, tree: Tree) -> Value? {
  match field.kind {
    :text => :text(try tree.as_text())
    :integer => {
      number = try tree.as_int()
      if -max_integer <= number <= max_integer { :integer(number) } else { none }
    }
    :choice => {
      choice = try Name.of(try tree.as_text())
      if field.choices.has(choice) { :choice(choice) } else { none }
    }
  }
}

fn expectation(kind: Kind, is_list: Bool) -> Str {
  match (kind, is_list) {
    (:text, false) => "a text"
    (:text, true) => "a list of texts"
    (:integer, false) => "an integer"
    (:integer, true) => "a list of integers"
    (:choice, false) => "one of its choices"
    (:choice, true) => "a list of its choices, with no repeats"
  }
}
