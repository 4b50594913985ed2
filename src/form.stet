// The form, with the whole chain of its editions.
import json { Json }
import ./question { Question }
import ./refusal { Refusal }
import ./revision { AddQuestion, Edition, Name, Step }

const max_form_bytes = 2 << 20  // for all its editions together, as JSON

// A question's position in `Form.questions`, which no revision changes.
pub type QuestionId = Size

pub data Form { newest: Size = 0, questions: List<Question> = [] }

pub Form is Json

// The questions of one edition, by the names that they have there.
type Names = Map<Name, QuestionId>

// Returns the form with one more edition.
pub fn Form.revised(self, steps: [Step]) -> Form {
  edition: Edition = @newest + 1
  var questions = copy @questions
  var names: Names = Map()
  for id, question in questions { names[question.name] = id }
  for index, step in steps {
    apply(edit questions, edit names, edition, step) catch bad {
      fail Refusal(:bad_revision, "step {index + 1}: {bad.problem}")
    }
  }

  form = Form { newest: edition, questions }
  if json.encode(form).size > max_form_bytes {
    fail Refusal(:too_large, "the form would take over {max_form_bytes} bytes")
  }

  form
}

data BadStep { problem: Text }

fn apply(edit questions: List<Question>, edit names: Names, edition: Edition, step: Step) {
  match step {
    :add_question(added) => add_question(edit questions, edit names, edition, added)
  }
}

fn add_question(
  edit questions: List<Question>,
  edit names: Names,
  edition: Edition,
  added: AddQuestion,
) {
  AddQuestion { question: name, kind, list, choices } = added
  if names.has(name) {
    fail BadStep { problem: "there's already a question {name}" }
  }

  if (kind is :choice) == choices.is_empty() {
    fail BadStep { problem: "a question has choices if its kind is choice, and only then" }
  }

  names[name] = questions.size
  questions.push(Question {
    name,
    kind,
    added_in: edition,
    list_since: if list { edition } else { none },
    choices: distinct(choices),
  })
}

fn distinct(choices: [Name]) -> Set<Name> {
  set = Set.of(choices)
  if set.size < choices.size { fail BadStep { problem: "a choice is named twice" } }
  set
}
