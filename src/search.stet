// Tells which flags of a record a listing asks for.
import ./form { Form, QuestionId }
import ./lens { Lens }
import ./record { Record, Value }
import ./revision { Edition }
import ./sheet { Dismissible }
import ./view

// A request's `where`, which is one value for each of some questions.
pub type Wanted = Map<QuestionId, Value>

// Whether the edition displays every wanted value, alone or in a list.
pub fn meets(form: Form, edition: Edition, record: Record, wanted: Wanted) -> Bool {
  claim result == every id, value in wanted {
    form.questions.get(id) is some(question)
      and Lens { question, edition }.shown(record.answer(id).items).has(value)
  }

  wanted.all((id, value) => {
    Lens { question: form.questions[id], edition }.shown(record.answer(id).items).has(value)
  })
}

// With no flag or no question, any will do.
pub data Search { edition: Edition, flag: Dismissible?, question: QuestionId?, wanted: Wanted }

// Returns each question and flag by which the record matches, once.
pub fn Search.matches(self, form: Form, record: Record) -> List<(QuestionId, Dismissible)> {
  claim every id: QuestionId, flag: Dismissible {
    result.has((id, flag))
      == (meets(form, @edition, record, @wanted) and @asks_for(form, record, id, flag))
  }

  var found = List<(QuestionId, Dismissible)>()
  if not meets(form, @edition, record, @wanted) { return found }
  for id, answer in record.answers {
    invariant every other: QuestionId, flag: Dismissible {
      found.has((other, flag)) == (not _rest.has(other) and @asks_for(form, record, other, flag))
    }

    if @question is some(question) and question != id { continue }
    lens = Lens { question: form.questions[id], edition: @edition }
    if @flag != :conflict and view.has_flag(lens, form.newest, answer, :ambiguous) {
      found.push((id, :ambiguous))
    }

    if @flag != :ambiguous and view.has_flag(lens, form.newest, answer, :conflict) {
      found.push((id, :conflict))
    }
  }

  found
}

// The record has this flag on this question, and the search allows both.
spec fn Search.asks_for(
  self,
  form: Form,
  record: Record,
  id: QuestionId,
  flag: Dismissible,
) -> Bool {
  (@question is none or @question == id)
    and (@flag is none or @flag == flag)
    and record.answers.get(id) is some(answer)
    and form.questions.get(id) is some(question)
    and view.has_flag(Lens { question, edition: @edition }, form.newest, answer, flag)
}
