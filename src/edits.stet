// Finds what a tablet changed in a record.
part retries

import json { Json }
import ./form { Form, QuestionId }
import ./lens { Lens }
import ./record { Record, Value }
import ./revision { Edition }
import ./sheet { Dismissible, Sheet }

pub data Edit {
  edition: Edition,
  changed: Map<QuestionId, List<Value>>,
  dismissed: Set<(QuestionId, Dismissible)>,
}

pub Edit is Json

pub fn Edit.is_empty(self) -> Bool { @changed.is_empty() and @dismissed.is_empty() }

// The questions whose answers it changes, or whose flags it dismisses.
pub fn Edit.touched(self) -> List<QuestionId> {
  claim every id: QuestionId {
    result.has(id)
      == (@changed.has(id) or @dismissed.has((id, :ambiguous)) or @dismissed.has((id, :conflict)))
  }

  @changed.keys() + @dismissed.map(((id, _)) => id)
}

pub fn Edit.gives(self, form: Form, id: QuestionId, values: [Value]) -> Bool {
  claim result == gives_answer(form, self, id, values)

  sent = @changed.get(id) else return false
  Lens { question: form.questions[id], edition: @edition }.are_same(sent, values)
}

// Compares a sheet with `base`, which is the record as it was when the tablet fetched it.
pub fn find(form: Form, base: Record, sheet: Sheet) -> Edit {
  // Only a question that the edition asks, and whose answer differs from what it displayed, is
  // taken as changed.
  claim every id, values in result.changed {
    id < form.questions.size
      and form.questions[id].name_in(sheet.edition) is not none
      and values == sheet.values(id)
      and values != Lens { question: form.questions[id], edition: sheet.edition }.shown(
        base.answer(id).items
      )
  }

  // And no change is overlooked.
  claim every id, question in form.questions {
    spec lens = Lens { question, edition: sheet.edition }
    question.name_in(sheet.edition) is none
      or result.changed.has(id)
      or lens.are_same(sheet.values(id), lens.shown(base.answer(id).items))
  }

  claim result.edition == sheet.edition and result.dismissed == sheet.dismissed

  var changed = Map<QuestionId, List<Value>>()
  for id, question in form.questions {
    if question.name_in(sheet.edition) is none { continue }
    lens = Lens { question, edition: sheet.edition }
    values = sheet.values(id)
    if not lens.are_same(values, lens.shown(base.answer(id).items)) { changed[id] = values }
  }

  Edit { edition: sheet.edition, changed, dismissed: sheet.dismissed }
}

// The edit gives these values to a question, but for the order of any ticked boxes.
pub spec fn gives_answer(form: Form, change: Edit, id: QuestionId, values: [Value]) -> Bool {
  sent = change.changed.get(id) else return false
  sent == values
    or (form.questions.get(id) is some(question)
      and question.kind is :choice
      and values.all(value => sent.has(value))
      and sent.all(value => values.has(value)))
}

// The sheet has just the answers that its edition displays of `base`, and dismisses nothing.
pub spec fn is_unchanged(form: Form, base: Record, sheet: Sheet) -> Bool {
  sheet.dismissed.is_empty() and every id, question in form.questions {
    question.name_in(sheet.edition) is none
      or sheet.values(id) == Lens { question, edition: sheet.edition }.shown(base.answer(id).items)
  }
}

// A record that's fetched and sent back unchanged is no edit at all, so nothing is saved.
pub proof fn unchanged_is_no_edit(form: Form, base: Record, sheet: Sheet) {
  require is_unchanged(form, base, sheet)
  claim find(form, base, sheet).is_empty()
}
