// Finds what a tablet changed in a record, and merges just that into the stored one.
import json { Json }
import ./form { Form, QuestionId }
import ./lens { Lens }
import ./merge { merge }
import ./record { Answer, Record, Value }
import ./revision { Edition }
import ./sheet { Sheet }

pub data Edit { edition: Edition, changed: Map<QuestionId, List<Value>> }

pub Edit is Json

// Compares a sheet with `base`, which is the record as it was when the tablet fetched it.
pub fn find(form: Form, base: Record, sheet: Sheet) -> Edit {
  var changed = Map<QuestionId, List<Value>>()
  for id, question in form.questions {
    if question.name_in(sheet.edition) is none { continue }
    lens = Lens { question, edition: sheet.edition }
    values = sheet.values(id)
    if not lens.are_same(values, lens.shown(base.answer(id).items)) { changed[id] = values }
  }

  Edit { edition: sheet.edition, changed }
}

pub fn apply(form: Form, device: Str, base: Record, current: Record, change: Edit) -> Record {
  var answers = copy current.answers
  for id, sent in change.changed {
    lens = Lens { question: form.questions[id], edition: change.edition }
    answer = merge(lens, device, base.answer(id), current.answer(id), sent)
    if answer == Answer {} { answers.swap_remove(id) } else { answers[id] = answer }
  }

  Record { answers }
}
