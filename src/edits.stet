// Finds what a tablet changed in a record, and merges just that into the stored one.
import json { Json }
import ./form { Form, QuestionId }
import ./lens { Lens }
import ./merge { merge }
import ./record { Answer, Record, Value }
import ./refusal { Refusal }
import ./revision { Edition }
import ./sheet { Dismissible, Sheet }

pub data Edit {
  edition: Edition,
  changed: Map<QuestionId, List<Value>>,
  dismissed: Set<(QuestionId, Dismissible)>,
}

pub Edit is Json

pub fn Edit.is_empty(self) -> Bool { @changed.is_empty() and @dismissed.is_empty() }

// Compares a sheet with `base`, which is the record as it was when the tablet fetched it.
pub fn find(form: Form, base: Record, sheet: Sheet) -> Edit {
  var changed = Map<QuestionId, List<Value>>()
  for id, question in form.questions {
    if question.name_in(sheet.edition) is none { continue }
    lens = Lens { question, edition: sheet.edition }
    values = sheet.values(id)
    if not lens.are_same(values, lens.shown(base.answer(id).items)) { changed[id] = values }
  }

  Edit { edition: sheet.edition, changed, dismissed: sheet.dismissed }
}

// Flags are dismissed first, so that an unclear choice isn't in the way of its replacement.
pub fn apply(form: Form, device: Str, base: Record, current: Record, change: Edit) -> Record {
  var record = copy current
  for (id, flag) in change.dismissed {
    lens = Lens { question: form.questions[id], edition: change.edition }
    record.set(id, dismiss(lens, flag, base.answer(id), record.answer(id)))
  }

  for id, sent in change.changed {
    lens = Lens { question: form.questions[id], edition: change.edition }
    record.set(id, merge(lens, device, base.answer(id), record.answer(id), sent))
  }

  record
}

// This drops only what was in `base`, since the person hasn't seen anything that came later.
fn dismiss(lens: Lens, flag: Dismissible, base: Answer, current: Answer) -> Answer {
  // An older edition may have no words for what it would drop.
  if lens.question.is_reshaped_after(lens.edition) {
    fail Refusal(
      :outdated_edition,
      "the question has been revised, so dismiss its flags in a newer edition",
    )
  }

  match flag {
    :ambiguous => {
      unclear = Set.of(base.items.filter(item => lens.value(item) is none))
      Answer { items: current.items.filter(item => not unclear.has(item)), rivals: current.rivals }
    }
    :conflict => {
      seen = Set.of(base.rivals)
      Answer { items: current.items, rivals: current.rivals.filter(rival => not seen.has(rival)) }
    }
  }
}
