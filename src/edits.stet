// Finds what a tablet changed in a record, and merges just that into the stored one.
import json { Json }
import ./form { Form, QuestionId }
import ./lens { Lens }
import ./merge { merge }
import ./record { Answer, Record, Value, surplus }
import ./refusal { Refusal }
import ./revision { Edition }
import ./sheet { Dismissible, Sheet }

pub data Edit {
  edition: Edition,
  changed: Map<QuestionId, List<Value>>,
  dismissed: Set<(QuestionId, Dismissible)>,
}

pub Edit is Json

pub fn Edit.is_empty(self) -> Bool { @changed.is_empty() and @dismissed.is_empty() }

// Leaves out each question for which one of the `earlier` edits did just the same.
pub fn Edit.without(self, form: Form, earlier: [Edit]) -> Edit {
  var rest = copy self
  rest.changed.retain((id, _) => not earlier.any(other => @repeats(form, other, id)))
  rest.dismissed.retain(((id, _)) => not earlier.any(other => @repeats(form, other, id)))
  rest
}

// A question's answer and its dismissals go together, since a dismissal can make room for an
// answer.
fn Edit.repeats(self, form: Form, other: Edit, id: QuestionId) -> Bool {
  lens = Lens { question: form.questions[id], edition: @edition }
  has_same_answer = if @changed.get(id) is some(values) {
    other.changed.get(id) is some(other_values) and lens.are_same(values, other_values)
  } else {
    not other.changed.has(id)
  }

  has_same_answer
    and other.dismissed.has((id, :ambiguous)) == @dismissed.has((id, :ambiguous))
    and other.dismissed.has((id, :conflict)) == @dismissed.has((id, :conflict))
}

// Compares a sheet with `base`, which is the record as it was when the tablet fetched it.
pub fn find(form: Form, base: Record, sheet: Sheet) -> Edit {
  // Only a question that the edition asks, and whose answer differs from what it displayed, is
  // taken as changed.
  claim every id, values in result.changed {
    id < form.questions.size
      and form.questions[id].name_in(sheet.edition) is not none
      and values == sheet.values(id)
      and values != Lens { question: form.questions[id], edition: sheet.edition }.shown(
        base.answer(id).items
      )
  }

  // And no change is overlooked.
  claim every id, question in form.questions {
    spec lens = Lens { question, edition: sheet.edition }
    question.name_in(sheet.edition) is none
      or result.changed.has(id)
      or lens.are_same(sheet.values(id), lens.shown(base.answer(id).items))
  }

  claim result.edition == sheet.edition and result.dismissed == sheet.dismissed

  var changed = Map<QuestionId, List<Value>>()
  for id, question in form.questions {
    if question.name_in(sheet.edition) is none { continue }
    lens = Lens { question, edition: sheet.edition }
    values = sheet.values(id)
    if not lens.are_same(values, lens.shown(base.answer(id).items)) { changed[id] = values }
  }

  Edit { edition: sheet.edition, changed, dismissed: sheet.dismissed }
}

// Flags are dismissed first, so that an unclear choice isn't in the way of its replacement.
pub fn apply(form: Form, device: Str, base: Record, current: Record, change: Edit) -> Record {
  // Every other answer is left just as it is.
  claim if succeeds {
    every id: QuestionId {
      change.changed.has(id)
        or change.dismissed.has((id, :ambiguous))
        or change.dismissed.has((id, :conflict))
        or result.answers.get(id) == current.answers.get(id)
    }
  }

  // With no dismissals, a changed answer is what `merge` makes of it, so its claims apply.
  claim if succeeds and change.dismissed.is_empty() {
    every id, sent in change.changed {
      spec lens = Lens { question: form.questions[id], edition: change.edition }
      result.answer(id) == merge(lens, device, base.answer(id), current.answer(id), sent)
    }
  }

  var record = copy current
  for (id, flag) in change.dismissed {
    invariant if change.dismissed.is_empty() { identical(record, current) }

    lens = Lens { question: form.questions[id], edition: change.edition }
    record.set(id, dismiss(lens, flag, base.answer(id), record.answer(id)))
  }

  for id, sent in change.changed {
    invariant if change.dismissed.is_empty() {
      every other, values in change.changed {
        if _rest.has(other) {
          record.answers.get(other) == current.answers.get(other)
        } else {
          form.questions.get(other) is some(question)
            and record.answer(other) == merge(
              Lens { question, edition: change.edition },
              device,
              base.answer(other),
              current.answer(other),
              values,
            )
        }
      }
    }

    lens = Lens { question: form.questions[id], edition: change.edition }
    record.set(id, merge(lens, device, base.answer(id), record.answer(id), sent))
  }

  record
}

// This drops only what was in `base`, since the person hasn't seen anything that came later.
fn dismiss(lens: Lens, flag: Dismissible, base: Answer, current: Answer) -> Answer {
  // An older edition may have no words for what it would drop.
  if lens.question.is_reshaped_after(lens.edition) {
    fail Refusal(
      :outdated_edition,
      "the question has been revised, so dismiss its flags in a newer edition",
    )
  }

  match flag {
    :ambiguous => {
      unclear = Set.of(base.items.filter(item => lens.value(item) is none))
      added = surplus(current.items, over: base.items)
      items = current.items.filter(item => added.has(item) or not unclear.has(item))
      Answer { items, rivals: current.rivals }
    }
    :conflict => {
      seen = Set.of(base.rivals)
      Answer { items: current.items, rivals: current.rivals.filter(rival => not seen.has(rival)) }
    }
  }
}

// A record that's fetched and sent back unchanged is no edit at all, so nothing is saved.
pub proof fn unchanged_is_no_edit(form: Form, base: Record, sheet: Sheet) {
  require sheet.dismissed.is_empty()
  require every id, question in form.questions {
    question.name_in(sheet.edition) is none
      or sheet.values(id) == Lens { question, edition: sheet.edition }.shown(base.answer(id).items)
  }

  claim find(form, base, sheet).is_empty()
}
