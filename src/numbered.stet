// Sends that a tablet has numbered, so that its latest can be told from a late retry.
import ./edits { Edit }
import ./first_change { can_be_dropped }
import ./footing { Dismissals, Footing }
import ./form { Form, QuestionId }
import ./lens { Lens }
import ./merge { has_conflict }
import ./record { Answer, Record, Sender, Value }
import ./sheet { Dismissible, Sheet }

pub type SendNumber = Int where 1 <= it < 1 << 53

// A device's highest send from one base, and where its sends from there have left it.
pub data Highest {
  number: SendNumber,
  whole: Edit,                         // all that it changed in the base
  footings: Map<QuestionId, Footing>,  // for each answer that the sends have touched
  has_edited: Bool,                    // whether any of them edited the record or began it
}

// Whether two edits of one base leave the same answers and dismissals.
pub fn are_same(form: Form, first: Edit, second: Edit) -> Bool {
  first.dismissed == second.dismissed
    and (first.changed.keys() + second.changed.keys()).all(id => agree_on(form, first, second, id))
}

fn agree_on(form: Form, first: Edit, second: Edit, id: QuestionId) -> Bool {
  values = first.changed.get(id) else return not second.changed.has(id)
  second.gives(form, id, values)
}

// One numbered send. `whole` is all that its sheet changes in `base`, and `previous` is the same
// for the highest send before it.
pub data Send {
  sender: Sender,
  base: read Record,
  sheet: read Sheet,
  whole: read Edit,
  previous: read Edit,
}

// Applies what differs from the previous send, and returns what becomes of `current`.
pub fn Send.apply(
  self,
  form: Form,
  current: Record,
  edit footings: Map<QuestionId, Footing>,
) -> Record {
  // An answer that's as it was in the previous send, with no new dismissal, is left just as it is.
  claim if succeeds {
    every id: QuestionId {
      if @whole.changed.get(id) == @previous.changed.get(id)
          and not @dismisses(id, :ambiguous)
          and not @dismisses(id, :conflict) {
        result.answers.get(id) == current.answers.get(id)
      }
    }
  }

  claim if succeeds {
    every id: QuestionId {
      @is_edit_of(form, id) or result.answers.get(id) == current.answers.get(id)
    }
  }

  // One that differs is merged from its footing, which at first is the base.
  claim if succeeds {
    every id in 0..form.questions.size {
      @is_merged(form, id, old footings, current, result.answer(id))
    }
  }

  spec at_first = footings
  var record = copy current
  for id, _ in form.questions {
    invariant every other: QuestionId {
      if other < id {
        @is_merged(form, other, at_first, current, record.answer(other))
      } else {
        footings.get(other) == at_first.get(other)
      }
    }

    if not @touches(form, id) { continue }
    edit footing = footings.get_or_insert(id, Footing { answer: @base.answer(id) })
    record.set(id, @apply_to(form, id, current.answer(id), edit footing))
  }

  record
}

// The questions whose answers differ from the previous send's, or that have a new dismissal.
pub fn Send.touched(self, form: Form) -> List<QuestionId> {
  claim every id: QuestionId { result.has(id) == @is_edit_of(form, id) }

  (@whole.touched() + @previous.touched()).filter(id => @touches(form, id))
}

pub fn Send.touches(self, form: Form, id: QuestionId) -> Bool {
  claim result == @is_edit_of(form, id)

  not agree_on(form, @whole, @previous, id)
    or @dismisses(id, :ambiguous)
    or @dismisses(id, :conflict)
}

fn Send.dismissals(self, id: QuestionId) -> Dismissals {
  Dismissals { ambiguous: @dismisses(id, :ambiguous), conflict: @dismisses(id, :conflict) }
}

fn Send.dismisses(self, id: QuestionId, flag: Dismissible) -> Bool {
  @whole.dismissed.has((id, flag)) and not @previous.dismissed.has((id, flag))
}

fn Send.apply_to(
  self,
  form: Form,
  id: QuestionId,
  current: Answer,
  edit footing: Footing,
) -> Answer {
  claim if succeeds
      and not agree_on(form, @whole, @previous, id)
      and not @dismisses(id, :ambiguous)
      and not @dismisses(id, :conflict) {
    spec seen_as = Lens { question: form.questions[id], edition: @sheet.edition }
    (old footing).start(current.items)
      .leads_to(seen_as, @sender, current, @sheet.values(id), result)
  }

  // A dismissal isn't passed over because someone has made something else of the choice.
  claim if succeeds and @dismisses(id, :ambiguous) {
    spec seen_as = Lens { question: form.questions[id], edition: @sheet.edition }
    can_be_dropped(seen_as, (old footing).answer.items, current.items, @sheet.values(id))
      or has_conflict(seen_as, @sender, result.conflicts, @sheet.values(id))
  }

  lens = Lens { question: form.questions[id], edition: @sheet.edition }
  held = @sheet.values(id)
  dismissed = footing.dismiss(lens, @sender, @dismissals(id), current, held)
  if dismissed.is_too_late or not @has_edit_to_merge(form, lens, id, current, dismissed.answer) {
    return dismissed.answer
  }

  footing.correct(lens, @sender, dismissed.answer, held)
}

// An edit that was sent before is only tried again if the dismissals that left `after` have dropped
// an unclear choice that was in its way, or the conflict that was all that remained of it.
fn Send.has_edit_to_merge(
  self,
  form: Form,
  lens: Lens,
  id: QuestionId,
  before: Answer,
  after: Answer,
) -> Bool {
  if not agree_on(form, @whole, @previous, id) { return true }
  sent = @whole.changed.get(id) else return false
  (lens.only_looks_blank(before.items) and after.items != before.items)
    or (@is_flagged_in(before, lens, sent) and not @is_flagged_in(after, lens, sent))
}

// Whether a conflict still stands for this edit. The send that raised it may have listed the same
// ticks in another order, so this is looser than `Conflict.is_like`.
fn Send.is_flagged_in(self, answer: Answer, lens: Lens, sent: [Value]) -> Bool {
  answer.conflicts.any(conflict => {
    conflict.device == @sender.device
      and conflict.edition == lens.edition
      and lens.are_same(conflict.values, sent)
  })
}

// The answer isn't as it was in the previous send, or it has a dismissal that that one didn't.
pub spec fn Send.is_edit_of(self, form: Form, id: QuestionId) -> Bool {
  differs = if @whole.changed.get(id) is some(values) {
    not edits.gives_answer(form, @previous, id, values)
  } else {
    @previous.changed.has(id)
  }

  differs or @dismisses(id, :ambiguous) or @dismisses(id, :conflict)
}

// This leaves out an answer that has a new dismissal.
spec fn Send.is_merged(
  self,
  form: Form,
  id: QuestionId,
  footings: Map<QuestionId, Footing>,
  current: Record,
  after: Answer,
) -> Bool {
  question = form.questions.get(id) else return true
  footing = footings.get(id) else Footing { answer: @base.answer(id) }
  agree_on(form, @whole, @previous, id)
    or @dismisses(id, :ambiguous)
    or @dismisses(id, :conflict)
    or footing.start(current.answer(id).items).leads_to(
      Lens { question, edition: @sheet.edition },
      @sender,
      current.answer(id),
      @sheet.values(id),
      after,
    )
}
