// Finds what a tablet changed in a record, and merges just that into the stored one.
part retries

import json { Json }
import ./first_change { FirstChange, can_be_dropped }
import ./form { Form, QuestionId }
import ./lens { Lens }
import ./merge { has_conflict, keeps_conflicts, merge, with_conflict }
import ./record { Answer, Item, Record, Sender, Value, surplus }
import ./refusal { Refusal }
import ./revision { Edition }
import ./sheet { Dismissible, Sheet }

pub data Edit {
  edition: Edition,
  changed: Map<QuestionId, List<Value>>,
  dismissed: Set<(QuestionId, Dismissible)>,
}

pub Edit is Json

pub fn Edit.is_empty(self) -> Bool { @changed.is_empty() and @dismissed.is_empty() }

// The questions whose answers it changes, or whose flags it dismisses.
pub fn Edit.touched(self) -> List<QuestionId> {
  claim every id: QuestionId {
    result.has(id)
      == (@changed.has(id) or @dismissed.has((id, :ambiguous)) or @dismissed.has((id, :conflict)))
  }

  @changed.keys() + @dismissed.map(((id, _)) => id)
}

pub fn Edit.gives(self, form: Form, id: QuestionId, values: [Value]) -> Bool {
  claim result == gives_answer(form, self, id, values)

  sent = @changed.get(id) else return false
  Lens { question: form.questions[id], edition: @edition }.are_same(sent, values)
}

// Compares a sheet with `base`, which is the record as it was when the tablet fetched it.
pub fn find(form: Form, base: Record, sheet: Sheet) -> Edit {
  // Only a question that the edition asks, and whose answer differs from what it displayed, is
  // taken as changed.
  claim every id, values in result.changed {
    id < form.questions.size
      and form.questions[id].name_in(sheet.edition) is not none
      and values == sheet.values(id)
      and values != Lens { question: form.questions[id], edition: sheet.edition }.shown(
        base.answer(id).items
      )
  }

  // And no change is overlooked.
  claim every id, question in form.questions {
    spec lens = Lens { question, edition: sheet.edition }
    question.name_in(sheet.edition) is none
      or result.changed.has(id)
      or lens.are_same(sheet.values(id), lens.shown(base.answer(id).items))
  }

  claim result.edition == sheet.edition and result.dismissed == sheet.dismissed

  var changed = Map<QuestionId, List<Value>>()
  for id, question in form.questions {
    if question.name_in(sheet.edition) is none { continue }
    lens = Lens { question, edition: sheet.edition }
    values = sheet.values(id)
    if not lens.are_same(values, lens.shown(base.answer(id).items)) { changed[id] = values }
  }

  Edit { edition: sheet.edition, changed, dismissed: sheet.dismissed }
}

// Returns what becomes of `current`. The `change` was found in `sheet`.
pub fn apply(
  form: Form,
  sender: Sender,
  base: Record,
  current: Record,
  sheet: Sheet,
  change: Edit,
) -> Record {
  // Every other answer is left just as it is.
  claim if succeeds {
    every id: QuestionId {
      change.changed.has(id)
        or change.dismissed.has((id, :ambiguous))
        or change.dismissed.has((id, :conflict))
        or result.answers.get(id) == current.answers.get(id)
    }
  }

  // A changed answer is what `merge` makes of it, so its claims apply, whatever is dismissed for
  // other questions.
  claim if succeeds {
    every id, question in form.questions {
      spec lens = Lens { question, edition: change.edition }
      change.dismissed.has((id, :ambiguous))
        or change.dismissed.has((id, :conflict))
        or if change.changed.get(id) is some(sent) {
          result.answer(id) == merge(lens, sender, base.answer(id), current.answer(id), sent)
        }
    }
  }

  // Where the question's own flags are dismissed, just what they described goes before the merge.
  claim if succeeds {
    every id, question in form.questions {
      spec lens = Lens { question, edition: change.edition }
      change.leads_to(
        lens,
        sender,
        id,
        sheet.values(id),
        base.answer(id),
        current.answer(id),
        result.answer(id),
      )
    }
  }

  // Nothing goes from an answer that was blank in the base, whatever is sent or dismissed.
  claim if succeeds {
    every id in 0..form.questions.size {
      base.answers.has(id) or keeps_all(current.answer(id), result.answer(id))
    }
  }

  // It's refused only for dismissing a flag of a question that has been reshaped since.
  claim fails == any (id, _) in change.dismissed {
    form.questions.get(id) is some(question) and question.is_reshaped_after(change.edition)
  }

  var record = copy current
  for id, question in form.questions {
    invariant every other, asked in form.questions {
      spec lens = Lens { question: asked, edition: change.edition }
      other >= id
        or change.leads_to(
          lens,
          sender,
          other,
          sheet.values(other),
          base.answer(other),
          current.answer(other),
          record.answer(other),
        )
    }

    if not change.touches(id) { continue }
    lens = Lens { question, edition: change.edition }
    record.set(
      id,
      change.apply_to(lens, sender, id, sheet.values(id), base.answer(id), current.answer(id)),
    )
  }

  record
}

fn Edit.touches(self, id: QuestionId) -> Bool {
  @changed.has(id) or @dismissed.has((id, :ambiguous)) or @dismissed.has((id, :conflict))
}

// Flags are dismissed first, so that an unclear choice isn't in the way of its replacement. The
// tablet `held` these values, whether or not they're new.
fn Edit.apply_to(
  self,
  lens: Lens,
  sender: Sender,
  id: QuestionId,
  held: [Value],
  base: Answer,
  current: Answer,
) -> Answer {
  claim if succeeds { @leads_to(lens, sender, id, held, base, current, result) }

  // A dismissal isn't passed over because someone has made something else of the choice.
  claim if succeeds and @dismissed.has((id, :ambiguous)) {
    can_be_dropped(lens, base.items, current.items, held)
      or has_conflict(lens, sender, result.conflicts, held)
  }

  claim if succeeds and base == Answer {} { keeps_all(current, result) }
  claim fails
    == (lens.question.is_reshaped_after(lens.edition)
      and (@dismissed.has((id, :ambiguous)) or @dismissed.has((id, :conflict))))

  dismisses = @dismissed.has((id, :ambiguous))
  clear = if dismisses { dismiss(lens, :ambiguous, base, current) } else { current }
  left = if @dismissed.has((id, :conflict)) { dismiss(lens, :conflict, base, clear) } else { clear }
  if dismisses and FirstChange(lens, base.items, current.items).overtakes_dismissal(held) {
    return with_conflict(lens, sender, left, held)
  }

  own = if dismisses { base.without(dropped(lens, base, current)) } else { base }
  merge(lens, sender, own, left, @changed.get(id) else return left)
}

// The unclear choices of `base` that nobody else has got to before a dismissal. The tablet drops
// those itself, so they're no longer part of its base, or their going would look like a clash.
pub fn dropped(lens: Lens, base: Answer, current: Answer) -> Set<Item> {
  claim every item: Item {
    result.has(item)
      == (base.items.has(item)
        and lens.value(item) is none
        and current.items.count_of(item) == base.items.count_of(item))
  }

  changed = surplus(base.items, over: current.items).union(surplus(current.items, over: base.items))
  Set.of(base.items.filter(item => lens.value(item) is none and not changed.has(item)))
}

// The unclear choices that a device's dismissals have dropped from one base.
pub type Dropped = Map<QuestionId, Set<Item>>

pub fn Edit.add_dropped(
  self,
  form: Form,
  base: Record,
  current: Record,
  take all: Dropped,
) -> Dropped {
  for (id, flag) in @dismissed {
    if flag is :conflict { continue }
    lens = Lens { question: form.questions[id], edition: @edition }
    all[id] = dropped(lens, base.answer(id), current.answer(id))
  }

  all
}

// The base, as the device's `earlier` dismissals have left it.
pub fn known(base: Record, earlier: Dropped?) -> Record {
  claim every id: QuestionId { base.answers.has(id) or not result.answers.has(id) }

  var record = copy base
  for id, items in earlier else Map() { record.set(id, base.answer(id).without(items)) }
  record
}

// This drops only what was in `base`, since the person hasn't seen anything that came later.
pub fn dismiss(lens: Lens, flag: Dismissible, base: Answer, current: Answer) -> Answer {
  claim fails == lens.question.is_reshaped_after(lens.edition)
  claim if succeeds {
    result == without_flags(lens, base, current, flag is :ambiguous, flag is :conflict)
  }

  // An older edition may have no words for what it would drop.
  if lens.question.is_reshaped_after(lens.edition) {
    fail Refusal(
      :outdated_edition,
      "the question has been revised, so dismiss its flags in a newer edition",
    )
  }

  match flag {
    :ambiguous => {
      added = surplus(current.items, over: base.items)
      items = current.items.filter(item => lens.value(item) is not none or added.has(item))
      proof filter_same(
        current.items,
        item => lens.value(item) is not none or added.has(item),
        item => lens.value(item) is not none
          or current.items.count_of(item) > base.items.count_of(item),
      )
      Answer { items, conflicts: current.conflicts }
    }
    :conflict => {
      seen = Set.of(base.conflicts)
      Answer {
        items: current.items,
        conflicts: current.conflicts.filter(conflict => not seen.has(conflict)),
      }
    }
  }
}

// What's left of an answer once the flags of these kinds that `base` had are dropped. A clear item
// always stays, and so does an item or a conflict that has come since.
spec fn without_flags(
  lens: Lens,
  base: Answer,
  current: Answer,
  ambiguous: Bool,
  conflict: Bool,
) -> Answer {
  items = current.items.filter(item => {
    lens.value(item) is not none or current.items.count_of(item) > base.items.count_of(item)
  })

  conflicts = current.conflicts.filter(each => not base.conflicts.has(each))
  Answer {
    items: if ambiguous { items } else { current.items },
    conflicts: if conflict { conflicts } else { current.conflicts },
  }
}

// What becomes of one answer: its dismissals are done, and then any change is merged, unless they
// came too late.
spec fn Edit.leads_to(
  self,
  lens: Lens,
  sender: Sender,
  id: QuestionId,
  held: [Value],
  base: Answer,
  current: Answer,
  after: Answer,
) -> Bool {
  ambiguous = @dismissed.has((id, :ambiguous))
  left = without_flags(lens, base, current, ambiguous, @dismissed.has((id, :conflict)))
  if ambiguous and FirstChange(lens, base.items, current.items).overtakes_dismissal(held) {
    return after == with_conflict(lens, sender, left, held)
  }

  own = if ambiguous { base.without(dropped(lens, base, current)) } else { base }
  after == if @changed.get(id) is some(sent) { merge(lens, sender, own, left, sent) } else { left }
}

pub spec fn keeps_all(before: Answer, after: Answer) -> Bool {
  (every item in before.items { after.items.has(item) })
    and keeps_conflicts(before.conflicts, after.conflicts)
}

// The edit gives these values to a question, but for the order of any ticked boxes.
pub spec fn gives_answer(form: Form, change: Edit, id: QuestionId, values: [Value]) -> Bool {
  sent = change.changed.get(id) else return false
  sent == values
    or (form.questions.get(id) is some(question)
      and question.kind is :choice
      and values.all(value => sent.has(value))
      and sent.all(value => values.has(value)))
}

// The sheet has just the answers that its edition displays of `base`, and dismisses nothing.
pub spec fn is_unchanged(form: Form, base: Record, sheet: Sheet) -> Bool {
  sheet.dismissed.is_empty() and every id, question in form.questions {
    question.name_in(sheet.edition) is none
      or sheet.values(id) == Lens { question, edition: sheet.edition }.shown(base.answer(id).items)
  }
}

// A record that's fetched and sent back unchanged is no edit at all, so nothing is saved.
pub proof fn unchanged_is_no_edit(form: Form, base: Record, sheet: Sheet) {
  require is_unchanged(form, base, sheet)
  claim find(form, base, sheet).is_empty()
}
