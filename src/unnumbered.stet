// Sends that have no number. Any of them may be a late retry, so only what's new in one is merged.
import ./edits { Edit }
import ./first_change { can_be_dropped }
import ./footing { Dismissals, Footing, is_too_late, without_dropped, without_flags }
import ./form { Form, QuestionId }
import ./lens { Lens }
import ./merge { has_conflict, keeps_conflicts, merge, with_conflict }
import ./record { Answer, Item, Record, Sender, surplus }
import ./sheet { Sheet }

// The edits that a device has made of one base, and that have been merged. Merging any part of one
// again could undo what someone else has done since.
pub data Merged { edits: List<Edit>, dropped: Dropped = Map() }

// The unclear choices that the device's dismissals have taken out of its footings. Nothing else
// tells those from the base, so they aren't saved whole.
pub type Dropped = Map<QuestionId, Set<Item>>

// One send. `news` is what its sheet changes in `base` that no earlier send did, and `dropped` is
// what those have dropped.
pub data Send {
  sender: Sender,
  base: read Record,
  sheet: read Sheet,
  news: read Edit,
  dropped: read Dropped,
}

// What becomes of the record, and all that the device has now dropped.
pub data Applied { record: Record, dropped: Dropped }

pub fn Send.apply(self, form: Form, current: Record) -> Applied {
  // Every other answer is left just as it is.
  claim if succeeds {
    every id: QuestionId {
      @news.changed.has(id)
        or @news.dismissed.has((id, :ambiguous))
        or @news.dismissed.has((id, :conflict))
        or result.record.answers.get(id) == current.answers.get(id)
    }
  }

  // A changed answer is what `merge` makes of it, so its claims apply, whatever is dismissed for
  // other questions.
  claim if succeeds {
    every id, question in form.questions {
      spec lens = Lens { question, edition: @news.edition }
      @news.dismissed.has((id, :ambiguous))
        or @news.dismissed.has((id, :conflict))
        or if @news.changed.get(id) is some(sent) {
          result.record.answer(id) == merge(lens, @sender, @known(id), current.answer(id), sent)
        }
    }
  }

  // Where the question's own flags are dismissed, just what they described goes before the merge.
  claim if succeeds {
    every id, question in form.questions {
      spec lens = Lens { question, edition: @news.edition }
      @leads_to(lens, id, @known(id), current.answer(id), result.record.answer(id))
    }
  }

  // Nothing goes from an answer that was blank in the base, whatever is sent or dismissed.
  claim if succeeds {
    every id in 0..form.questions.size {
      @base.answers.has(id) or keeps_all(current.answer(id), result.record.answer(id))
    }
  }

  // It's refused only for dismissing a flag of a question that has been reshaped since.
  claim fails == any (id, _) in @news.dismissed {
    form.questions.get(id) is some(question) and question.is_reshaped_after(@news.edition)
  }

  var record = copy current, dropped = copy @dropped
  for id, question in form.questions {
    invariant every other, asked in form.questions {
      spec lens = Lens { question: asked, edition: @news.edition }
      other >= id
        or @leads_to(lens, other, @known(other), current.answer(other), record.answer(other))
    }

    if not @touches(id) { continue }
    lens = Lens { question, edition: @news.edition }
    var footing = Footing { answer: @known(id) }
    record.set(id, @apply_to(lens, id, current.answer(id), edit footing))
    if @dismissals(id).ambiguous {
      dropped[id] = surplus(@base.answer(id).items, over: footing.answer.items)
    }
  }

  Applied { record, dropped }
}

// The base's answer, as the device's earlier dismissals have left it.
fn Send.known(self, id: QuestionId) -> Answer {
  claim @base.answers.has(id) or result == Answer {}

  @base.answer(id).without(@dropped.get(id) else return @base.answer(id))
}

fn Send.touches(self, id: QuestionId) -> Bool {
  @news.changed.has(id) or not @dismissals(id).is_empty()
}

fn Send.dismissals(self, id: QuestionId) -> Dismissals {
  Dismissals {
    ambiguous: @news.dismissed.has((id, :ambiguous)),
    conflict: @news.dismissed.has((id, :conflict)),
  }
}

// This has the same two steps as a numbered send's, but takes back no earlier edit.
fn Send.apply_to(
  self,
  lens: Lens,
  id: QuestionId,
  current: Answer,
  edit footing: Footing,
) -> Answer {
  spec known = (old footing).answer
  claim if succeeds { @leads_to(lens, id, known, current, result) }

  // A dismissal isn't passed over because someone has made something else of the choice.
  claim if succeeds and @news.dismissed.has((id, :ambiguous)) {
    can_be_dropped(lens, known.items, current.items, @sheet.values(id))
      or has_conflict(lens, @sender, result.conflicts, @sheet.values(id))
  }

  claim if succeeds and known == Answer {} { keeps_all(current, result) }
  claim fails
    == (lens.question.is_reshaped_after(lens.edition)
      and (@news.dismissed.has((id, :ambiguous)) or @news.dismissed.has((id, :conflict))))

  dismissed = footing.dismiss(lens, @sender, @dismissals(id), current, @sheet.values(id))
  if dismissed.is_too_late { return dismissed.answer }
  sent = @news.changed.get(id) else return dismissed.answer
  merge(lens, @sender, footing.answer, dismissed.answer, sent)
}

// ## Terms for the claims

// What becomes of one answer: its dismissals are done, and then any change is merged, unless they
// came too late.
spec fn Send.leads_to(
  self,
  lens: Lens,
  id: QuestionId,
  known: Answer,
  current: Answer,
  after: Answer,
) -> Bool {
  flags = Dismissals {
    ambiguous: @news.dismissed.has((id, :ambiguous)),
    conflict: @news.dismissed.has((id, :conflict)),
  }

  left = without_flags(lens, flags, known, current)
  if is_too_late(lens, flags, known, current, @sheet.values(id)) {
    return after == with_conflict(lens, @sender, left, @sheet.values(id))
  }

  sent = @news.changed.get(id) else return after == left
  after == merge(lens, @sender, without_dropped(lens, flags, known, current), left, sent)
}

pub spec fn keeps_all(before: Answer, after: Answer) -> Bool {
  (every item in before.items { after.items.has(item) })
    and keeps_conflicts(before.conflicts, after.conflicts)
}
