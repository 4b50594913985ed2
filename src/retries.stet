// Tells what's new in a send that has no number, and so may be a retry, in whole or in part.
part of edits

// What's new in this edit, which was found in `sheet`, given the `earlier` ones from the same base.
pub fn Edit.news(self, form: Form, sheet: Sheet, current: Record, earlier: [Edit]) -> Edit {
  @with_reversals(form, sheet, earlier).without(form, current, earlier)
}

// Leaves out each answer and each dismissal that one of the `earlier` edits had. An answer is only
// tried again along with a new dismissal of an unclear choice that's in its way in `current`.
fn Edit.without(self, form: Form, current: Record, earlier: [Edit]) -> Edit {
  claim result.edition == @edition
  claim every id: QuestionId {
    if result.changed.get(id) is some(values) { @changed.get(id) == values }
  }

  claim every dismissal in result.dismissed { @dismissed.has(dismissal) }

  // Nothing is left out unless it was sent before.
  claim every id, values in @changed {
    result.changed.has(id) or any other in earlier { gives_answer(form, other, id, values) }
  }

  claim every dismissal in @dismissed {
    result.dismissed.has(dismissal) or any other in earlier { other.dismissed.has(dismissal) }
  }

  // Nothing is done twice, though a new dismissal of an unclear choice may bring its answer along.
  claim every dismissal in result.dismissed {
    not any other in earlier { other.dismissed.has(dismissal) }
  }

  claim every id, values in result.changed {
    if any other in earlier { gives_answer(form, other, id, values) } {
      result.dismissed.has((id, :ambiguous))
        and Lens { question: form.questions[id], edition: @edition }.shown(current.answer(id).items)
          .is_empty()
    }
  }

  var dismissed = copy @dismissed, changed = copy @changed
  dismissed.retain(dismissal => not earlier.any(other => other.dismissed.has(dismissal)))
  changed.retain((id, values) => {
    lens = Lens { question: form.questions[id], edition: @edition }
    not earlier.any(other => other.gives(form, id, values))
      or (dismissed.has((id, :ambiguous)) and lens.only_looks_blank(current.answer(id).items))
  })

  Edit { edition: @edition, changed, dismissed }
}

// Adds each answer that one of the `earlier` edits changed, and that `sheet` has put back as it was
// fetched. An old copy that's sent again doesn't take back the edits that came after it.
fn Edit.with_reversals(self, form: Form, sheet: Sheet, earlier: [Edit]) -> Edit {
  claim result.edition == @edition and result.dismissed == @dismissed
  claim if @is_empty() { result.is_empty() }
  claim every id: QuestionId {
    if not @changed.has(id) and was_changed_before(form, self, earlier, id) {
      result.changed.get(id) == sheet.values(id)
    } else {
      result.changed.get(id) == @changed.get(id)
    }
  }

  var full = copy self
  count = @count_to_cover(form, earlier) else earlier.size
  ids = earlier[..count].flat_map(other => other.changed.keys())

  prove every id: QuestionId { ids.has(id) == was_changed_before(form, self, earlier, id) }
  for at, id in ids {
    invariant every other: QuestionId {
      if not @changed.has(other) and ids[..at].has(other) {
        full.changed.get(other) == sheet.values(other)
      } else {
        full.changed.get(other) == @changed.get(other)
      }
    }

    if not @changed.has(id) { full.changed[id] = sheet.values(id) }
  }

  full
}

// How many of the first `earlier` edits it takes to have all of this one, if they do have it all.
fn Edit.count_to_cover(self, form: Form, earlier: [Edit]) -> Size? {
  claim if result is some(count) { count <= earlier.size }
  claim every first in 0..=earlier.size {
    is_covered(form, self, earlier, first) == (result is some(count) and count <= first)
  }

  var count: Size = 0
  for id, values in @changed {
    invariant every first in 0..=earlier.size {
      if is_covered(form, self, earlier, first) { count <= first }
    }

    invariant every done, sent in @changed {
      _rest.has(done)
        or any at, other in earlier { at < count and gives_answer(form, other, done, sent) }
    }

    count = max(count, 1 + try earlier.find_where(other => other.gives(form, id, values)))
  }

  for dismissal in @dismissed {
    invariant every first in 0..=earlier.size {
      if is_covered(form, self, earlier, first) { count <= first }
    }

    invariant every done in @dismissed {
      _rest.has(done) or any at, other in earlier { at < count and other.dismissed.has(done) }
    }

    count = max(count, 1 + try earlier.find_where(other => other.dismissed.has(dismissal)))
  }

  count
}

// ## Terms for the claims

// Each answer and dismissal of `change` is in one of the `first` few earlier edits.
spec fn is_covered(form: Form, change: Edit, earlier: [Edit], first: Int) -> Bool {
  (every id, values in change.changed {
    any at, other in earlier { at < first and gives_answer(form, other, id, values) }
  })
    and every dismissal in change.dismissed {
      any at, other in earlier { at < first and other.dismissed.has(dismissal) }
    }
}

// An earlier edit changed the question, and the edits before that one didn't have all of `change`.
spec fn was_changed_before(form: Form, change: Edit, earlier: [Edit], id: QuestionId) -> Bool {
  any at, other in earlier {
    other.changed.has(id) and not is_covered(form, change, earlier, at)
  }
}

// Once the new part of an edit has been merged and remembered, sending it again is no edit at all.
pub proof fn resent_is_no_edit(
  form: Form,
  sheet: Sheet,
  whole: Edit,
  was: Record,
  earlier: [Edit],
  now: Record,
  later: [Edit],
) {
  require earlier.size < later.size and later.starts_with(earlier)
  claim if whole.news(form, sheet, was, earlier) returns news
      and whole.news(form, sheet, now, later) returns rest {
    rest.is_empty() or later[earlier.size] != news
  }

  if whole.with_reversals(form, sheet, earlier) returns first
      and whole.with_reversals(form, sheet, later) returns second
      and first.without(form, was, earlier) returns news
      and second.without(form, now, later) returns rest
      and later[earlier.size] == news {
    prove every at, other in earlier { later[at] == other }
    prove is_covered(form, first, later, earlier.size + 1)
    prove is_covered(form, whole, later, earlier.size + 1)
    prove every at in 0..=earlier.size {
      if is_covered(form, whole, earlier, at) { is_covered(form, whole, later, at) }
    }

    prove every id: QuestionId {
      if was_changed_before(form, whole, later, id) { first.changed.has(id) }
    }

    prove every id, values in second.changed { first.changed.get(id) == values }
    prove every dismissal: (QuestionId, Dismissible) { not rest.dismissed.has(dismissal) }
    prove every id: QuestionId { not rest.changed.has(id) }
    prove rest.changed.is_empty()
    prove rest.dismissed.is_empty()
  }
}
