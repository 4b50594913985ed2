// Merges one answer of a numbered send, which may correct what the tablet has sent before.
import ./edits
import ./lens { Lens }
import ./merge { first_clear, given, merge, with_conflict }
import ./record { Answer, Item, Rival, Value, surplus }
import ./sheet { Dismissible }

// An answer as far as one tablet knows it: its base, and then each of its own edits that took
// effect. That's what its next send is merged from.
pub data Footing {
  answer: Answer,

  // Its edition takes one answer, and it has cleared that. It was shown none of the values left.
  is_cleared: Bool = false,
}

// Returns what becomes of `current`.
pub fn Footing.merge(edit self, lens: Lens, device: Str, current: Answer, sent: [Value]) -> Answer {
  spec was = old self
  spec as_given = sent.map(value => value.given_in(lens.edition))

  // It's merged as if the footing were its base, so the claims of `merge` apply. But after a
  // clearing it replaces nothing: it's added in front, or else it's a conflict.
  claim if was.is_cleared {
    (result.items == as_given + current.items and result.rivals == current.rivals)
      or (result.items == current.items
        and result.rivals.has(Rival { device, edition: lens.edition, values: sent })
        and every rival in current.rivals { result.rivals.has(rival) })
  } else {
    result == merge(lens, device, was.answer, current, sent)
  }

  // The footing never comes to offer the next send anything that the tablet wasn't shown and didn't
  // give. In an edition that takes one answer, the only clear value on offer is the first.
  claim if result.items == current.items { self == was }
  claim @answer.rivals == was.answer.rivals
  claim every item in @answer.items {
    (not lens.is_list() and lens.value(item) is not none)
      or @answer.items.count_of(item) <= was.answer.items.count_of(item) + as_given.count_of(item)
  }

  claim if result.items != current.items and not lens.is_list() and not @is_cleared {
    sent.size > 1 or first_clear(lens, @answer.items) == as_given.first()
  }

  // While nobody else changes the answer, no send conflicts, unless the base only looked blank.
  claim if was.is_in_step(lens, current) and (lens.is_list() or sent.size <= 1) {
    result.rivals == current.rivals and @is_in_step(lens, result)
  }

  merged = if not @is_cleared {
    merge(lens, device, @answer, current, sent)
  } else if current.items == @answer.items {
    Answer { items: given(lens, sent) + current.items, rivals: current.rivals }
  } else {
    with_conflict(lens, device, current, sent)
  }

  // After a conflict, or an edit that someone else had made already, no value is the tablet's own.
  if merged.items == current.items { return merged }

  @answer.items = without_unseen(lens, merged.items, surplus(current.items, over: @answer.items))
  @is_cleared = not lens.is_list() and sent.is_empty() and not merged.items.is_empty()
  merged
}

// What others have added mustn't pass for what the tablet was shown. But an edition that takes one
// answer only replaces the first clear value, and the rest tell `merge` of any that look like it.
fn without_unseen(lens: Lens, items: [Item], unseen: Set<Item>) -> List<Item> {
  claim every item in result {
    result.count_of(item) <= items.count_of(item)
      and (not unseen.has(item) or (not lens.is_list() and lens.value(item) is not none))
  }

  claim if every item in items { not unseen.has(item) } { result == items }
  claim if not lens.is_list() { first_clear(lens, result) == first_clear(lens, items) }

  items.filter(
    item => not unseen.has(item) or (not lens.is_list() and lens.value(item) is not none)
  )
}

// Returns what's left of `current`. The tablet can't drop the same flags a second time.
pub fn Footing.dismiss(edit self, lens: Lens, flag: Dismissible, current: Answer) -> Answer {
  claim if succeeds {
    result == edits.dismiss(lens, flag, (old self).answer, current)
  }

  claim every item in @answer.items {
    @answer.items.count_of(item) <= (old self).answer.items.count_of(item)
  }

  claim every rival in @answer.rivals { (old self).answer.rivals.has(rival) }
  claim @is_cleared == (old self).is_cleared

  left = edits.dismiss(lens, flag, @answer, current)
  @answer = edits.dismiss(lens, flag, copy @answer, copy @answer)
  left
}

// The stored values are just those that the tablet knows of, and none is in its way.
spec fn Footing.is_in_step(self, lens: Lens, stored: Answer) -> Bool {
  stored.items == @answer.items
    and (@is_cleared
      or lens.is_list()
      or stored.items.is_empty()
      or first_clear(lens, stored.items) is not none)
}
