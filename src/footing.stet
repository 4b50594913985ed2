// Merges one answer of a numbered send, which may correct what the tablet has sent before.
import ./edits
import ./lens { Lens }
import ./merge { given, merge, with_conflict }
import ./record { Answer, Value, surplus }
import ./sheet { Dismissible }

// An answer as far as one tablet knows it: its base, and then each of its own edits that took
// effect. That's what its next send is merged from.
pub data Footing {
  answer: Answer,

  // Its edition takes one answer, and it has cleared that. It was shown none of the values left.
  is_cleared: Bool = false,
}

// Returns what becomes of `current`.
pub fn Footing.merge(edit self, lens: Lens, device: Str, current: Answer, sent: [Value]) -> Answer {
  merged = if not @is_cleared {
    merge(lens, device, @answer, current, sent)
  } else if current.items == @answer.items {
    Answer { items: given(lens, sent) + current.items, rivals: current.rivals }
  } else {
    with_conflict(lens, device, current, sent)
  }

  // After a conflict, or an edit that someone else had made already, no value is the tablet's own.
  if merged.items == current.items { return merged }

  // What others have added mustn't pass for what it was shown. But where it only ever replaces the
  // first clear value, the rest are kept, since they tell `merge` of any that look like that one.
  unseen = surplus(current.items, over: @answer.items)
  @answer.items = merged.items.filter(item => {
    not unseen.has(item) or (not lens.is_list() and lens.value(item) is not none)
  })

  @is_cleared = not lens.is_list() and sent.is_empty() and not merged.items.is_empty()
  merged
}

// Returns what's left of `current`. The tablet can't drop the same flags a second time.
pub fn Footing.dismiss(edit self, lens: Lens, flag: Dismissible, current: Answer) -> Answer {
  left = edits.dismiss(lens, flag, @answer, current)
  @answer = edits.dismiss(lens, flag, copy @answer, copy @answer)
  left
}
