// What one tablet knows of one answer, which is what its next send is dismissed and merged from.
part dismissal

import ./first_change { FirstChange, can_be_dropped }
import ./lens { Lens }
import ./merge { has_conflict, keeps_conflicts, merge, with_conflict }
import ./record { Answer, Conflict, Item, Sender, Value, surplus }
import ./refusal { Refusal }
import ./rewriting { first_clear, given, rewritten }

// It begins as the tablet's base, and loses the unclear choices that the tablet dismisses. If its
// sends are numbered, it also follows each of the tablet's own edits that takes effect. If they
// aren't, it can't, since nothing says which of them is the latest.
pub data Footing {
  answer: Answer,

  // Its edition takes one answer, and it has cleared that. It was shown none of the values left.
  is_cleared: Bool = false,

  // There's none until the tablet has changed the answer, and releases 3 to 5 saved none.
  undo: Undo? = none,
}

// How to take back the tablet's edits since anyone else last changed the answer.
pub data Undo {
  known: List<Item>,  // the footing's values before them
  was_cleared: Bool,
  found: List<Item>,  // the stored values before them
  left: List<Item>,   // and after
}

// ## Corrections, which only a numbered send can make

// Where the next send starts from. Once someone else has changed the answer, there's nothing to
// take back.
pub fn Footing.start(self, stored: [Item]) -> Undo {
  if @undo is some(undo) and undo.left == stored { return undo }
  Undo { known: @answer.items, was_cleared: @is_cleared, found: stored, left: stored }
}

// Takes back the tablet's earlier edits, so that this one loses nothing that they replaced, and
// returns what becomes of `current`.
pub fn Footing.correct(
  edit self,
  lens: Lens,
  sender: Sender,
  current: Answer,
  sent: [Value],
) -> Answer {
  spec first = (old self).start(current.items)
  claim first.leads_to(lens, sender, current, sent, result)

  // Going back to what was displayed there loses nothing that was there.
  claim if not first.was_cleared and sent == lens.shown(first.known) {
    every item in first.found { result.items.count_of(item) >= first.found.count_of(item) }
  }

  // The next send starts from the same place, so it's as if this one had never come.
  claim @start(result.items) == Undo { ..first, left: result.items }

  // The footing never comes to offer the next send anything that the tablet wasn't shown and didn't
  // give. In an edition that takes one answer, the only clear value on offer is the first.
  spec as_given = sent.map(value => value.given_in(lens.edition))
  claim @answer.conflicts == (old self).answer.conflicts
  claim @stays(old self) or every item in @answer.items {
    (not lens.is_list() and lens.value(item) is not none)
      or @answer.items.count_of(item) <= first.known.count_of(item) + as_given.count_of(item)
  }

  claim if result.items == first.found or result.conflicts != current.conflicts {
    @stays(old self) or (@answer.items == first.known and @is_cleared == first.was_cleared)
  } else if not lens.is_list() and not @is_cleared {
    sent.size > 1 or first_clear(lens, @answer.items) == as_given.first()
  }

  // While nobody else changes the answer, no send conflicts, unless the base only looked blank.
  claim if is_in_step(lens, first.known, first.was_cleared, first.found)
      and (lens.is_list() or sent.size <= 1) {
    result.conflicts == current.conflicts
      and is_in_step(lens, @answer.items, @is_cleared, result.items)
  }

  start = @start(current.items)
  merged = start.with_edit(lens, sender, current.conflicts, sent)

  // A conflict alters no value, except to bring back one that the earlier edits replaced.
  if merged.conflicts != current.conflicts
      and surplus(start.found, over: current.items).is_empty() {
    @undo = start
    return Answer { ..merged, items: current.items }
  }

  @follow(lens, start, sent, merged.items)
  merged
}

// Returns the answer as it would be if this were the tablet's only edit since the undo began.
fn Undo.with_edit(
  self,
  lens: Lens,
  sender: Sender,
  conflicts: [Conflict],
  sent: [Value],
) -> Answer {
  spec as_given = sent.map(value => value.given_in(lens.edition))

  // It's merged as if what the tablet knew were its base, so the claims of `merge` apply. But after
  // a clearing it replaces nothing: it's added in front, or else it's a conflict.
  claim if @was_cleared {
    (result.items == as_given + @found and result.conflicts == conflicts)
      or (result.items == @found
        and has_conflict(lens, sender, result.conflicts, sent)
        and keeps_conflicts(conflicts, result.conflicts))
  } else {
    result
      == merge(lens, sender, Answer { items: @known }, Answer { items: @found, conflicts }, sent)
  }

  found = Answer { items: @found, conflicts }
  if not @was_cleared {
    return merge(lens, sender, Answer { items: @known }, found, sent)
  }

  if @found != @known { return with_conflict(lens, sender, found, sent) }
  Answer { items: given(lens, sent) + @found, conflicts }
}

// Moves the footing to where the tablet stands once its edit from `start` has `left` these values.
fn Footing.follow(edit self, lens: Lens, take start: Undo, sent: [Value], left: [Item]) {
  if left == start.found {
    // After a conflict, or an edit that someone else had made already, no value is the tablet's
    // own.
    @answer.items = start.known
    @is_cleared = start.was_cleared
  } else if lens.is_list() {
    // A list keeps what others have removed too, so that a later send can be seen to clash with
    // that.
    @answer.items = rewritten(lens, start.known, sent) else panic("nothing is in a list's way")
    @is_cleared = false
  } else {
    @answer.items = without_unseen(lens, left, surplus(start.found, over: start.known))
    @is_cleared = sent.is_empty() and not left.is_empty()
  }

  start.left = left
  @undo = start
}

// What others have added mustn't pass for what the tablet was shown. But an edition that takes one
// answer only replaces the first clear value, and the rest tell `merge` of any that look like it.
fn without_unseen(lens: Lens, items: [Item], unseen: Set<Item>) -> List<Item> {
  claim every item in result {
    result.count_of(item) <= items.count_of(item)
      and (not unseen.has(item) or lens.value(item) is not none)
  }

  claim if every item in items { not unseen.has(item) } { result == items }
  claim first_clear(lens, result) == first_clear(lens, items)

  items.filter(item => not unseen.has(item) or lens.value(item) is not none)
}

// ## Terms for the claims

// The answer is what the edit alone makes of the values that were found. If that's a conflict, it
// may also keep what the tablet has added to them. This leaves out a start from a clearing.
pub spec fn Undo.leads_to(
  self,
  lens: Lens,
  sender: Sender,
  current: Answer,
  sent: [Value],
  after: Answer,
) -> Bool {
  alone = merge(lens, sender, Answer { items: @known }, Answer { ..current, items: @found }, sent)
  @was_cleared
    or after == alone
    or (alone.conflicts != current.conflicts
      and after == Answer { ..alone, items: current.items }
      and every item in @found { @found.count_of(item) <= current.items.count_of(item) })
}

// The stored values are just those that the tablet knows of, and none is in its way.
spec fn is_in_step(lens: Lens, known: [Item], is_cleared: Bool, stored: [Item]) -> Bool {
  if stored != known { return false }
  if lens.is_list() { return not is_cleared }
  is_cleared or stored.is_empty() or first_clear(lens, stored) is not none
}

// All but its undo is as it `was`.
spec fn Footing.stays(self, was: Footing) -> Bool {
  @answer == was.answer and @is_cleared == was.is_cleared
}
