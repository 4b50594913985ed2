// Merges a tablet's edit of one answer into the stored answer.
import ./lens { Lens }
import ./record { Answer, Item, Conflict, Sender, Value, surplus }
import ./rewriting {
  adds_only_sent, copies_shown, first_clear, is_applied, is_clarified, is_picked, keeps_undisplayed,
  rewritten, stores_new_values,
}

// The tablet fetched `base`, and sent back `sent`. The answer is now `current`. If `sent` is just
// what it fetched, it's taking back an earlier edit.
pub fn merge(lens: Lens, sender: Sender, base: Answer, current: Answer, sent: [Value]) -> Answer {
  // Sending back what was fetched alters no value, whatever has happened since.
  claim if sent == lens.shown(base.items) { result.items == current.items }

  claim adds_only_sent(lens, current.items, result.items, sent)
  claim keeps_undisplayed(lens, current.items, result.items, sent)

  // Nothing goes that the tablet wasn't shown when it fetched, even if it's a repeat of what it
  // was.
  claim keeps_unseen(lens, base.items, current.items, result.items, sent)

  // What others have added since the fetch stays, and so does every conflict.
  claim every item in current.items { base.items.has(item) or result.items.has(item) }
  claim keeps_conflicts(current.conflicts, result.conflicts)

  // What they've removed doesn't come back, even as one of its meanings, and a single answer that
  // they've cleared stays blank.
  claim result.items == current.items or revives_nothing(lens, base.items, current.items, sent)
  claim if not lens.is_list() and not base.items.is_empty() and current.items.is_empty() {
    result.items.is_empty()
  }

  // An edit's new values are stored, or else the whole edit is kept as a conflict.
  claim stores_new_values(lens, current.items, result.items, sent)
    or any conflict in result.conflicts {
      conflict.edition == lens.edition and conflict.values == sent
    }

  // All of an edit takes effect, removals included, or else it's kept as a conflict and none does.
  claim (lens.are_same(sent, lens.shown(current.items)) and result == current)
    or (is_applied(lens, current.items, result.items, sent)
      and result.conflicts == current.conflicts)
    or (result.items == current.items and has_conflict(lens, sender, result.conflicts, sent))

  // Where an edition takes one answer, a value that has taken effect is the one that it displays.
  claim if not lens.is_list() and sent is [value] and result.items != current.items {
    first_clear(lens, result.items) == value.given_in(lens.edition)
  }

  // An edit isn't passed over just because what it got rid of has gone out of its edition's sight.
  claim if not lens.is_list()
      and lens.are_same(sent, lens.shown(current.items))
      and not lens.are_same(sent, lens.shown(base.items)) {
    is_rid_of_seen(lens, base.items, result.items, sent)
      or has_conflict(lens, sender, result.conflicts, sent)
  }

  // Nor does a value that it got rid of live on as something else that someone has made of it.
  claim has_conflict(lens, sender, result.conflicts, sent)
    or has_no_heir(lens, base.items, current.items, sent)

  // There's no conflict unless someone else has changed the answer, or it only looked blank.
  claim if current.items == base.items
      and (lens.is_list() or base.items.is_empty() or not lens.shown(base.items).is_empty()) {
    result.conflicts == current.conflicts
  }

  if lives_on(lens, base.items, current.items, sent) {
    return with_conflict(lens, sender, current, sent)
  }

  seen = lens.shown(base.items)
  shown = lens.shown(current.items)
  if lens.are_same(sent, shown)
      and (lens.are_same(sent, seen)
        or not only_looks_made(lens, base.items, current.items, sent)) {
    return current
  }

  // Someone may also have changed the answer in a way that this edition doesn't show, as from one
  // half of a split choice to the other. That mustn't be overwritten either.
  if lens.are_same(seen, shown)
      and not undoes_removal(lens, base.items, current.items, sent)
      and rewritten(lens, current.items, sent) is some(items)
      and drops_only_seen(lens, base.items, current.items, items) {
    return Answer { items, conflicts: current.conflicts }
  }

  with_conflict(lens, sender, current, sent)
}

// A conflict that's raised again keeps its place, but is as new as any other.
pub fn with_conflict(lens: Lens, sender: Sender, current: Answer, sent: [Value]) -> Answer {
  claim result.items == current.items and has_conflict(lens, sender, result.conflicts, sent)
  claim keeps_conflicts(current.conflicts, result.conflicts)

  var conflicts = copy current.conflicts
  conflict = sender.conflict(lens.edition, sent)
  if conflicts.find_where(other => other.is_like(conflict)) is some(at) {
    conflicts[at] = conflict
  } else {
    conflicts.push(conflict)
  }

  Answer { items: current.items, conflicts }
}

// Whether a dismissal of the unclear choices in `base` is a conflict. Someone has already changed
// one of them, and a value has come that the tablet didn't send. One that it picked is left to
// `merge`.
pub fn is_too_late(lens: Lens, base: [Item], current: [Item], sent: [Value]) -> Bool {
  claim result or can_be_dropped(lens, base, current, sent)
  claim if result { current != base and not base.is_empty() }

  (gone, added) = (surplus(base, over: current), surplus(current, over: base))
  (seen, ticked) = (Set.of(lens.shown(base)), Set.of(sent))
  picked = Set.of(sent.filter(value => not seen.has(value)))
  base.any(item => {
    (gone.has(item) or added.has(item))
      and lens.value(item) is none
      and not is_clarified(lens, item, picked)
  }) and added.any(item => not (lens.value(item) is some(value) and ticked.has(value)))
}

// Whether a value that the edit gets rid of has gone already, but one that has come since could
// stand for it. The edition may not display that one, as when a settlement has made it unclear.
fn lives_on(lens: Lens, base: [Item], current: [Item], sent: [Value]) -> Bool {
  claim result or has_no_heir(lens, base, current, sent)
  claim if result { current != base and sent != lens.shown(base) }

  if current == base { return false }
  values = withdrawn(lens, base, surplus(base, over: current), sent)
  surplus(current, over: base).any(item => lens.may_be_one_of(item, values))
}

// What the edition displayed of the items that have `gone`, and the tablet hasn't sent back.
fn withdrawn(lens: Lens, base: [Item], gone: Set<Item>, sent: [Value]) -> Set<Value> {
  claim every item in base {
    if gone.has(item) and is_displayed(lens, base, item) and lens.value(item) is some(value) {
      sent.has(value) or result.has(value)
    }
  }

  claim every value in result { lens.shown(base).has(value) and not sent.has(value) }

  at = base.find_where(item => lens.value(item) is not none) else return Set()
  kept = Set.of(sent)
  var values = Set<Value>()
  for item in base {
    if not gone.has(item) or not (lens.is_list() or item == base[at]) { continue }
    if lens.value(item) is some(value) and not kept.has(value) { values.add(value) }
  }

  values
}

// Whether the edit gives a value that someone has removed, or one of its meanings, or fills a
// single answer that they've cleared. The edition may have displayed nothing of what they removed.
fn undoes_removal(lens: Lens, base: [Item], current: [Item], sent: [Value]) -> Bool {
  claim result or revives_nothing(lens, base, current, sent)
  claim if current == base { not result }
  claim if not lens.is_list() and not base.is_empty() and current.is_empty() { result }

  if current == base { return false }
  if not lens.is_list() and current.is_empty() { return true }
  shown = Set.of(lens.shown(current))
  added = Set.of(sent.filter(value => not shown.has(value)))
  surplus(base, over: current).any(item => lens.may_be_one_of(item, added))
}

// An edition that takes one answer may display `sent` though nobody has made that edit: the value
// that it replaced is further down the list, or the blank is someone's answer that it has no word
// for.
fn only_looks_made(lens: Lens, base: [Item], current: [Item], sent: [Value]) -> Bool {
  if lens.is_list() { return false }
  at = base.find_where(item => lens.value(item) is not none) else return false
  not surplus(base, over: current).has(base[at])
    or (sent.is_empty() and not surplus(current, over: base).is_empty())
}

// Whether going from `current` to `after` drops only items that the tablet saw in `base`.
fn drops_only_seen(lens: Lens, base: [Item], current: [Item], after: [Item]) -> Bool {
  if current == base { return true }
  (lens.is_list() or displays_same_item(lens, base, current))
    and surplus(current, over: base + after).is_empty()
}

// An edition that takes one answer displays the first clear item. If that has gone since the fetch,
// one that was hidden has moved up, and may read just the same or even be a repeat of it.
fn displays_same_item(lens: Lens, base: [Item], current: [Item]) -> Bool {
  seen = base.first_where(item => lens.value(item) is not none)
  if current.first_where(item => lens.value(item) is not none) != seen { return false }
  base.count(item => item == seen) <= 1 or current.starts_with(base)
}

// ## Terms for the claims

// Of each item, no more copies go than the tablet was shown in `base`, so those added since stay.
// And if others have already removed the ones that it was shown, no other goes in their place.
spec fn keeps_unseen(
  lens: Lens,
  base: [Item],
  before: [Item],
  after: [Item],
  sent: [Value],
) -> Bool {
  every item in before {
    shown = copies_shown(lens, base, sent, item)
    after.count_of(item) >= before.count_of(item) - shown
      and after.count_of(item) >= min(before.count_of(item), base.count_of(item) - shown)
  }
}

// The one value that the tablet was shown has gone. If it was cleared, no new one has come instead.
spec fn is_rid_of_seen(lens: Lens, base: [Item], after: [Item], sent: [Value]) -> Bool {
  at = base.find_where(item => lens.value(item) is not none) else return true
  after.count_of(base[at]) < base.count_of(base[at])
    and (not sent.is_empty() or every item in after { after.count_of(item) <= base.count_of(item) })
}

// If others have removed an item that the tablet was shown and didn't send back, nothing that
// they've added may be what it was shown.
spec fn has_no_heir(lens: Lens, base: [Item], current: [Item], sent: [Value]) -> Bool {
  every gone in base {
    if current.count_of(gone) < base.count_of(gone)
        and is_displayed(lens, base, gone)
        and lens.value(gone) is some(value)
        and not sent.has(value) {
      every item in current {
        current.count_of(item) <= base.count_of(item) or not lens.may_be(item, value)
      }
    }
  }
}

// No value that's sent, and isn't displayed already, may be an item that others have removed.
spec fn revives_nothing(lens: Lens, base: [Item], current: [Item], sent: [Value]) -> Bool {
  every item in base {
    current.count_of(item) >= base.count_of(item) or every value in sent {
      lens.shown(current).has(value) or not lens.may_be(item, value)
    }
  }
}

// Each unclear choice is as it was fetched or has been picked, or else all that has come was sent.
pub spec fn can_be_dropped(lens: Lens, base: [Item], current: [Item], sent: [Value]) -> Bool {
  (every item in base {
    lens.value(item) is not none
      or current.count_of(item) == base.count_of(item)
      or is_picked(lens, item, sent)
  })
    or every item in current {
      current.count_of(item) <= base.count_of(item)
        or (lens.value(item) is some(value) and sent.has(value))
    }
}

// Of a clear item. An edition that takes one answer only displays the first.
spec fn is_displayed(lens: Lens, items: [Item], item: Item) -> Bool {
  lens.is_list()
    or (items.find_where(other => lens.value(other) is not none) is some(at) and items[at] == item)
}

// Each conflict is still there, though it may have been raised again.
pub spec fn keeps_conflicts(before: [Conflict], after: [Conflict]) -> Bool {
  every conflict in before {
    any other in after {
      other.device == conflict.device
        and other.edition == conflict.edition
        and other.values == conflict.values
    }
  }
}

// It has this edit's own version, so no dismissal from an earlier one has it in its base.
pub spec fn has_conflict(lens: Lens, sender: Sender, conflicts: [Conflict], sent: [Value]) -> Bool {
  any conflict in conflicts {
    conflict.device == sender.device
      and conflict.edition == lens.edition
      and conflict.values == sent
      and conflict.raised_in == sender.version
  }
}
