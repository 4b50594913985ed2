// What others have done to one answer since a tablet fetched it, and whether the tablet's own
// change can follow that. README.md gives the rule, under "When two people change one answer".
import ./lens { Lens }
import ./record { Item, Value, surplus }
import ./rewriting { copies_shown, is_clarified, is_picked, rewritten }

// The stored values have gone from `base` to `current`. Usually those are the same.
pub type FirstChange {
  pub readonly lens: Lens,
  pub readonly base: [Item],
  pub readonly current: [Item],

  // The items that there are now fewer of, and more of. One that was replaced has been removed.
  pub readonly removed: Set<Item>,
  pub readonly added: Set<Item>,

  // What the tablet's edition displayed when it fetched, and what it displays now.
  seen: List<Value>,
  shown: List<Value>,

  // Where the edition takes one answer, the item that it displayed.
  seen_item: Item?,
}
  claim every item: Item {
    @removed.has(item) == (@base.count_of(item) > @current.count_of(item))
  }
  claim every item: Item {
    @added.has(item) == (@current.count_of(item) > @base.count_of(item))
  }
  claim is_shown(@lens, @base, @seen) and is_shown(@lens, @current, @shown)
  claim is_single_item(@lens, @base, @seen_item)

pub fn FirstChange.new(lens: Lens, base: [Item], current: [Item]) -> FirstChange {
  (seen, is_changed) = (lens.shown(base), current != base)
  FirstChange {
    lens,
    base,
    current,
    removed: if is_changed { surplus(base, over: current) } else { Set() },
    added: if is_changed { surplus(current, over: base) } else { Set() },
    shown: if is_changed { lens.shown(current) } else { seen },
    seen,
    seen_item: lens.single_item(base),
  }
}

// ## The second change

// Whether the answer is already just what the tablet has made of it.
pub fn FirstChange.plainly_agrees_with(self, sent: [Value]) -> Bool {
  @lens.are_same(sent, @shown)
    and not @may_keep_withdrawn(sent)
    and (@lens.are_same(sent, @seen) or not @only_looks_like(sent))
}

// Returns the values once the tablet's edit has taken effect too. That's none if the edit could
// undo any of this change, even a part that its edition doesn't show, as from one half of a split
// choice to the other.
pub fn FirstChange.followed_by(self, sent: [Value]) -> List<Item>? {
  if not @lens.are_same(@seen, @shown) or @may_keep_withdrawn(sent) or @may_be_revived_by(sent) {
    return none
  }

  after = try rewritten(@lens, @current, sent)
  if @survives_in(after) { after } else { none }
}

// An edition that takes one answer may display `sent` though nobody has made that edit: the value
// that it replaced is further down the list, or the blank is someone's answer that it has no word
// for.
fn FirstChange.only_looks_like(self, sent: [Value]) -> Bool {
  replaced = @seen_item else return false
  not @removed.has(replaced) or (sent.is_empty() and not @added.is_empty())
}

// Whether going on to `after` drops only items that the tablet saw.
fn FirstChange.survives_in(self, after: [Item]) -> Bool {
  if @current == @base { return true }
  (@lens.is_list() or @leaves_seen_item()) and surplus(@current, over: @base + after).is_empty()
}

// If the one item that the tablet saw has gone, one that was hidden has moved up, and may read just
// the same or even be a repeat of it.
fn FirstChange.leaves_seen_item(self) -> Bool {
  @lens.single_item(@current) == @seen_item
    and (@base.count(item => item == @seen_item) <= 1 or @current.starts_with(@base))
}

// ## Where the two could disagree about a value of the base

// The tablet removes a value that has been removed already, but one that has been added could stand
// for it. The edition may not display that one, as when a settlement has made it unclear.
fn FirstChange.may_keep_withdrawn(self, sent: [Value]) -> Bool {
  claim result or has_no_heir(@lens, @base, @current, sent)
  claim if result { @current != @base and sent != @lens.shown(@base) }

  if @added.is_empty() { return false }
  withdrawn = @withdrawn_by_both(sent)
  @added.any(item => @lens.may_be_one_of(item, withdrawn))
}

// What the edition displayed of the items that were removed, and the tablet hasn't sent back.
fn FirstChange.withdrawn_by_both(self, sent: [Value]) -> Set<Value> {
  claim every item in @base {
    if @removed.has(item)
        and is_displayed(@lens, @base, item)
        and @lens.value(item) is some(value) {
      sent.has(value) or result.has(value)
    }
  }

  claim every value in result { @lens.shown(@base).has(value) and not sent.has(value) }

  kept = Set.of(sent)
  var values = Set<Value>()
  for item in @base {
    if not @removed.has(item) or not (@lens.is_list() or item == @seen_item) { continue }
    if @lens.value(item) is some(value) and not kept.has(value) { values.add(value) }
  }

  values
}

// The tablet adds a value that has been removed, or one of its meanings, or fills a single answer
// that has been cleared. The edition may have displayed nothing of what was removed.
fn FirstChange.may_be_revived_by(self, sent: [Value]) -> Bool {
  claim result or revives_nothing(@lens, @base, @current, sent)
  claim if @current == @base { not result }
  claim if not @lens.is_list() and not @base.is_empty() and @current.is_empty() { result }

  if @current == @base { return false }
  if not @lens.is_list() and @current.is_empty() { return true }
  shown = Set.of(@shown)
  given = Set.of(sent.filter(value => not shown.has(value)))
  @removed.any(item => @lens.may_be_one_of(item, given))
}

// The tablet dismisses an unclear choice that has been changed, and a value has been added that it
// didn't send. A choice that it picked a meaning of is left to `followed_by`.
pub fn FirstChange.overtakes_dismissal(self, sent: [Value]) -> Bool {
  claim result or can_be_dropped(@lens, @base, @current, sent)
  claim if result { @current != @base and not @base.is_empty() }

  (seen, ticked) = (Set.of(@seen), Set.of(sent))
  picked = Set.of(sent.filter(value => not seen.has(value)))
  @base.any(item => {
    @touches(item) and @lens.value(item) is none and not is_clarified(@lens, item, picked)
  }) and @added.any(item => not (@lens.value(item) is some(value) and ticked.has(value)))
}

pub fn FirstChange.touches(self, item: Item) -> Bool { @removed.has(item) or @added.has(item) }

// ## Terms for the claims

// If FirstChange's claims made these calls themselves, they'd only hold where those are known to
// return.
spec fn is_shown(lens: Lens, items: [Item], values: [Value]) -> Bool { values == lens.shown(items) }

spec fn is_single_item(lens: Lens, items: [Item], item: Item?) -> Bool {
  at = items.find_where(other => lens.value(other) is not none) else return item is none
  if lens.is_list() { item is none } else { item == items[at] }
}

// Of each item, no more copies go than the tablet was shown in `base`, so those added since stay.
// And if others have already removed the ones that it was shown, no other goes in their place.
pub spec fn keeps_unseen(
  lens: Lens,
  base: [Item],
  before: [Item],
  after: [Item],
  sent: [Value],
) -> Bool {
  every item in before {
    shown = copies_shown(lens, base, sent, item)
    after.count_of(item) >= before.count_of(item) - shown
      and after.count_of(item) >= min(before.count_of(item), base.count_of(item) - shown)
  }
}

// The one value that the tablet was shown has gone. If it was cleared, no new one has come instead.
pub spec fn is_rid_of_seen(lens: Lens, base: [Item], after: [Item], sent: [Value]) -> Bool {
  at = base.find_where(item => lens.value(item) is not none) else return true
  after.count_of(base[at]) < base.count_of(base[at])
    and (not sent.is_empty() or every item in after { after.count_of(item) <= base.count_of(item) })
}

// If others have removed an item that the tablet was shown and didn't send back, nothing that
// they've added may be what it was shown.
pub spec fn has_no_heir(lens: Lens, base: [Item], current: [Item], sent: [Value]) -> Bool {
  every gone in base {
    if current.count_of(gone) < base.count_of(gone)
        and is_displayed(lens, base, gone)
        and lens.value(gone) is some(value)
        and not sent.has(value) {
      every item in current {
        current.count_of(item) <= base.count_of(item) or not lens.may_be(item, value)
      }
    }
  }
}

// No value that's sent, and isn't displayed already, may be an item that others have removed.
pub spec fn revives_nothing(lens: Lens, base: [Item], current: [Item], sent: [Value]) -> Bool {
  every item in base {
    current.count_of(item) >= base.count_of(item) or every value in sent {
      lens.shown(current).has(value) or not lens.may_be(item, value)
    }
  }
}

// Each unclear choice is as it was fetched or has been picked, or else all that has come was sent.
pub spec fn can_be_dropped(lens: Lens, base: [Item], current: [Item], sent: [Value]) -> Bool {
  (every item in base {
    lens.value(item) is not none
      or current.count_of(item) == base.count_of(item)
      or is_picked(lens, item, sent)
  })
    or every item in current {
      current.count_of(item) <= base.count_of(item)
        or (lens.value(item) is some(value) and sent.has(value))
    }
}

// Of a clear item. An edition that takes one answer only displays the first.
spec fn is_displayed(lens: Lens, items: [Item], item: Item) -> Bool {
  lens.is_list()
    or (items.find_where(other => lens.value(other) is not none) is some(at) and items[at] == item)
}
