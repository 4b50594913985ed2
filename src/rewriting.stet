// Writes what a tablet sent into an answer's stored values, around those that it can't display.
import ./lens { Lens }
import ./record { Item, Value }

// Puts `sent` in place of the items that the edition displays, and keeps the others. Returns none
// if the edition takes one answer, and one that it can't display is in the way.
pub fn rewritten(lens: Lens, items: [Item], sent: [Value]) -> List<Item>? {
  if not lens.is_list() { return with_one_replaced(lens, items, sent) }
  if lens.question.kind is :choice { with_ticks(lens, items, sent) } else { given(lens, sent) }
}

fn with_one_replaced(lens: Lens, items: [Item], sent: [Value]) -> List<Item>? {
  require not lens.is_list()
  claim if result is some(after) { adds_only_sent(lens, items, after, sent) }
  claim if result is some(after) { stores_new_values(lens, items, after, sent) }
  claim if result is some(after) { keeps_undisplayed(lens, items, after, sent) }
  claim if result is some(after) { drops_only_shown(lens, items, after, sent) }
  claim if result is some(after) { is_applied(lens, items, after, sent) }
  claim if result is some(after) and sent is [value] {
    first_clear(lens, after) == value.given_in(lens.edition)
  }

  claim if result is none { not items.is_empty() and lens.shown(items).is_empty() }

  if items.find_where(item => lens.value(item) is not none) is some(at) {
    return items[..at] + given(lens, sent) + items[at + 1..]
  }

  picked = Set.of(sent)
  kept = items.filter(item => not is_clarified(lens, item, picked))
  if not items.is_empty() and kept.size == items.size { return none }
  kept + given(lens, sent)
}

// A box that stays ticked keeps its stored items, which may say more than this edition can.
fn with_ticks(lens: Lens, items: [Item], sent: [Value]) -> List<Item> {
  require lens.is_list()
  claim adds_only_sent(lens, items, result, sent)
  claim stores_new_values(lens, items, result, sent)
  claim keeps_undisplayed(lens, items, result, sent)
  claim drops_only_shown(lens, items, result, sent)
  claim if lens.question.kind is :choice { is_applied(lens, items, result, sent) }

  was_ticked = Set.of(lens.shown(items))
  ticked = Set.of(sent)
  added = sent.filter(value => not was_ticked.has(value))
  picked = Set.of(added)
  kept = items.filter(item => match lens.value(item) {
    some(value) => ticked.has(value)
    none => not is_clarified(lens, item, picked)
  })

  kept + given(lens, added)
}

// Whether this is an older edition's unclear choice, and one of its meanings has just been picked.
// An older edition can't clarify a newer one's choice, which may hold detail that it doesn't see.
pub fn is_clarified(lens: Lens, item: Item, picked: Set<Value>) -> Bool {
  item is :choice(_, given_in)
    and given_in < lens.edition
    and lens.reading(item) is :one_of(meanings)
    and meanings.any(meaning => picked.has(:choice(meaning)))
}

pub fn given(lens: Lens, values: [Value]) -> List<Item> {
  values.map(value => value.given_in(lens.edition))
}

// ## Terms for the claims

// All that's stored was there before or was sent, and there are no more copies of it than that.
pub spec fn adds_only_sent(lens: Lens, before: [Item], after: [Item], sent: [Value]) -> Bool {
  as_given = sent.map(value => value.given_in(lens.edition))
  every item in after {
    after.count_of(item) <= before.count_of(item) + as_given.count_of(item)
  }
}

pub spec fn first_clear(lens: Lens, items: [Item]) -> Item? {
  items[try items.find_where(item => is_clear(lens, item))]
}

// What needs no translating is clear. Saying so spares proofs from showing that `value` returns.
spec fn is_clear(lens: Lens, item: Item) -> Bool {
  :choice(_, given_in) = item else return true
  given_in == lens.edition or lens.value(item) is not none
}

pub spec fn stores_new_values(lens: Lens, before: [Item], after: [Item], sent: [Value]) -> Bool {
  every value in sent {
    lens.shown(before).has(value) or after.has(value.given_in(lens.edition))
  }
}

// A choice with no clear translation stays, unless a newer edition has picked one of its meanings.
// And an edition that takes one answer can't touch the rest of a list.
pub spec fn keeps_undisplayed(lens: Lens, before: [Item], after: [Item], sent: [Value]) -> Bool {
  keeps_unclear = every item in before {
    lens.value(item) is not none or after.has(item) or is_picked(lens, item, sent)
  }

  if lens.is_list() { return lens.question.kind is not :choice or keeps_unclear }
  at = before.find_where(item => lens.value(item) is not none) else return keeps_unclear
  every other in 0..before.size { other == at or after.has(before[other]) }
}

spec fn drops_only_shown(lens: Lens, before: [Item], after: [Item], sent: [Value]) -> Bool {
  every item in before {
    after.count_of(item) >= before.count_of(item) - copies_shown(lens, before, sent, item)
  }
}

// How many copies of an item the edition displays. An unclear choice only counts once the tablet
// has picked one of the meanings that its flag offered.
pub spec fn copies_shown(lens: Lens, items: [Item], sent: [Value], item: Item) -> Int {
  if lens.is_list() and lens.question.kind is not :choice { return items.count_of(item) }
  if lens.value(item) is none {
    return if is_picked(lens, item, sent) { items.count_of(item) } else { 0 }
  }

  if lens.is_list() { return items.count_of(item) }
  at = items.find_where(other => lens.value(other) is not none) else return 0
  if items[at] == item { 1 } else { 0 }
}

// What was sent has taken the place of what the edition displayed.
pub spec fn is_applied(lens: Lens, before: [Item], after: [Item], sent: [Value]) -> Bool {
  as_given = sent.map(value => value.given_in(lens.edition))
  if lens.is_list() and lens.question.kind is not :choice { return after == as_given }
  if not lens.is_list() and before.find_where(item => lens.value(item) is not none) is some(at) {
    return after == before[..at] + as_given + before[at + 1..]
  }

  // Each box that's left was ticked, and each one that was ticked is there.
  (every item in after {
    if lens.value(item) is some(value) { sent.has(value) or as_given.has(item) }
  })
    and every value in sent {
      after.has(value.given_in(lens.edition)) or any item in after { lens.value(item) == value }
    }
}

pub spec fn is_picked(lens: Lens, item: Item, sent: [Value]) -> Bool {
  item is :choice(_, given_in)
    and given_in < lens.edition
    and lens.reading(item) is :one_of(meanings)
    and any meaning in meanings { sent.has(:choice(meaning)) }
}
