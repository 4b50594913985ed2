// Dismisses one answer's flags. Every send does that before it merges the answer, so that an
// unclear choice isn't in the way of its replacement.
part of footing

// The kinds of flag that a send dismisses for one question, and that no earlier send did.
pub data Dismissals { ambiguous: Bool, conflict: Bool }

pub fn Dismissals.is_empty(self) -> Bool { not @ambiguous and not @conflict }

// What the dismissals have left. If they were too late, the tablet's values are there as a
// conflict, and there's nothing more to merge.
pub data Dismissed { answer: Answer, is_too_late: Bool = false }

// This drops only what the footing has, since the person hasn't seen anything that came later. The
// tablet `held` these values, whether or not they're new.
pub fn Footing.dismiss(
  edit self,
  lens: Lens,
  sender: Sender,
  flags: Dismissals,
  current: Answer,
  held: [Value],
) -> Dismissed {
  spec known = (old self).answer
  claim fails
    == (lens.question.is_reshaped_after(lens.edition) and (flags.ambiguous or flags.conflict))
  claim if succeeds {
    spec left = without_flags(lens, flags, known, current)
    result.is_too_late == is_too_late(lens, flags, known, current, held)
      and result.answer
        == if result.is_too_late { with_conflict(lens, sender, left, held) } else { left }
  }

  // A dismissal isn't passed over because someone has made something else of the choice.
  claim if succeeds and flags.ambiguous {
    can_be_dropped(lens, known.items, current.items, held)
      or (result.is_too_late and has_conflict(lens, sender, result.answer.conflicts, held))
  }

  // The footing loses just the choices that the tablet has dropped, and gains nothing.
  claim if succeeds { @answer == without_dropped(lens, flags, known, current) }
  claim every item in @answer.items { @answer.items.count_of(item) <= known.items.count_of(item) }
  claim @answer.conflicts == known.conflicts and @is_cleared == (old self).is_cleared
  claim if not flags.ambiguous { self == old self }

  // An older edition may have no words for what it would drop.
  if not flags.is_empty() and lens.question.is_reshaped_after(lens.edition) {
    fail Refusal(
      :outdated_edition,
      "the question has been revised, so dismiss its flags in a newer edition",
    )
  }

  var left = copy current
  if flags.conflict {
    seen = Set.of(@answer.conflicts)
    left.conflicts = current.conflicts.filter(conflict => not seen.has(conflict))
  }

  if not flags.ambiguous { return Dismissed { answer: left } }
  first = FirstChange(lens, @answer.items, current.items)
  is_late = first.overtakes_dismissal(held)
  (kept, known_items) = drop_unclear(first)
  left.items = kept
  @forget(lens, known_items, left.items)
  if not is_late { return Dismissed { answer: left } }
  Dismissed { answer: with_conflict(lens, sender, left, held), is_too_late: true }
}

// Returns what's left of the stored values, and of the base's. A choice that nobody else has got to
// leaves the base too, or its going would look like someone else's change.
fn drop_unclear(first: FirstChange) -> (List<Item>, List<Item>) {
  claim result.0 == without_unclear(first.lens, first.base, first.current)
  claim result.1 == without_untouched(first.lens, first.base, first.current)

  unclear = Set.of(first.base.filter(item => first.lens.value(item) is none))
  proof filter_same(
    first.current,
    item => not unclear.has(item) or first.added.has(item),
    item => first.lens.value(item) is not none
      or first.current.count_of(item) > first.base.count_of(item),
  )
  proof filter_same(
    first.base,
    item => not unclear.has(item) or first.touches(item),
    item => first.lens.value(item) is not none
      or first.current.count_of(item) != first.base.count_of(item),
  )
  (
    first.current.filter(item => not unclear.has(item) or first.added.has(item)),
    first.base.filter(item => not unclear.has(item) or first.touches(item)),
  )
}

// The tablet now knows of just these items, and its dismissal has `left` those in the store.
fn Footing.forget(edit self, lens: Lens, take known: List<Item>, left: [Item]) {
  // Taking back an earlier pick mustn't bring back a choice that has now been dismissed.
  if (@undo?.known else []).any(item => lens.value(item) is none) {
    @undo = Undo { known, was_cleared: @is_cleared, found: left, left }
  }

  @answer.items = known
}

// ## Terms for the claims

pub spec fn is_too_late(
  lens: Lens,
  flags: Dismissals,
  known: Answer,
  current: Answer,
  held: [Value],
) -> Bool {
  flags.ambiguous and FirstChange(lens, known.items, current.items).overtakes_dismissal(held)
}

// What's left of an answer once the flags of these kinds that the tablet knew of are dropped.
pub spec fn without_flags(lens: Lens, flags: Dismissals, known: Answer, current: Answer) -> Answer {
  items = without_unclear(lens, known.items, current.items)
  conflicts = current.conflicts.filter(conflict => not known.conflicts.has(conflict))
  Answer {
    items: if flags.ambiguous { items } else { current.items },
    conflicts: if flags.conflict { conflicts } else { current.conflicts },
  }
}

// A clear item always stays, and so does one that has come since.
spec fn without_unclear(lens: Lens, known: [Item], current: [Item]) -> [Item] {
  current.filter(item => {
    lens.value(item) is not none or current.count_of(item) > known.count_of(item)
  })
}

// What the tablet knows once it has dismissed these flags.
pub spec fn without_dropped(
  lens: Lens,
  flags: Dismissals,
  known: Answer,
  current: Answer,
) -> Answer {
  if not flags.ambiguous { return known }
  Answer { ..known, items: without_untouched(lens, known.items, current.items) }
}

// An unclear choice only stays if someone else has added or removed a copy of it.
spec fn without_untouched(lens: Lens, known: [Item], current: [Item]) -> [Item] {
  known.filter(item => {
    lens.value(item) is not none or current.count_of(item) != known.count_of(item)
  })
}
