// Merges a tablet's edit of one answer into the stored answer.
import ./first_change { FirstChange, has_no_heir, is_rid_of_seen, keeps_unseen, revives_nothing }
import ./lens { Lens }
import ./record { Answer, Conflict, Sender, Value }
import ./rewriting { adds_only_sent, first_clear, is_applied, keeps_undisplayed, stores_new_values }

// The tablet fetched `base`, and sent back `sent`. The answer is now `current`. If `sent` is just
// what it fetched, it's taking back an earlier edit.
pub fn merge(lens: Lens, sender: Sender, base: Answer, current: Answer, sent: [Value]) -> Answer {
  // Sending back what was fetched alters no value, whatever has happened since.
  claim if sent == lens.shown(base.items) { result.items == current.items }

  claim adds_only_sent(lens, current.items, result.items, sent)
  claim keeps_undisplayed(lens, current.items, result.items, sent)

  // Nothing goes that the tablet wasn't shown when it fetched, even if it's a repeat of what it
  // was.
  claim keeps_unseen(lens, base.items, current.items, result.items, sent)

  // What others have added since the fetch stays, and so does every conflict.
  claim every item in current.items { base.items.has(item) or result.items.has(item) }
  claim keeps_conflicts(current.conflicts, result.conflicts)

  // What they've removed doesn't come back, even as one of its meanings, and a single answer that
  // they've cleared stays blank.
  claim result.items == current.items or revives_nothing(lens, base.items, current.items, sent)
  claim if not lens.is_list() and not base.items.is_empty() and current.items.is_empty() {
    result.items.is_empty()
  }

  // An edit's new values are stored, or else the whole edit is kept as a conflict.
  claim stores_new_values(lens, current.items, result.items, sent)
    or any conflict in result.conflicts {
      conflict.edition == lens.edition and conflict.values == sent
    }

  // All of an edit takes effect, removals included, or else it's kept as a conflict and none does.
  claim (lens.are_same(sent, lens.shown(current.items)) and result == current)
    or (is_applied(lens, current.items, result.items, sent)
      and result.conflicts == current.conflicts)
    or (result.items == current.items and has_conflict(lens, sender, result.conflicts, sent))

  // Where an edition takes one answer, a value that has taken effect is the one that it displays.
  claim if not lens.is_list() and sent is [value] and result.items != current.items {
    first_clear(lens, result.items) == value.given_in(lens.edition)
  }

  // An edit isn't passed over just because what it got rid of has gone out of its edition's sight.
  claim if not lens.is_list()
      and lens.are_same(sent, lens.shown(current.items))
      and not lens.are_same(sent, lens.shown(base.items)) {
    is_rid_of_seen(lens, base.items, result.items, sent)
      or has_conflict(lens, sender, result.conflicts, sent)
  }

  // Nor does a value that it got rid of live on as something else that someone has made of it.
  claim has_conflict(lens, sender, result.conflicts, sent)
    or has_no_heir(lens, base.items, current.items, sent)

  // There's no conflict unless someone else has changed the answer, or it only looked blank.
  claim if current.items == base.items
      and (lens.is_list() or base.items.is_empty() or not lens.shown(base.items).is_empty()) {
    result.conflicts == current.conflicts
  }

  // The first change stays. The second changes nothing if it plainly agrees, takes effect if it
  // undoes none of the first, and is otherwise a conflict.
  first = FirstChange(lens, base.items, current.items)
  if first.plainly_agrees_with(sent) { return current }
  if first.followed_by(sent) is some(items) { return Answer { ..current, items } }
  with_conflict(lens, sender, current, sent)
}

// A conflict that's raised again keeps its place, but is as new as any other.
pub fn with_conflict(lens: Lens, sender: Sender, current: Answer, sent: [Value]) -> Answer {
  claim result.items == current.items and has_conflict(lens, sender, result.conflicts, sent)
  claim keeps_conflicts(current.conflicts, result.conflicts)

  var conflicts = copy current.conflicts
  conflict = sender.conflict(lens.edition, sent)
  if conflicts.find_where(other => other.is_like(conflict)) is some(at) {
    conflicts[at] = conflict
  } else {
    conflicts.push(conflict)
  }

  Answer { items: current.items, conflicts }
}

// ## Terms for the claims

// Each conflict is still there, though it may have been raised again.
pub spec fn keeps_conflicts(before: [Conflict], after: [Conflict]) -> Bool {
  every conflict in before {
    any other in after {
      other.device == conflict.device
        and other.edition == conflict.edition
        and other.values == conflict.values
    }
  }
}

// It has this edit's own version, so no dismissal from an earlier one has it in its base.
pub spec fn has_conflict(lens: Lens, sender: Sender, conflicts: [Conflict], sent: [Value]) -> Bool {
  any conflict in conflicts {
    conflict.device == sender.device
      and conflict.edition == lens.edition
      and conflict.values == sent
      and conflict.raised_in == sender.version
  }
}
