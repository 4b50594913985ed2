// Translates a choice through the chain of revisions, in either direction. A choice may have
// several meanings in another edition, and all of them are returned.
import ./question { Recoding }
import ./revision { Edition, Name }

// Whether a household whose true answer was `from` in the edition `older` could truly answer `to`
// in the edition `newer`. `from` is none if `older` had no word for its answer. Both directions of
// translation are proved against this one relation.
pub spec fn can_become(
  recodings: [Recoding],
  older: Int,
  newer: Int,
  from: Name?,
  to: Name,
) -> Bool {
  last = recodings.last() else return from == to
  earlier = recodings[..recodings.size - 1]
  if not (older < last.edition <= newer) { return can_become(earlier, older, newer, from, to) }
  if not last.into.has(to) {
    return not last.from.has(to) and can_become(earlier, older, newer, from, to)
  }

  if last.from.is_empty() { return from is none }
  any via in last.from { can_become(earlier, older, newer, from, via) }
}

// Returns what a choice of the edition `older` could mean in the edition `newer`.
pub fn forward(recodings: [Recoding], older: Edition, newer: Edition, choice: Name) -> Set<Name> {
  claim every to: Name {
    if can_become(recodings, older, newer, choice, to) { result.has(to) }
  }

  claim if older == newer { identical(result, Set.of([choice])) }

  var meanings = Set.of([choice])
  for recoding in recodings {
    if older < recoding.edition <= newer { substitute(edit meanings, recoding.from, recoding.into) }
  }

  meanings
}

// Returns what a choice of the edition `newer` could mean in the edition `older`. That's none if
// it could mean a choice that was added in between, which `older` has no word for.
pub fn backward(recodings: [Recoding], older: Edition, newer: Edition, choice: Name) -> Set<Name>? {
  claim if result is some(found) {
    every from: Name? {
      if can_become(recodings, older, newer, from, choice) {
        from is some(name) and found.has(name)
      }
    }
  }

  var meanings = Set.of([choice])
  for at, recoding in reverse recodings {
    invariant every from: Name? {
      if can_become(recodings, older, newer, from, choice) {
        any via in meanings { can_become(recodings[..at], older, newer, from, via) }
      }
    }

    if not (older < recoding.edition <= newer) { continue }
    if recoding.from.is_empty() and meanings.has_any(recoding.into) { return none }
    substitute(edit meanings, recoding.into, recoding.from)
  }

  meanings
}

// Returns the choices of `older` that it could mean, whether or not it could also mean a newer one.
pub fn sources(recodings: [Recoding], older: Edition, newer: Edition, choice: Name) -> Set<Name> {
  claim every from: Name {
    if can_become(recodings, older, newer, from, choice) { result.has(from) }
  }

  var meanings = Set.of([choice])
  for at, recoding in reverse recodings {
    invariant every from: Name {
      if can_become(recodings, older, newer, from, choice) {
        any via in meanings { can_become(recodings[..at], older, newer, from, via) }
      }
    }

    if older < recoding.edition <= newer { substitute(edit meanings, recoding.into, recoding.from) }
  }

  meanings
}

fn substitute(edit meanings: Set<Name>, leaving: Set<Name>, arriving: Set<Name>) {
  claim every choice: Name {
    meanings.has(choice)
      == (((old meanings).has(choice) and not leaving.has(choice))
        or (arriving.has(choice) and any left in leaving { (old meanings).has(left) }))
  }

  if not meanings.has_any(leaving) { return }
  for choice in leaving { meanings.swap_remove(choice) }  // `remove_all` visits every meaning.
  meanings.add_all(arriving)
}
