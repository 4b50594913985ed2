// Translates a choice through the chain of revisions, in either direction. A choice may have
// several meanings in another edition, and all of them are returned.
import ./question { Recoding }
import ./revision { Edition, Name }

// Returns what a choice of the edition `older` could mean in the edition `newer`.
pub fn forward(recodings: [Recoding], older: Edition, newer: Edition, choice: Name) -> Set<Name> {
  var meanings = Set.of([choice])
  for recoding in recodings {
    if older < recoding.edition <= newer { substitute(edit meanings, recoding.from, recoding.into) }
  }

  meanings
}

// Returns what a choice of the edition `newer` could mean in the edition `older`. That's none if
// it could mean a choice that was added in between, which `older` has no word for.
pub fn backward(recodings: [Recoding], older: Edition, newer: Edition, choice: Name) -> Set<Name>? {
  var meanings = Set.of([choice])
  for _, recoding in reverse recodings {
    if not (older < recoding.edition <= newer) { continue }
    if recoding.from.is_empty() and overlaps(meanings, recoding.into) { return none }
    substitute(edit meanings, recoding.into, recoding.from)
  }

  meanings
}

fn substitute(edit meanings: Set<Name>, leaving: Set<Name>, arriving: Set<Name>) {
  if not overlaps(meanings, leaving) { return }
  meanings.retain(choice => not leaving.has(choice))
  meanings.add_all(arriving)
}

// This loops over `meanings`, which nearly always holds one choice.
fn overlaps(meanings: Set<Name>, choices: Set<Name>) -> Bool {
  meanings.any(choice => choices.has(choice))
}
