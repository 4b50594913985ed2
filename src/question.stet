// One question, through all the editions of the form.
import json { Json }
import ./revision { Edition, Kind, Name }

pub data Naming { since: Edition, name: Name }

// In this edition, the choices `from` gave way to the choices `into`. That describes a rename (one
// into one), a split (one into several), a merge (several into one) and an addition (from none).
pub data Recoding { edition: Edition, from: Set<Name>, into: Set<Name> }

pub data Question {
  kind: Kind,
  names: List<Naming>,  // oldest first
  removed_in: Edition? = none,
  list_since: Edition? = none,
  choices: Set<Name> = Set(),      // after all the recodings
  recodings: List<Recoding> = [],  // oldest first
}

pub Question is Json

// Returns none if that edition doesn't ask this question.
pub fn Question.name_in(self, edition: Edition) -> Name? {
  if @removed_in is some(removed) and removed <= edition { return none }
  @names.last_where(naming => naming.since <= edition)?.name
}

pub fn Question.is_list_in(self, edition: Edition) -> Bool {
  @list_since is some(since) and since <= edition
}

// Whether a later edition changed the question's choices, or made it a list.
pub fn Question.is_reshaped_after(self, edition: Edition) -> Bool {
  (@list_since is some(since) and since > edition)
    or @recodings.any(recoding => recoding.edition > edition)
}

pub fn Question.choices_in(self, edition: Edition) -> Set<Name> {
  var choices = copy @choices
  for _, recoding in reverse @recodings {
    if recoding.edition <= edition { break }
    for choice in recoding.into { choices.swap_remove(choice) }
    choices.add_all(recoding.from)
  }

  choices
}
