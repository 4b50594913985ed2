// One question, through all the editions of the form.
import json { Json }
import ./revision { Edition, Kind, Name }

pub data Question {
  name: Name,
  kind: Kind,
  added_in: Edition,
  list_since: Edition? = none,
  choices: Set<Name> = Set(),
}

pub Question is Json
