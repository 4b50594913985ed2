// The steps in which the office describes a revision of the form.
import json { Json }

// The first revision makes edition 1 out of an empty form.
pub type Edition = Int where it >= 1

// The name of a question, a choice or a record.
pub type Name = Text where 1 <= it.size <= 100

pub type Kind = text | integer | choice

pub type Step = add_question(AddQuestion)

pub Step is Json { tag = :member("step") }

pub data AddQuestion { question: Name, kind: Kind, list: Bool = false, choices: List<Name> = [] }
