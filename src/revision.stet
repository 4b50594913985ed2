// The steps in which the office describes a revision of the form.
import json { Json }

// The first revision makes edition 1 out of an empty form.
pub type Edition = Int where it >= 1

// The name of a question, a choice or a record.
pub type Name = Text where 1 <= it.size <= 100

pub type Kind = text | integer | choice

pub type Step =
  | add_question(AddQuestion)
  | rename_question(RenameQuestion)
  | remove_question(Target)
  | make_list(Target)
  | add_choices(AddChoices)
  | rename_choice(RenameChoice)
  | split_choice(SplitChoice)
  | merge_choices(MergeChoices)

pub Step is Json { tag = :member("step") }

pub data AddQuestion { question: Name, kind: Kind, list: Bool = false, choices: List<Name> = [] }
pub data RenameQuestion { question: Name, to: Name }
pub data Target { question: Name }
pub data AddChoices { question: Name, choices: List<Name> }
pub data RenameChoice { question: Name, choice: Name, to: Name }
pub data SplitChoice { question: Name, choice: Name, into: List<Name> }
pub data MergeChoices { question: Name, choices: List<Name>, into: Name }
