// A model of what a choice means, which shares nothing with the code: it lists every path that a
// household's true answer could take through the editions.
import ./record { Item }
import ./revision {
  AddChoices, Edition, MergeChoices, Name, RenameChoice, SplitChoice, Step, Target,
}

// With so few names, they're often reused.
pub type Word = a | b | c | d | e

pub type Change =
  | add(Word)
  | rename(Word, Word)
  | split(Word, Word, Word)
  | merge(Word, Word, Word)
  | make_list
  | publish

// A true answer in each edition, from the first. It's none where an edition has no word for it.
pub type Path = List<Word?>

pub fn names(words: [Word]) -> List<Name> { words.map(word => Name(word.name)) }

pub fn Change.step(self, question: Name) -> Step? {
  match self {
    :add(word) => :add_choices(AddChoices { question, choices: names([word]) })
    :rename(word, to) => :rename_choice(RenameChoice { question, choice: word.name, to: to.name })
    :split(word, x, y) =>
      :split_choice(SplitChoice { question, choice: word.name, into: names([x, y]) })
    :merge(x, y, word) =>
      :merge_choices(MergeChoices { question, choices: names([x, y]), into: word.name })
    :make_list => :make_list(Target { question })
    :publish => none
  }
}

// Changes the last edition of each path.
pub fn follow(paths: [Path], change: Change) -> List<Path> {
  last = paths[0].size - 1
  var next = List<Path>()
  for path in paths {
    word = path[last] else panic("every path has a word in the newest edition")
    successors: List<Word> = match change {
      :rename(from, to) if word == from => [to]
      :split(from, x, y) if word == from => [x, y]
      :merge(x, y, into) if word == x or word == y => [into]
      else => [word]
    }

    for successor in successors { next.push_unique(path[..last] + [some(successor)]) }
  }

  if change is :add(word) { next.push(List<Word?>.filled(last, none) + [some(word)]) }
  next
}

pub fn words_in(paths: [Path], edition: Edition) -> List<Word> {
  Word.all.filter(word => paths.any(path => path[edition - 1] == word))
}

pub fn meanings(paths: [Path], item: Item, edition: Edition) -> Set<Word?> {
  :choice(choice, given_in) = item else panic("the question has choices")
  through = paths.filter(path => path[given_in - 1] == Word.from_name(choice))
  Set.of(through.map(path => path[edition - 1]))
}
