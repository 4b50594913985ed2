// How one edition sees the stored answer to one question.
import ./choices
import ./question { Question }
import ./record { Item, Value }
import ./revision { Edition, Name }

pub data Lens { question: read Question, edition: Edition }

pub type Reading =
  | clear(Value)
  | one_of(Set<Name>)  // It could be any of these choices.
  | missing            // It may be a choice that the edition doesn't have.

pub fn Lens.is_list(self) -> Bool { @question.is_list_in(@edition) }

// Whether a choice that was given in some edition could stand for `meaning` in this one. A meaning
// of none is an answer that this edition has no word for.
pub spec fn Lens.can_mean(self, given: Name, given_in: Int, meaning: Name?) -> Bool {
  if given_in <= @edition {
    meaning is some(name)
      and choices.can_become(@question.recodings, given_in, @edition, given, name)
  } else {
    choices.can_become(@question.recodings, @edition, given_in, meaning, given)
  }
}

// The same for a stored item and a value of this edition.
pub spec fn Lens.may_be(self, item: Item, value: Value) -> Bool {
  match (item, value) {
    (:choice(given, given_in), :choice(meaning)) => @can_mean(given, given_in, meaning)
    else => item == value.given_in(@edition)
  }
}

pub fn Lens.reading(self, item: Item) -> Reading {
  // A choice is only read as clear if no household could have meant anything else by it.
  claim if item is :choice(given, given_in) and result is :clear(value) {
    value is :choice(shown) and every meaning: Name? {
      if @can_mean(given, given_in, meaning) { meaning == shown }
    }
  }

  // A list of what it could be leaves nothing out.
  claim if item is :choice(given, given_in) and result is :one_of(offered) {
    every meaning: Name? {
      if @can_mean(given, given_in, meaning) { meaning is some(name) and offered.has(name) }
    }
  }

  // A choice reads as it was given in its own edition.
  claim if item is :choice(given, given_in) and given_in == @edition {
    result == :clear(:choice(given))
  }

  // Only a newer edition's choice can be missing, and texts and integers read as they were given.
  claim match item {
    :text(text) => result == :clear(:text(text))
    :integer(number) => result == :clear(:integer(number))
    :choice(_, given_in) => given_in > @edition or result is not :missing
  }

  match item {
    :text(text) => :clear(:text(text))
    :integer(number) => :clear(:integer(number))
    :choice(choice, given_in) => {
      meanings = @meanings(choice, given_in) else return :missing
      if meanings.size == 1 { :clear(:choice(meanings.key_at(0))) } else { :one_of(meanings) }
    }
  }
}

fn Lens.meanings(self, choice: Name, given_in: Edition) -> Set<Name>? {
  if given_in <= @edition {
    choices.forward(@question.recodings, given_in, @edition, choice)
  } else {
    choices.backward(@question.recodings, @edition, given_in, choice)
  }
}

// Whether the item could stand for one of these values, even if the edition can't display it.
pub fn Lens.may_be_one_of(self, item: Item, values: Set<Value>) -> Bool {
  claim result or every value in values { not @may_be(item, value) }
  claim if values.is_empty() { not result }

  :choice(choice, given_in) = item else return @value(item) is some(value) and values.has(value)
  meanings = @meanings(choice, given_in)
    else choices.sources(@question.recodings, @edition, given_in, choice)
  meanings.any(meaning => values.has(:choice(meaning)))
}

// Returns none if the item has no clear translation.
pub fn Lens.value(self, item: Item) -> Value? {
  if @reading(item) is :clear(value) { value } else { none }
}

// What the edition displays. Where it takes one answer, that's the first with a clear translation.
// In a list of choices, two items that it can't tell apart are displayed as one.
pub fn Lens.shown(self, items: [Item]) -> List<Value> {
  claim every value in result {
    any item in items { @reading(item) == :clear(value) }
  }

  // A list displays every clear item, and one answer is the first of them.
  claim if @is_list() {
    every item in items {
      if @value(item) is some(value) { result.has(value) }
    }
  } else if items.find_where(item => @value(item) is not none) is some(at) {
    result.size == 1 and @value(items[at]) == result[0]
  } else {
    result.is_empty()
  }

  values = items.filter_map(item => @value(item))
  if not @is_list() { return values.first_items(1) }
  if @question.kind is :choice { Set.of(values).into_list() } else { values }
}

// The item that an edition which takes one answer displays. It's none for a list.
pub fn Lens.single_item(self, items: [Item]) -> Item? {
  if @is_list() { return none }
  items[try items.find_where(item => @value(item) is not none)]
}

// Whether the edition takes one answer, and there is one, but it can't display it.
pub fn Lens.only_looks_blank(self, items: [Item]) -> Bool {
  not @is_list() and not items.is_empty() and @shown(items).is_empty()
}

// A list of choices is a set of ticked boxes, so its order doesn't count.
pub fn Lens.are_same(self, first: [Value], second: [Value]) -> Bool {
  claim if result {
    first.all(value => second.has(value)) and second.all(value => first.has(value))
  }

  claim if @question.kind is :choice
      and first.all(value => second.has(value))
      and second.all(value => first.has(value)) {
    result
  }

  // Texts and integers are the same only with the same order and repeats.
  claim if @question.kind is not :choice { result == (first == second) }

  first == second or (@question.kind is :choice and Set.of(first) == Set.of(second))
}
