// A record as it's stored. It belongs to no one edition: each choice stays as it was given, with
// the edition that it was given in, and is translated whenever it's read. So there's never a guess
// to store, and a revision rewrites no record.
import json { Json }
import server/store
import ./form { QuestionId }
import ./revision { Edition, Name }
import ./stamp { Version }

// One value of an answer, as an edition words it.
pub type Value = text(Text) | integer(Int) | choice(Name)

// One value of an answer, as it's stored.
pub type Item = text(Text) | integer(Int) | choice(Name, Edition)

// An edit that couldn't be applied without losing something, kept just as it was sent. It has no
// values if the edit cleared the answer.
pub data Conflict {
  device: Text,
  edition: Edition,
  values: List<Value>,

  // The version in which it was last sent, which tells it from one like it that a dismissal saw.
  // Releases 1 to 5 saved none.
  raised_in: Version? = none,
}

// Whether the two would be the very same flag. That shows the values just as they were sent, so the
// order of ticked boxes counts here.
pub fn Conflict.is_like(self, other: Conflict) -> Bool {
  @device == other.device and @edition == other.edition and @values == other.values
}

// The device that an edit is from, and the version that will be saved if it changes the record.
pub data Sender { device: Str, version: Version }

pub fn Sender.conflict(self, edition: Edition, values: [Value]) -> Conflict {
  Conflict { device: @device, edition, values, raised_in: @version }
}

pub data Answer { items: List<Item> = [], conflicts: List<Conflict> = [] }

// Data folders have the field under its first name. So does the JSON by which a record's size is
// measured, where a longer name would lower the limit.
pub Answer is store.Row { conflicts as "rivals" }
pub Answer is Json { conflicts as "rivals" }

// A blank answer has no entry.
pub data Record { answers: Map<QuestionId, Answer> = Map() }

pub Record is Json

pub fn Record.answer(self, id: QuestionId) -> Answer { @answers.get(id) else Answer {} }

pub fn Value.given_in(self, edition: Edition) -> Item {
  match self {
    :text(text) => :text(text)
    :integer(number) => :integer(number)
    :choice(choice) => :choice(choice, edition)
  }
}

pub fn Record.set(edit self, id: QuestionId, take answer: Answer) {
  if answer == Answer {} { @answers.swap_remove(id) } else { @answers[id] = answer }
}

pub fn Answer.without(take self, items: Set<Item>) -> Answer {
  Answer { items: @items.filter(item => not items.has(item)), conflicts: @conflicts }
}

// Returns the items that come more often in `items` than in `over`.
pub fn surplus(items: [Item], over: [Item]) -> Set<Item> {
  claim every item: Item {
    result.has(item) == (items.count_of(item) > over.count_of(item))
  }

  allowed = tally(over)
  counts = tally(items)
  Set.of(items.filter(item => (counts.get(item) else 0) > (allowed.get(item) else 0)))
}

fn tally(items: [Item]) -> Map<Item, Int> {
  claim every item: Item { (result.get(item) else 0) == items.count_of(item) }

  var counts = Map<Item, Int>()
  for item in items { counts.increment(item) }

  counts
}
