// The office's decision on what an ambiguous choice means, and what it does to one record.
import ./form { Form, QuestionId }
import ./lens { Lens }
import ./record { Item, Record }
import ./refusal { Refusal }
import ./request { Settle }
import ./revision { Edition, Name }
import ./search { Wanted, meets }
import ./sheet
import ./stamp { Stamp }

// Two requests are the same settlement if they have the same terms.
pub data Terms {
  edition: Edition,
  as_of: Stamp,
  question: QuestionId,
  given: Name,
  choice: Name,
  wanted: Wanted,
}

// `given` isn't checked, since it's in the words of whichever edition it was given in.
pub fn read(form: Form, request: Settle) -> Terms {
  layout = form.layout(request.edition)
  field = sheet.field_named(layout, request.question)
  if not field.choices.has(request.choice) {
    fail Refusal(:bad_answer, "{request.question} has no choice {request.choice}")
  }

  Terms {
    edition: request.edition,
    as_of: request.as_of,
    question: field.id,
    given: request.given,
    choice: request.choice,
    wanted: sheet.read_wanted(layout, request.wanted),
  }
}

// Returns the question's values once they're settled, or none if they'd be no different. A box
// that was ticked already keeps its own value too, and the two are displayed as one.
pub fn Terms.settled_items(self, form: Form, record: Record) -> List<Item>? {
  spec before = record.answer(@question).items
  spec seen_as = Lens { question: form.questions[@question], edition: @edition }

  // Each value keeps its place, and only an ambiguous one changes, to a meaning that it has itself.
  claim if result is some(after) {
    after.size == before.size and every at, item in before {
      after[at] == item
        or (seen_as.reading(item) is :one_of(meanings)
          and after[at] is :choice(picked, picked_in)
          and picked_in == @edition
          and meanings.has(picked))
    }
  }

  // Just the values that were asked for are settled, and just in the records that meet `where`.
  claim if result is some(after) {
    every at, item in before {
      after[at] == if @covers(seen_as, item) { :choice(@choice, @edition) } else { item }
    }
  }

  claim (result is not none)
    == (meets(form, @edition, record, @wanted) and any item in before { @covers(seen_as, item) })

  lens = Lens { question: form.questions[@question], edition: @edition }
  items = record.answer(@question).items
  settled = items.map(item => @settled_item(lens, item))
  if settled != items and meets(form, @edition, record, @wanted) { settled } else { none }
}

fn Terms.settled_item(self, lens: Lens, item: Item) -> Item {
  is_meant = item is :choice(given, _)
    and given == @given
    and lens.reading(item) is :one_of(meanings)
    and meanings.has(@choice)
  if is_meant { :choice(@choice, @edition) } else { item }
}

spec fn Terms.covers(self, lens: Lens, item: Item) -> Bool {
  :choice(given, _) = item else return false
  :one_of(meanings) = lens.reading(item) else return false
  given == @given and meanings.has(@choice)
}
