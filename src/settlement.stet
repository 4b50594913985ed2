// The office's decision on what an ambiguous choice means, and what it does to one record.
import ./form { Form, QuestionId }
import ./lens { Lens }
import ./record { Item, Record }
import ./refusal { Refusal }
import ./request { Settle }
import ./revision { Edition, Name }
import ./search { Wanted, meets }
import ./sheet
import ./stamp { Stamp }

// Two requests are the same settlement if they have the same terms.
pub data Terms {
  edition: Edition,
  as_of: Stamp,
  question: QuestionId,
  given: Name,
  choice: Name,
  wanted: Wanted,
}

// `given` isn't checked, since it's in the words of whichever edition it was given in.
pub fn read(form: Form, request: Settle) -> Terms {
  layout = form.layout(request.edition)
  field = sheet.field_named(layout, request.question)
  if not field.choices.has(request.choice) {
    fail Refusal(:bad_answer, "{request.question} has no choice {request.choice}")
  }

  Terms {
    edition: request.edition,
    as_of: request.as_of,
    question: field.id,
    given: request.given,
    choice: request.choice,
    wanted: sheet.read_wanted(layout, request.wanted),
  }
}

// Returns the question's values once they're settled, or none if they'd be no different. A box
// that was ticked already keeps its own value too, and the two are displayed as one.
pub fn Terms.settled_items(self, form: Form, record: Record) -> List<Item>? {
  lens = Lens { question: form.questions[@question], edition: @edition }
  items = record.answer(@question).items
  settled = items.map(item => @settled_item(lens, item))
  if settled != items and meets(form, @edition, record, @wanted) { settled } else { none }
}

fn Terms.settled_item(self, lens: Lens, item: Item) -> Item {
  is_meant = item is :choice(given, _)
    and given == @given
    and lens.reading(item) is :one_of(meanings)
    and meanings.has(@choice)
  if is_meant { :choice(@choice, @edition) } else { item }
}
