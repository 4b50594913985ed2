import json
import ./record { Answer, Sender }
import ./samples { sheet_of, single_quoted, survey }
import ./unnumbered { Dropped, Send }
import ./view

// What becomes of `current` when a tablet sends this copy of `base`, with no number.
pub fn merged(form: Form, base: Record, current: Record, sheet: Sheet) -> Record {
  (sender, news, dropped) =
    (Sender { device: "ann", version: 1 }, find(form, base, sheet), Dropped())
  Send { sender, base, sheet, news, dropped }.apply(form, current).record
}

fn edited(base: Record, current: Record, edition: Edition, answers: Str) -> Record {
  merged(survey(), base, current, sheet_of(edition, answers))
}

fn answers_in(edition: Edition, record: Record) -> Text {
  single_quoted(json.encode(view.of(survey(), edition, record).answers))
}

// This has something that each edition can't display.
fn household() -> Record {
  first = edited(Record {}, Record {}, 1, `{'head':'Amina','radio':'yes','water':'piped'}`)
  newer = `{'respondent':'Amina','phone':['1','2'],'water':['truck','surface'],'ages':[4,4]}`
  edited(first, first, 4, newer)
}

test "a record that's sent back unchanged has no edits, in any edition" {
  edition = each(1..=4)
  sheet = sheet_of(edition, answers_in(edition, household()))
  expect find(survey(), household(), sheet).is_empty()
}

test "clearing all that an old edition displays leaves the rest" {
  expect answers_in(1, household()) == `{'head':'Amina','phone':'1','radio':'yes','water':'piped'}`
  cleared = edited(household(), household(), 1, `{}`)
  expect answers_in(4, cleared) == `{'phone':['2'],'water':['truck','surface'],'ages':[4,4]}`
}

test "a new edition doesn't erase the answer to a removed question" {
  expect answers_in(1, edited(household(), household(), 4, `{}`))
    == `{'radio':'yes','water':'piped'}`
}

test "edits of different answers merge" {
  base = edited(Record {}, Record {}, 1, `{'head':'Amina','size':4}`)
  first = edited(base, base, 4, `{'respondent':'Amina K','size':4,'ages':[2]}`)
  second = edited(base, first, 1, `{'head':'Amina','size':5}`)
  expect answers_in(4, second) == `{'respondent':'Amina K','size':5,'ages':[2]}`
  expect view.of(survey(), 4, second).flags == []
}

test "dismissing an unclear choice doesn't undo an edit that has given it again since" {
  water = survey().layout(1).fields["water"].id
  var base = Record {}
  base.set(water, Answer { items: [:choice("well", 1), :choice("piped", 1)] })
  current = edited(base, base, 1, `{'water':'piped'}`)
  var dismissal = sheet_of(4, `{'water':['borehole']}`)
  dismissal.dismissed.add((water, :ambiguous))
  after = merged(survey(), base, current, dismissal)
  expect answers_in(1, after) == `{'water':'piped'}` and after.answer(water).conflicts.size == 1
}
