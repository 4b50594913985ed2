// No request breaks a rule, so nothing but these tests would notice if one were weakened.
import ./access
import ./samples { revisions, sheet_of, steps_of }

// Makes a change to a server on which Ann has begun h1, and returns the rule that it breaks.
fn broken_by(change: fn(edit State)) -> Text? {
  var before = State {}
  before.publish(office(), 1, steps_of(revisions[0]))
  before.submit(access.device("ann"), "h1", none, sheet_of(1, `{'size':1}`))
  before.submit_numbered(access.device("bo"), "h1", none, 2, sheet_of(1, `{}`))
  before.receipts.insert(old_receipt, Receipt {})
  before.selections.insert([0; 16], selection.of([160]))
  before.begin_settlement(office(), Settle {
    name: "s1",
    edition: 1,
    as_of: before.stamp(1, 1),
    question: "water",
    given: "piped",
    choice: "well",
  })

  var after = copy before, tx = saved_state.fake_tx("", Moment.epoch())
  change(edit after)
  saved_state.run_rules(before, after, edit tx)
  tx.broken_rule.map(rule => "{rule.text()}")
}

const old_receipt: ReceiptKey = (0, [0; 32])
const anns_origin = Origin { base: 0, id: "h1", device: "ann", edition: 1 }

test "the rules allow a revision, a new record and a further edit" {
  expect broken_by(state => state.publish(office(), 2, steps_of(revisions[1]))) is none

  id: Name = each("h1", "h2")
  sent = sheet_of(1, `{'size':1,'head':'Ada'}`)
  expect broken_by(state => state.submit(access.device("ann"), id, none, sent)) is none
}

test "the rules refuse to rewrite the past" {
  expect broken_by(state => state.revisions.put(1, Revision { steps: [] }))
    == "a published revision never changes"
  expect broken_by(state => state.versions.put(1, Saved { id: "h1", record: Record {} }))
    == "a saved version of a record never changes"
}

test "the rules refuse a change that a tablet's next sync could miss" {
  rule = "a record stays, and moves past every cursor if changed"
  expect broken_by(state => state.latest.remove("h1")) == rule
  expect broken_by(state => state.latest.put("h2", Latest { version: each(0, 2) })) == rule
  expect broken_by(state => { state.last_version = 0 }) == rule
}

test "the rules refuse to forget an edit" {
  rule = "a merged edit is never forgotten"
  expect broken_by(state => state.merged.remove(anns_origin)) == rule
  expect broken_by(state => state.merged.put(anns_origin, Merged { edits: [] })) == rule
  expect broken_by(state => state.receipts.remove(old_receipt)) == rule
}

test "the rules refuse to forget a send's number" {
  (rule, origin) = ("a send's number is never forgotten", Origin { ..anns_origin, device: "bo" })
  expect broken_by(state => state.sends.remove(origin)) == rule
  expect broken_by(state => _ = state.sends.update(origin, highest => { highest.number = 1 }))
    == rule
}

test "the rules refuse to give a settlement's name another meaning" {
  rule = "a settlement's name never has two meanings"
  expect broken_by(state => state.settlements.remove("s1")) == rule
  expect broken_by(state => _ = state.settlements.update("s1", terms => { terms.given = "lake" }))
    == rule
}

test "the rules refuse to give a label another meaning" {
  rule = "a label never has two meanings"
  expect broken_by(state => state.selections.remove([0; 16])) == rule
  expect broken_by(state => state.selections.put([0; 16], selection.of([161]))) == rule
}
