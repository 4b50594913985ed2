import ./access
import ./record { Conflict }
import ./samples { revisions, sheet_of, steps_of, survey }

// The state of a new server, for the tests that run none.
pub fn empty() -> State { State {} }

pub fn office() -> Office { access.device("office").as_office() }

// Sends h1, with a number or without.
pub fn send(edit state: State, device: Str, base: Stamp?, number: Int?, sheet: Sheet) {
  match number {
    some(given) => state.submit_numbered(access.device(device), "h1", base, given, sheet)
    none => state.submit(access.device(device), "h1", base, sheet)
  }
}

test "an edit that release 1 merged isn't merged again" {
  var state = State { form: Frozen.of(survey()) }
  ann = access.device("ann")
  state.submit(ann, "h1", none, sheet_of(1, `{'size':1}`))
  as_it_was_hashed = `["h1","ann",{"edition":1,"changed":[[1,[{"integer":2}]]],"dismissed":[]}]`
  state.receipts.insert((1, sha256.sha256(as_it_was_hashed)), Receipt {})

  base = state.stamp(1, 1)
  state.submit(ann, "h1", base, sheet_of(1, `{'size':2}`))
  expect state.last_version == 1
  expect state.submit_numbered(ann, "h1", base, 1, sheet_of(1, `{'size':2}`)) fails Refusal {
    reason: :bad_send,
    ..,
  }

  state.submit(ann, "h1", base, sheet_of(1, `{'size':3}`))
  expect state.last_version == 2
}

// It saved no marks, and didn't date its conflicts.
fn as_release_2_left_it() -> State {
  var state = State { form: Frozen.of(survey(1)), last_version: 1 }
  state.revisions.insert(1, Revision { steps: steps_of(revisions[0]) })
  state.versions.insert(1, Saved { id: "h1", record: Record {} })
  state.latest.insert("h1", Latest { version: 1 })
  state
}

fn State.save_undated_size(edit self, version: Version, size: Int, conflicts: [Conflict]) {
  var record = Record {}
  record.set(1, Answer { items: [:integer(size)], conflicts })
  @versions.insert(version, Saved { id: "h1", record })
  @latest.put("h1", Latest { version })
  @last_version = version
}

test "an undated conflict is dismissed, unless the release that saved it changed the answer since" {
  var state = as_release_2_left_it()
  (size, conflicts) = (each(6, 7), [Conflict { device: "ann", edition: 1, values: [:integer(5)] }])
  for (version, value) in [(2, 6), (3, size)] { state.save_undated_size(version, value, conflicts) }

  if each(false, true) {
    state.submit(access.device("bo"), "h1", stamp_of("3@1"), sheet_of(1, `{'size':8}`))
  }

  base = each("2@1", "3@1")
  var sheet = sheet_of(1, "\{'size':{if base == "2@1" { 6 } else { size }}}")
  sheet.dismissed.add((1, :conflict))
  send(edit state, "cy", stamp_of(base), each(none, some(1)), sheet)
  left = state.saved(state.last_version).record.answer(1).conflicts
  expect left.size == if base == "2@1" and size == 7 { 1 } else { 0 }
}

test "a doubtful conflict isn't dismissed from a footing that release 5 saved either" {
  var state = as_release_2_left_it()
  conflicts = [Conflict { device: "ann", edition: 1, values: [:integer(5)] }]
  for (version, size) in [(2, 6), (3, 7)] { state.save_undated_size(version, size, conflicts) }
  var sheet = sheet_of(1, `{'size':7}`)
  base = state.saved(2).record
  state.sends.insert(
    Origin { base: 2, id: "h1", device: "cy", edition: 1 },
    Highest {
      number: 1,
      whole: edits.find(state.form, base, sheet),
      footings: Map.of_pairs([(1, Footing { answer: Answer { items: [:integer(7)], conflicts } })]),
      has_edited: true,
    },
  )

  sheet.dismissed.add((1, :conflict))
  state.submit_numbered(access.device("cy"), "h1", stamp_of("2@1"), 2, sheet)
  expect state.last_version == 3
}

fn stamp_of(text: Str) -> Stamp { Stamp.read(text) else panic("it's a stamp") }

test "release 2's stamps still work, but never stand for what's saved later" {
  var state = as_release_2_left_it()
  state.publish(office(), 1, steps_of(revisions[0]))
  state.publish(office(), 2, steps_of(revisions[1]))
  state.submit(access.device("ann"), "h1", stamp_of("1@1"), sheet_of(1, `{'size':1}`))
  expect state.last_version == 2 and "{state.stamp(1, 1)}" == "1@1"
  expect state.has(stamp_of(each("0@1", "1@1")))
  expect not state.has(stamp_of(each("2@1", "3@1", "1@2")))
}

test "a label stands for its selection, which is only saved if it's too long to spell out" {
  last: QuestionId = each(0, 159, 160, 20_000)
  var state = State {}
  selected = selection.of([0, last])
  expect (state.selection(selected.label()) is none) == (last >= 160)

  for asked in [selected, selection.of([1, last]), selected] { state.remember(asked) }
  expect state.selection(selected.label()) == selected
  expect state.selections.size() == if last >= 160 { 2 } else { 0 }
}

// ## The rules
// No request breaks a rule, so nothing but these tests would notice if one were weakened.

// Makes a change to a server on which Ann has begun h1, and returns the rule that it breaks.
fn broken_by(change: fn(edit State)) -> Text? {
  var before = State {}
  before.publish(office(), 1, steps_of(revisions[0]))
  before.submit(access.device("ann"), "h1", none, sheet_of(1, `{'size':1}`))
  before.submit_numbered(access.device("bo"), "h1", none, 2, sheet_of(1, `{}`))
  before.receipts.insert(old_receipt, Receipt {})
  before.selections.insert([0; 16], selection.of([160]))
  before.begin_settlement(office(), Settle {
    name: "s1",
    edition: 1,
    as_of: before.stamp(1, 1),
    question: "water",
    given: "piped",
    choice: "well",
  })

  var after = copy before, tx = saved_state.fake_tx("", Moment.epoch())
  change(edit after)
  saved_state.run_rules(before, after, edit tx)
  tx.broken_rule.map(rule => "{rule.text()}")
}

const old_receipt: ReceiptKey = (0, [0; 32])
const anns_origin = Origin { base: 0, id: "h1", device: "ann", edition: 1 }

test "the rules allow a revision, a new record and a further edit" {
  expect broken_by(state => state.publish(office(), 2, steps_of(revisions[1]))) is none

  id: Name = each("h1", "h2")
  sent = sheet_of(1, `{'size':1,'head':'Ada'}`)
  expect broken_by(state => state.submit(access.device("ann"), id, none, sent)) is none
}

test "the rules refuse to rewrite the past" {
  expect broken_by(state => state.revisions.put(1, Revision { steps: [] }))
    == "a published revision never changes"
  expect broken_by(state => state.versions.put(1, Saved { id: "h1", record: Record {} }))
    == "a saved version of a record never changes"
}

test "the rules refuse a change that a tablet's next sync could miss" {
  rule = "a record stays, and moves past every cursor if changed"
  expect broken_by(state => state.latest.remove("h1")) == rule
  expect broken_by(state => state.latest.put("h2", Latest { version: each(0, 2) })) == rule
  expect broken_by(state => { state.last_version = 0 }) == rule
}

test "the rules refuse to forget an edit" {
  rule = "a merged edit is never forgotten"
  expect broken_by(state => state.merged.remove(anns_origin)) == rule
  expect broken_by(state => state.merged.put(anns_origin, Merged { edits: [] })) == rule
  expect broken_by(state => state.receipts.remove(old_receipt)) == rule
}

test "the rules refuse to forget a send's number" {
  (rule, origin) = ("a send's number is never forgotten", Origin { ..anns_origin, device: "bo" })
  expect broken_by(state => state.sends.remove(origin)) == rule
  expect broken_by(state => _ = state.sends.update(origin, highest => { highest.number = 1 }))
    == rule
}

test "the rules refuse to give a settlement's name another meaning" {
  rule = "a settlement's name never has two meanings"
  expect broken_by(state => state.settlements.remove("s1")) == rule
  expect broken_by(state => _ = state.settlements.update("s1", terms => { terms.given = "lake" }))
    == rule
}

test "the rules refuse to give a label another meaning" {
  rule = "a label never has two meanings"
  expect broken_by(state => state.selections.remove([0; 16])) == rule
  expect broken_by(state => state.selections.put([0; 16], selection.of([161]))) == rule
}

// ## Settlements

// In the sample survey's edition 2, each of these records has the ambiguous piped.
fn with_piped(ids: [Name]) -> State {
  var state = State {}
  for edition in 1..=2 {
    state.publish(office(), edition, steps_of(revisions[edition - 1]))
  }

  for id in ids {
    state.submit(access.device("ann"), id, none, sheet_of(1, `{'water':'piped'}`))
  }

  state
}

test "a pick that release 5 merged can be taken back, unless it only agreed" {
  var state = with_piped(["h1"])
  (ann, base, tap) = (access.device("ann"), state.stamp(1, 2), sheet_of(2, `{'water':'tap'}`))
  only_agreed = each(false, true)
  if only_agreed { state.submit(access.device("bo"), "h1", base, tap) }
  state.submit_numbered(ann, "h1", base, 1, tap)
  _ = state.sends.update(Origin { base: 1, id: "h1", device: "ann", edition: 2 }, highest => {
    for _, edit footing in highest.footings { footing.undo = none }
  })

  state.submit_numbered(ann, "h1", base, 2, sheet_of(2, `{}`))
  expect state.saved(3).record.answer(4).items
    == [if only_agreed { :choice("tap", 2) } else { :choice("piped", 1) }]
}

fn State.piped_as(self, choice: Name) -> Settle {
  as_of = @stamp(@last_version, 2)
  Settle { name: "s1", edition: 2, as_of, question: "water", given: "piped", choice }
}

// These take all of a job's steps, for the tests that run no server.
pub fn settle(edit state: State, request: Settle) -> Report {
  state.begin_settlement(office(), request)
  while state.settle_next(office(), request.name) {}
  state.settled(request.name)
}

pub fn unsettle(edit state: State, name: Name) -> Report {
  while state.unsettle_next(office(), name) {}
  state.unsettled(name)
}

// Gives a record a head that leaves it this many bytes short of the limit.
fn State.fill(edit self, id: Name, room: Size) {
  var record = @saved(@latest_version(id) else panic("it exists")).record
  record.set(0, Answer { items: [:text("")] })
  head = "x".repeat(max_record_bytes - room - json.encode(record).size)
  record.set(0, Answer { items: [:text(head)] })
  @save(id, record)
}

test "a record that would grow too large is skipped, by a settlement and by taking it back" {
  var state = with_piped(["h1", "h2"])
  state.fill("h1", "standpipe".size - "piped".size - 1)
  state.fill("h2", "standpipe".size - "piped".size)
  expect settle(edit state, state.piped_as("standpipe")) == Report { count: 1, skipped: ["h1"] }
  expect state.latest_version("h1") == 3

  state = with_piped(["h1", "h2"])
  expect settle(edit state, state.piped_as("tap")) == Report { count: 2 }
  state.fill("h1", "piped".size - "tap".size - 1)
  state.fill("h2", "piped".size - "tap".size)
  expect unsettle(edit state, "s1") == Report { count: 1, skipped: ["h1"] }
  expect state.latest_version("h1") == 5
}

test "a settlement that was cut short is finished after a revision, and reports what came since" {
  var state = with_piped(["h2", "h3", "h4"])
  request = state.piped_as("tap")
  state.begin_settlement(office(), request)
  _ = state.settle_next(office(), "s1")

  ann = access.device("ann")
  state.publish(office(), 3, steps_of(revisions[2]))
  state.submit(ann, "h1", none, sheet_of(1, `{'water':'piped'}`))
  for id in ["h2", "h3"] {
    state.submit(ann, id, none, sheet_of(1, `{'water':'piped','size':1}`))
  }

  expect settle(edit state, request) == Report { count: 2, skipped: ["h1", "h3"] }
}

test "a record that was skipped isn't reported if it's been clarified before the end" {
  var state = with_piped(["h1"])
  (request, ann) = (state.piped_as("tap"), access.device("ann"))
  state.submit(ann, "h1", none, sheet_of(1, `{'water':'piped','size':1}`))
  state.begin_settlement(office(), request)
  _ = state.settle_next(office(), "s1")
  state.submit(ann, "h1", state.stamp(2, 2), sheet_of(2, `{'water':'standpipe','size':1}`))
  expect settle(edit state, request) == Report {}
}

test "a settlement that was cut short is taken back whole, and isn't made again" {
  var state = with_piped(["h1", "h2"])
  request = state.piped_as("tap")
  state.begin_settlement(office(), request)
  _ = state.settle_next(office(), "s1")
  expect unsettle(edit state, "s1") == Report { count: 2 }
  expect settle(edit state, request) == Report { count: 2 } and state.last_version == 6
  expect [5, 6].all(version => state.saved(version).record == state.saved(1).record)
}
