import ./access
import ./record { Conflict }
import ./samples { revisions, sheet_of, steps_of, survey }

test "an edit that release 1 merged isn't merged again" {
  var state = State { form: Frozen.of(survey()) }
  ann = access.device("ann")
  state.submit(ann, "h1", none, sheet_of(1, `{'size':1}`))
  as_it_was_hashed = `["h1","ann",{"edition":1,"changed":[[1,[{"integer":2}]]],"dismissed":[]}]`
  state.receipts.insert((1, sha256.sha256(as_it_was_hashed)), Receipt {})

  base = state.stamp(1, 1)
  state.submit(ann, "h1", base, sheet_of(1, `{'size':2}`))
  expect state.last_version == 1
  expect state.submit_numbered(ann, "h1", base, 1, sheet_of(1, `{'size':2}`)) fails Refusal {
    reason: :bad_send,
    ..,
  }

  state.submit(ann, "h1", base, sheet_of(1, `{'size':3}`))
  expect state.last_version == 2
}

// It saved no marks, and didn't date its conflicts.
fn as_release_2_left_it() -> State {
  var state = State { form: Frozen.of(survey(1)), last_version: 1 }
  state.revisions.insert(1, Revision { steps: steps_of(revisions[0]) })
  state.versions.insert(1, Saved { id: "h1", record: Record {} })
  state.latest.insert("h1", Latest { version: 1 })
  state
}

fn State.save_undated_size(edit self, version: Version, size: Int, conflicts: [Conflict]) {
  var record = Record {}
  record.set(1, Answer { items: [:integer(size)], conflicts })
  @versions.insert(version, Saved { id: "h1", record })
  @latest.put("h1", Latest { version })
  @last_version = version
}

test "an undated conflict is dismissed, unless the release that saved it changed the answer since" {
  var state = as_release_2_left_it()
  (size, conflicts) = (each(6, 7), [Conflict { device: "ann", edition: 1, values: [:integer(5)] }])
  for (version, value) in [(2, 6), (3, size)] { state.save_undated_size(version, value, conflicts) }

  if each(false, true) {
    state.submit(access.device("bo"), "h1", stamp_of("3@1"), sheet_of(1, `{'size':8}`))
  }

  base = each("2@1", "3@1")
  var sheet = sheet_of(1, "\{'size':{if base == "2@1" { 6 } else { size }}}")
  sheet.dismissed.add((1, :conflict))
  send(edit state, "cy", stamp_of(base), each(none, some(1)), sheet)
  left = state.saved(state.last_version).record.answer(1).conflicts
  expect left.size == if base == "2@1" and size == 7 { 1 } else { 0 }
}

test "a doubtful conflict isn't dismissed from a footing that release 5 saved either" {
  var state = as_release_2_left_it()
  conflicts = [Conflict { device: "ann", edition: 1, values: [:integer(5)] }]
  for (version, size) in [(2, 6), (3, 7)] { state.save_undated_size(version, size, conflicts) }
  var sheet = sheet_of(1, `{'size':7}`)
  base = state.saved(2).record
  state.sends.insert(
    Origin { base: 2, id: "h1", device: "cy", edition: 1 },
    Highest {
      number: 1,
      whole: edits.find(state.form, base, sheet),
      footings: Map.of_pairs([(1, Footing { answer: Answer { items: [:integer(7)], conflicts } })]),
      has_edited: true,
    },
  )

  sheet.dismissed.add((1, :conflict))
  state.submit_numbered(access.device("cy"), "h1", stamp_of("2@1"), 2, sheet)
  expect state.last_version == 3
}

fn stamp_of(text: Str) -> Stamp { Stamp.read(text) else panic("it's a stamp") }

test "release 2's stamps still work, but never stand for what's saved later" {
  var state = as_release_2_left_it()
  state.publish(office(), 1, steps_of(revisions[0]))
  state.publish(office(), 2, steps_of(revisions[1]))
  state.submit(access.device("ann"), "h1", stamp_of("1@1"), sheet_of(1, `{'size':1}`))
  expect state.last_version == 2 and "{state.stamp(1, 1)}" == "1@1"
  expect state.has(stamp_of(each("0@1", "1@1")))
  expect not state.has(stamp_of(each("2@1", "3@1", "1@2")))
}

test "a pick that release 5 merged can be taken back, unless it only agreed" {
  var state = with_piped(["h1"])
  (ann, base, tap) = (access.device("ann"), state.stamp(1, 2), sheet_of(2, `{'water':'tap'}`))
  only_agreed = each(false, true)
  if only_agreed { state.submit(access.device("bo"), "h1", base, tap) }
  state.submit_numbered(ann, "h1", base, 1, tap)
  _ = state.sends.update(Origin { base: 1, id: "h1", device: "ann", edition: 2 }, highest => {
    for _, edit footing in highest.footings { footing.undo = none }
  })

  state.submit_numbered(ann, "h1", base, 2, sheet_of(2, `{}`))
  expect state.saved(3).record.answer(4).items
    == [if only_agreed { :choice("tap", 2) } else { :choice("piped", 1) }]
}
