import ./access
import ./samples { revisions, sheet_of, steps_of }

fn State.piped_as(self, choice: Name) -> Settle {
  as_of = @stamp(@last_version, 2)
  Settle { name: "s1", edition: 2, as_of, question: "water", given: "piped", choice }
}

// Gives a record a head that leaves it this many bytes short of the limit.
fn State.fill(edit self, id: Name, room: Size) {
  var record = @saved(@latest_version(id) else panic("it exists")).record
  record.set(0, Answer { items: [:text("")] })
  head = "x".repeat(max_record_bytes - room - json.encode(record).size)
  record.set(0, Answer { items: [:text(head)] })
  @save(id, record)
}

test "a record that would grow too large is skipped, by a settlement and by taking it back" {
  var state = with_piped(["h1", "h2"])
  state.fill("h1", "standpipe".size - "piped".size - 1)
  state.fill("h2", "standpipe".size - "piped".size)
  expect settle(edit state, state.piped_as("standpipe")) == Report { count: 1, skipped: ["h1"] }
  expect state.latest_version("h1") == 3

  state = with_piped(["h1", "h2"])
  expect settle(edit state, state.piped_as("tap")) == Report { count: 2 }
  state.fill("h1", "piped".size - "tap".size - 1)
  state.fill("h2", "piped".size - "tap".size)
  expect unsettle(edit state, "s1") == Report { count: 1, skipped: ["h1"] }
  expect state.latest_version("h1") == 5
}

test "a settlement that was cut short is finished after a revision, and reports what came since" {
  var state = with_piped(["h2", "h3", "h4"])
  request = state.piped_as("tap")
  state.begin_settlement(office(), request)
  _ = state.settle_next(office(), "s1")

  ann = access.device("ann")
  state.publish(office(), 3, steps_of(revisions[2]))
  state.submit(ann, "h1", none, sheet_of(1, `{'water':'piped'}`))
  for id in ["h2", "h3"] {
    state.submit(ann, id, none, sheet_of(1, `{'water':'piped','size':1}`))
  }

  expect settle(edit state, request) == Report { count: 2, skipped: ["h1", "h3"] }
}

test "a record that was skipped isn't reported if it's been clarified before the end" {
  var state = with_piped(["h1"])
  (request, ann) = (state.piped_as("tap"), access.device("ann"))
  state.submit(ann, "h1", none, sheet_of(1, `{'water':'piped','size':1}`))
  state.begin_settlement(office(), request)
  _ = state.settle_next(office(), "s1")
  state.submit(ann, "h1", state.stamp(2, 2), sheet_of(2, `{'water':'standpipe','size':1}`))
  expect settle(edit state, request) == Report {}
}

test "a settlement that was cut short is taken back whole, and isn't made again" {
  var state = with_piped(["h1", "h2"])
  request = state.piped_as("tap")
  state.begin_settlement(office(), request)
  _ = state.settle_next(office(), "s1")
  expect unsettle(edit state, "s1") == Report { count: 2 }
  expect settle(edit state, request) == Report { count: 2 } and state.last_version == 6
  expect [5, 6].all(version => state.saved(version).record == state.saved(1).record)
}
