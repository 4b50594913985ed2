import ./access
import ./samples { sheet_of, survey }

// The state of a new server, for the tests that run none.
pub fn empty() -> State { State {} }

test "an edit that an earlier release merged isn't merged again" {
  var state = State { form: Frozen.of(survey()) }
  ann = access.device("ann")
  state.submit(ann, "h1", none, sheet_of(1, `{'size':1}`))
  as_it_was_hashed = `["h1","ann",{"edition":1,"changed":[[1,[{"integer":2}]]],"dismissed":[]}]`
  state.receipts.insert((1, sha256.sha256(as_it_was_hashed)), Receipt {})

  base = Stamp { version: 1, edition: 1 }
  state.submit(ann, "h1", base, sheet_of(1, `{'size':2}`))
  expect state.last_version == 1
  state.submit(ann, "h1", base, sheet_of(1, `{'size':3}`))
  expect state.last_version == 2
}
