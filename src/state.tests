// Helpers for the tests that work on a State, and run no server.
import ./access
import ./samples { revisions, sheet_of, steps_of }

pub fn empty() -> State { State {} }

pub fn office() -> Office { access.device("office").as_office() }

// Sends h1, with a number or without.
pub fn send(edit state: State, device: Str, base: Stamp?, number: Int?, sheet: Sheet) {
  match number {
    some(given) => state.submit_numbered(access.device(device), "h1", base, given, sheet)
    none => state.submit(access.device(device), "h1", base, sheet)
  }
}

// The sample survey is published, and Ann has begun each of these records in edition 1, with the
// choice piped that edition 2 splits.
pub fn with_piped(ids: [Name], newest: Size = 2) -> State {
  var state = State {}
  for edition in 1..=newest {
    state.publish(office(), edition, steps_of(revisions[edition - 1]))
  }

  for id in ids {
    state.submit(access.device("ann"), id, none, sheet_of(1, `{'water':'piped'}`))
  }

  state
}

// These take all of a job's steps.
pub fn settle(edit state: State, request: Settle) -> Report {
  state.begin_settlement(office(), request)
  while state.settle_next(office(), request.name) {}
  state.settled(request.name)
}

pub fn unsettle(edit state: State, name: Name) -> Report {
  while state.unsettle_next(office(), name) {}
  state.unsettled(name)
}
