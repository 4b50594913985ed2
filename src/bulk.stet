// The office's requests that change many records.
import server/rules
import server/store
import ./access { Office }
import ./reply { Report }
import ./request { Settle }
import ./state { database, State }

// Other writers wait for a change, and it may write only 64 MiB. A step writes 512 KiB at most.
const steps_per_change = 100

pub fn settle(office: Office, request: Settle) -> Report {
  database.change(rules.no_caller(), (state, _) => state.begin_settlement(office, request))
  while database.change(
    rules.no_caller(),
    (state, _) => settle_some(edit state, office, request),
  ) {}
  store.read_state(database.state(), state => state.settled(request.name))
}

// Returns false once the settlement is finished.
fn settle_some(edit state: State, office: Office, request: Settle) -> Bool {
  for _ in 0..steps_per_change {
    if not state.settle_next(office, request.name) { return false }
  }

  true
}
