// The office's requests that change many records.
import server/rules
import server/store
import ./access { Office }
import ./reply { Report }
import ./request { Settle }
import ./revision { Name }
import ./state { database, State }

// A change may write only 64 MiB, and a step may write 512 KiB.
const steps_per_change = 100

// Other writers wait for a change, and the store gives up on one that takes too long. A long list
// can take a good part of a second to translate.
const time_per_change = 100ms

pub fn settle(office: Office, request: Settle) -> Report {
  database.change(rules.no_caller(), (state, _) => state.begin_settlement(office, request))
  finish(office, :settle, request.name)
  store.read_state(database.state(), state => state.settled(request.name))
}

pub fn unsettle(office: Office, name: Name) -> Report {
  finish(office, :unsettle, name)
  store.read_state(database.state(), state => state.unsettled(name))
}

type Job = settle | unsettle

fn finish(office: Office, job: Job, name: Name) {
  while database.change(rules.no_caller(), (state, _) => advance(edit state, office, job, name)) {}
}

// Returns false once the job is finished.
fn advance(edit state: State, office: Office, job: Job, name: Name) -> Bool {
  began = Clock.monotonic()
  for _ in 0..steps_per_change {
    has_stepped = match job {
      :settle => state.settle_next(office, name)
      :unsettle => state.unsettle_next(office, name)
    }

    if not has_stepped { return false }
    if Clock.monotonic() - began >= time_per_change { break }
  }

  true
}
