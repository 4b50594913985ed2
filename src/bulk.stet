// The office's requests that change many records.
import server/rules
import server/store
import ./access { Office }
import ./reply { Report }
import ./request { Settle }
import ./revision { Name }
import ./state { database, Job }

pub fn settle(office: Office, request: Settle) -> Report {
  database.change(rules.no_caller(), (state, _) => state.begin_settlement(office, request))
  finish(office, :settle, request.name)
  store.read_state(database.state(), state => state.settled(request.name))
}

pub fn unsettle(office: Office, name: Name) -> Report {
  finish(office, :unsettle, name)
  store.read_state(database.state(), state => state.unsettled(name))
}

fn finish(office: Office, job: Job, name: Name) {
  while database.change(rules.no_caller(), (state, _) => state.advance(office, job, name)) {}
}
