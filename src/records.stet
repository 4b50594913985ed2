// The requests that read and write records.
import format { Flat }
import server/listener { Connection }
import server/rules
import server/store
import ./access { Device }
import ./form { Layout }
import ./refusal { Refusal }
import ./reply { Refused, Reply, Versioned, send }
import ./request { Submission, Sync }
import ./revision { Edition, Name }
import ./sheet
import ./stamp { Stamp, Version }
import ./state { database, State }
import ./view

pub fn fetch(id: Name, edition: Edition) -> Versioned {
  store.read_state(database.state(), state => {
    state.form.check_has(edition)
    version = state.latest_version(id) else fail Refusal(:unknown_record, "there is no record {id}")
    show(state, version, edition)
  })
}

fn show(state: State, version: Version, edition: Edition) -> Versioned {
  saved = state.saved(version)
  Versioned {
    id: saved.id,
    version: Stamp { version, edition },
    view: Flat(view.of(state.form, edition, saved.record)),
  }
}

// Each record is saved and answered by itself, so a call that's cut off keeps its progress.
pub fn sync(edit connection: Connection, device: Device, request: Sync) {
  layout = database.state().form.layout(request.edition)
  for submission in request.records { send(edit connection, submit(device, layout, submission)) }

  send(edit connection, :synced)
}

fn submit(device: Device, layout: Layout, submission: Submission) -> Reply {
  id = submission.id
  {
    sent = sheet.read(layout, submission.answers)
    database.change(
      rules.no_caller(),
      (state, _) => state.submit(device, id, submission.base, sent),
    )
  } catch Refusal(refusal) {
    return :refused(Refused { id, refusal: Flat(refusal) })
  }

  :merged(fetch(id, layout.edition))
}
