// The requests by which a tablet gets and sends records, `fetch` and `sync`.
import format { Flat }
import server/listener { Connection }
import server/rules
import server/saved_state
import server/store
import ./access { Device }
import ./form { Form, Layout }
import ./refusal { Refusal }
import ./reply { Refused, Reply, Synced, Versioned, send }
import ./request { Fetch, Only, Sync, id_in, parse_record }
import ./revision { Edition, Name }
import ./selection { Selection }
import ./sheet
import ./stamp { Cursor, Stamp, Version }
import ./state { database, State }
import ./view

// Reads a request's `only`. No label is given out until it can be read back, even after a crash.
pub fn select(edition: Edition, only: Only) -> Selection {
  given = only else return :whole
  names = given else fail Refusal(:bad_request, "only has to be a list of names")
  selected = selection.read(database.state().form.layout(edition), names)
  if store.read_state(database.state(), state => state.selection(selected.label()) is none) {
    database.change(rules.no_caller(), (state, _) => state.remember(selected))
  }

  selected
}

pub fn fetch(request: Fetch) -> Versioned {
  show_latest(request.id, request.edition, select(request.edition, request.only))
}

fn show_latest(id: Name, edition: Edition, selected: Selection) -> Versioned {
  store.read_state(database.state(), state => {
    state.form.check_has(edition)
    version = state.latest_version(id) else fail Refusal(:unknown_record, "there is no record {id}")
    show(state, state.form, version, edition, selected)
  })
}

// The flags depend on the form's newest edition, so a listing passes the form that it counted by.
pub fn show(
  state: State,
  form: Form,
  version: Version,
  edition: Edition,
  selected: Selection,
) -> Versioned {
  saved = state.saved(version)
  Versioned {
    id: saved.id,
    version: state.stamp(version, edition, selected.label()),
    view: Flat(view.of(form, edition, selected.part_of(saved.record))),
  }
}

// Each record is saved and answered by itself, so a call that's cut off keeps its progress.
pub fn sync(edit connection: Connection, device: Device, request: Sync) {
  selected = select(request.edition, request.only)
  layout = database.state().form.layout(request.edition)
  var returned = Set<Version>()
  for written in request.records {
    reply = submit(device, layout, selected, written)
    if reply is :merged(record) { returned.add(record.version.version) }
    send(edit connection, reply)
  }

  send_changes(edit connection, request, selected, returned)
}

// Each step reads the state afresh. A record that changes meanwhile moves to the end, where this
// call or the next one finds it.
fn send_changes(
  edit connection: Connection,
  request: Sync,
  selected: Selection,
  returned: Set<Version>,
) {
  edition = request.edition
  var position = start_of(request, selected), count = 0, more = false
  while database.state().next_change(position) is some(version) {
    if not returned.has(version) {
      more = count == request.limit
      if more { break }
      record = store.read_state(
        database.state(),
        state => show(state, state.form, version, edition, selected),
      )
      send(edit connection, :record(record))
      count += 1
    }

    position = version
  }

  as_of = store.read_state(
    database.state(),
    state => state.stamp(state.last_version, edition, selected.label()),
  )
  send(edit connection, :synced(Synced { cursor: Cursor { position, as_of }, more }))
}

// A tablet that has moved to a new edition needs every record again. So does one whose cursor was
// lost when a backup was restored, or that now asks for a question that it has been going without.
fn start_of(request: Sync, selected: Selection) -> Version {
  cursor = request.cursor else return 0
  is_usable = cursor.as_of.edition == request.edition
    and store.read_state(database.state(), state => {
      state.has(cursor.as_of)
        and state.selection(cursor.as_of.label) is some(had)
        and had.covers(selected)
    })

  if is_usable { cursor.position } else { 0 }
}

fn submit(device: Device, layout: Layout, selected: Selection, written: [u8]) -> Reply {
  // An edit is only confirmed once the store has it on disk.
  claim if succeeds and result is :merged(_) { saved_state.Database.change returned _ }

  submission = parse_record(written) catch refusal {
    return :refused(Refused { id: id_in(written), refusal: Flat(refusal) })
  }

  id = submission.id
  {
    if submission.base is some(base) { check_edition(base, layout.edition) }
    sent = sheet.read(layout, submission.answers, submission.dismiss)
    database.change(rules.no_caller(), (state, _) => match submission.send {
      some(number) => state.submit_numbered(device, id, submission.base, number, sent)
      none => state.submit(device, id, submission.base, sent)
    })
  } catch Refusal(refusal) {
    return :refused(Refused { id, refusal: Flat(refusal) })
  }

  :merged(show_latest(id, layout.edition, selected))
}

// If a restore lost the edition that a record was fetched in, its answers are for another form, so
// this comes before they're checked.
fn check_edition(base: Stamp, edition: Edition) {
  if base.edition == edition and base.edition_mark != database.state().edition_mark(edition) {
    fail Refusal(:bad_base, "it was fetched in an edition {edition} that this server doesn't have")
  }
}
