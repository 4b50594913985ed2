// The request that lists flagged records.
import server/listener { Connection }
import server/store
import ./form { Form, QuestionId }
import ./reply { Counts, Listed, send }
import ./request { Flagged, Limit }
import ./revision { Name }
import ./search { Search }
import ./sheet { Dismissible }
import ./stamp { Version }
import ./state { database, State }
import ./syncing { select, show }

// The store gives up on a read that takes a minute.
const records_per_read = 20

// A listing keeps the form and the versions of the moment that it describes. A saved version never
// changes, so it can be read later, however long the listing takes.
pub fn flagged(edit connection: Connection, request: Flagged) {
  selected = select(request.edition, request.only)
  (begun, latest) =
    store.read_state(database.state(), state => (Listing(state, request), state.latest_versions()))

  var listing = begun
  for records in latest.chunks(records_per_read) {
    listing.add(store.read_state(database.state(), state => listing.find_in(state, records)))
  }

  for version in listing.page {
    record = store.read_state(
      database.state(),
      state => show(state, listing.form, version, request.edition, selected),
    )
    send(edit connection, :record(record))
  }

  send(edit connection, :listed(listing.listed))
}

pub type Listing {
  form: Frozen<Form>,
  search: Search,
  after: Text,
  limit: Limit,
  pub readonly page: List<Version> = [],
  pub readonly listed: Listed,
}

// A record that matches, by each of these questions and flags.
pub data Match { id: Name, version: Version, by: List<(QuestionId, Dismissible)> }

pub fn Listing.new(state: State, request: Flagged) -> Listing {
  layout = state.form.layout(request.edition)
  search = Search {
    edition: request.edition,
    flag: request.flag,
    question: request.question.map(name => sheet.field_named(layout, name).id),
    wanted: sheet.read_wanted(layout, request.wanted),
  }

  as_of = state.stamp(state.last_version, request.edition)
  Listing {
    form: state.form,
    search,
    after: request.after else "",
    limit: request.limit,
    listed: Listed { more: false, total: 0, counts: Map(), as_of },
  }
}

pub fn Listing.find_in(self, state: State, records: [(Name, Version)]) -> List<Match> {
  records.filter_map(((id, version)) => {
    by = @search.matches(@form, state.saved(version).record)
    if by.is_empty() { none } else { Match { id, version, by } }
  })
}

// The matches have to come in the order of their ids.
pub fn Listing.add(edit self, matches: [Match]) {
  for found in matches {
    @listed.total += 1
    for (question, flag) in found.by {
      name = @form.questions[question].name_in(@search.edition)
        else panic("a flag is on a question that the edition asks")
      edit count = @listed.counts.get_or_insert(name, Counts {})
      match flag {
        :ambiguous => count.ambiguous += 1
        :conflict => count.conflict += 1
      }
    }

    if found.id <= @after { continue }
    if @page.size < @limit { @page.push(found.version) } else { @listed.more = true }
  }
}
