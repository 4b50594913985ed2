// The request that lists flagged records.
import server/listener { Connection }
import server/store
import ./form { Form, QuestionId }
import ./records
import ./reply { Counts, Listed, send }
import ./request { Flagged }
import ./revision { Name }
import ./search { Search }
import ./sheet
import ./stamp { Version }
import ./state { database, State }

// All that a listing needs of the moment that it describes. A saved version never changes, so the
// page's records can be read later, however slowly the caller takes them.
pub data Listing { form: Frozen<Form>, page: List<Version>, listed: Listed }

pub fn flagged(edit connection: Connection, request: Flagged) {
  listing = store.read_state(database.state(), state => list(state, request))
  for version in listing.page {
    record = store.read_state(
      database.state(),
      state => records.show(state, listing.form, version, request.edition),
    )
    send(edit connection, :record(record))
  }

  send(edit connection, :listed(listing.listed))
}

pub fn list(state: State, request: Flagged) -> Listing {
  layout = state.form.layout(request.edition)
  search = Search {
    edition: request.edition,
    flag: request.flag,
    question: if request.question is some(name) {
      sheet.field_named(layout, name).id
    } else {
      none
    },
    wanted: sheet.read_wanted(layout, request.wanted),
  }

  var page = List<Version>(), more = false, total: Size = 0, counts = Map<QuestionId, Counts>()
  for (id, version) in state.latest_versions() {
    matches = search.matches(state.form, state.saved(version).record)
    if matches.is_empty() { continue }
    total += 1
    for (question, flag) in matches {
      edit count = counts.get_or_insert(question, Counts {})
      match flag {
        :ambiguous => count.ambiguous += 1
        :conflict => count.conflict += 1
      }
    }

    if request.after is some(after) and id <= after { continue }
    if page.size < request.limit { page.push(version) } else { more = true }
  }

  var named = Map<Name, Counts>()
  for name, field in layout.fields {
    if counts.get(field.id) is some(count) { named[name] = count }
  }

  as_of = state.stamp(state.last_version, request.edition)
  Listing { form: state.form, page, listed: Listed { more, total, counts: named, as_of } }
}
