// The one way to make each request of the real main, and to read what it returns. The other files
// in this folder run it on a simulated network, disk and clock.
import json
import server/scenarios { close, write_bytes }
import ../samples { double_quoted, single_quoted }

// The tests leave the marks out of versions and cursors, and write them as in "7@2". This notes the
// marks in each reply, and puts the latest ones back into requests.
pub shared port Marks = SeenMarks { shorten, lengthen }

pub shared type SeenMarks {
  pub versions: Map<Text, Text> = Map(),
  pub editions: Map<Text, Text> = Map(),
}

pub fn SeenMarks.shorten(edit self, reply: Str) -> Text {
  with_stamps_changed(reply, (version, edition) => {
    (number, edition_number) = (version.cut('.').0, edition.cut('.').0)
    @versions[number] = version
    @editions[edition_number] = edition
    "{number}@{edition_number}"
  })
}

pub fn SeenMarks.lengthen(self, request: Str) -> Text {
  with_stamps_changed(request, (version, edition) => {
    "{@versions.get(version) else version}@{@editions.get(edition) else edition}"
  })
}

fn with_stamps_changed(line: Str, change: fn(Str, Str) -> Text) -> Text {
  var parts = List<Text>()
  for part in line.split('\'') {
    var pieces = List<Text>()
    for piece in part.split('/') {
      numbers = piece.cut('~').0
      (version, rest) = numbers.cut('@')
      label = piece[numbers.size..]
      pieces.push(if rest is some(edition) { change(version, edition) + label } else { copy piece })
    }

    parts.push(pieces.join("/"))
  }

  parts.join("'")
}

// ## Connections

pub fn token_of(device: Str) -> Text { "{device}-0123456789abcdef" }

pub fn hello(token: Str) -> Text { "\{'op':'hello','token':'{token}'}" }

// Sends lines on a new connection, and returns all the lines that come back. JSON is written with '
// for ", as in samples.tests.
pub fn exchange(lines: [Str]) -> List<Text> {
  connection = "connection-{Random.below(1 << 60)}"
  reply = write_bytes(connection, double_quoted(lines.join("\n") + "\n"), 10s)
  close(connection)
  single_quoted(reply.bytes().utf8_lossy()).lines().map(line => copy line)
}

// Signs in and sends one request. Returns the reply's lines, of which a fault may leave none.
pub fn call(device: Str, request: Str) -> List<Text> {
  lines = exchange([hello(token_of(device)), Marks.lengthen(request)])
  lines[min(1, lines.size)..].map(line => Marks.shorten(line))
}

// Returns the reason for which a request is an error, once it's seen that the connection is open.
pub fn reason_for(device: Str, request: Str) -> Text {
  lines = [hello(token_of(device)), Marks.lengthen(request), `{'op':'form','edition':1}`]
  replies = outcomes(exchange(lines.map(line => line[..])))
  expect replies.size == 3 and replies[2] == "form"
  replies[1].trim_prefix("error ")
}

fn object(members: [Text]) -> Text { "\{{members.join(",")}}" }

// ## Requests

pub fn publish(edition: Int, steps: [Str], by: Str = "office") -> Text {
  on_one_line = steps.join(",").replace("\n", "")
  call(by, "\{'op':'publish','edition':{edition},'steps':[{on_one_line}]}").join("\n")
}

pub const publish_nothing = `{'op':'publish','edition':1,'steps':[]}`

pub fn fetch_request(edition: Int, id: Str = "h1", only: Str? = none) -> Text {
  var members: List<Text> = ["'op':'fetch'", "'edition':{edition}", "'id':'{id}'"]
  if only is some(names) { members.push("'only':[{names}]") }
  object(members)
}

pub fn fetch(edition: Int, id: Str = "h1", only: Str? = none) -> Text {
  call("cy", fetch_request(edition, id, only)).join("\n")
}

pub fn fetch_each(edition: Int, ids: [Str]) -> List<Text> { ids.map(id => fetch(edition, id)) }

// All that an edition is sent of h1 but its id and version.
pub fn h1_in(edition: Int) -> Text { fetch(edition).cut_text("'answers':").1 else "no record" }

// The base that a tablet gets by fetching.
pub fn version_of(id: Str, edition: Int = 1, only: Str? = none) -> Text {
  stamp_in(fetch(edition, id, only), "version")
}

pub fn dismissal(flag: Str, question: Str) -> Text { "\{'flag':'{flag}','question':'{question}'}" }

// The base is empty for a new record.
pub fn submission(
  id: Str,
  base: Str,
  answers: Str,
  send: Int? = none,
  dismiss: Str? = none,
) -> Text {
  var members: List<Text> = ["'id':'{id}'", "'answers':\{{answers}}"]
  if not base.is_empty() { members.push("'base':'{base}'") }
  if send is some(number) { members.push("'send':{number}") }
  if dismiss is some(flags) { members.push("'dismiss':[{flags}]") }
  object(members)
}

// `only` has the names that go between its brackets.
pub fn sync(
  device: Str,
  edition: Int,
  records: [Text] = [],
  cursor: Str? = none,
  limit: Int? = none,
  only: Str? = none,
) -> List<Text> {
  var members: List<Text> = [
    "'op':'sync'",
    "'edition':{edition}",
    "'records':[{records.join(",")}]",
  ]
  if cursor is some(text) { members.push("'cursor':'{text}'") }
  if limit is some(count) { members.push("'limit':{count}") }
  if only is some(names) { members.push("'only':[{names}]") }
  call(device, object(members))
}

// Syncs one record, and returns the reply to that.
pub fn submit(
  device: Str,
  edition: Int,
  base: Str,
  answers: Str,
  id: Str = "h1",
  send: Int? = none,
  dismiss: Str? = none,
) -> Text {
  sync(device, edition, [submission(id, base, answers, send, dismiss)]).first() else "no reply"
}

// A tablet that does as it should: it submits each edit from the version that it fetched, with the
// next number if it uses them. Each has to be answered as merged.
pub data Tablet {
  device: Text,
  edition: Int,
  id: Text,
  base: Text,
  is_numbered: Bool,
  sends: Int = 0,
}

// If there's no such record, the tablet begins it.
pub fn fetch_as(device: Str, edition: Int, id: Str = "h1", is_numbered: Bool = false) -> Tablet {
  reply = fetch(edition, id)
  base = if reply.contains("'unknown_record'") { "" } else { stamp_in(reply, "version") }
  Tablet { device, edition, id, base, is_numbered }
}

pub fn Tablet.send(edit self, answers: Str, dismiss: Str = "") {
  @sends += 1
  send = if @is_numbered { some(@sends) } else { none }
  expect submit(@device, @edition, @base, answers, @id, send, dismiss)
    .starts_with(`{'reply':'merged'`)
}

// A tablet that only catches up, a record at a time. It keeps the last version that it got of each
// record, and the last that it heard of each answer that it asked for by name.
pub data Follower {
  edition: Int,
  cursor: Text,
  versions: Map<Text, Text> = Map(),
  heard: Map<(Text, Text), Text> = Map(),
}

// Returns whether there's more.
pub fn Follower.pull(edit self, questions: List<Text>? = none) -> Bool {
  only = questions.map(names => names.map(name => "'{name}'").join(","))
  replies = sync("cy", @edition, cursor: @cursor, limit: 1, only: only)
  for at, id in ids_in(replies) {
    @versions[id] = stamp_in(replies[at], "version")
    for question in questions else [] {
      @heard[(id, question)] = parsed(replies[at]).at("answers").at(question).json()
    }
  }

  @cursor = cursor_in(replies)
  parsed(replies[replies.size - 1]).at("more").bool()
}

pub fn flagged(edition: Int, members: Str = "") -> List<Text> {
  call(
    "ann",
    "\{'op':'flagged','edition':{edition}{if members.is_empty() { "" } else { "," }}{members}}",
  )
}

// A request to settle. `wanted` has the members of its `where`.
pub data Settlement {
  name: Text = "s1",
  edition: Int = 2,
  as_of: Text,
  question: Text = "water",
  given: Text = "piped",
  choice: Text,
  wanted: Text? = none,
}

pub fn Settlement.request(self) -> Text {
  var members: List<Text> = [
    "'op':'settle','name':'{@name}','edition':{@edition},'as_of':'{@as_of}'",
    "'question':'{@question}','given':'{@given}','choice':'{@choice}'",
  ]

  if @wanted is some(values) { members.push("'where':\{{values}}") }
  object(members)
}

pub fn settle(settlement: Settlement) -> Text { call("office", settlement.request()).join("\n") }

pub fn unsettle_request(name: Str) -> Text { "\{'op':'unsettle','name':'{name}'}" }

pub fn unsettle(name: Str) -> Text { call("office", unsettle_request(name)).join("\n") }

// ## Reading replies

pub fn parsed(line: Str) -> json.Doc { json.parse(double_quoted(line)) }

// A version, a cursor or an as_of of a reply that has just come, with the marks that it came with.
pub fn stamp_in(line: Str, member: Str) -> Text { Marks.lengthen(parsed(line).at(member).text()) }

pub fn cursor_in(replies: [Text]) -> Text { stamp_in(replies[replies.size - 1], "cursor") }

// The ids of the records that come before a sync's or a listing's last reply.
pub fn ids_in(replies: [Text]) -> List<Text> {
  replies[..replies.size - 1].map(line => Text(parsed(line).at("id").text()))
}

// Each reply's kind, along with its id and its reason if it has them.
pub fn outcomes(replies: [Text]) -> List<Text> {
  replies.map(line => {
    (head, message) = line.cut_text(",'message':")  // A message may have an apostrophe.
    reply = parsed(if message is none { head } else { head + "}" })
    names = ["reply", "id", "reason"].filter(name => reply.root().get(name) is not none)
    names.map(name => reply.at(name).json().replace(`"`, "")).join(" ")
  })
}

pub fn is_refused(reply: Str, reason: Str) -> Bool {
  reply.starts_with("\{'reply':'refused','id':'h1','reason':'{reason}'")
}
