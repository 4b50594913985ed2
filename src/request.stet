// What a client may send. Each request is one line of JSON.
import json { Json }
import ./numbered { SendNumber }
import ./outline
import ./refusal { Reason, Refusal }
import ./revision { Edition, Name, Step }
import ./sheet { Dismissal, Dismissible }
import ./stamp { Cursor, Stamp }

// The first line of a connection.
type Greeting = hello(Hello)

Greeting is Json { tag = :member("op") }

data Hello { token: Text }

pub type Request =
  | publish(Publish)
  | form(Describe)
  | fetch(Fetch)
  | sync(Sync)
  | flagged(Flagged)
  | settle(Settle)
  | unsettle(Unsettle)

pub Request is Json { tag = :member("op") }

pub data Publish { edition: Edition, steps: List<Step> }
pub data Describe { edition: Edition }
pub data Fetch { edition: Edition, id: Name, only: Only = none }

pub data Submission {
  id: Name,
  base: Stamp?,
  send: SendNumber?,
  answers: Map<Name, json.Tree>,
  dismiss: List<Dismissal> = [],
}

Submission is Json

pub data Sync {
  edition: Edition,
  records: List<List<u8>> = [],  // each as it was written, for `parse_record`
  cursor: Cursor?,
  limit: Limit = 100,  // how many of the changes since the cursor to send
  only: Only = none,
}

pub data Flagged {
  edition: Edition,
  flag: Dismissible?,
  question: Name?,
  wanted: Map<Name, json.Tree> = Map(),
  after: Text?,
  limit: Limit = 100,
  only: Only = none,
}

pub Flagged is Json { wanted as "where" }

pub data Settle {
  name: Name,
  edition: Edition,
  as_of: Stamp,
  question: Name,
  given: Name,
  choice: Name,
  wanted: Map<Name, json.Tree> = Map(),
}

pub Settle is Json { wanted as "where" }

pub data Unsettle { name: Name }

// The questions to send. It's none if it's left out, and some(none) if it's null, which is refused.
pub type Only = List<Name>??

pub type Limit = Int where 0 <= it <= 10_000

// Returns the token.
pub fn parse_hello(line: [u8]) -> Text {
  greeting = json.decode_strict<Greeting>(line) catch _ {
    fail Refusal(:unauthorized, "the first line has to be a hello with a token")
  }

  match greeting {
    :hello(hello) => hello.token
  }
}

// A sync's records are set aside unread, so that nothing in one of them can spoil the request.
pub fn parse(line: [u8]) -> Request {
  text = line.strip_prefix(byte_order_mark) else line
  place = outline.find_member(text, "records") else return decode<Request>(line, :bad_request)
  records =
    outline.items(text[place.from..place.end]) else return decode<Request>(line, :bad_request)
  var request = decode<Request>(concat([text[..place.from], "[]", text[place.end..]]), :bad_request)
  if edit request is :sync(sync) { sync.records = records }
  request
}

const byte_order_mark = "\u{feff}"

pub fn parse_record(record: [u8]) -> Submission { decode<Submission>(record, :bad_record) }

// Returns a record's id if that's valid, whatever else is wrong with the record.
pub fn id_in(record: [u8]) -> Name? {
  place = try outline.find_member(record, "id")
  json.decode_strict<Name>(record[place.from..place.end]) catch _ { none }
}

// Unknown members are refused, since a misspelled one would otherwise be dropped in silence.
fn decode<T: Json + Owned>(text: [u8], reason: Reason) -> T {
  json.decode_strict<T>(text) catch e { fail Refusal(reason, e.public_message()) }
}
