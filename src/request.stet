// What a client may send. Each request is one line of JSON.
import json { Json }
import ./refusal { Refusal }
import ./revision { Edition, Name, Step }
import ./sends { SendNumber }
import ./sheet { Dismissal }
import ./stamp { Cursor, Stamp }

// The first line of a connection.
type Greeting = hello(Hello)

Greeting is Json { tag = :member("op") }

data Hello { token: Text }

pub type Request = publish(Publish) | form(Describe) | fetch(Fetch) | sync(Sync)

pub Request is Json { tag = :member("op") }

pub data Publish { edition: Edition, steps: List<Step> }
pub data Describe { edition: Edition }
pub data Fetch { edition: Edition, id: Name }

pub data Submission {
  id: Name,
  base: Stamp?,
  send: SendNumber?,
  answers: Map<Name, json.Tree>,
  dismiss: List<Dismissal> = [],
}

pub data Sync {
  edition: Edition,
  records: List<Submission> = [],
  cursor: Cursor?,
  limit: Limit = 100,  // how many of the changes since the cursor to send
}

pub type Limit = Int where 0 <= it <= 10_000

// Returns the token.
pub fn parse_hello(line: [u8]) -> Text {
  greeting = json.decode_strict<Greeting>(line) catch _ {
    fail Refusal(:unauthorized, "the first line has to be a hello with a token")
  }

  match greeting {
    :hello(hello) => hello.token
  }
}

// Unknown members are refused, since a misspelled one would otherwise be dropped in silence.
pub fn parse(line: [u8]) -> Request {
  json.decode_strict<Request>(line) catch e { fail Refusal(:bad_request, e.public_message()) }
}
