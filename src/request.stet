// What a client may send. Each request is one line of JSON.
import json { Json }
import ./refusal { Refusal }
import ./revision { Edition, Step }

pub type Request = publish(Publish) | form(Describe)

pub Request is Json { tag = :member("op") }

pub data Publish { edition: Edition, steps: List<Step> }
pub data Describe { edition: Edition }

// Unknown members are refused, since a misspelled one would otherwise be dropped in silence.
pub fn parse(line: [u8]) -> Request {
  json.decode_strict<Request>(line) catch e { fail Refusal(:bad_request, e.public_message()) }
}
