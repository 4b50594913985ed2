// Who is calling, and what they may do.
import net
import server/auth_throttle
import server/config
import ./refusal { Refusal }

const office_name = "office"

// Only `sign_in` makes one, so code that's given a Device knows that its token was right.
pub type Device { pub readonly name: Text }

// The permission to revise the form, and to settle flags in bulk.
pub check Office {}

pub fn sign_in(socket: net.Conn, token: Str, tokens: config.Tokens) -> Device {
  claim if succeeds {
    any auth_throttle.verify_token_text(_, given, _) returned verdict {
      given == token and verdict is :valid(name) and name == result.name
    }
  }

  match auth_throttle.verify_token_text(socket, token, tokens) {
    :valid(name) => Device { name }
    :invalid => fail Refusal(:unauthorized, "the token is wrong")
    :try_later => fail Refusal(:unauthorized, "too many wrong tokens, so try later")
  }
}

pub fn Device.as_office(self, to: Str = "revise the form") -> Office {
  claim succeeds == (@name == "office")

  if @name != office_name { fail Refusal(:forbidden, "only the office may {to}") }

  Office {}
}
