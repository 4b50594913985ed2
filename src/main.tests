// Signing in, and what ends a connection. The rest of the protocol is tested in scenes/.
import server/scenarios { wait, write_bytes }
import ./samples { double_quoted }
import ./scenes/client {
  Marks, SeenMarks, exchange, hello, publish, publish_nothing, submit, token_of,
}
import ./scenes/replies { merged, published, refusal }
import ./scenes/setups { add_head, add_size, with_server, with_survey }

with scenarios, Marks = SeenMarks {}

test "a device is welcomed by its name" {
  with_server(() => {
    expect exchange([hello(token_of("ann"))])
      == [`{'reply':'welcome','device':'ann','newest_edition':0}`]
  })
}

test "nothing runs without a right token, and there's no second try" {
  with_server(() => {
    expect exchange([hello("guess"), hello(token_of("office")), publish_nothing])
      == [refusal("unauthorized", "the token is wrong")]
    expect exchange([publish_nothing, publish_nothing])
      == [refusal("unauthorized", "the first line has to be a hello with a token")]
    expect exchange([hello("x".repeat(2_000))]) == [refusal("too_large", "the line is too long")]
    expect publish(1, [add_head]) == published(1)
  })
}

// Tries each request with no hello, and after a hello whose token is wrong.
fn replies_to_a_stranger() -> List<List<Text>> {
  requests = [
    `{'op':'fetch','edition':1,'id':'h1'}`,
    `{'op':'form','edition':1}`,
    `{'op':'flagged','edition':1}`,
    `{'op':'sync','edition':1,'records':[{'id':'h1','answers':{}}]}`,
    publish_nothing,
  ]

  requests.map(request => exchange([request]))
    + requests.map(request => exchange([hello("guess"), request]))
}

test "a stranger is told the same, whether or not there's a form and a record" {
  var without_data: List<List<Text>> = []
  with_server(() => { without_data = replies_to_a_stranger() })
  with_survey(1, () => {
    expect submit("ann", 1, "", `'size':1`) == merged("1@1", `'size':1`)
    expect replies_to_a_stranger() == without_data
  })
}

test "a caller has a minute to sign in, and a tablet can then pause for longer" {
  with_server(() => {
    expect not write_bytes("stranger", "\{", 1s).is_closed()
    _ = write_bytes("tablet", double_quoted(hello(token_of("ann")) + "\n"), 1s)
    wait(70s)
    expect write_bytes("stranger", "", 1s).is_closed()
    expect not write_bytes("tablet", "", 1s).is_closed()
  })
}

test "a tablet can't revise the form" {
  with_server(() => {
    expect publish(1, [add_size], by: "ann")
      == refusal("forbidden", "only the office may revise the form")
    expect publish(1, [add_head]) == published(1)
  })
}

test "a line that isn't a request closes the connection, and the lines after it aren't run" {
  with_server(() => {
    reply = exchange([hello(token_of("office")), `{'op':'eat'}`, publish_nothing])
    expect reply.size == 2 and reply[1].starts_with(`{'reply':'error','reason':'bad_request'`)
    expect publish(1, [add_head]) == published(1)
  })
}
