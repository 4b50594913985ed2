// These tests run the real main on a simulated network, disk and clock.
import tasks
import server/scenarios { close, power_loss, start, write_bytes }
import ./samples { double_quoted, single_quoted }

with scenarios

fn token_of(device: Str) -> Text { "{device}-0123456789abcdef" }

fn with_server(scenario: fn()) {
  tokens = ["office", "ann", "bo", "cy"].map(device => "{device}:{token_of(device)}").join(",")
  scenarios.run(main, settings: ["--listen", "127.0.0.1:8090", "TOKENS={tokens}"], scenario)
}

fn hello(token: Str) -> Text { "\{'op':'hello','token':'{token}'}" }

// Sends lines on a new connection, and returns all the lines that come back. JSON is written with '
// for ", as in samples.tests.
fn exchange(lines: [Str]) -> List<Text> {
  connection = "connection-{Random.below(1 << 60)}"
  reply = write_bytes(connection, double_quoted(lines.join("\n") + "\n"), 10s)
  close(connection)
  single_quoted(reply.bytes().utf8_lossy()).lines().map(line => copy line)
}

// Signs in and sends one request. Returns the reply's lines, of which a fault may leave none.
fn call(device: Str, request: Str) -> List<Text> {
  lines = exchange([hello(token_of(device)), request])
  copy lines[min(1, lines.size)..]
}

fn publish(edition: Int, steps: [Str], by: Str = "office") -> Text {
  call(by, "\{'op':'publish','edition':{edition},'steps':[{steps.join(",")}]}").join("\n")
}

fn published(edition: Int) -> Text { "\{'reply':'published','edition':{edition}}" }

fn refusal(reason: Str, message: Str) -> Text {
  "\{'reply':'error','reason':'{reason}','message':'{message}'}"
}

const add_head = `{'step':'add_question','question':'head','kind':'text'}`
const add_size = `{'step':'add_question','question':'size','kind':'integer'}`
const publish_nothing = `{'op':'publish','edition':1,'steps':[]}`

// ## Signing in

test "a device is welcomed by its name" {
  with_server(() => {
    expect exchange([hello(token_of("ann"))])
      == [`{'reply':'welcome','device':'ann','newest_edition':0}`]
  })
}

test "nothing runs without a right token, and there's no second try" {
  with_server(() => {
    expect exchange([hello("guess"), hello(token_of("office")), publish_nothing])
      == [refusal("unauthorized", "the token is wrong")]
    expect exchange([publish_nothing, publish_nothing])
      == [refusal("unauthorized", "the first line has to be a hello with a token")]
    expect exchange([hello("x".repeat(2_000))]) == [refusal("too_large", "the line is too long")]
    expect publish(1, [add_head]) == published(1)
  })
}

test "a tablet can't revise the form" {
  with_server(() => {
    expect publish(1, [add_size], by: "ann")
      == refusal("forbidden", "only the office may revise the form")
    expect publish(1, [add_head]) == published(1)
  })
}

// ## Publishing

test "editions are published in order, survive a power failure, and can't be replaced" {
  with_server(() => {
    expect publish(2, [add_head]) == refusal("wrong_edition", "the next edition is 1")
    expect publish(1, [add_head]) == published(1)

    power_loss()
    start([])
    expect publish(1, [add_size]) == refusal("wrong_edition", "the next edition is 2")
    expect publish(1, [add_head]) == published(1)
  })
}

test "an edition's questions can be looked up" {
  with_server(() => {
    add_roof = `{'step':'add_question','question':'roof','kind':'choice','choices':['tin','grass']}`
    expect publish(1, [add_size, add_roof]) == published(1)
    expect call("ann", `{'op':'form','edition':1}`).join("")
      == `{'reply':'form','edition':1,'questions':[{'question':'size','kind':'integer','list':false},`
        + `{'question':'roof','kind':'choice','list':false,'choices':['grass','tin']}]}`
    expect call("ann", `{'op':'form','edition':2}`).join("")
      == refusal("unknown_edition", "edition 2 is not published")
  })
}

test "a revision with a bad step changes nothing" {
  with_server(() => {
    expect publish(1, [add_head, add_head])
      == refusal("bad_revision", "step 2: there is already a question head")
    expect publish(1, [add_head]) == published(1)
  })
}

test "when two revisions are published at once as the same edition, only one is accepted" {
  with_server(() => {
    replies =
      simulate(only: [], () => { tasks.map([add_head, add_size], step => publish(1, [step])) })

    expect replies.sorted() == [refusal("wrong_edition", "the next edition is 2"), published(1)]
  })
}

test "a line that isn't a request closes the connection, and the lines after it aren't run" {
  with_server(() => {
    reply = exchange([hello(token_of("office")), `{'op':'eat'}`, publish_nothing])
    expect reply.size == 2 and reply[1].starts_with(`{'reply':'error','reason':'bad_request'`)
    expect publish(1, [add_head]) == published(1)
  })
}
