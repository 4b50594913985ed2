// These tests run the real main on a simulated network, disk and clock.
import tasks
import server/scenarios { power_loss, start, write_bytes }
import ./samples { double_quoted, single_quoted }

with scenarios

fn with_server(scenario: fn()) {
  scenarios.run(main, settings: ["--listen", "127.0.0.1:8090"], scenario)
}

// Sends a line on the named connection, which stays open. Returns what comes back, which is empty
// if nothing does. Both are written with ' for ", so that a test can put values in them.
fn send(connection: Str, line: Str) -> Text {
  reply = write_bytes(connection, "{double_quoted(line)}\n", 10s)
  single_quoted(reply.bytes().utf8_lossy().trim_end())
}

fn publish(connection: Str, edition: Int, steps: [Str]) -> Text {
  send(connection, "\{'op':'publish','edition':{edition},'steps':[{steps.join(",")}]}")
}

fn published(edition: Int) -> Text { "\{'reply':'published','edition':{edition}}" }

fn refusal(reason: Str, message: Str) -> Text {
  "\{'reply':'error','reason':'{reason}','message':'{message}'}"
}

const add_head = `{'step':'add_question','question':'head','kind':'text'}`
const add_size = `{'step':'add_question','question':'size','kind':'integer'}`

// ## Publishing

test "editions are published in order, survive a power failure, and can't be replaced" {
  with_server(() => {
    expect publish("office", 2, [add_head]) == refusal("wrong_edition", "the next edition is 1")
    expect publish("office", 1, [add_head]) == published(1)

    power_loss()
    start([])
    expect publish("later", 1, [add_size]) == refusal("wrong_edition", "the next edition is 2")
    expect publish("later", 1, [add_head]) == published(1)
  })
}

test "an edition's questions can be looked up" {
  with_server(() => {
    add_roof = `{'step':'add_question','question':'roof','kind':'choice','choices':['tin','grass']}`
    expect publish("office", 1, [add_size, add_roof]) == published(1)
    expect send("office", `{'op':'form','edition':1}`)
      == `{'reply':'form','edition':1,'questions':[{'question':'size','kind':'integer','list':false},`
        + `{'question':'roof','kind':'choice','list':false,'choices':['grass','tin']}]}`
    expect send("office", `{'op':'form','edition':2}`)
      == refusal("unknown_edition", "edition 2 is not published")
  })
}

test "a revision with a bad step changes nothing" {
  with_server(() => {
    expect publish("office", 1, [add_head, add_head])
      == refusal("bad_revision", "step 2: there is already a question head")
    expect publish("office", 1, [add_head]) == published(1)
  })
}

test "when two revisions are published at once as the same edition, only one is accepted" {
  with_server(() => {
    replies = simulate(only: [], () => {
      tasks.map([add_head, add_size], step => publish(step, 1, [step]))
    })

    expect replies.sorted() == [refusal("wrong_edition", "the next edition is 2"), published(1)]
  })
}

test "a line that isn't a request closes the connection, and the lines after it aren't run" {
  with_server(() => {
    reply = send("office", `{'op':'eat'}` + "\n" + `{'op':'publish','edition':1,'steps':[]}`)
    expect reply.starts_with(`{'reply':'error','reason':'bad_request'`) and reply.lines().size == 1
    expect publish("other", 1, [add_head]) == published(1)
  })
}
