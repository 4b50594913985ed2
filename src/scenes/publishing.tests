// Publishing editions of the form.
import tasks
import server/scenarios { power_loss, start }
import ./client { Marks, SeenMarks, call, publish }
import ./replies { published, refusal }
import ./setups { add_head, add_size, with_server }

with scenarios, Marks = SeenMarks {}

test "editions are published in order, survive a power failure, and can't be replaced" {
  with_server(() => {
    expect publish(2, [add_head]) == refusal("wrong_edition", "the next edition is 1")
    expect publish(1, [add_head]) == published(1)

    power_loss()
    start([])
    expect publish(1, [add_size]) == refusal("wrong_edition", "the next edition is 2")
    expect publish(1, [add_head]) == published(1)
  })
}

test "an edition's questions can be looked up" {
  with_server(() => {
    add_roof = `{'step':'add_question','question':'roof','kind':'choice','choices':['tin','grass']}`
    expect publish(1, [add_size, add_roof]) == published(1)
    expect call("ann", `{'op':'form','edition':1}`).join("")
      == `{'reply':'form','edition':1,'questions':[{'question':'size','kind':'integer','list':false},`
        + `{'question':'roof','kind':'choice','list':false,'choices':['grass','tin']}]}`
    expect call("ann", `{'op':'form','edition':2}`).join("")
      == refusal("unknown_edition", "edition 2 is not published")
  })
}

test "a revision with a bad step changes nothing" {
  with_server(() => {
    expect publish(1, [add_head, add_head])
      == refusal("bad_revision", "step 2: there is already a question head")
    expect publish(1, [add_head]) == published(1)
  })
}

test "when two revisions are published at once as the same edition, only one is accepted" {
  with_server(() => {
    replies =
      simulate(only: [], () => { tasks.map([add_head, add_size], step => publish(1, [step])) })

    expect replies.sorted() == [refusal("wrong_edition", "the next edition is 2"), published(1)]
  })
}
