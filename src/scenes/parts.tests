// Downloading only some questions, and sending such a part back.
import sim { one_of }
import tasks
import server/scenarios { power_loss, set_disk_fault, start }
import ./client {
  Follower, Marks, SeenMarks, Settlement, call, cursor_in, dismissal, exchange, fetch, fetch_as,
  fetch_request, flagged, hello, is_refused, outcomes, parsed, publish, publish_nothing, reason_for,
  settle, stamp_in, submission, submit, sync, token_of, version_of,
}
import ./replies {
  blank_record, conflict, fetched, hidden_phone, listed, merged, piped_flag, published, record_line,
  refusal, settled, synced, water_counts,
}
import ./setups {
  add_head, add_question, add_size, back_up, household, make_list, rename_question, restore, revise,
  split_piped, with_amal, with_server, with_short_form,
}

with scenarios, Marks = SeenMarks {}

const amal = `'head':'Amal','size':4,'phone':'111','water':'piped'`

// h1 was begun in edition 1, and then h2 in edition 2.
fn with_households(scenario: fn()) {
  with_short_form(false, () => {
    revise(2, [rename_question("size", "members"), make_list("phone"), split_piped])
    fetch_as("cy", 1, "h1").send(amal)
    fetch_as("cy", 2, "h2").send(`'head':'Omar','phone':['222','333'],'water':'well'`)
    scenario()
  })
}

// Leaves the label out of each version and cursor.
fn unlabeled(line: Str) -> Text { line.split('\'').map(part => part.cut('~').0).join("'") }

fn all_unlabeled(lines: [Text]) -> List<Text> { lines.map(line => unlabeled(line)) }

test "a fetch has only the answers and flags that it names, and the next has them all" {
  with_households(() => {
    replies = exchange([
      hello(token_of("ann")),
      fetch_request(2, only: `'members','head'`),
      fetch_request(2, only: `'head','members','head'`),
      fetch_request(2, only: `'water'`),
      fetch_request(2, only: ""),
      `{'op':'fetch','edition':2,'id':'h1'}`,
    ])

    expect replies[1] == replies[2]
    expect all_unlabeled(replies[2..].map(line => Marks.shorten(line))) == [
      fetched("1@2", `'head':'Amal','members':4`),
      fetched("1@2", "", piped_flag()),
      fetched("1@2", ""),
      fetched("1@2", `'head':'Amal','members':4,'phone':['111']`, piped_flag()),
    ]
  })
}

test "an old edition names questions in its own words, and is told what's hidden in them" {
  with_households(() => {
    expect unlabeled(fetch(1, "h2", only: `'phone'`))
      == record_line("record", "h2", "2@1", `'phone':'222'`, hidden_phone)
    expect unlabeled(fetch(1, "h2", only: `'size'`)) == blank_record("h2", "2@1")
  })
}

test "a listing matches by questions that it doesn't send, and can be settled from" {
  with_households(() => {
    replies = flagged(2, `'only':['head'],'where':{'members':4}` + each("", `,'question':'water'`))
    expect unlabeled(replies[0]) == fetched("1@2", `'head':'Amal'`)
    expect replies[1..] == [listed(1, water_counts(1, 0), "2@2")]
    expect stamp_in(flagged(2, `'only':['head']`)[0], "version")
      == version_of("h1", 2, only: `'head'`)
    expect settle(Settlement { as_of: "2@2", choice: "tap" }) == settled(1)
  })
}

test "only has to be a list of names that the edition asks" {
  with_households(() => {
    start = each(
      `{'op':'fetch','id':'h1'`,
      `{'op':'flagged'`,
      `{'op':'sync','records':[{'id':'h4','answers':{}}]`,
    )

    expect reason_for("ann", "{start},'edition':2,'only':['head','size']}") == "bad_answer"
    expect reason_for("ann", "{start},'edition':3,'only':[]}") == "unknown_edition"
    for only in ["'head'", "null", "\{}", "[7]", "['']", "[null]", "[['head']]"] {
      request = "{start},'edition':2,'only':{only}}"
      replies = exchange([hello(token_of("ann")), request, publish_nothing])
      expect outcomes(replies[1..]) == ["error bad_request"]
    }

    expect fetch(2, "h4") == refusal("unknown_record", "there is no record h4")
  })
}

test "a tablet catches up on some questions, and gets a record whose other answers changed" {
  with_households(() => {
    first = sync("ann", 1, limit: 1, only: `'head'`)
    expect all_unlabeled(first) == [fetched("1@1", `'head':'Amal'`), synced("1/2@1", more: true)]
    second = sync("ann", 1, cursor: cursor_in(first), limit: 1, only: `'head'`)
    expect all_unlabeled(second)
      == [record_line("record", "h2", "2@1", `'head':'Omar'`), synced("2@1")]

    fetch_as("bo", 1).send(`'head':'Amal','size':5,'phone':'111','water':'piped'`)
    expect all_unlabeled(sync("ann", 1, cursor: cursor_in(second), limit: 1, only: `'head'`))
      == [fetched("3@1", `'head':'Amal'`), synced("3@1")]
  })
}

test "a cursor goes on with fewer questions, and starts again with any other" {
  with_households(() => {
    cursor = cursor_in(sync("ann", 1, limit: 9, only: `'head','size'`))
    expect sync("ann", 1, cursor: cursor, only: each(`'size','head'`, `'size'`, "")).size == 1
    expect sync("ann", 1, cursor: cursor_in(sync("cy", 1, cursor: "0@1")), only: `'size'`).size == 1

    expect outcomes(sync("ann", 1, cursor: cursor, only: `'size','phone'`))
      == ["record h1", "record h2", "synced"]
    expect sync("cy", 1, cursor: cursor) == sync("cy", 1, cursor: "0@1")
  })
}

test "all of a sent record is saved, whatever only leaves out of the reply" {
  with_households(() => {
    sara = `'head':'Sara','size':2,'water':'piped'`
    expect all_unlabeled(sync("ann", 1, [submission("h3", "", sara)], limit: 0, only: `'head'`))
      == [record_line("merged", "h3", "3@1", `'head':'Sara'`), synced("0/3@1", more: true)]
    expect fetch(1, "h3") == record_line("record", "h3", "3@1", sara, piped_flag())
  })
}

test "it's a record's base that says what was left out, and not the only of its sync" {
  with_households(() => {
    part = submission("h1", version_of("h1", only: `'head'`), `'head':'Amina'`)
    reply = sync("ann", 1, [part], only: `'size','phone'`)[0]
    expect unlabeled(reply) == merged("3@1", `'size':4,'phone':'111'`)

    base = stamp_in(reply, "version")
    _ = sync("ann", 1, [submission("h1", base, `'size':5`)], only: "")
    expect fetch(1) == fetched("4@1", `'head':'Amina','size':5,'water':'piped'`, piped_flag())

    _ = sync("ann", 1, [submission("h1", "4@1", `'head':'Amina'`)], only: `'head'`)
    expect fetch(1) == fetched("5@1", `'head':'Amina'`)
  })
}

test "a part can be returned, edited and cleared without erasing the rest" {
  with_households(() => {
    base = version_of("h1", only: `'head','size'`)
    expect submit("ann", 1, base, household("Amal", 4)) == merged("1@1", amal, piped_flag())
    expect submit("ann", 1, version_of("h1", only: ""), "") == merged("1@1", amal, piped_flag())

    edited = `'head':'Amina','phone':'111','water':'piped'`
    expect submit("ann", 1, base, `'head':'Amina','phone':null`)
      == merged("3@1", edited, piped_flag())
  })
}

test "an answer to a question that was left out fills a blank, but replaces nothing" {
  with_households(() => {
    base = version_of("h1", only: `'head'`)
    fetch_as("bo", 1).send(`'head':'Amal','size':4`)
    answers = `'head':'Amal','size':4,'phone':'7'`
    expect submit("ann", 1, base, `'head':'Amal','size':5,'phone':'7'`)
      == merged("4@1", answers, conflict("size", "ann", 1, "5"))
    expect submit(
      "office",
      1,
      version_of("h1", only: `'head'`),
      `'head':'Amal'`,
      dismiss: dismissal("conflict", "size"),
    ) == merged("4@1", answers, conflict("size", "ann", 1, "5"))
  })
}

test "sends from two parts of one version don't take each other back, in any order" {
  with_households(() => {
    (heads, sizes) = (version_of("h1", only: `'head'`), version_of("h1", only: `'size'`))
    second = each(1, 2)
    _ = simulate(
      only: [],
      () => tasks.all(
        () => submit("ann", 1, heads, `'head':'Amina'`, send: 1),
        () => submit("ann", 1, sizes, `'size':5`, send: second),
        () => submit("ann", 1, "1@1", amal, send: 3),
      ),
    )

    edited = `'head':'Amina','size':5,'phone':'111','water':'piped'`
    expect fetch(1) == fetched("4@1", edited, piped_flag())
    expect submit("ann", 1, heads, `'head':'Amal'`, send: 4)
      == merged("5@1", `'head':'Amal','size':5,'phone':'111','water':'piped'`, piped_flag())
  })
}

test "a part is fetched though the disk is full, and its base works after a restore" {
  with_amal(_ => {
    backup = back_up()
    set_disk_fault(:full, optional: true)  // since nothing should be written
    base = version_of("h1", only: `'size'`)
    set_disk_fault(:ok)
    restore(backup)
    expect submit("ann", 1, base, `'size':5`) == merged("2@1", household("Amal", 5))
  })
}

// h1 is Amal, 4. The form has so many questions before size that asking for it has to be saved.
fn with_long_form(scenario: fn()) {
  with_server(() => {
    others = List.filled_by(159, n => add_question("q{n}", "text"))
    expect publish(1, [add_head, others.join(","), add_size]) == published(1)
    fetch_as("cy", 1).send(household("Amal", 4))
    scenario()
  })
}

test "whatever fails, a base that was given out for part of a long form works" {
  with_long_form(() => {
    replies = simulate(() => call("ann", fetch_request(1, only: `'size'`)))
    power_loss()
    start([])
    if replies is [reply] and reply.ends_with("'flags':[]}") {
      base = stamp_in(reply, "version")
      expect submit("ann", 1, base, `'size':5`) == merged("2@1", household("Amal", 5))
    } else {
      expect unlabeled(fetch(1, only: `'size'`)) == fetched("1@1", `'size':4`)
    }
  })
}

test "a restore loses a base for part of a long form, until someone asks for that part again" {
  with_long_form(() => {
    backup = back_up()
    base = version_of("h1", only: `'size'`)
    restore(backup)
    _ = version_of("h1", only: `'head','size'`)
    expect is_refused(submit("ann", 1, base, `'size':5`), "bad_base")

    expect simulate(only: [], () => tasks.map_index(2, _ => version_of("h1", only: `'size'`)))
      == [base, base]
    expect submit("ann", 1, base, `'size':5`) == merged("2@1", household("Amal", 5))
  })
}

fn draw_questions() -> List<Text> {
  all: List<Text> = ["head", "size", "q0"]
  all.filter(_ => Sim.below(3) > 0)
}

test "however a tablet's only changes, it catches up on each question that it asks for" (
  _run: u64,
) {
  with_long_form(() => {
    var team = Follower { edition: 1, cursor: "0@1" }, questions = draw_questions()
    ids = ["h1", "h2", "h3"]
    for id in ids { fetch_as("bo", 1, id).send(household(id, 0)) }
    for step in 1..=20 {
      if Sim.below(3) == 0 {
        fetch_as("bo", 1, one_of(ids)).send(household("Head {step}", step))
      }

      if Sim.below(3) == 0 { questions = draw_questions() }
      if team.pull(questions) { continue }
      for id in ids {
        answers = parsed(fetch(1, id))
        expect questions.all(question => {
          team.heard.get((id, question)) == answers.at("answers").at(question).json()
        })
      }
    }
  })
}
