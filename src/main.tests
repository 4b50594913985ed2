// These tests run the real main on a simulated network, disk and clock.
import sim { one_of }
import tasks
import server/scenarios { kill, power_loss, set_disk_fault, start, wait, write_bytes }
import ./samples { double_quoted, single_quoted }
import ./scenes/client {
  Follower, Marks, SeenMarks, Settlement, call, cursor_in, dismissal, exchange, fetch, fetch_as,
  fetch_each, fetch_request, flagged, h1_in, hello, ids_in, is_refused, outcomes, parsed, publish,
  publish_nothing, reason_for, settle, stamp_in, submission, submit, sync, token_of, unsettle,
  unsettle_request, version_of,
}
import ./scenes/replies {
  ambiguous, blank_record, conflict, fetched, hidden_phone, listed, merged, piped_flag, published,
  record_line, refusal, settled, showing, synced, unsettled, water_counts,
}
import ./scenes/setups {
  add_choice_question, add_head, add_question, add_size, back_up, everything, home, household,
  make_list, remove_question, rename_question, restore, revise, s1, split, split_piped, stands_at,
  with_amal, with_ambiguous_water, with_large_village, with_server, with_short_form, with_survey,
  with_villages,
}

with scenarios, Marks = SeenMarks {}

test "a device is welcomed by its name" {
  with_server(() => {
    expect exchange([hello(token_of("ann"))])
      == [`{'reply':'welcome','device':'ann','newest_edition':0}`]
  })
}

test "nothing runs without a right token, and there's no second try" {
  with_server(() => {
    expect exchange([hello("guess"), hello(token_of("office")), publish_nothing])
      == [refusal("unauthorized", "the token is wrong")]
    expect exchange([publish_nothing, publish_nothing])
      == [refusal("unauthorized", "the first line has to be a hello with a token")]
    expect exchange([hello("x".repeat(2_000))]) == [refusal("too_large", "the line is too long")]
    expect publish(1, [add_head]) == published(1)
  })
}

// Tries each request with no hello, and after a hello whose token is wrong.
fn replies_to_a_stranger() -> List<List<Text>> {
  requests = [
    `{'op':'fetch','edition':1,'id':'h1'}`,
    `{'op':'form','edition':1}`,
    `{'op':'flagged','edition':1}`,
    `{'op':'sync','edition':1,'records':[{'id':'h1','answers':{}}]}`,
    publish_nothing,
  ]

  requests.map(request => exchange([request]))
    + requests.map(request => exchange([hello("guess"), request]))
}

test "a stranger is told the same, whether or not there's a form and a record" {
  var without_data: List<List<Text>> = []
  with_server(() => { without_data = replies_to_a_stranger() })
  with_survey(1, () => {
    expect submit("ann", 1, "", `'size':1`) == merged("1@1", `'size':1`)
    expect replies_to_a_stranger() == without_data
  })
}

test "a caller has a minute to sign in, and a tablet can then pause for longer" {
  with_server(() => {
    expect not write_bytes("stranger", "\{", 1s).is_closed()
    _ = write_bytes("tablet", double_quoted(hello(token_of("ann")) + "\n"), 1s)
    wait(70s)
    expect write_bytes("stranger", "", 1s).is_closed()
    expect not write_bytes("tablet", "", 1s).is_closed()
  })
}

test "a tablet can't revise the form" {
  with_server(() => {
    expect publish(1, [add_size], by: "ann")
      == refusal("forbidden", "only the office may revise the form")
    expect publish(1, [add_head]) == published(1)
  })
}

test "a line that isn't a request closes the connection, and the lines after it aren't run" {
  with_server(() => {
    reply = exchange([hello(token_of("office")), `{'op':'eat'}`, publish_nothing])
    expect reply.size == 2 and reply[1].starts_with(`{'reply':'error','reason':'bad_request'`)
    expect publish(1, [add_head]) == published(1)
  })
}

test "flagged records are listed in pages, each with the counts of them all" {
  with_villages(() => {
    expect flagged(2, `'limit':2`)
      == fetch_each(2, ["h1", "h2"]) + [listed(3, water_counts(3, 0), more: true)]
    expect flagged(2, `'limit':2,'after':'h2'`) == [fetch(2, "h3"), listed(3, water_counts(3, 0))]
    expect flagged(2, `'limit':3`).last() == listed(3, water_counts(3, 0))
    expect flagged(2, `'limit':0,'after':'h3'`) == [listed(3, water_counts(3, 0))]
  })
}

test "a listing is narrowed by what its own edition displays" {
  with_villages(() => {
    expect flagged(2, `'where':{'village':'Kafr'}`)
      == fetch_each(2, ["h1", "h2"]) + [listed(2, water_counts(2, 0))]
    expect flagged(2, each(`'where':{'water':'tap'}`, `'question':'village'`, `'flag':'conflict'`))
      == [listed(0, "")]
    expect flagged(1, `'where':{'water':'piped'}`)
      == fetch_each(1, ["h1", "h2", "h3"]) + [listed(3, water_counts(3, 0), "4@1")]
  })
}

test "a listing is in the byte order of its ids" {
  with_villages(() => {
    for id in ["😀", "\u{ffee}", "é", "h10", "h1\\u0000", "Z"] {
      fetch_as("bo", 1, id).send(`'water':'piped'`)
    }

    ids = ids_in(flagged(2, `'after':'H'`))
    expect ids == ["Z", "h1", "h1\u{0}", "h10", "h2", "h3", "é", "\u{ffee}", "😀"]
  })
}

test "a listing is refused if its edition has no such question or value" {
  with_villages(() => {
    members = each(
      `'question':'source'`,
      `'where':{'source':'tap'}`,
      `'where':{'water':'piped'}`,
      `'where':{'water':['tap']}`,
      `'where':{'village':7}`,
      `'where':{'village':null}`,
    )

    expect reason_for("ann", "\{'op':'flagged','edition':2,{members}}") == "bad_answer"
    expect reason_for("ann", `{'op':'flagged','edition':3}`) == "unknown_edition"
    expect outcomes(flagged(2, `'flag':'hidden'`)) == ["error bad_request"]
  })
}

test "a listing describes one moment, whatever is saved while the caller reads it" {
  with_villages(() => {
    for id in ["g1", "g2", "g3"] {
      fetch_as("ann", 1, id).send(home("x".repeat(100_000), "piped"))
    }

    at_first = flagged(1)
    lines = "{hello(token_of("bo"))}\n\{'op':'flagged','edition':1}\n"
    first = write_bytes("tablet", double_quoted(lines), 0s)
    wait(1s)
    fetch_as("bo", 2, "h2").send(home("Tal", "tap"))
    expect publish(3, [remove_question("water")]) == published(3)

    all = concat([first.bytes(), write_bytes("tablet", "", 10s).bytes()])
    expect Marks.shorten(single_quoted(all.utf8_lossy())).lines()[1..].join("\n")
      == at_first.join("\n")
  })
}

test "a settlement is an ordinary edit, and is only made once" {
  with_villages(() => {
    expect settle(s1) == settled(2)
    expect fetch(2) == fetched("5@2", home("Kafr", "standpipe"))
    expect sync("cy", 1, cursor: "4@1") == [
      record_line("record", "h1", "5@1", home("Kafr", "piped")),
      record_line("record", "h2", "6@1", home("Kafr", "piped")),
      synced("6@1"),
    ]
    expect submit("ann", 1, "1@1", home("Kafr", "piped")) == merged("5@1", home("Kafr", "piped"))

    before = everything()
    kill()
    start([])
    expect settle(s1) == settled(2)
    expect reason_for("office", Settlement { ..s1, choice: "tap" }.request()) == "bad_settlement"
    expect reason_for("ann", s1.request()) == "forbidden"
    expect everything() == before
  })
}

test "a settlement skips the records that were begun or changed since the listing" {
  with_villages(() => {
    fetch_as("ann", 1, "h5").send(home("Kafr", "piped"))
    fetch_as("bo", 1, "h3").send(home("Kafr", "piped"))
    fetch_as("bo", 1, "h6").send(home("Tal", "piped"))
    expect settle(s1) == settled(2, "'h3','h5'")
    expect ids_in(flagged(2)) == ["h3", "h5", "h6"]

    fetch_as("bo", 2, "h3").send(home("Kafr", "tap"))
    expect settle(s1) == settled(2, "'h3','h5'")
  })
}

test "a settlement that's refused changes nothing, and uses up no name" {
  with_villages(() => {
    before = everything()
    for (settlement, reason) in [
      (Settlement { ..s1, as_of: "4@1" }, "bad_base"),
      (Settlement { ..s1, as_of: "5@2" }, "bad_base"),
      (Settlement { ..s1, edition: 1, as_of: "4@1" }, "outdated_edition"),
      (Settlement { ..s1, edition: 3 }, "unknown_edition"),
      (Settlement { ..s1, question: "source" }, "bad_answer"),
      (Settlement { ..s1, question: "village" }, "bad_answer"),
      (Settlement { ..s1, choice: "piped" }, "bad_answer"),
      (Settlement { ..s1, wanted: `'village':['Kafr']` }, "bad_answer"),
    ] {
      expect reason_for("office", settlement.request()) == reason
    }

    expect reason_for("ann", s1.request()) == "forbidden"
    expect everything() == before
    expect settle(s1) == settled(2)
  })
}

test "a settlement's name is only used again for the same settlement, however it's written" {
  with_villages(() => {
    expect settle(s1) == settled(2)
    for other in [
      Settlement { ..s1, as_of: "3@2" },
      Settlement { ..s1, edition: 3 },
      Settlement { ..s1, question: "source" },
      Settlement { ..s1, given: "well" },
      Settlement { ..s1, wanted: `'village':'Tal'` },
      Settlement { ..s1, wanted: none },
    ] {
      expect reason_for("office", other.request()) == "bad_settlement"
    }

    expect settle(Settlement { ..s1, wanted: `'village': 'K\u0061fr'` }) == settled(2)
  })
}

test "a listing that a restore lost can't be settled from, and nor can an outdated one" {
  with_villages(() => {
    first = stamp_in(flagged(2, `'limit':0`)[0], "as_of")
    backup = back_up()
    fetch_as("bo", 1, "h4").send(home("Tal", "well"))
    lost = stamp_in(flagged(2, `'limit':0`)[0], "as_of")

    restore(backup)
    fetch_as("bo", 1, "h3").send(home("Deir", "piped"))
    expect reason_for("office", Settlement { ..s1, as_of: lost }.request()) == "bad_base"
    expect reason_for("office", Settlement { ..s1, choice: "piped" }.request()) == "bad_answer"
    expect reason_for("office", unsettle_request("s1")) == "bad_settlement"
    expect settle(Settlement { ..s1, as_of: first }) == settled(2)

    expect publish(3, []) == published(3)
    expect reason_for("office", Settlement { ..s1, name: "s2" }.request()) == "outdated_edition"
    expect settle(s1) == settled(2)
  })
}

test "a late edit conflicts with a settlement, which then isn't taken back from that record" {
  with_villages(() => {
    expect settle(s1) == settled(2)
    _ = submit("ann", 1, "1@1", home("Kafr", "well"))
    flag = conflict("water", "ann", 1, "'well'")
    in_conflict = fetched("7@2", home("Kafr", "standpipe"), flag)
    expect flagged(2, `'flag':'conflict'`) == [in_conflict, listed(1, water_counts(0, 1), "7@2")]

    expect reason_for("ann", unsettle_request("s1")) == "forbidden"
    expect unsettle("s1") == unsettled(1, "'h1'")
    expect fetch(2) == in_conflict
  })
}

test "taking back keeps an edit that agreed, and edits of other answers, even after a revision" {
  with_villages(() => {
    expect settle(s1) == settled(2)
    expect submit("ann", 2, "1@2", home("Kafr", "standpipe"), send: each(none, some(1)))
      == merged("5@2", home("Kafr", "standpipe"))
    fetch_as("bo", 2, "h2").send(home("Tal", "standpipe"))
    revise(3, [rename_question("water", "source")])

    kill()
    start([])
    expect unsettle("s1") == unsettled(1, "'h1'")
    expect fetch_each(3, ["h1", "h2"]) == [
      fetched("5@3", `'village':'Kafr','source':'standpipe'`),
      record_line(
        "record",
        "h2",
        "8@3",
        `'village':'Tal'`,
        ambiguous("source", "piped", 3, `'standpipe','tap'`),
      ),
    ]

    before = everything()
    expect settle(s1) == settled(2)
    expect unsettle("s1") == unsettled(1, "'h1'")
    expect everything() == before
  })
}

test "taking back skips an answer that was changed back, or whose flag was dismissed" {
  with_villages(() => {
    expect settle(s1) == settled(2)
    late = conflict("water", "office", 2, "null")
    (flag, version, flags) = each(("conflict", "5@2", Text("")), ("ambiguous", "7@2", late))
    expect submit("office", 2, "1@2", `'village':'Kafr'`, dismiss: dismissal(flag, "water"))
      == merged(version, home("Kafr", "standpipe"), flags)
    fetch_as("bo", 2, "h2").send(home("Kafr", "tap"))
    fetch_as("bo", 2, "h2").send(home("Kafr", "standpipe"))
    expect unsettle("s1") == unsettled(0, "'h1','h2'")
  })
}

test "a retry, an unchanged copy and a refused record are no edits of a settled answer" {
  with_villages(() => {
    _ = submit("ann", 1, "", home("Kafr", "piped"), id: "h5", send: 1)
    expect settle(Settlement { ..s1, as_of: "5@2" }) == settled(3)
    _ = submit("ann", 1, "", home("Kafr", "piped"))
    _ = submit("bo", 2, "6@2", home("Kafr", "standpipe"))
    expect is_refused(submit("bo", 2, "6@2", home("x".repeat(256 << 10), "tap")), "too_large")
    _ = submit("ann", 1, "", home("Tal", "piped"), id: "h5", send: 2)
    expect unsettle("s1") == unsettled(3)
  })
}

test "what's taken back can be settled again, and the first settlement then leaves it alone" {
  with_villages(() => {
    expect settle(s1) == settled(2) and unsettle("s1") == unsettled(2)
    as_tap = Settlement { ..s1, choice: "tap" }
    expect settle(Settlement { ..as_tap, name: "s2" }) == settled(0, "'h1','h2'")
    expect ids_in(flagged(2)) == ["h1", "h2", "h3"]
    expect settle(Settlement { ..as_tap, name: "s3", as_of: "8@2" }) == settled(2)
    expect settle(s1) == settled(2) and unsettle("s1") == unsettled(2)
    expect unsettle("s2") == unsettled(0)
    expect fetch(2) == fetched("9@2", home("Kafr", "tap"))
  })
}

test "in a list, a value is only settled if it could itself mean the choice" {
  with_server(() => {
    revise(1, [add_choice_question("fuel", `'wood','other'`, is_list: true)])
    revise(2, [split("fuel", "other", "other", "gas")])
    revise(3, [split("fuel", "other", "other", "dung")])
    fetch_as("ann", 1, "k1").send(`'fuel':['other','wood']`)
    fetch_as("ann", 2, "k2").send(`'fuel':['other']`)
    fetch_as("ann", 3, "k3").send(`'fuel':['other']`)
    expect flagged(3).last() == listed(2, `'fuel':{'ambiguous':2,'conflict':0}`, "3@3")

    as_gas = Settlement {
      edition: 3,
      as_of: "3@3",
      question: "fuel",
      given: "other",
      choice: "gas",
    }

    expect settle(as_gas) == settled(1)
    expect fetch_each(3, ["k1", "k2", "k3"]) == [
      record_line("record", "k1", "4@3", `'fuel':['gas','wood']`),
      record_line("record", "k2", "2@3", "", ambiguous("fuel", "other", 3, `'dung','other'`)),
      record_line("record", "k3", "3@3", `'fuel':['other']`),
    ]

    expect unsettle("s1") == unsettled(1)
    flag = ambiguous("fuel", "other", 3, `'dung','gas','other'`)
    expect fetch(3, "k1") == record_line("record", "k1", "5@3", `'fuel':['wood']`, flag)
  })
}

test "whatever fails, resending a settlement finishes the job once, and reports all of it" {
  set_time_limit(120s)
  with_large_village(request => {
    reply = simulate(() => settle(request))
    if reply.contains("'settled'") { expect reply == settled(120, "'h3'") and stands_at(1, 243) }
    expect settle(request) == settled(120, "'h3'")
    power_loss()
    start([])
    expect stands_at(1, 243)
  })
}

test "whatever fails, resending an unsettle finishes the job once, and reports all of it" {
  set_time_limit(120s)
  with_large_village(request => {
    _ = settle(request)
    fetch_as("bo", 2).send(home("Kafr", "tap"))
    reply = simulate(() => unsettle("s1"))
    if reply.contains("'unsettled'") {
      expect reply == unsettled(119, "'h1'") and stands_at(120, 363)
    }

    expect unsettle("s1") == unsettled(119, "'h1'")
    power_loss()
    start([])
    expect stands_at(120, 363)
  })
}

test "a settlement that's sent twice at once is made once, and loses no edit that races it" {
  set_time_limit(120s)
  with_large_village(request => {
    (replies, _) = simulate(
      only: [],
      () => tasks.all(
        () => tasks.map_index(2, _ => settle(request)),
        () => {
          if Sim.below(2) == 0 { _ = fetch(1) }  // Otherwise the edit nearly always comes first.
          submit("bo", 1, "1@1", home("Kafr", "well"))
        },
      ),
    )

    expect replies[0] == replies[1]
    if replies[0] == settled(119, "'h3'") {
      expect h1_in(2) == showing(home("Kafr", "well"))
      expect stands_at(1, 243)
    } else {
      expect replies[0] == settled(120, "'h3'")
      expect fetch(2).contains(home("Kafr", "standpipe")) and fetch(2).contains(`'sent':'well'`)
    }
  })
}

test "an edit that races the taking back of a settlement isn't erased" {
  with_villages(() => {
    _ = settle(s1)
    (replies, _) = simulate(
      only: [],
      () => tasks.all(
        () => tasks.map_index(2, _ => unsettle("s1")),
        () => submit("bo", 2, "1@2", home("Kafr", "standpipe")),
      ),
    )

    expect replies[0] == replies[1] and [unsettled(2), unsettled(1, "'h1'")].has(replies[0])
    expect h1_in(2) == showing(home("Kafr", "standpipe"))
  })
}

const amal = `'head':'Amal','size':4,'phone':'111','water':'piped'`

// h1 was begun in edition 1, and then h2 in edition 2.
fn with_households(scenario: fn()) {
  with_short_form(false, () => {
    revise(2, [rename_question("size", "members"), make_list("phone"), split_piped])
    fetch_as("cy", 1, "h1").send(amal)
    fetch_as("cy", 2, "h2").send(`'head':'Omar','phone':['222','333'],'water':'well'`)
    scenario()
  })
}

// Leaves the label out of each version and cursor.
fn unlabeled(line: Str) -> Text { line.split('\'').map(part => part.cut('~').0).join("'") }

fn all_unlabeled(lines: [Text]) -> List<Text> { lines.map(line => unlabeled(line)) }

test "a fetch has only the answers and flags that it names, and the next has them all" {
  with_households(() => {
    replies = exchange([
      hello(token_of("ann")),
      fetch_request(2, only: `'members','head'`),
      fetch_request(2, only: `'head','members','head'`),
      fetch_request(2, only: `'water'`),
      fetch_request(2, only: ""),
      `{'op':'fetch','edition':2,'id':'h1'}`,
    ])

    expect replies[1] == replies[2]
    expect all_unlabeled(replies[2..].map(line => Marks.shorten(line))) == [
      fetched("1@2", `'head':'Amal','members':4`),
      fetched("1@2", "", piped_flag()),
      fetched("1@2", ""),
      fetched("1@2", `'head':'Amal','members':4,'phone':['111']`, piped_flag()),
    ]
  })
}

test "an old edition names questions in its own words, and is told what's hidden in them" {
  with_households(() => {
    expect unlabeled(fetch(1, "h2", only: `'phone'`))
      == record_line("record", "h2", "2@1", `'phone':'222'`, hidden_phone)
    expect unlabeled(fetch(1, "h2", only: `'size'`)) == blank_record("h2", "2@1")
  })
}

test "a listing matches by questions that it doesn't send, and can be settled from" {
  with_households(() => {
    replies = flagged(2, `'only':['head'],'where':{'members':4}` + each("", `,'question':'water'`))
    expect unlabeled(replies[0]) == fetched("1@2", `'head':'Amal'`)
    expect replies[1..] == [listed(1, water_counts(1, 0), "2@2")]
    expect stamp_in(flagged(2, `'only':['head']`)[0], "version")
      == version_of("h1", 2, only: `'head'`)
    expect settle(Settlement { as_of: "2@2", choice: "tap" }) == settled(1)
  })
}

test "only has to be a list of names that the edition asks" {
  with_households(() => {
    start = each(
      `{'op':'fetch','id':'h1'`,
      `{'op':'flagged'`,
      `{'op':'sync','records':[{'id':'h4','answers':{}}]`,
    )

    expect reason_for("ann", "{start},'edition':2,'only':['head','size']}") == "bad_answer"
    expect reason_for("ann", "{start},'edition':3,'only':[]}") == "unknown_edition"
    for only in ["'head'", "null", "\{}", "[7]", "['']", "[null]", "[['head']]"] {
      request = "{start},'edition':2,'only':{only}}"
      replies = exchange([hello(token_of("ann")), request, publish_nothing])
      expect outcomes(replies[1..]) == ["error bad_request"]
    }

    expect fetch(2, "h4") == refusal("unknown_record", "there is no record h4")
  })
}

test "a tablet catches up on some questions, and gets a record whose other answers changed" {
  with_households(() => {
    first = sync("ann", 1, limit: 1, only: `'head'`)
    expect all_unlabeled(first) == [fetched("1@1", `'head':'Amal'`), synced("1/2@1", more: true)]
    second = sync("ann", 1, cursor: cursor_in(first), limit: 1, only: `'head'`)
    expect all_unlabeled(second)
      == [record_line("record", "h2", "2@1", `'head':'Omar'`), synced("2@1")]

    fetch_as("bo", 1).send(`'head':'Amal','size':5,'phone':'111','water':'piped'`)
    expect all_unlabeled(sync("ann", 1, cursor: cursor_in(second), limit: 1, only: `'head'`))
      == [fetched("3@1", `'head':'Amal'`), synced("3@1")]
  })
}

test "a cursor goes on with fewer questions, and starts again with any other" {
  with_households(() => {
    cursor = cursor_in(sync("ann", 1, limit: 9, only: `'head','size'`))
    expect sync("ann", 1, cursor: cursor, only: each(`'size','head'`, `'size'`, "")).size == 1
    expect sync("ann", 1, cursor: cursor_in(sync("cy", 1, cursor: "0@1")), only: `'size'`).size == 1

    expect outcomes(sync("ann", 1, cursor: cursor, only: `'size','phone'`))
      == ["record h1", "record h2", "synced"]
    expect sync("cy", 1, cursor: cursor) == sync("cy", 1, cursor: "0@1")
  })
}

test "all of a sent record is saved, whatever only leaves out of the reply" {
  with_households(() => {
    sara = `'head':'Sara','size':2,'water':'piped'`
    expect all_unlabeled(sync("ann", 1, [submission("h3", "", sara)], limit: 0, only: `'head'`))
      == [record_line("merged", "h3", "3@1", `'head':'Sara'`), synced("0/3@1", more: true)]
    expect fetch(1, "h3") == record_line("record", "h3", "3@1", sara, piped_flag())
  })
}

test "it's a record's base that says what was left out, and not the only of its sync" {
  with_households(() => {
    part = submission("h1", version_of("h1", only: `'head'`), `'head':'Amina'`)
    reply = sync("ann", 1, [part], only: `'size','phone'`)[0]
    expect unlabeled(reply) == merged("3@1", `'size':4,'phone':'111'`)

    base = stamp_in(reply, "version")
    _ = sync("ann", 1, [submission("h1", base, `'size':5`)], only: "")
    expect fetch(1) == fetched("4@1", `'head':'Amina','size':5,'water':'piped'`, piped_flag())

    _ = sync("ann", 1, [submission("h1", "4@1", `'head':'Amina'`)], only: `'head'`)
    expect fetch(1) == fetched("5@1", `'head':'Amina'`)
  })
}

test "a part can be returned, edited and cleared without erasing the rest" {
  with_households(() => {
    base = version_of("h1", only: `'head','size'`)
    expect submit("ann", 1, base, household("Amal", 4)) == merged("1@1", amal, piped_flag())
    expect submit("ann", 1, version_of("h1", only: ""), "") == merged("1@1", amal, piped_flag())

    edited = `'head':'Amina','phone':'111','water':'piped'`
    expect submit("ann", 1, base, `'head':'Amina','phone':null`)
      == merged("3@1", edited, piped_flag())
  })
}

test "an answer to a question that was left out fills a blank, but replaces nothing" {
  with_households(() => {
    base = version_of("h1", only: `'head'`)
    fetch_as("bo", 1).send(`'head':'Amal','size':4`)
    answers = `'head':'Amal','size':4,'phone':'7'`
    expect submit("ann", 1, base, `'head':'Amal','size':5,'phone':'7'`)
      == merged("4@1", answers, conflict("size", "ann", 1, "5"))
    expect submit(
      "office",
      1,
      version_of("h1", only: `'head'`),
      `'head':'Amal'`,
      dismiss: dismissal("conflict", "size"),
    ) == merged("4@1", answers, conflict("size", "ann", 1, "5"))
  })
}

test "sends from two parts of one version don't take each other back, in any order" {
  with_households(() => {
    (heads, sizes) = (version_of("h1", only: `'head'`), version_of("h1", only: `'size'`))
    second = each(1, 2)
    _ = simulate(
      only: [],
      () => tasks.all(
        () => submit("ann", 1, heads, `'head':'Amina'`, send: 1),
        () => submit("ann", 1, sizes, `'size':5`, send: second),
        () => submit("ann", 1, "1@1", amal, send: 3),
      ),
    )

    edited = `'head':'Amina','size':5,'phone':'111','water':'piped'`
    expect fetch(1) == fetched("4@1", edited, piped_flag())
    expect submit("ann", 1, heads, `'head':'Amal'`, send: 4)
      == merged("5@1", `'head':'Amal','size':5,'phone':'111','water':'piped'`, piped_flag())
  })
}

test "a part is fetched though the disk is full, and its base works after a restore" {
  with_amal(_ => {
    backup = back_up()
    set_disk_fault(:full, optional: true)  // since nothing should be written
    base = version_of("h1", only: `'size'`)
    set_disk_fault(:ok)
    restore(backup)
    expect submit("ann", 1, base, `'size':5`) == merged("2@1", household("Amal", 5))
  })
}

// h1 is Amal, 4. The form has so many questions before size that asking for it has to be saved.
fn with_long_form(scenario: fn()) {
  with_server(() => {
    others = List.filled_by(159, n => add_question("q{n}", "text"))
    expect publish(1, [add_head, others.join(","), add_size]) == published(1)
    fetch_as("cy", 1).send(household("Amal", 4))
    scenario()
  })
}

test "whatever fails, a base that was given out for part of a long form works" {
  with_long_form(() => {
    replies = simulate(() => call("ann", fetch_request(1, only: `'size'`)))
    power_loss()
    start([])
    if replies is [reply] and reply.ends_with("'flags':[]}") {
      base = stamp_in(reply, "version")
      expect submit("ann", 1, base, `'size':5`) == merged("2@1", household("Amal", 5))
    } else {
      expect unlabeled(fetch(1, only: `'size'`)) == fetched("1@1", `'size':4`)
    }
  })
}

test "a restore loses a base for part of a long form, until someone asks for that part again" {
  with_long_form(() => {
    backup = back_up()
    base = version_of("h1", only: `'size'`)
    restore(backup)
    _ = version_of("h1", only: `'head','size'`)
    expect is_refused(submit("ann", 1, base, `'size':5`), "bad_base")

    expect simulate(only: [], () => tasks.map_index(2, _ => version_of("h1", only: `'size'`)))
      == [base, base]
    expect submit("ann", 1, base, `'size':5`) == merged("2@1", household("Amal", 5))
  })
}

fn draw_questions() -> List<Text> {
  all: List<Text> = ["head", "size", "q0"]
  all.filter(_ => Sim.below(3) > 0)
}

test "however a tablet's only changes, it catches up on each question that it asks for" (
  _run: u64,
) {
  with_long_form(() => {
    var team = Follower { edition: 1, cursor: "0@1" }, questions = draw_questions()
    ids = ["h1", "h2", "h3"]
    for id in ids { fetch_as("bo", 1, id).send(household(id, 0)) }
    for step in 1..=20 {
      if Sim.below(3) == 0 {
        fetch_as("bo", 1, one_of(ids)).send(household("Head {step}", step))
      }

      if Sim.below(3) == 0 { questions = draw_questions() }
      if team.pull(questions) { continue }
      for id in ids {
        answers = parsed(fetch(1, id))
        expect questions.all(question => {
          team.heard.get((id, question)) == answers.at("answers").at(question).json()
        })
      }
    }
  })
}

test "only the first page's as_of skips a record that changed after its page was listed" {
  with_ambiguous_water(false, () => {
    fetch_as("cy", 1, "h2").send(`'water':'piped'`)
    expect flagged(2, `'limit':1`) == [fetch(2), listed(2, water_counts(2, 0), "2@2", more: true)]
    fetch_as("bo", 2).send(household("Omar", 4))
    expect flagged(2, `'limit':1,'after':'h1'`)
      == [fetch(2, "h2"), listed(2, water_counts(2, 0), "3@2")]

    (as_of, reply) = each(("2@2", settled(1, "'h1'")), ("3@2", settled(2)))
    expect settle(Settlement { as_of, choice: "tap" }) == reply
  })
}

test "a settlement of a choice that nobody gave changes nothing, and uses up its name" {
  with_ambiguous_water(false, () => {
    expect flagged(2).last() == listed(1, water_counts(1, 0), "1@2")
    expect settle(Settlement { as_of: "1@2", given: "pipd", choice: "tap" }) == settled(0)
    expect reason_for("office", Settlement { as_of: "1@2", choice: "tap" }.request())
      == "bad_settlement"
    expect settle(Settlement { name: "s2", as_of: "1@2", choice: "tap" }) == settled(1)
  })
}
