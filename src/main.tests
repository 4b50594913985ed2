// These tests run the real main on a simulated network, disk and clock.
import sim { one_of }
import tasks
import server/scenarios { kill, power_loss, set_disk_fault, start, wait, write_bytes }
import ./samples { double_quoted, single_quoted }
import ./scenes/client {
  Follower, Marks, SeenMarks, Settlement, call, cursor_in, dismissal, exchange, fetch, fetch_as,
  fetch_each, fetch_request, flagged, h1_in, hello, ids_in, is_refused, outcomes, parsed, publish,
  publish_nothing, reason_for, settle, stamp_in, submission, submit, sync, token_of, unsettle,
  unsettle_request, version_of,
}
import ./scenes/replies {
  ambiguous, blank_record, conflict, fetched, hidden_phone, listed, merged, piped_flag, published,
  record_line, refusal, refused, settled, showing, synced, unsettled, water_counts,
}
import ./scenes/setups {
  add_choice_question, add_head, add_question, add_size, back_up, behind_the_cleared, everything,
  home, household, make_list, no_water, piped_dismissal, remove_question, rename_question, restore,
  revise, s1, settle_piped, split, split_piped, stands_at, with_amal, with_ambiguous_water,
  with_large_village, with_look_alikes, with_server, with_short_form, with_survey, with_villages,
  with_water, written,
}

with scenarios, Marks = SeenMarks {}

test "a device is welcomed by its name" {
  with_server(() => {
    expect exchange([hello(token_of("ann"))])
      == [`{'reply':'welcome','device':'ann','newest_edition':0}`]
  })
}

test "nothing runs without a right token, and there's no second try" {
  with_server(() => {
    expect exchange([hello("guess"), hello(token_of("office")), publish_nothing])
      == [refusal("unauthorized", "the token is wrong")]
    expect exchange([publish_nothing, publish_nothing])
      == [refusal("unauthorized", "the first line has to be a hello with a token")]
    expect exchange([hello("x".repeat(2_000))]) == [refusal("too_large", "the line is too long")]
    expect publish(1, [add_head]) == published(1)
  })
}

// Tries each request with no hello, and after a hello whose token is wrong.
fn replies_to_a_stranger() -> List<List<Text>> {
  requests = [
    `{'op':'fetch','edition':1,'id':'h1'}`,
    `{'op':'form','edition':1}`,
    `{'op':'flagged','edition':1}`,
    `{'op':'sync','edition':1,'records':[{'id':'h1','answers':{}}]}`,
    publish_nothing,
  ]

  requests.map(request => exchange([request]))
    + requests.map(request => exchange([hello("guess"), request]))
}

test "a stranger is told the same, whether or not there's a form and a record" {
  var without_data: List<List<Text>> = []
  with_server(() => { without_data = replies_to_a_stranger() })
  with_survey(1, () => {
    expect submit("ann", 1, "", `'size':1`) == merged("1@1", `'size':1`)
    expect replies_to_a_stranger() == without_data
  })
}

test "a caller has a minute to sign in, and a tablet can then pause for longer" {
  with_server(() => {
    expect not write_bytes("stranger", "\{", 1s).is_closed()
    _ = write_bytes("tablet", double_quoted(hello(token_of("ann")) + "\n"), 1s)
    wait(70s)
    expect write_bytes("stranger", "", 1s).is_closed()
    expect not write_bytes("tablet", "", 1s).is_closed()
  })
}

test "a tablet can't revise the form" {
  with_server(() => {
    expect publish(1, [add_size], by: "ann")
      == refusal("forbidden", "only the office may revise the form")
    expect publish(1, [add_head]) == published(1)
  })
}

test "a line that isn't a request closes the connection, and the lines after it aren't run" {
  with_server(() => {
    reply = exchange([hello(token_of("office")), `{'op':'eat'}`, publish_nothing])
    expect reply.size == 2 and reply[1].starts_with(`{'reply':'error','reason':'bad_request'`)
    expect publish(1, [add_head]) == published(1)
  })
}

test "tablets that edit one record at once lose nothing" {
  with_survey(2, () => {
    expect submit("ann", 1, "", `'size':1`) == merged("1@1", `'size':1`)
    _ = simulate(
      only: [],
      () => tasks.all(
        () => submit("ann", 1, "1@1", `'head':'Amina','size':2`),
        () => submit("bo", 2, "1@2", `'size':3,'ages':[9]`),
      ),
    )

    outcomes = [(2, "bo", 2, 3), (3, "ann", 1, 2)].map(
      ((kept, device, edition, sent)) => fetched(
        "3@2",
        "'respondent':'Amina','size':{kept},'ages':[9]",
        conflict("size", device, edition, "{sent}"),
      )
    )

    expect outcomes.has(fetch(2))
  })
}

// The flags that edition 2 gets when a device's clearing of both answers wasn't applied.
fn clearing_conflicts(device: Str) -> Text {
  ["size", "water"].map(question => conflict(question, device, 1, "null", answer: "[]")).join(",")
}

test "two old tablets that clear the same answers erase only what they were shown" {
  with_look_alikes(() => {
    _ = simulate(only: [], () => tasks.map(["ann", "bo"], device => submit(device, 1, "1@1", "")))
    outcomes =
      ["ann", "bo"].map(later => fetched("3@2", behind_the_cleared, clearing_conflicts(later)))
    expect outcomes.has(fetch(2))
  })
}

test "a clearing that's sent again with one more answer erases nothing more" {
  with_look_alikes(() => {
    _ = submit("ann", 1, "1@1", "")
    _ = submit("ann", 1, "1@1", `'head':'Amina'`)
    expect fetch(2) == fetched("3@2", "'head':'Amina',{behind_the_cleared}")
  })
}

test "a late clearing is a conflict if someone has given an answer that only looks blank" {
  with_survey(2, () => {
    _ = submit("ann", 1, "", `'water':'well'`)
    _ = submit("bo", 2, "1@2", `'water':'truck'`)
    _ = submit("ann", 1, "1@1", "")
    flag = conflict("water", "ann", 1, "null")
    expect fetch(2) == fetched("3@2", `'water':'truck'`, flag)
  })
}

test "a late correction is a conflict if the wrong value has only moved out of sight" {
  with_look_alikes(() => {
    _ = submit("bo", 2, "1@2", `'size':[9,4,4]`)
    _ = submit("ann", 1, "1@1", `'size':9,'water':'piped'`)
    flag = conflict("size", "ann", 1, "9", answer: "[9]")
    expect fetch(2) == fetched("3@2", `'size':[9,4,4]`, flag)
  })
}

test "a conflict stays until it's dismissed, and one that came later stays then" {
  with_survey(2, () => {
    _ = submit("ann", 1, "", `'size':1`)
    expect submit("bo", 1, "", `'size':2`)
      == merged("2@1", `'size':1`, conflict("size", "bo", 1, "2"))
    expect submit("ann", 1, "2@1", `'size':3`)
      == merged("3@1", `'size':3`, conflict("size", "bo", 1, "2"))

    _ = submit("cy", 1, "1@1", `'size':4`)
    expect submit("office", 1, "3@1", `'size':2`, dismiss: dismissal("conflict", "size"))
      == merged("5@1", `'size':2`, conflict("size", "cy", 1, "4"))
    expect submit("office", 2, "5@2", `'size':2`, dismiss: dismissal("conflict", "size"))
      == merged("6@2", `'size':2`)
  })
}

test "an unclear choice can be dismissed for a different answer" {
  with_survey(2, () => {
    _ = submit("ann", 1, "", `'water':'piped'`)
    expect submit("office", 2, "1@2", `'water':'well'`, dismiss: dismissal("ambiguous", "water"))
      == merged("2@2", `'water':'well'`)
  })
}

test "dismissing leaves a clear answer as it was given" {
  with_survey(4, () => {
    _ = submit("ann", 1, "", `'water':'lake'`)
    _ = submit(
      "office",
      4,
      "1@4",
      `'water':['surface']`,
      dismiss: dismissal(each("ambiguous", "conflict"), "water"),
    )
    expect fetch(1) == fetched("1@1", `'water':'lake'`)
  })
}

test "an edition can't dismiss the flags of a question that has been reshaped since" {
  with_survey(2, () => {
    _ = submit("ann", 2, "", `'phone':['1','2'],'water':'truck'`)
    message = "the question has been revised, so dismiss its flags in a newer edition"
    expect submit(
      "office",
      1,
      "1@1",
      "",
      dismiss: dismissal(each("ambiguous", "conflict"), each("phone", "water")),
    ) == refused("h1", "outdated_edition", message)
    expect fetch(2) == fetched("1@2", `'phone':['1','2'],'water':'truck'`)
  })
}

test "an edit that's sent again isn't merged again" {
  with_survey(2, () => {
    _ = submit("ann", 2, "", `'phone':['1','1']`)
    expect submit("bo", 1, "1@1", "") == merged("2@1", `'phone':'1'`)

    power_loss()
    start([])
    expect submit("bo", 1, "1@1", "") == merged("2@1", `'phone':'1'`)
  })
}

test "a late retry doesn't undo or dispute what others have done since" {
  with_survey(1, () => {
    _ = submit("ann", 1, "", `'size':1`)
    _ = submit("ann", 1, "1@1", `'size':2`)
    _ = submit("bo", 1, "1@1", `'size':2`)
    _ = submit("cy", 1, "2@1", `'size':1`)
    expect submit(each("ann", "bo"), 1, "1@1", `'size':2`) == merged("3@1", `'size':1`)
  })
}

test "a retry that has one more answer filled in doesn't undo what others have done since" {
  with_survey(1, () => {
    _ = submit("ann", 1, "", `'size':1`)
    _ = submit("ann", 1, "1@1", `'size':2`)
    _ = submit("cy", 1, "2@1", `'size':1`)
    expect submit("ann", 1, "1@1", `'head':'Amina','size':2`)
      == merged("4@1", `'head':'Amina','size':1`)
    expect submit("ann", 1, "1@1", `'size':2`) == merged("4@1", `'head':'Amina','size':1`)
  })
}

test "a retry that lists its ticked boxes in another order doesn't undo someone's clearing" {
  with_survey(3, () => {
    _ = submit("ann", 3, "", `'water':['tap','lake']`)
    _ = submit("cy", 3, "1@3", "")
    expect submit("ann", 3, "", `'water':['lake','tap']`) == merged("2@3", "")
  })
}

test "a retry that also dismisses a flag doesn't undo what others have done since" {
  with_survey(1, () => {
    _ = submit("ann", 1, "", `'size':1`)
    _ = submit("bo", 1, "", `'size':2`)
    _ = submit("office", 1, "2@1", `'size':2`)
    _ = submit("cy", 1, "3@1", `'size':1`)
    expect submit("office", 1, "2@1", `'size':2`, dismiss: dismissal("conflict", "size"))
      == merged("5@1", `'size':1`)
  })
}

test "a dismissal that's sent again with another answer doesn't drop what has come since" {
  with_survey(2, () => {
    _ = submit("ann", 1, "", `'water':'piped'`)
    _ = submit("office", 2, "1@2", "", dismiss: dismissal("ambiguous", "water"))
    _ = submit("bo", 1, "2@1", `'water':'piped'`)
    _ = submit("office", 2, "1@2", `'water':'well'`, dismiss: dismissal("ambiguous", "water"))
    expect fetch(1).contains(`'answers':{'water':'piped'},`)
    expect fetch(1).contains(conflict("water", "office", 2, "'well'"))
  })
}

test "an answer that was in conflict is merged when it's sent again with a dismissal" {
  with_survey(2, () => {
    _ = submit("ann", 1, "", `'water':'piped'`)
    expect submit("office", 2, "1@2", `'water':'well'`).contains(`'answers':{},`)
    expect submit("office", 2, "1@2", `'water':'well'`, dismiss: dismissal("ambiguous", "water"))
      .contains(`'answers':{'water':'well'},`)
  })
}

test "an answer that's taken back after a lost reply is flagged, once" {
  with_survey(1, () => {
    _ = submit("ann", 1, "", `'size':1`)
    _ = submit("ann", 1, "1@1", `'size':2,'phone':'7'`)
    expect submit("ann", 1, "1@1", `'size':1,'phone':'7'`)
      == merged("3@1", `'size':2,'phone':'7'`, conflict("size", "ann", 1, "1"))

    _ = submit("office", 1, "3@1", `'size':2,'phone':'7'`, dismiss: dismissal("conflict", "size"))
    expect submit("ann", 1, "1@1", `'head':'Amina','size':1,'phone':'7'`)
      == merged("5@1", `'head':'Amina','size':2,'phone':'7'`)
  })
}

test "an answer that's cleared from a new record after a lost reply is flagged" {
  with_survey(1, () => {
    _ = submit("ann", 1, "", `'head':'Amina','size':1`)
    flag = conflict("head", "ann", 1, "null")
    expect submit("ann", 1, "", `'size':1`) == merged("2@1", `'head':'Amina','size':1`, flag)
  })
}

test "an edit and its retry that arrive at once are merged once" {
  with_look_alikes(() => {
    replies = simulate(only: [], () => tasks.map_index(3, _ => submit("ann", 1, "1@1", "")))
    expect replies.all(reply => reply.starts_with(`{'reply':'merged','id':'h1','version':'2@1'`))
    expect fetch(2) == fetched("2@2", behind_the_cleared)
  })
}

test "an edit that can't be saved isn't confirmed or shown" {
  with_survey(1, () => {
    _ = submit("ann", 1, "", `'size':1`)
    set_disk_fault(:full)
    expect submit("ann", 1, "1@1", `'size':2`) == `{'reply':'unavailable'}`
    expect fetch(1) == fetched("1@1", `'size':1`)

    set_disk_fault(:ok)
    expect submit("ann", 1, "1@1", `'size':2`) == merged("2@1", `'size':2`)
  })
}

// This runs many times, each with a different fault inside `simulate`: a crash, a power loss, a
// full disk or a failed sync, at each write in turn.
test "whatever fails, a confirmed edit is kept, and a retry merges it exactly once" {
  with_survey(2, () => {
    _ = submit("ann", 2, "", `'phone':['1','1']`)
    reply = simulate(() => submit("bo", 1, "1@1", `'size':5`))

    edited = `'size':5,'phone':['1']`
    found = fetch(2)
    was_dropped = found == fetched("1@2", `'phone':['1','1']`)
    expect found == fetched("2@2", edited) or (was_dropped and not reply.contains("'merged'"))

    expect submit("bo", 1, "1@1", `'size':5`) == merged("2@1", `'size':5,'phone':'1'`)
    power_loss()
    start([])
    expect fetch(2) == fetched("2@2", edited)
  })
}

test "a correction after a lost reply is applied, and a send's number survives a kill" {
  with_amal(first => {
    expect submit("ann", 1, first, household("Amal", 5), send: 1)
      == merged("2@1", household("Amal", 5))
    expect submit("ann", 1, first, household("Amal", 4), send: 2)
      == merged("3@1", household("Amal", 4))

    kill()
    start([])
    expect submit("ann", 1, first, household("Amal", 5), send: 1)
      == merged("3@1", household("Amal", 4))
    for _ in 0..2 {
      expect submit("ann", 1, first, household("Amal", 5), send: 3)
        == merged("4@1", household("Amal", 5))
    }

    expect is_refused(submit("ann", 1, first, household("Amal", 6), send: 3), "bad_send")
    expect is_refused(submit("ann", 1, first, household("Amal", 6)), "bad_send")
    expect fetch(1) == fetched("4@1", household("Amal", 5))
  })
}

test "a send that changes nothing still outranks an earlier one that arrives later" {
  with_amal(first => {
    expect submit("ann", 1, first, household("Amal", 4), send: 2)
      == merged("1@1", household("Amal", 4))
    power_loss()
    start([])
    expect submit("ann", 1, first, household("Amal", 5), send: 1)
      == merged("1@1", household("Amal", 4))
  })
}

test "a new record can be corrected before its first reply has come" {
  with_amal(_ => {
    _ = submit("ann", 1, "", `'size':4`, id: "h2", send: 1)
    expect submit("ann", 1, "", `'size':5`, id: "h2", send: 2)
      == record_line("merged", "h2", "3@1", `'size':5`)
  })
}

test "a correction is a conflict if someone else has changed that answer" {
  with_amal(first => {
    _ = submit("ann", 1, first, household("Amal", 5), send: 1)
    _ = submit("bo", 1, version_of("h1"), household("Amal", 7))
    expect submit("ann", 1, first, household("Omar", 6), send: 2)
      == merged("4@1", household("Omar", 7), conflict("size", "ann", 1, "6"))
  })
}

test "a correction doesn't replace a hidden value that moved up when the tablet cleared its own" {
  with_amal(_ => {
    expect publish(2, [make_list("size")]) == published(2)
    _ = submit("bo", 2, version_of("h1", 2), `'head':'Amal','size':[4,9]`)
    base = version_of("h1")
    _ = submit("ann", 1, base, household("Amal", 5), send: 1)
    expect fetch(2) == fetched("3@2", `'head':'Amal','size':[5,9]`)
    _ = submit("ann", 1, base, `'head':'Amal'`, send: 2)
    expect fetch(2) == fetched("4@2", `'head':'Amal','size':[9]`)
    _ = submit("ann", 1, base, household("Amal", 6), send: 3)
    expect fetch(2) == fetched("5@2", `'head':'Amal','size':[6,9]`)
  })
}

test "a refused send's number doesn't count" {
  with_amal(first => {
    expect is_refused(submit("ann", 1, first, `'size':'five'`, send: 9), "bad_answer")
    expect is_refused(
      submit("ann", 1, first, household("x".repeat(256 << 10), 5), send: 8),
      "too_large",
    )
    expect submit("ann", 1, first, household("Amal", 5), send: 1)
      == merged("2@1", household("Amal", 5))
  })
}

test "numbers are only compared among one device's sends from one base" {
  with_amal(first => {
    _ = submit("ann", 1, first, household("Amal", 5), send: (1 << 53) - 1)
    expect submit("bo", 1, first, household("Omar", 4), send: 1)
      == merged("3@1", household("Omar", 5))
    expect submit("ann", 1, "3@1", household("Omar", 6), send: 1)
      == merged("4@1", household("Omar", 6))
    expect submit("ann", 1, "4@1", household("Omar", 7)) == merged("5@1", household("Omar", 7))
  })
}

test "it takes an edit to decide whether the sends from a base are numbered" {
  with_amal(first => {
    _ = submit("ann", 1, first, household("Amal", 4))
    expect submit("ann", 1, first, household("Amal", 5), send: 1)
      == merged("2@1", household("Amal", 5))
    _ = submit("ann", 1, first, household("Amal", 4), send: 2)
    expect is_refused(submit("ann", 1, first, household("Amal", each(4, 6))), "bad_send")

    _ = submit("ann", 1, "3@1", household("Amal", 4), send: 1)
    expect submit("ann", 1, "3@1", household("Amal", 6)) == merged("4@1", household("Amal", 6))
    expect is_refused(submit("ann", 1, "3@1", household("Amal", 7), send: 2), "bad_send")
  })
}

test "numbered sends that arrive at once leave the latest" {
  with_amal(first => {
    _ = simulate(only: [], () => {
      tasks.map([(1, 5), (2, 6), (3, 7), (3, 7)], ((send, size)) => {
        submit("ann", 1, first, household("Amal", size), send: send)
      })
    })

    expect h1_in(1) == showing(household("Amal", 7))
  })
}

test "whatever fails, a confirmed send's number is kept" {
  with_amal(first => {
    reply = simulate(() => submit("ann", 1, first, household("Amal", 4), send: 2))
    power_loss()
    start([])
    late = submit("ann", 1, first, household("Amal", 5), send: 1)
    expect late == merged("1@1", household("Amal", 4))
      or (late == merged("2@1", household("Amal", 5)) and not reply.contains("'merged'"))
    expect submit("ann", 1, first, household("Amal", 4), send: 2)
      .ends_with("'answers':\{{household("Amal", 4)}},'flags':[]}")
  })
}

test "flagged records are listed in pages, each with the counts of them all" {
  with_villages(() => {
    expect flagged(2, `'limit':2`)
      == fetch_each(2, ["h1", "h2"]) + [listed(3, water_counts(3, 0), more: true)]
    expect flagged(2, `'limit':2,'after':'h2'`) == [fetch(2, "h3"), listed(3, water_counts(3, 0))]
    expect flagged(2, `'limit':3`).last() == listed(3, water_counts(3, 0))
    expect flagged(2, `'limit':0,'after':'h3'`) == [listed(3, water_counts(3, 0))]
  })
}

test "a listing is narrowed by what its own edition displays" {
  with_villages(() => {
    expect flagged(2, `'where':{'village':'Kafr'}`)
      == fetch_each(2, ["h1", "h2"]) + [listed(2, water_counts(2, 0))]
    expect flagged(2, each(`'where':{'water':'tap'}`, `'question':'village'`, `'flag':'conflict'`))
      == [listed(0, "")]
    expect flagged(1, `'where':{'water':'piped'}`)
      == fetch_each(1, ["h1", "h2", "h3"]) + [listed(3, water_counts(3, 0), "4@1")]
  })
}

test "a listing is in the byte order of its ids" {
  with_villages(() => {
    for id in ["😀", "\u{ffee}", "é", "h10", "h1\\u0000", "Z"] {
      fetch_as("bo", 1, id).send(`'water':'piped'`)
    }

    ids = ids_in(flagged(2, `'after':'H'`))
    expect ids == ["Z", "h1", "h1\u{0}", "h10", "h2", "h3", "é", "\u{ffee}", "😀"]
  })
}

test "a listing is refused if its edition has no such question or value" {
  with_villages(() => {
    members = each(
      `'question':'source'`,
      `'where':{'source':'tap'}`,
      `'where':{'water':'piped'}`,
      `'where':{'water':['tap']}`,
      `'where':{'village':7}`,
      `'where':{'village':null}`,
    )

    expect reason_for("ann", "\{'op':'flagged','edition':2,{members}}") == "bad_answer"
    expect reason_for("ann", `{'op':'flagged','edition':3}`) == "unknown_edition"
    expect outcomes(flagged(2, `'flag':'hidden'`)) == ["error bad_request"]
  })
}

test "a listing describes one moment, whatever is saved while the caller reads it" {
  with_villages(() => {
    for id in ["g1", "g2", "g3"] {
      fetch_as("ann", 1, id).send(home("x".repeat(100_000), "piped"))
    }

    at_first = flagged(1)
    lines = "{hello(token_of("bo"))}\n\{'op':'flagged','edition':1}\n"
    first = write_bytes("tablet", double_quoted(lines), 0s)
    wait(1s)
    fetch_as("bo", 2, "h2").send(home("Tal", "tap"))
    expect publish(3, [remove_question("water")]) == published(3)

    all = concat([first.bytes(), write_bytes("tablet", "", 10s).bytes()])
    expect Marks.shorten(single_quoted(all.utf8_lossy())).lines()[1..].join("\n")
      == at_first.join("\n")
  })
}

test "a settlement is an ordinary edit, and is only made once" {
  with_villages(() => {
    expect settle(s1) == settled(2)
    expect fetch(2) == fetched("5@2", home("Kafr", "standpipe"))
    expect sync("cy", 1, cursor: "4@1") == [
      record_line("record", "h1", "5@1", home("Kafr", "piped")),
      record_line("record", "h2", "6@1", home("Kafr", "piped")),
      synced("6@1"),
    ]
    expect submit("ann", 1, "1@1", home("Kafr", "piped")) == merged("5@1", home("Kafr", "piped"))

    before = everything()
    kill()
    start([])
    expect settle(s1) == settled(2)
    expect reason_for("office", Settlement { ..s1, choice: "tap" }.request()) == "bad_settlement"
    expect reason_for("ann", s1.request()) == "forbidden"
    expect everything() == before
  })
}

test "a settlement skips the records that were begun or changed since the listing" {
  with_villages(() => {
    fetch_as("ann", 1, "h5").send(home("Kafr", "piped"))
    fetch_as("bo", 1, "h3").send(home("Kafr", "piped"))
    fetch_as("bo", 1, "h6").send(home("Tal", "piped"))
    expect settle(s1) == settled(2, "'h3','h5'")
    expect ids_in(flagged(2)) == ["h3", "h5", "h6"]

    fetch_as("bo", 2, "h3").send(home("Kafr", "tap"))
    expect settle(s1) == settled(2, "'h3','h5'")
  })
}

test "a settlement that's refused changes nothing, and uses up no name" {
  with_villages(() => {
    before = everything()
    for (settlement, reason) in [
      (Settlement { ..s1, as_of: "4@1" }, "bad_base"),
      (Settlement { ..s1, as_of: "5@2" }, "bad_base"),
      (Settlement { ..s1, edition: 1, as_of: "4@1" }, "outdated_edition"),
      (Settlement { ..s1, edition: 3 }, "unknown_edition"),
      (Settlement { ..s1, question: "source" }, "bad_answer"),
      (Settlement { ..s1, question: "village" }, "bad_answer"),
      (Settlement { ..s1, choice: "piped" }, "bad_answer"),
      (Settlement { ..s1, wanted: `'village':['Kafr']` }, "bad_answer"),
    ] {
      expect reason_for("office", settlement.request()) == reason
    }

    expect reason_for("ann", s1.request()) == "forbidden"
    expect everything() == before
    expect settle(s1) == settled(2)
  })
}

test "a settlement's name is only used again for the same settlement, however it's written" {
  with_villages(() => {
    expect settle(s1) == settled(2)
    for other in [
      Settlement { ..s1, as_of: "3@2" },
      Settlement { ..s1, edition: 3 },
      Settlement { ..s1, question: "source" },
      Settlement { ..s1, given: "well" },
      Settlement { ..s1, wanted: `'village':'Tal'` },
      Settlement { ..s1, wanted: none },
    ] {
      expect reason_for("office", other.request()) == "bad_settlement"
    }

    expect settle(Settlement { ..s1, wanted: `'village': 'K\u0061fr'` }) == settled(2)
  })
}

test "a listing that a restore lost can't be settled from, and nor can an outdated one" {
  with_villages(() => {
    first = stamp_in(flagged(2, `'limit':0`)[0], "as_of")
    backup = back_up()
    fetch_as("bo", 1, "h4").send(home("Tal", "well"))
    lost = stamp_in(flagged(2, `'limit':0`)[0], "as_of")

    restore(backup)
    fetch_as("bo", 1, "h3").send(home("Deir", "piped"))
    expect reason_for("office", Settlement { ..s1, as_of: lost }.request()) == "bad_base"
    expect reason_for("office", Settlement { ..s1, choice: "piped" }.request()) == "bad_answer"
    expect reason_for("office", unsettle_request("s1")) == "bad_settlement"
    expect settle(Settlement { ..s1, as_of: first }) == settled(2)

    expect publish(3, []) == published(3)
    expect reason_for("office", Settlement { ..s1, name: "s2" }.request()) == "outdated_edition"
    expect settle(s1) == settled(2)
  })
}

test "a late edit conflicts with a settlement, which then isn't taken back from that record" {
  with_villages(() => {
    expect settle(s1) == settled(2)
    _ = submit("ann", 1, "1@1", home("Kafr", "well"))
    flag = conflict("water", "ann", 1, "'well'")
    in_conflict = fetched("7@2", home("Kafr", "standpipe"), flag)
    expect flagged(2, `'flag':'conflict'`) == [in_conflict, listed(1, water_counts(0, 1), "7@2")]

    expect reason_for("ann", unsettle_request("s1")) == "forbidden"
    expect unsettle("s1") == unsettled(1, "'h1'")
    expect fetch(2) == in_conflict
  })
}

test "taking back keeps an edit that agreed, and edits of other answers, even after a revision" {
  with_villages(() => {
    expect settle(s1) == settled(2)
    expect submit("ann", 2, "1@2", home("Kafr", "standpipe"), send: each(none, some(1)))
      == merged("5@2", home("Kafr", "standpipe"))
    fetch_as("bo", 2, "h2").send(home("Tal", "standpipe"))
    revise(3, [rename_question("water", "source")])

    kill()
    start([])
    expect unsettle("s1") == unsettled(1, "'h1'")
    expect fetch_each(3, ["h1", "h2"]) == [
      fetched("5@3", `'village':'Kafr','source':'standpipe'`),
      record_line(
        "record",
        "h2",
        "8@3",
        `'village':'Tal'`,
        ambiguous("source", "piped", 3, `'standpipe','tap'`),
      ),
    ]

    before = everything()
    expect settle(s1) == settled(2)
    expect unsettle("s1") == unsettled(1, "'h1'")
    expect everything() == before
  })
}

test "taking back skips an answer that was changed back, or whose flag was dismissed" {
  with_villages(() => {
    expect settle(s1) == settled(2)
    late = conflict("water", "office", 2, "null")
    (flag, version, flags) = each(("conflict", "5@2", Text("")), ("ambiguous", "7@2", late))
    expect submit("office", 2, "1@2", `'village':'Kafr'`, dismiss: dismissal(flag, "water"))
      == merged(version, home("Kafr", "standpipe"), flags)
    fetch_as("bo", 2, "h2").send(home("Kafr", "tap"))
    fetch_as("bo", 2, "h2").send(home("Kafr", "standpipe"))
    expect unsettle("s1") == unsettled(0, "'h1','h2'")
  })
}

test "a retry, an unchanged copy and a refused record are no edits of a settled answer" {
  with_villages(() => {
    _ = submit("ann", 1, "", home("Kafr", "piped"), id: "h5", send: 1)
    expect settle(Settlement { ..s1, as_of: "5@2" }) == settled(3)
    _ = submit("ann", 1, "", home("Kafr", "piped"))
    _ = submit("bo", 2, "6@2", home("Kafr", "standpipe"))
    expect is_refused(submit("bo", 2, "6@2", home("x".repeat(256 << 10), "tap")), "too_large")
    _ = submit("ann", 1, "", home("Tal", "piped"), id: "h5", send: 2)
    expect unsettle("s1") == unsettled(3)
  })
}

test "what's taken back can be settled again, and the first settlement then leaves it alone" {
  with_villages(() => {
    expect settle(s1) == settled(2) and unsettle("s1") == unsettled(2)
    as_tap = Settlement { ..s1, choice: "tap" }
    expect settle(Settlement { ..as_tap, name: "s2" }) == settled(0, "'h1','h2'")
    expect ids_in(flagged(2)) == ["h1", "h2", "h3"]
    expect settle(Settlement { ..as_tap, name: "s3", as_of: "8@2" }) == settled(2)
    expect settle(s1) == settled(2) and unsettle("s1") == unsettled(2)
    expect unsettle("s2") == unsettled(0)
    expect fetch(2) == fetched("9@2", home("Kafr", "tap"))
  })
}

test "in a list, a value is only settled if it could itself mean the choice" {
  with_server(() => {
    revise(1, [add_choice_question("fuel", `'wood','other'`, is_list: true)])
    revise(2, [split("fuel", "other", "other", "gas")])
    revise(3, [split("fuel", "other", "other", "dung")])
    fetch_as("ann", 1, "k1").send(`'fuel':['other','wood']`)
    fetch_as("ann", 2, "k2").send(`'fuel':['other']`)
    fetch_as("ann", 3, "k3").send(`'fuel':['other']`)
    expect flagged(3).last() == listed(2, `'fuel':{'ambiguous':2,'conflict':0}`, "3@3")

    as_gas = Settlement {
      edition: 3,
      as_of: "3@3",
      question: "fuel",
      given: "other",
      choice: "gas",
    }

    expect settle(as_gas) == settled(1)
    expect fetch_each(3, ["k1", "k2", "k3"]) == [
      record_line("record", "k1", "4@3", `'fuel':['gas','wood']`),
      record_line("record", "k2", "2@3", "", ambiguous("fuel", "other", 3, `'dung','other'`)),
      record_line("record", "k3", "3@3", `'fuel':['other']`),
    ]

    expect unsettle("s1") == unsettled(1)
    flag = ambiguous("fuel", "other", 3, `'dung','gas','other'`)
    expect fetch(3, "k1") == record_line("record", "k1", "5@3", `'fuel':['wood']`, flag)
  })
}

test "whatever fails, resending a settlement finishes the job once, and reports all of it" {
  set_time_limit(120s)
  with_large_village(request => {
    reply = simulate(() => settle(request))
    if reply.contains("'settled'") { expect reply == settled(120, "'h3'") and stands_at(1, 243) }
    expect settle(request) == settled(120, "'h3'")
    power_loss()
    start([])
    expect stands_at(1, 243)
  })
}

test "whatever fails, resending an unsettle finishes the job once, and reports all of it" {
  set_time_limit(120s)
  with_large_village(request => {
    _ = settle(request)
    fetch_as("bo", 2).send(home("Kafr", "tap"))
    reply = simulate(() => unsettle("s1"))
    if reply.contains("'unsettled'") {
      expect reply == unsettled(119, "'h1'") and stands_at(120, 363)
    }

    expect unsettle("s1") == unsettled(119, "'h1'")
    power_loss()
    start([])
    expect stands_at(120, 363)
  })
}

test "a settlement that's sent twice at once is made once, and loses no edit that races it" {
  set_time_limit(120s)
  with_large_village(request => {
    (replies, _) = simulate(
      only: [],
      () => tasks.all(
        () => tasks.map_index(2, _ => settle(request)),
        () => {
          if Sim.below(2) == 0 { _ = fetch(1) }  // Otherwise the edit nearly always comes first.
          submit("bo", 1, "1@1", home("Kafr", "well"))
        },
      ),
    )

    expect replies[0] == replies[1]
    if replies[0] == settled(119, "'h3'") {
      expect h1_in(2) == showing(home("Kafr", "well"))
      expect stands_at(1, 243)
    } else {
      expect replies[0] == settled(120, "'h3'")
      expect fetch(2).contains(home("Kafr", "standpipe")) and fetch(2).contains(`'sent':'well'`)
    }
  })
}

test "an edit that races the taking back of a settlement isn't erased" {
  with_villages(() => {
    _ = settle(s1)
    (replies, _) = simulate(
      only: [],
      () => tasks.all(
        () => tasks.map_index(2, _ => unsettle("s1")),
        () => submit("bo", 2, "1@2", home("Kafr", "standpipe")),
      ),
    )

    expect replies[0] == replies[1] and [unsettled(2), unsettled(1, "'h1'")].has(replies[0])
    expect h1_in(2) == showing(home("Kafr", "standpipe"))
  })
}

const amal = `'head':'Amal','size':4,'phone':'111','water':'piped'`

// h1 was begun in edition 1, and then h2 in edition 2.
fn with_households(scenario: fn()) {
  with_short_form(false, () => {
    revise(2, [rename_question("size", "members"), make_list("phone"), split_piped])
    fetch_as("cy", 1, "h1").send(amal)
    fetch_as("cy", 2, "h2").send(`'head':'Omar','phone':['222','333'],'water':'well'`)
    scenario()
  })
}

// Leaves the label out of each version and cursor.
fn unlabeled(line: Str) -> Text { line.split('\'').map(part => part.cut('~').0).join("'") }

fn all_unlabeled(lines: [Text]) -> List<Text> { lines.map(line => unlabeled(line)) }

test "a fetch has only the answers and flags that it names, and the next has them all" {
  with_households(() => {
    replies = exchange([
      hello(token_of("ann")),
      fetch_request(2, only: `'members','head'`),
      fetch_request(2, only: `'head','members','head'`),
      fetch_request(2, only: `'water'`),
      fetch_request(2, only: ""),
      `{'op':'fetch','edition':2,'id':'h1'}`,
    ])

    expect replies[1] == replies[2]
    expect all_unlabeled(replies[2..].map(line => Marks.shorten(line))) == [
      fetched("1@2", `'head':'Amal','members':4`),
      fetched("1@2", "", piped_flag()),
      fetched("1@2", ""),
      fetched("1@2", `'head':'Amal','members':4,'phone':['111']`, piped_flag()),
    ]
  })
}

test "an old edition names questions in its own words, and is told what's hidden in them" {
  with_households(() => {
    expect unlabeled(fetch(1, "h2", only: `'phone'`))
      == record_line("record", "h2", "2@1", `'phone':'222'`, hidden_phone)
    expect unlabeled(fetch(1, "h2", only: `'size'`)) == blank_record("h2", "2@1")
  })
}

test "a listing matches by questions that it doesn't send, and can be settled from" {
  with_households(() => {
    replies = flagged(2, `'only':['head'],'where':{'members':4}` + each("", `,'question':'water'`))
    expect unlabeled(replies[0]) == fetched("1@2", `'head':'Amal'`)
    expect replies[1..] == [listed(1, water_counts(1, 0), "2@2")]
    expect stamp_in(flagged(2, `'only':['head']`)[0], "version")
      == version_of("h1", 2, only: `'head'`)
    expect settle(Settlement { as_of: "2@2", choice: "tap" }) == settled(1)
  })
}

test "only has to be a list of names that the edition asks" {
  with_households(() => {
    start = each(
      `{'op':'fetch','id':'h1'`,
      `{'op':'flagged'`,
      `{'op':'sync','records':[{'id':'h4','answers':{}}]`,
    )

    expect reason_for("ann", "{start},'edition':2,'only':['head','size']}") == "bad_answer"
    expect reason_for("ann", "{start},'edition':3,'only':[]}") == "unknown_edition"
    for only in ["'head'", "null", "\{}", "[7]", "['']", "[null]", "[['head']]"] {
      request = "{start},'edition':2,'only':{only}}"
      replies = exchange([hello(token_of("ann")), request, publish_nothing])
      expect outcomes(replies[1..]) == ["error bad_request"]
    }

    expect fetch(2, "h4") == refusal("unknown_record", "there is no record h4")
  })
}

test "a tablet catches up on some questions, and gets a record whose other answers changed" {
  with_households(() => {
    first = sync("ann", 1, limit: 1, only: `'head'`)
    expect all_unlabeled(first) == [fetched("1@1", `'head':'Amal'`), synced("1/2@1", more: true)]
    second = sync("ann", 1, cursor: cursor_in(first), limit: 1, only: `'head'`)
    expect all_unlabeled(second)
      == [record_line("record", "h2", "2@1", `'head':'Omar'`), synced("2@1")]

    fetch_as("bo", 1).send(`'head':'Amal','size':5,'phone':'111','water':'piped'`)
    expect all_unlabeled(sync("ann", 1, cursor: cursor_in(second), limit: 1, only: `'head'`))
      == [fetched("3@1", `'head':'Amal'`), synced("3@1")]
  })
}

test "a cursor goes on with fewer questions, and starts again with any other" {
  with_households(() => {
    cursor = cursor_in(sync("ann", 1, limit: 9, only: `'head','size'`))
    expect sync("ann", 1, cursor: cursor, only: each(`'size','head'`, `'size'`, "")).size == 1
    expect sync("ann", 1, cursor: cursor_in(sync("cy", 1, cursor: "0@1")), only: `'size'`).size == 1

    expect outcomes(sync("ann", 1, cursor: cursor, only: `'size','phone'`))
      == ["record h1", "record h2", "synced"]
    expect sync("cy", 1, cursor: cursor) == sync("cy", 1, cursor: "0@1")
  })
}

test "all of a sent record is saved, whatever only leaves out of the reply" {
  with_households(() => {
    sara = `'head':'Sara','size':2,'water':'piped'`
    expect all_unlabeled(sync("ann", 1, [submission("h3", "", sara)], limit: 0, only: `'head'`))
      == [record_line("merged", "h3", "3@1", `'head':'Sara'`), synced("0/3@1", more: true)]
    expect fetch(1, "h3") == record_line("record", "h3", "3@1", sara, piped_flag())
  })
}

test "it's a record's base that says what was left out, and not the only of its sync" {
  with_households(() => {
    part = submission("h1", version_of("h1", only: `'head'`), `'head':'Amina'`)
    reply = sync("ann", 1, [part], only: `'size','phone'`)[0]
    expect unlabeled(reply) == merged("3@1", `'size':4,'phone':'111'`)

    base = stamp_in(reply, "version")
    _ = sync("ann", 1, [submission("h1", base, `'size':5`)], only: "")
    expect fetch(1) == fetched("4@1", `'head':'Amina','size':5,'water':'piped'`, piped_flag())

    _ = sync("ann", 1, [submission("h1", "4@1", `'head':'Amina'`)], only: `'head'`)
    expect fetch(1) == fetched("5@1", `'head':'Amina'`)
  })
}

test "a part can be returned, edited and cleared without erasing the rest" {
  with_households(() => {
    base = version_of("h1", only: `'head','size'`)
    expect submit("ann", 1, base, household("Amal", 4)) == merged("1@1", amal, piped_flag())
    expect submit("ann", 1, version_of("h1", only: ""), "") == merged("1@1", amal, piped_flag())

    edited = `'head':'Amina','phone':'111','water':'piped'`
    expect submit("ann", 1, base, `'head':'Amina','phone':null`)
      == merged("3@1", edited, piped_flag())
  })
}

test "an answer to a question that was left out fills a blank, but replaces nothing" {
  with_households(() => {
    base = version_of("h1", only: `'head'`)
    fetch_as("bo", 1).send(`'head':'Amal','size':4`)
    answers = `'head':'Amal','size':4,'phone':'7'`
    expect submit("ann", 1, base, `'head':'Amal','size':5,'phone':'7'`)
      == merged("4@1", answers, conflict("size", "ann", 1, "5"))
    expect submit(
      "office",
      1,
      version_of("h1", only: `'head'`),
      `'head':'Amal'`,
      dismiss: dismissal("conflict", "size"),
    ) == merged("4@1", answers, conflict("size", "ann", 1, "5"))
  })
}

test "sends from two parts of one version don't take each other back, in any order" {
  with_households(() => {
    (heads, sizes) = (version_of("h1", only: `'head'`), version_of("h1", only: `'size'`))
    second = each(1, 2)
    _ = simulate(
      only: [],
      () => tasks.all(
        () => submit("ann", 1, heads, `'head':'Amina'`, send: 1),
        () => submit("ann", 1, sizes, `'size':5`, send: second),
        () => submit("ann", 1, "1@1", amal, send: 3),
      ),
    )

    edited = `'head':'Amina','size':5,'phone':'111','water':'piped'`
    expect fetch(1) == fetched("4@1", edited, piped_flag())
    expect submit("ann", 1, heads, `'head':'Amal'`, send: 4)
      == merged("5@1", `'head':'Amal','size':5,'phone':'111','water':'piped'`, piped_flag())
  })
}

test "a part is fetched though the disk is full, and its base works after a restore" {
  with_amal(_ => {
    backup = back_up()
    set_disk_fault(:full, optional: true)  // since nothing should be written
    base = version_of("h1", only: `'size'`)
    set_disk_fault(:ok)
    restore(backup)
    expect submit("ann", 1, base, `'size':5`) == merged("2@1", household("Amal", 5))
  })
}

// h1 is Amal, 4. The form has so many questions before size that asking for it has to be saved.
fn with_long_form(scenario: fn()) {
  with_server(() => {
    others = List.filled_by(159, n => add_question("q{n}", "text"))
    expect publish(1, [add_head, others.join(","), add_size]) == published(1)
    fetch_as("cy", 1).send(household("Amal", 4))
    scenario()
  })
}

test "whatever fails, a base that was given out for part of a long form works" {
  with_long_form(() => {
    replies = simulate(() => call("ann", fetch_request(1, only: `'size'`)))
    power_loss()
    start([])
    if replies is [reply] and reply.ends_with("'flags':[]}") {
      base = stamp_in(reply, "version")
      expect submit("ann", 1, base, `'size':5`) == merged("2@1", household("Amal", 5))
    } else {
      expect unlabeled(fetch(1, only: `'size'`)) == fetched("1@1", `'size':4`)
    }
  })
}

test "a restore loses a base for part of a long form, until someone asks for that part again" {
  with_long_form(() => {
    backup = back_up()
    base = version_of("h1", only: `'size'`)
    restore(backup)
    _ = version_of("h1", only: `'head','size'`)
    expect is_refused(submit("ann", 1, base, `'size':5`), "bad_base")

    expect simulate(only: [], () => tasks.map_index(2, _ => version_of("h1", only: `'size'`)))
      == [base, base]
    expect submit("ann", 1, base, `'size':5`) == merged("2@1", household("Amal", 5))
  })
}

fn draw_questions() -> List<Text> {
  all: List<Text> = ["head", "size", "q0"]
  all.filter(_ => Sim.below(3) > 0)
}

test "however a tablet's only changes, it catches up on each question that it asks for" (
  _run: u64,
) {
  with_long_form(() => {
    var team = Follower { edition: 1, cursor: "0@1" }, questions = draw_questions()
    ids = ["h1", "h2", "h3"]
    for id in ids { fetch_as("bo", 1, id).send(household(id, 0)) }
    for step in 1..=20 {
      if Sim.below(3) == 0 {
        fetch_as("bo", 1, one_of(ids)).send(household("Head {step}", step))
      }

      if Sim.below(3) == 0 { questions = draw_questions() }
      if team.pull(questions) { continue }
      for id in ids {
        answers = parsed(fetch(1, id))
        expect questions.all(question => {
          team.heard.get((id, question)) == answers.at("answers").at(question).json()
        })
      }
    }
  })
}

test "undoing a mistaken pick brings the household's answer back, even after a kill" {
  with_ambiguous_water(false, () => {
    var ann = fetch_as("ann", 2, is_numbered: true)
    ann.send(with_water("'tap'"))
    kill()
    start([])
    ann.send(no_water)
    expect h1_in(1) == showing(with_water("'piped'"), piped_flag())
    expect h1_in(2) == showing(no_water, piped_flag())

    ann.send(with_water("'standpipe'"))
    expect h1_in(2) == showing(with_water("'standpipe'"))
  })
}

test "ticking another box in place of a mistaken pick brings the household's answer back" {
  with_ambiguous_water(true, () => {
    var ann = fetch_as("ann", 2, is_numbered: true)
    ann.send(with_water("['tap']"))
    ann.send(with_water("['well']"))
    expect h1_in(1) == showing(with_water("['piped','well']"), piped_flag())
  })
}

test "an old tablet that changes an answer and changes it back leaves its detail" {
  with_ambiguous_water(false, () => {
    fetch_as("bo", 2).send(with_water("'tap'"))
    var ann = fetch_as("ann", 1, is_numbered: true)
    ann.send(with_water("'well'"))
    is_overtaken = each(false, true)
    if is_overtaken { fetch_as("bo", 2).send(with_water("'standpipe'")) }
    ann.send(with_water("'piped'"))
    expect h1_in(2) == showing(with_water(if is_overtaken { "'standpipe'" } else { "'tap'" }))
  })
}

test "a correction doesn't bring back a choice that the tablet has dismissed" {
  with_ambiguous_water(false, () => {
    var ann = fetch_as("ann", 2, is_numbered: true)
    ann.send(with_water("'tap'"), each("", piped_dismissal))
    ann.send(with_water("'tap'"), piped_dismissal)
    ann.send(with_water("'tap'"))
    ann.send(no_water)
    expect h1_in(1) == showing(no_water)
  })
}

const merge_into_shared =
  `{'step':'merge_choices','question':'water','choices':['standpipe','well'],'into':'shared'}`

test "unticking a box is a conflict if its value has become one that the tablet can't display" {
  with_ambiguous_water(true, () => {
    expect publish(3, [merge_into_shared]) == published(3)
    var ann = fetch_as("ann", 1, is_numbered: each(false, true))
    if each(false, true) {
      settle_piped(3, "shared")
    } else {
      fetch_as("bo", 3).send(with_water("['shared']"))
    }

    ann.send(with_water("[]"))
    expect h1_in(3) == showing(with_water("['shared']"), conflict("water", "ann", 1, "[]"))
    expect outcomes(flagged(3)) == ["record h1", "listed"]
  })
}

test "unticking a settled box is a conflict if it's been unsettled, but not if it's been unticked" {
  with_ambiguous_water(true, () => {
    fetch_as("bo", 1).send(with_water("['piped','well']"))
    settle_piped(2, "standpipe")
    var ann = fetch_as("ann", 2, is_numbered: each(false, true))
    expected = if each(false, true) {
      expect unsettle("s1") == unsettled(1)
      flag = conflict("water", "ann", 2, "['well']")
      showing(with_water("['piped','well']"), "{piped_flag()},{flag}")
    } else {
      fetch_as("bo", 2).send(with_water("['well']"))
      showing(with_water("['well']"))
    }

    ann.send(with_water("['well']"))
    expect h1_in(1) == expected
  })
}

test "a late pick is a conflict if someone has cleared the choice or dismissed it" {
  is_list = each(false, true)
  with_ambiguous_water(is_list, () => {
    var ann = fetch_as("ann", 2, is_numbered: each(false, true))
    (edition, dismiss) = each((1, ""), (2, piped_dismissal))
    var bo = fetch_as("bo", edition, is_numbered: ann.is_numbered)
    bo.send(no_water, dismiss)

    tap = written("tap", is_list)
    ann.send(with_water(tap), each("", piped_dismissal))
    expect h1_in(2) == showing(no_water, conflict("water", "ann", 2, tap))
  })
}

test "a late pick is applied if someone has only changed another answer" {
  is_list = each(false, true)
  with_ambiguous_water(is_list, () => {
    var ann = fetch_as("ann", 2, is_numbered: each(false, true))
    fetch_as("bo", 1).send(with_water(written("piped", is_list), head: "Omar"))
    ann.send(with_water(written("tap", is_list)))
    expect h1_in(2) == showing(with_water(written("tap", is_list), head: "Omar"))
  })
}

test "a tablet can dismiss a choice and pick later, unless someone else had cleared it first" {
  is_list = each(false, true)
  with_ambiguous_water(is_list, () => {
    var ann = fetch_as("ann", 2, is_numbered: each(false, true))
    is_late = each(false, true)
    if is_late { fetch_as("bo", 1).send(no_water) }
    ann.send(no_water, piped_dismissal)

    tap = written("tap", is_list)
    ann.send(with_water(tap), each("", piped_dismissal))
    expect h1_in(2)
      == if is_late {
        showing(no_water, conflict("water", "ann", 2, tap))
      } else {
        showing(with_water(tap))
      }
  })
}

test "a late dismissal is a conflict if the choice has been settled or picked, unless it agrees" {
  is_list = each(false, true)
  with_ambiguous_water(is_list, () => {
    var ann = fetch_as("ann", 2, is_numbered: each(false, true))
    standpipe = with_water(written("standpipe", is_list))
    if each(false, true) { settle_piped(2, "standpipe") } else { fetch_as("bo", 2).send(standpipe) }
    if each(false, true) {
      ann.send(standpipe, piped_dismissal)
      expect fetch(2) == fetched("2@2", standpipe)
      return
    }

    blank = if is_list { "[]" } else { "null" }
    for _ in 0..2 {
      ann.send(no_water, piped_dismissal)
      expect fetch(2) == fetched("3@2", standpipe, conflict("water", "ann", 2, blank))
    }
  })
}

test "a late dismissal agrees with a clearing" {
  with_ambiguous_water(each(false, true), () => {
    var ann = fetch_as("ann", 2, is_numbered: each(false, true))
    fetch_as("bo", 1).send(no_water)
    ann.send(no_water, piped_dismissal)
    expect h1_in(2) == showing(no_water)
  })
}

test "dismissing a choice that the tablet has picked already doesn't dispute a later edit" {
  with_ambiguous_water(false, () => {
    var ann = fetch_as("ann", 2, is_numbered: each(false, true))
    ann.send(with_water("'tap'"))
    fetch_as("bo", 2).send(with_water("'well'"))
    ann.send(with_water("'tap'"), piped_dismissal)
    expect h1_in(2) == showing(with_water("'well'"))
  })
}

test "a settlement and a dismissal that race leave a blank, or else a conflict" {
  with_ambiguous_water(false, () => {
    var ann = fetch_as("ann", 2, is_numbered: each(false, true))
    request = Settlement { as_of: ann.base, choice: "standpipe" }
    (_, reply) = simulate(
      only: [],
      () => tasks.all(() => ann.send(no_water, piped_dismissal), () => settle(request)),
    )

    expect h1_in(2)
      == if reply == settled(1) {
        showing(with_water("'standpipe'"), conflict("water", "ann", 2, "null"))
      } else {
        showing(no_water)
      }
  })
}

const conflict_dismissal = dismissal("conflict", "size")

fn sized(size: Int) -> Text { household("Amal", size) }

fn with_anns_five(size: Int, head: Str = "Amal") -> Text {
  showing(household(head, size), "{conflict("size", "ann", 2, "5")},{piped_flag()}")
}

// Ann and Bob fetch h1. Bob sends this size, and Ann's 5 becomes a conflict.
fn dispute_size(size: Int, is_numbered: Bool) {
  var ann = fetch_as("ann", 2, is_numbered: is_numbered)
  var bo = fetch_as("bo", 2, is_numbered: is_numbered)
  bo.send(sized(size))
  ann.send(sized(5))
  expect h1_in(2) == with_anns_five(size)
}

test "a late dismissal leaves a conflict that has been raised again" {
  with_ambiguous_water(false, () => {
    is_numbered = each(false, true)
    dispute_size(6, is_numbered)
    var cy = fetch_as("cy", 2, is_numbered: is_numbered)
    var office = fetch_as("office", 2, is_numbered: is_numbered)
    if each(false, true) { office.send(sized(6), conflict_dismissal) }
    dispute_size(7, is_numbered)
    cy.send(sized(6), conflict_dismissal)
    expect h1_in(2) == with_anns_five(7)

    cy = fetch_as("cy", 2, is_numbered: is_numbered)
    cy.send(sized(7), conflict_dismissal)
    expect h1_in(2) == showing(sized(7), piped_flag())
  })
}

test "a late dismissal leaves a conflict that was raised again with no change that it could see" {
  with_ambiguous_water(false, () => {
    dispute_size(6, false)
    var ann = fetch_as("ann", 2, is_numbered: each(false, true))
    fetch_as("bo", 2).send(sized(7))
    var cy = fetch_as("cy", 2, is_numbered: ann.is_numbered)
    ann.send(sized(5))
    if each(false, true) {
      cy.send(sized(7), conflict_dismissal)
    } else {
      ann.send(sized(5), conflict_dismissal)
    }

    expect h1_in(2) == with_anns_five(7)
  })
}

test "a conflict that a correction raised stays when a later send dismisses the choice in its way" {
  with_ambiguous_water(false, () => {
    var ann = fetch_as("ann", 2, is_numbered: true)
    ann.send(with_water("'tap'"))
    ann.send(with_water("'well'"))
    anns_well = conflict("water", "ann", 2, "'well'")
    expect h1_in(1) == showing(with_water("'piped'"), "{piped_flag()},{anns_well}")

    ann.send(with_water("'well'"), piped_dismissal)
    expect h1_in(1) == showing(with_water("'well'"), anns_well)
  })
}

test "a late answer is a conflict if the one that only looked blank has been cleared since" {
  with_ambiguous_water(false, () => {
    var ann = fetch_as("ann", 2, is_numbered: each(false, true))
    var bo = fetch_as("bo", 1, is_numbered: ann.is_numbered)
    bo.send(no_water)
    ann.send(with_water("'well'"))
    expect h1_in(each(1, 2)) == showing(no_water, conflict("water", "ann", 2, "'well'"))
  })
}

test "raising a conflict again saves a version, so a settlement from before skips the record" {
  with_ambiguous_water(false, () => {
    is_numbered = each(false, true)
    var first = fetch_as("ann", 2, is_numbered: is_numbered)
    var bo = fetch_as("bo", 2, is_numbered: is_numbered)
    bo.send(household("Omar", 4))
    var second = fetch_as("ann", 2, is_numbered: is_numbered)
    bo = fetch_as("bo", 2, is_numbered: is_numbered)
    bo.send(household("Omar", 6))
    first.send(household("Amal", 5))
    disputed = with_anns_five(6, head: "Omar")
    expect h1_in(2) == disputed
    expect flagged(2).last()?.ends_with("'as_of':'4@2'}") == true

    second.send(household("Omar", 5))
    expect h1_in(2) == disputed and fetch(2).contains("'version':'5@2'")
    expect settle(Settlement { as_of: "4@2", choice: "tap" }) == settled(0, "'h1'")
  })
}

test "a late dismissal that's a conflict still drops the ambiguous choices that are left" {
  with_ambiguous_water(true, () => {
    fetch_as("bo", 1).send(with_water("['piped','well']"))
    revise(3, [split("water", "well", "open", "covered")])
    var ann = fetch_as("ann", 3, is_numbered: each(false, true))
    var bo = fetch_as("bo", 3, is_numbered: ann.is_numbered)
    bo.send(with_water("['tap']"))
    ann.send(no_water, piped_dismissal)
    expect h1_in(3) == showing(with_water("['tap']"), conflict("water", "ann", 3, "[]"))
    expect h1_in(1) == showing(with_water("['piped']"), conflict("water", "ann", 3, "[]"))
  })
}

test "only the first page's as_of skips a record that changed after its page was listed" {
  with_ambiguous_water(false, () => {
    fetch_as("cy", 1, "h2").send(`'water':'piped'`)
    expect flagged(2, `'limit':1`) == [fetch(2), listed(2, water_counts(2, 0), "2@2", more: true)]
    fetch_as("bo", 2).send(household("Omar", 4))
    expect flagged(2, `'limit':1,'after':'h1'`)
      == [fetch(2, "h2"), listed(2, water_counts(2, 0), "3@2")]

    (as_of, reply) = each(("2@2", settled(1, "'h1'")), ("3@2", settled(2)))
    expect settle(Settlement { as_of, choice: "tap" }) == reply
  })
}

test "a settlement of a choice that nobody gave changes nothing, and uses up its name" {
  with_ambiguous_water(false, () => {
    expect flagged(2).last() == listed(1, water_counts(1, 0), "1@2")
    expect settle(Settlement { as_of: "1@2", given: "pipd", choice: "tap" }) == settled(0)
    expect reason_for("office", Settlement { as_of: "1@2", choice: "tap" }.request())
      == "bad_settlement"
    expect settle(Settlement { name: "s2", as_of: "1@2", choice: "tap" }) == settled(1)
  })
}
