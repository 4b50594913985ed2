// Numbered sends, which may correct what a tablet has sent before.
import tasks
import server/scenarios { kill, power_loss, start }
import ./client {
  Marks, SeenMarks, fetch, fetch_as, h1_in, is_refused, publish, submit, version_of,
}
import ./replies { conflict, fetched, merged, piped_flag, published, record_line, showing }
import ./setups {
  household, make_list, no_water, piped_dismissal, with_amal, with_ambiguous_water, with_water,
}

with scenarios, Marks = SeenMarks {}

test "a correction after a lost reply is applied, and a send's number survives a kill" {
  with_amal(first => {
    expect submit("ann", 1, first, household("Amal", 5), send: 1)
      == merged("2@1", household("Amal", 5))
    expect submit("ann", 1, first, household("Amal", 4), send: 2)
      == merged("3@1", household("Amal", 4))

    kill()
    start([])
    expect submit("ann", 1, first, household("Amal", 5), send: 1)
      == merged("3@1", household("Amal", 4))
    for _ in 0..2 {
      expect submit("ann", 1, first, household("Amal", 5), send: 3)
        == merged("4@1", household("Amal", 5))
    }

    expect is_refused(submit("ann", 1, first, household("Amal", 6), send: 3), "bad_send")
    expect is_refused(submit("ann", 1, first, household("Amal", 6)), "bad_send")
    expect fetch(1) == fetched("4@1", household("Amal", 5))
  })
}

test "a send that changes nothing still outranks an earlier one that arrives later" {
  with_amal(first => {
    expect submit("ann", 1, first, household("Amal", 4), send: 2)
      == merged("1@1", household("Amal", 4))
    power_loss()
    start([])
    expect submit("ann", 1, first, household("Amal", 5), send: 1)
      == merged("1@1", household("Amal", 4))
  })
}

test "a new record can be corrected before its first reply has come" {
  with_amal(_ => {
    _ = submit("ann", 1, "", `'size':4`, id: "h2", send: 1)
    expect submit("ann", 1, "", `'size':5`, id: "h2", send: 2)
      == record_line("merged", "h2", "3@1", `'size':5`)
  })
}

test "a correction is a conflict if someone else has changed that answer" {
  with_amal(first => {
    _ = submit("ann", 1, first, household("Amal", 5), send: 1)
    _ = submit("bo", 1, version_of("h1"), household("Amal", 7))
    expect submit("ann", 1, first, household("Omar", 6), send: 2)
      == merged("4@1", household("Omar", 7), conflict("size", "ann", 1, "6"))
  })
}

test "a correction doesn't replace a hidden value that moved up when the tablet cleared its own" {
  with_amal(_ => {
    expect publish(2, [make_list("size")]) == published(2)
    _ = submit("bo", 2, version_of("h1", 2), `'head':'Amal','size':[4,9]`)
    base = version_of("h1")
    _ = submit("ann", 1, base, household("Amal", 5), send: 1)
    expect fetch(2) == fetched("3@2", `'head':'Amal','size':[5,9]`)
    _ = submit("ann", 1, base, `'head':'Amal'`, send: 2)
    expect fetch(2) == fetched("4@2", `'head':'Amal','size':[9]`)
    _ = submit("ann", 1, base, household("Amal", 6), send: 3)
    expect fetch(2) == fetched("5@2", `'head':'Amal','size':[6,9]`)
  })
}

test "a refused send's number doesn't count" {
  with_amal(first => {
    expect is_refused(submit("ann", 1, first, `'size':'five'`, send: 9), "bad_answer")
    expect is_refused(
      submit("ann", 1, first, household("x".repeat(256 << 10), 5), send: 8),
      "too_large",
    )
    expect submit("ann", 1, first, household("Amal", 5), send: 1)
      == merged("2@1", household("Amal", 5))
  })
}

test "numbers are only compared among one device's sends from one base" {
  with_amal(first => {
    _ = submit("ann", 1, first, household("Amal", 5), send: (1 << 53) - 1)
    expect submit("bo", 1, first, household("Omar", 4), send: 1)
      == merged("3@1", household("Omar", 5))
    expect submit("ann", 1, "3@1", household("Omar", 6), send: 1)
      == merged("4@1", household("Omar", 6))
    expect submit("ann", 1, "4@1", household("Omar", 7)) == merged("5@1", household("Omar", 7))
  })
}

test "it takes an edit to decide whether the sends from a base are numbered" {
  with_amal(first => {
    _ = submit("ann", 1, first, household("Amal", 4))
    expect submit("ann", 1, first, household("Amal", 5), send: 1)
      == merged("2@1", household("Amal", 5))
    _ = submit("ann", 1, first, household("Amal", 4), send: 2)
    expect is_refused(submit("ann", 1, first, household("Amal", each(4, 6))), "bad_send")

    _ = submit("ann", 1, "3@1", household("Amal", 4), send: 1)
    expect submit("ann", 1, "3@1", household("Amal", 6)) == merged("4@1", household("Amal", 6))
    expect is_refused(submit("ann", 1, "3@1", household("Amal", 7), send: 2), "bad_send")
  })
}

test "numbered sends that arrive at once leave the latest" {
  with_amal(first => {
    _ = simulate(only: [], () => {
      tasks.map([(1, 5), (2, 6), (3, 7), (3, 7)], ((send, size)) => {
        submit("ann", 1, first, household("Amal", size), send: send)
      })
    })

    expect h1_in(1) == showing(household("Amal", 7))
  })
}

test "whatever fails, a confirmed send's number is kept" {
  with_amal(first => {
    reply = simulate(() => submit("ann", 1, first, household("Amal", 4), send: 2))
    power_loss()
    start([])
    late = submit("ann", 1, first, household("Amal", 5), send: 1)
    expect late == merged("1@1", household("Amal", 4))
      or (late == merged("2@1", household("Amal", 5)) and not reply.contains("'merged'"))
    expect submit("ann", 1, first, household("Amal", 4), send: 2)
      .ends_with(showing(household("Amal", 4)))
  })
}

test "undoing a mistaken pick brings the household's answer back, even after a kill" {
  with_ambiguous_water(false, () => {
    var ann = fetch_as("ann", 2, is_numbered: true)
    ann.send(with_water("'tap'"))
    kill()
    start([])
    ann.send(no_water)
    expect h1_in(1) == showing(with_water("'piped'"), piped_flag())
    expect h1_in(2) == showing(no_water, piped_flag())

    ann.send(with_water("'standpipe'"))
    expect h1_in(2) == showing(with_water("'standpipe'"))
  })
}

test "ticking another box in place of a mistaken pick brings the household's answer back" {
  with_ambiguous_water(true, () => {
    var ann = fetch_as("ann", 2, is_numbered: true)
    ann.send(with_water("['tap']"))
    ann.send(with_water("['well']"))
    expect h1_in(1) == showing(with_water("['piped','well']"), piped_flag())
  })
}

test "an old tablet that changes an answer and changes it back leaves its detail" {
  with_ambiguous_water(false, () => {
    fetch_as("bo", 2).send(with_water("'tap'"))
    var ann = fetch_as("ann", 1, is_numbered: true)
    ann.send(with_water("'well'"))
    is_overtaken = each(false, true)
    if is_overtaken { fetch_as("bo", 2).send(with_water("'standpipe'")) }
    ann.send(with_water("'piped'"))
    expect h1_in(2) == showing(with_water(if is_overtaken { "'standpipe'" } else { "'tap'" }))
  })
}

test "a correction doesn't bring back a choice that the tablet has dismissed" {
  with_ambiguous_water(false, () => {
    var ann = fetch_as("ann", 2, is_numbered: true)
    ann.send(with_water("'tap'"), each("", piped_dismissal))
    ann.send(with_water("'tap'"), piped_dismissal)
    ann.send(with_water("'tap'"))
    ann.send(no_water)
    expect h1_in(1) == showing(no_water)
  })
}

test "a conflict that a correction raised stays when a later send dismisses the choice in its way" {
  with_ambiguous_water(false, () => {
    var ann = fetch_as("ann", 2, is_numbered: true)
    ann.send(with_water("'tap'"))
    ann.send(with_water("'well'"))
    anns_well = conflict("water", "ann", 2, "'well'")
    expect h1_in(1) == showing(with_water("'piped'"), "{piped_flag()},{anns_well}")

    ann.send(with_water("'well'"), piped_dismissal)
    expect h1_in(1) == showing(with_water("'well'"), anns_well)
  })
}
