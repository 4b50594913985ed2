// Settling flags in bulk.
import sim
import tasks
import server/scenarios { kill, power_loss, start }
import ./client {
  Marks, SeenMarks, Settlement, fetch, fetch_as, fetch_each, flagged, h1_in, ids_in, publish,
  reason_for, settle, stamp_in, submit, sync, unsettle, unsettle_request,
}
import ./replies {
  ambiguous, fetched, listed, merged, published, record_line, settled, showing, synced, unsettled,
  water_counts,
}
import ./setups {
  add_choice_question, back_up, everything, home, household, restore, revise, s1, split, stands_at,
  with_ambiguous_water, with_large_village, with_server, with_villages,
}

with scenarios, Marks = SeenMarks {}

test "a settlement is an ordinary edit, and is only made once" {
  with_villages(() => {
    expect settle(s1) == settled(2)
    expect fetch(2) == fetched("5@2", home("Kafr", "standpipe"))
    expect sync("cy", 1, cursor: "4@1") == [
      record_line("record", "h1", "5@1", home("Kafr", "piped")),
      record_line("record", "h2", "6@1", home("Kafr", "piped")),
      synced("6@1"),
    ]
    expect submit("ann", 1, "1@1", home("Kafr", "piped")) == merged("5@1", home("Kafr", "piped"))

    before = everything()
    kill()
    start([])
    expect settle(s1) == settled(2)
    expect reason_for("office", Settlement { ..s1, choice: "tap" }.request()) == "bad_settlement"
    expect reason_for("ann", s1.request()) == "forbidden"
    expect everything() == before
  })
}

test "a settlement skips the records that were begun or changed since the listing" {
  with_villages(() => {
    fetch_as("ann", 1, "h5").send(home("Kafr", "piped"))
    fetch_as("bo", 1, "h3").send(home("Kafr", "piped"))
    fetch_as("bo", 1, "h6").send(home("Tal", "piped"))
    expect settle(s1) == settled(2, "'h3','h5'")
    expect ids_in(flagged(2)) == ["h3", "h5", "h6"]

    fetch_as("bo", 2, "h3").send(home("Kafr", "tap"))
    expect settle(s1) == settled(2, "'h3','h5'")
  })
}

test "a settlement that's refused changes nothing, and uses up no name" {
  with_villages(() => {
    before = everything()
    for (settlement, reason) in [
      (Settlement { ..s1, as_of: "4@1" }, "bad_base"),
      (Settlement { ..s1, as_of: "5@2" }, "bad_base"),
      (Settlement { ..s1, edition: 1, as_of: "4@1" }, "outdated_edition"),
      (Settlement { ..s1, edition: 3 }, "unknown_edition"),
      (Settlement { ..s1, question: "source" }, "bad_answer"),
      (Settlement { ..s1, question: "village" }, "bad_answer"),
      (Settlement { ..s1, choice: "piped" }, "bad_answer"),
      (Settlement { ..s1, wanted: `'village':['Kafr']` }, "bad_answer"),
    ] {
      expect reason_for("office", settlement.request()) == reason
    }

    expect reason_for("ann", s1.request()) == "forbidden"
    expect everything() == before
    expect settle(s1) == settled(2)
  })
}

test "a settlement's name is only used again for the same settlement, however it's written" {
  with_villages(() => {
    expect settle(s1) == settled(2)
    for other in [
      Settlement { ..s1, as_of: "3@2" },
      Settlement { ..s1, edition: 3 },
      Settlement { ..s1, question: "source" },
      Settlement { ..s1, given: "well" },
      Settlement { ..s1, wanted: `'village':'Tal'` },
      Settlement { ..s1, wanted: none },
    ] {
      expect reason_for("office", other.request()) == "bad_settlement"
    }

    expect settle(Settlement { ..s1, wanted: `'village': 'K\u0061fr'` }) == settled(2)
  })
}

test "a listing that a restore lost can't be settled from, and nor can an outdated one" {
  with_villages(() => {
    first = stamp_in(flagged(2, `'limit':0`)[0], "as_of")
    backup = back_up()
    fetch_as("bo", 1, "h4").send(home("Tal", "well"))
    lost = stamp_in(flagged(2, `'limit':0`)[0], "as_of")

    restore(backup)
    fetch_as("bo", 1, "h3").send(home("Deir", "piped"))
    expect reason_for("office", Settlement { ..s1, as_of: lost }.request()) == "bad_base"
    expect reason_for("office", Settlement { ..s1, choice: "piped" }.request()) == "bad_answer"
    expect reason_for("office", unsettle_request("s1")) == "bad_settlement"
    expect settle(Settlement { ..s1, as_of: first }) == settled(2)

    expect publish(3, []) == published(3)
    expect reason_for("office", Settlement { ..s1, name: "s2" }.request()) == "outdated_edition"
    expect settle(s1) == settled(2)
  })
}

test "in a list, a value is only settled if it could itself mean the choice" {
  with_server(() => {
    revise(1, [add_choice_question("fuel", `'wood','other'`, is_list: true)])
    revise(2, [split("fuel", "other", "other", "gas")])
    revise(3, [split("fuel", "other", "other", "dung")])
    fetch_as("ann", 1, "k1").send(`'fuel':['other','wood']`)
    fetch_as("ann", 2, "k2").send(`'fuel':['other']`)
    fetch_as("ann", 3, "k3").send(`'fuel':['other']`)
    expect flagged(3).last() == listed(2, `'fuel':{'ambiguous':2,'conflict':0}`, "3@3")

    as_gas = Settlement {
      edition: 3,
      as_of: "3@3",
      question: "fuel",
      given: "other",
      choice: "gas",
    }

    expect settle(as_gas) == settled(1)
    expect fetch_each(3, ["k1", "k2", "k3"]) == [
      record_line("record", "k1", "4@3", `'fuel':['gas','wood']`),
      record_line("record", "k2", "2@3", "", ambiguous("fuel", "other", 3, `'dung','other'`)),
      record_line("record", "k3", "3@3", `'fuel':['other']`),
    ]

    expect unsettle("s1") == unsettled(1)
    flag = ambiguous("fuel", "other", 3, `'dung','gas','other'`)
    expect fetch(3, "k1") == record_line("record", "k1", "5@3", `'fuel':['wood']`, flag)
  })
}

test "whatever fails, resending a settlement finishes the job once, and reports all of it" {
  set_time_limit(120s)
  with_large_village(request => {
    reply = simulate(() => settle(request))
    if reply.contains("'settled'") { expect reply == settled(120, "'h3'") and stands_at(1, 243) }
    expect settle(request) == settled(120, "'h3'")
    power_loss()
    start([])
    expect stands_at(1, 243)
  })
}

test "a settlement that's sent twice at once is made once, and loses no edit that races it" {
  set_time_limit(120s)
  with_large_village(request => {
    (replies, _) = simulate(
      only: [],
      () => tasks.all(
        () => tasks.map_index(2, _ => settle(request)),
        () => {
          if Sim.below(2) == 0 { _ = fetch(1) }  // Otherwise the edit nearly always comes first.
          submit("bo", 1, "1@1", home("Kafr", "well"))
        },
      ),
    )

    expect replies[0] == replies[1]
    if replies[0] == settled(119, "'h3'") {
      expect h1_in(2) == showing(home("Kafr", "well"))
      expect stands_at(1, 243)
    } else {
      expect replies[0] == settled(120, "'h3'")
      expect fetch(2).contains(home("Kafr", "standpipe")) and fetch(2).contains(`'sent':'well'`)
    }
  })
}

test "only the first page's as_of skips a record that changed after its page was listed" {
  with_ambiguous_water(false, () => {
    fetch_as("cy", 1, "h2").send(`'water':'piped'`)
    expect flagged(2, `'limit':1`) == [fetch(2), listed(2, water_counts(2, 0), "2@2", more: true)]
    fetch_as("bo", 2).send(household("Omar", 4))
    expect flagged(2, `'limit':1,'after':'h1'`)
      == [fetch(2, "h2"), listed(2, water_counts(2, 0), "3@2")]

    (as_of, reply) = each(("2@2", settled(1, "'h1'")), ("3@2", settled(2)))
    expect settle(Settlement { as_of, choice: "tap" }) == reply
  })
}

test "a settlement of a choice that nobody gave changes nothing, and uses up its name" {
  with_ambiguous_water(false, () => {
    expect flagged(2).last() == listed(1, water_counts(1, 0), "1@2")
    expect settle(Settlement { as_of: "1@2", given: "pipd", choice: "tap" }) == settled(0)
    expect reason_for("office", Settlement { as_of: "1@2", choice: "tap" }.request())
      == "bad_settlement"
    expect settle(Settlement { name: "s2", as_of: "1@2", choice: "tap" }) == settled(1)
  })
}
