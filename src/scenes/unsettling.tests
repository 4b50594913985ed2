// Taking a settlement back.
import tasks
import server/scenarios { kill, power_loss, start }
import ./client {
  Marks, SeenMarks, Settlement, dismissal, fetch, fetch_as, fetch_each, flagged, h1_in, ids_in,
  is_refused, reason_for, settle, submit, unsettle, unsettle_request,
}
import ./replies {
  ambiguous, conflict, fetched, listed, merged, record_line, settled, showing, unsettled,
  water_counts,
}
import ./setups {
  everything, home, rename_question, revise, s1, stands_at, with_large_village, with_villages,
}

with scenarios, Marks = SeenMarks {}

test "a late edit conflicts with a settlement, which then isn't taken back from that record" {
  with_villages(() => {
    expect settle(s1) == settled(2)
    _ = submit("ann", 1, "1@1", home("Kafr", "well"))
    flag = conflict("water", "ann", 1, "'well'")
    in_conflict = fetched("7@2", home("Kafr", "standpipe"), flag)
    expect flagged(2, `'flag':'conflict'`) == [in_conflict, listed(1, water_counts(0, 1), "7@2")]

    expect reason_for("ann", unsettle_request("s1")) == "forbidden"
    expect unsettle("s1") == unsettled(1, "'h1'")
    expect fetch(2) == in_conflict
  })
}

test "taking back keeps an edit that agreed, and edits of other answers, even after a revision" {
  with_villages(() => {
    expect settle(s1) == settled(2)
    expect submit("ann", 2, "1@2", home("Kafr", "standpipe"), send: each(none, some(1)))
      == merged("5@2", home("Kafr", "standpipe"))
    fetch_as("bo", 2, "h2").send(home("Tal", "standpipe"))
    revise(3, [rename_question("water", "source")])

    kill()
    start([])
    expect unsettle("s1") == unsettled(1, "'h1'")
    expect fetch_each(3, ["h1", "h2"]) == [
      fetched("5@3", `'village':'Kafr','source':'standpipe'`),
      record_line(
        "record",
        "h2",
        "8@3",
        `'village':'Tal'`,
        ambiguous("source", "piped", 3, `'standpipe','tap'`),
      ),
    ]

    before = everything()
    expect settle(s1) == settled(2)
    expect unsettle("s1") == unsettled(1, "'h1'")
    expect everything() == before
  })
}

test "taking back skips an answer that was changed back, or whose flag was dismissed" {
  with_villages(() => {
    expect settle(s1) == settled(2)
    late = conflict("water", "office", 2, "null")
    (flag, version, flags) = each(("conflict", "5@2", Text("")), ("ambiguous", "7@2", late))
    expect submit("office", 2, "1@2", `'village':'Kafr'`, dismiss: dismissal(flag, "water"))
      == merged(version, home("Kafr", "standpipe"), flags)
    fetch_as("bo", 2, "h2").send(home("Kafr", "tap"))
    fetch_as("bo", 2, "h2").send(home("Kafr", "standpipe"))
    expect unsettle("s1") == unsettled(0, "'h1','h2'")
  })
}

test "a retry, an unchanged copy and a refused record are no edits of a settled answer" {
  with_villages(() => {
    _ = submit("ann", 1, "", home("Kafr", "piped"), id: "h5", send: 1)
    expect settle(Settlement { ..s1, as_of: "5@2" }) == settled(3)
    _ = submit("ann", 1, "", home("Kafr", "piped"))
    _ = submit("bo", 2, "6@2", home("Kafr", "standpipe"))
    expect is_refused(submit("bo", 2, "6@2", home("x".repeat(256 << 10), "tap")), "too_large")
    _ = submit("ann", 1, "", home("Tal", "piped"), id: "h5", send: 2)
    expect unsettle("s1") == unsettled(3)
  })
}

test "what's taken back can be settled again, and the first settlement then leaves it alone" {
  with_villages(() => {
    expect settle(s1) == settled(2) and unsettle("s1") == unsettled(2)
    as_tap = Settlement { ..s1, choice: "tap" }
    expect settle(Settlement { ..as_tap, name: "s2" }) == settled(0, "'h1','h2'")
    expect ids_in(flagged(2)) == ["h1", "h2", "h3"]
    expect settle(Settlement { ..as_tap, name: "s3", as_of: "8@2" }) == settled(2)
    expect settle(s1) == settled(2) and unsettle("s1") == unsettled(2)
    expect unsettle("s2") == unsettled(0)
    expect fetch(2) == fetched("9@2", home("Kafr", "tap"))
  })
}

test "whatever fails, resending an unsettle finishes the job once, and reports all of it" {
  set_time_limit(120s)
  with_large_village(request => {
    _ = settle(request)
    fetch_as("bo", 2).send(home("Kafr", "tap"))
    reply = simulate(() => unsettle("s1"))
    if reply.contains("'unsettled'") {
      expect reply == unsettled(119, "'h1'") and stands_at(120, 363)
    }

    expect unsettle("s1") == unsettled(119, "'h1'")
    power_loss()
    start([])
    expect stands_at(120, 363)
  })
}

test "an edit that races the taking back of a settlement isn't erased" {
  with_villages(() => {
    _ = settle(s1)
    (replies, _) = simulate(
      only: [],
      () => tasks.all(
        () => tasks.map_index(2, _ => unsettle("s1")),
        () => submit("bo", 2, "1@2", home("Kafr", "standpipe")),
      ),
    )

    expect replies[0] == replies[1] and [unsettled(2), unsettled(1, "'h1'")].has(replies[0])
    expect h1_in(2) == showing(home("Kafr", "standpipe"))
  })
}
