// Listing flagged records.
import server/scenarios { wait, write_bytes }
import ../samples { double_quoted, single_quoted }
import ./client {
  Marks, SeenMarks, fetch, fetch_as, fetch_each, flagged, hello, ids_in, outcomes, publish,
  reason_for, token_of,
}
import ./replies { listed, published, water_counts }
import ./setups { home, remove_question, with_villages }

with scenarios, Marks = SeenMarks {}

test "flagged records are listed in pages, each with the counts of them all" {
  with_villages(() => {
    expect flagged(2, `'limit':2`)
      == fetch_each(2, ["h1", "h2"]) + [listed(3, water_counts(3, 0), more: true)]
    expect flagged(2, `'limit':2,'after':'h2'`) == [fetch(2, "h3"), listed(3, water_counts(3, 0))]
    expect flagged(2, `'limit':3`).last() == listed(3, water_counts(3, 0))
    expect flagged(2, `'limit':0,'after':'h3'`) == [listed(3, water_counts(3, 0))]
  })
}

test "a listing is narrowed by what its own edition displays" {
  with_villages(() => {
    expect flagged(2, `'where':{'village':'Kafr'}`)
      == fetch_each(2, ["h1", "h2"]) + [listed(2, water_counts(2, 0))]
    expect flagged(2, each(`'where':{'water':'tap'}`, `'question':'village'`, `'flag':'conflict'`))
      == [listed(0, "")]
    expect flagged(1, `'where':{'water':'piped'}`)
      == fetch_each(1, ["h1", "h2", "h3"]) + [listed(3, water_counts(3, 0), "4@1")]
  })
}

test "a listing is in the byte order of its ids" {
  with_villages(() => {
    for id in ["😀", "\u{ffee}", "é", "h10", "h1\\u0000", "Z"] {
      fetch_as("bo", 1, id).send(`'water':'piped'`)
    }

    ids = ids_in(flagged(2, `'after':'H'`))
    expect ids == ["Z", "h1", "h1\u{0}", "h10", "h2", "h3", "é", "\u{ffee}", "😀"]
  })
}

test "a listing is refused if its edition has no such question or value" {
  with_villages(() => {
    members = each(
      `'question':'source'`,
      `'where':{'source':'tap'}`,
      `'where':{'water':'piped'}`,
      `'where':{'water':['tap']}`,
      `'where':{'village':7}`,
      `'where':{'village':null}`,
    )

    expect reason_for("ann", "\{'op':'flagged','edition':2,{members}}") == "bad_answer"
    expect reason_for("ann", `{'op':'flagged','edition':3}`) == "unknown_edition"
    expect outcomes(flagged(2, `'flag':'hidden'`)) == ["error bad_request"]
  })
}

test "a listing describes one moment, whatever is saved while the caller reads it" {
  with_villages(() => {
    for id in ["g1", "g2", "g3"] {
      fetch_as("ann", 1, id).send(home("x".repeat(100_000), "piped"))
    }

    at_first = flagged(1)
    lines = "{hello(token_of("bo"))}\n\{'op':'flagged','edition':1}\n"
    first = write_bytes("tablet", double_quoted(lines), 0s)
    wait(1s)
    fetch_as("bo", 2, "h2").send(home("Tal", "tap"))
    expect publish(3, [remove_question("water")]) == published(3)

    all = concat([first.bytes(), write_bytes("tablet", "", 10s).bytes()])
    expect Marks.shorten(single_quoted(all.utf8_lossy())).lines()[1..].join("\n")
      == at_first.join("\n")
  })
}
