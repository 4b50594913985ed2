// Paging through the records that have changed since a cursor.
import tasks
import server/scenarios { wait, write_bytes }
import ../samples { double_quoted, single_quoted }
import ./client { Marks, SeenMarks, cursor_in, hello, submission, submit, sync, token_of }
import ./replies { blank_record, fetched, merged, synced }
import ./setups { add_blank_records, with_survey }

with scenarios, Marks = SeenMarks {}

test "a tablet catches up in pages, and gets only the latest version of each record" {
  with_survey(1, () => {
    expect sync("cy", 1) == [synced("0@1")]
    add_blank_records(["h1", "h2", "h3"])
    expect sync("cy", 1, cursor: "0@1", limit: 0) == [synced("0/3@1", more: true)]
    expect sync("cy", 1, cursor: "0@1", limit: 1)
      == [blank_record("h1", "1@1"), synced("1/3@1", more: true)]

    _ = submit("ann", 1, "1@1", `'size':1`)
    _ = submit("ann", 1, "4@1", `'size':2`)
    expect sync("cy", 1, cursor: "1/3@1", limit: 3) == [
      blank_record("h2", "2@1"),
      blank_record("h3", "3@1"),
      fetched("5@1", `'size':2`),
      synced("5@1"),
    ]
    expect sync("cy", 1, cursor: "5@1") == [synced("5@1")]
  })
}

test "a sync returns a tablet's own records once, and then the others" {
  with_survey(1, () => {
    add_blank_records(["h2"])
    expect sync("bo", 1, [submission("h1", "", "")])
      == [merged("2@1", ""), blank_record("h2", "1@1"), synced("2@1")]
  })
}

test "a cursor from another edition or from the future starts again" {
  with_survey(2, () => {
    add_blank_records(["h1"])
    expect sync("cy", 2, cursor: each("1@1", "2@2")) == [blank_record("h1", "1@2"), synced("1@2")]
  })
}

test "a record that's edited during a sync isn't missed" {
  with_survey(1, () => {
    add_blank_records(["h1", "h2"])
    (first, _) = simulate(only: [], () => {
      tasks.all(() => sync("cy", 1, cursor: "0@1"), () => submit("bo", 1, "1@1", `'size':1`))
    })

    cursor = cursor_in(first)
    lines = first + sync("cy", 1, cursor: cursor)
    expect lines.has(blank_record("h2", "2@1")) and lines.has(fetched("3@1", `'size':1`))
  })
}

test "a tablet's link may stall for minutes in the middle of a download" {
  with_survey(1, () => {
    for id in ["h1", "h2", "h3"] {
      _ = sync("ann", 1, [submission(id, "", "'head':'{"x".repeat(100_000)}'")])
    }

    lines = "{hello(token_of("bo"))}\n\{'op':'sync','edition':1}\n"
    _ = write_bytes("tablet", double_quoted(lines), 0s)
    wait(4m)
    rest = write_bytes("tablet", "", 10s)
    expect Marks.shorten(single_quoted(rest.bytes().utf8_lossy())).ends_with(synced("3@1") + "\n")
  })
}
