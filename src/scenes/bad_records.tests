// Records that are refused, or can't be read at all.
import sim { one_of }
import server/scenarios { write_bytes }
import ../samples { double_quoted, single_quoted }
import ./client {
  Marks, SeenMarks, call, exchange, fetch, hello, ids_in, outcomes, publish_nothing, submission,
  submit, sync, token_of,
}
import ./replies { fetched, merged, record_line, refusal, refused }
import ./setups { with_amal, with_survey }

with scenarios, Marks = SeenMarks {}

test "a record that's refused changes nothing, and doesn't hold up the others" {
  with_survey(2, () => {
    expect submit("ann", 2, "", `'ages':[4]`) == merged("1@2", `'ages':[4]`)
    replies = sync("bo", 2, [
      submission("h1", "1@1", ""),
      submission("h1", "9@2", ""),
      submission("h2", "1@2", ""),
      submission("h1", "1@2", `'size':2,'water':'piped'`),
      submission("h3", "", ""),
    ])

    expect replies[..5] == [
      refused("h1", "bad_base", "it was fetched in edition 1, so send it in that one"),
      refused("h1", "bad_base", "h1 has no version 9@2"),
      refused("h2", "bad_base", "h2 has no version 1@2"),
      refused("h1", "bad_answer", "water takes one of its choices"),
      record_line("merged", "h3", "2@2", ""),
    ]
    expect fetch(2) == fetched("1@2", `'ages':[4]`)
    expect fetch(2, "h2") == refusal("unknown_record", "there is no record h2")
    expect fetch(3) == refusal("unknown_edition", "edition 3 is not published")
    expect sync("bo", 3) == [refusal("unknown_edition", "edition 3 is not published")]
  })
}

test "a record that would grow too large is refused, each time that it's sent" {
  with_survey(1, () => {
    _ = submit("ann", 1, "", `'size':1`)
    for _ in 0..2 {
      expect submit("ann", 1, "1@1", "'head':'{"x".repeat(256 << 10)}'")
        == refused("h1", "too_large", "the record would take over 262144 bytes")
    }

    expect fetch(1) == fetched("1@1", `'size':1`)
  })
}

test "a record that can't be read is refused in its place, and the connection stays open" {
  with_amal(_ => {
    records = [
      `{'id':'h2','answers':{}}`,
      `{'id':'h3','answers':{'head':'Amal \ud83d'}}`,
      `{'id':'','answers':{}}`,
      `{'id':'h4','send':0,'answers':{}}`,
      `{'id':'h5','answers':{}}`,
    ]

    replies = exchange([
      hello(token_of("ann")),
      "\{'op':'sync','edition':1,'records':[{records.join(",")}]}",
      `{'op':'fetch','edition':1,'id':'h3'}`,
    ])

    expect outcomes(replies[1..]) == [
      "merged h2",
      "refused h3 bad_record",
      "refused null bad_record",
      "refused h4 bad_record",
      "merged h5",
      "record h1",
      "synced",
      "error unknown_record",
    ]
  })
}

test "a refusal says what's wrong with a record, even in a line that has a byte-order mark" {
  with_amal(_ => {
    line = "\u{feff}\{'op':'sync','edition':1,'records':[\{'answers':\{}}],'limit':0}"
    expect call("ann", line)[0]
      == `{'reply':'refused','id':null,'reason':'bad_record','message':'\'id\': is needed'}`
  })
}

test "a sync that isn't JSON, or is wrong outside its records, saves nothing" {
  with_amal(_ => {
    good = `{'id':'h2','answers':{}}`
    members = each(
      "'edition':1,'records':[{good},\{'id':]",
      "'edition':1,'records':[{good},]",
      "'edition':1,'records':[{good}]}",
      "'edition':1,'records':[{good}],'records':[]",
      "'edition':1,'records':[{good}],'limit':1,'limit':1",
      "'edition':1,'records':[{good}],'cursor':'\\ud83d'",
      "'edition':1,'records':[{good}],'limits':1",
      "'edition':0,'records':[{good}]",
      "'edition':1,'records':{good}",
      "'edition':1,'records':null",
    )

    replies = exchange([hello(token_of("ann")), "\{'op':'sync',{members}}", publish_nothing])
    expect outcomes(replies[1..]) == ["error bad_request"]
    expect fetch(1, "h2") == refusal("unknown_record", "there is no record h2")
  })
}

// In a drawn record, this stands for the first half of an emoji's bytes.
const cut_bytes = "%"

// No member of a record, and no answer, can have one of these values.
fn draw_unreadable() -> Text {
  depth = one_of([101, 20_000])
  one_of([
    "'a\\ud83d'",
    "'\\ude00]},'",
    "'a{cut_bytes}'",
    "\{'a':1,'a':1}",
    "[".repeat(depth) + "]".repeat(depth),
  ])
}

// Returns a record with this id, which may be spoiled in any way that leaves it JSON, and its
// reply.
fn draw_record(id: Str) -> (Text, Text) {
  var members: Map<Text, Text> =
    Map.of_pairs([("'id'", "'{id}'"), ("'answers'", "\{'head':'😀\\ud83d\\ude00\\'],'}")])
  var outcome = "refused {id} bad_record", repeated = ""
  match Sim.below(12) {
    0 => return (one_of(["null", "7", "'id'", "['id','{id}']", "\{}"]), "refused null bad_record")
    1 => {
      members["'id'"] = one_of([draw_unreadable(), "''", "7", "null", "'{"é".repeat(51)}'"])
      outcome = "refused null bad_record"
    }
    2 => {
      repeated = "'id':'other',"
      outcome = "refused null bad_record"
    }
    3 => repeated = "'answers':\{},"
    4 => members.swap_remove("'answers'")
    5 => members[one_of(["'answers'", "'base'", "'send'", "'dismiss'"])] = draw_unreadable()
    6 => members["'answers'"] = "\{'head':{draw_unreadable()}}"
    7 => members[one_of(["'bse'", "'\\ud83d'", "'{cut_bytes}'"])] = "1"
    8 => members["'send'"] = one_of(["0", "-1", "1.5", "'1'", "9007199254740992"])
    9 => {
      members["'answers'"] = "\{'size':'five'}"
      outcome = "refused {id} bad_answer"
    }
    else => outcome = "merged {id}"
  }

  var written = members.map((name, value) => "{name} : {value}")
  written.swap(0, Sim.below(written.size))
  ("\{ {repeated}{written.join(" , ")} }", outcome)
}

test "however records are spoiled, each gets its own reply, and the good ones are saved" (
  _run: u64,
) {
  with_amal(_ => {
    drawn = List.filled_by(12, at => draw_record("é{at}"))
    records = drawn.map(each => copy each.0).join(" , ")
    request = " \{'records' : [ {records} ] ,'op':'sync','edition':1} "
    lines = double_quoted("{hello(token_of("ann"))}\n{request}\n")
    reply = write_bytes("tablet", lines.bytes.replace(cut_bytes, "😀".bytes[..2]), 10s)
    replies = single_quoted(reply.bytes().utf8_lossy()).lines().map(line => copy line)
    expect outcomes(replies[1..]) == drawn.map(each => copy each.1) + ["record h1", "synced"]
    expect not reply.is_closed()
    expect ids_in(sync("cy", 1))[1..]
      == drawn.filter_map(each => each.1.strip_prefix("merged ").map(id => copy id))
  })
}
