// What becomes of bases and cursors when a backup is restored.
import sim { one_of }
import server/scenarios { kill, start }
import ../samples { single_quoted }
import ./client {
  Follower, Marks, SeenMarks, cursor_in, fetch, fetch_as, ids_in, is_refused, outcomes, parsed,
  publish, stamp_in, submit, sync, version_of,
}
import ./replies { fetched, merged, published }
import ./setups {
  Backup, add_blank_records, back_up, household, remove_question, restore, with_amal,
}

with scenarios, Marks = SeenMarks {}

test "a base that a restore lost is refused, and a cursor that it lost starts again" {
  with_amal(first => {
    backup = back_up()
    _ = submit("ann", 1, first, household("Amal", 5))
    (anns, cursor) = (version_of("h1"), cursor_in(sync("cy", 1)))

    restore(backup)
    expect submit("bo", 1, first, household("Omar", 4)) == merged("2@1", household("Omar", 4))
    bos = version_of("h1")
    add_blank_records(["h2", "h3"])
    expect is_refused(submit("ann", 1, anns, household("Amal", 5)), "bad_base")
    expect fetch(1) == fetched("2@1", household("Omar", 4))
    expect ids_in(sync("cy", 1, cursor: cursor)) == ["h1", "h2", "h3"]

    restore(backup)
    expect submit("ann", 1, first, household("Amal", 9)) == merged("2@1", household("Amal", 9))
    expect is_refused(submit("bo", 1, bos, household("Omar", 4)), "bad_base")
  })
}

test "an ordinary restart loses no base and no cursor" {
  with_amal(first => {
    _ = submit("ann", 1, first, household("Amal", 5))
    (anns, cursor) = (version_of("h1"), cursor_in(sync("cy", 1)))
    kill()
    start([])
    page = sync("cy", 1, cursor: cursor)
    expect outcomes(page) == ["synced"] and cursor_in(page) == cursor
    expect submit("ann", 1, anns, household("Amal", 6)) == merged("3@1", household("Amal", 6))
  })
}

test "a cursor starts again if it passed over a record whose later version a restore lost" {
  with_amal(first => {
    add_blank_records(["h2", "h3"])
    kept = cursor_in(sync("cy", 1, limit: 2))
    backup = back_up()
    _ = submit("ann", 1, first, household("Amal", 5))
    page = sync("cy", 1, limit: 1)
    lost = cursor_in(page)
    expect ids_in(page) == ["h2"]

    restore(backup)
    expect ids_in(sync("cy", 1, cursor: lost)) == ["h1", "h2", "h3"]
    expect ids_in(sync("cy", 1, cursor: kept)) == ["h3"]
  })
}

test "a base and a cursor are lost with their edition, unless it's published again as it was" {
  with_amal(_ => {
    backup = back_up()
    remove_size = remove_question("size")
    expect publish(2, [remove_size]) == published(2)
    (base, cursor) = (version_of("h1", 2), cursor_in(sync("cy", 2)))

    restore(backup)
    expect publish(2, []) == published(2)
    expect is_refused(submit("ann", 2, base, `'head':'Amal'`), "bad_base")
    expect fetch(1) == fetched("1@1", household("Amal", 4))
    expect ids_in(sync("cy", 2, cursor: cursor)) == ["h1"]

    restore(backup)
    expect publish(2, [remove_size]) == published(2)
    expect submit("ann", 2, base, `'head':'Amal'`) == merged("1@2", `'head':'Amal'`)
    expect ids_in(sync("cy", 2, cursor: cursor)) == []
  })
}

test "a base is refused as lost even if its answers don't fit the edition that replaced its own" {
  with_amal(_ => {
    backup = back_up()
    expect publish(2, []) == published(2)
    base = version_of("h1", 2)

    restore(backup)
    expect publish(2, [remove_question("size")]) == published(2)
    expect is_refused(submit("ann", 2, base, household("Amal", 4)), "bad_base")
    expect is_refused(submit("ann", 2, version_of("h1", 2), household("Amal", 4)), "bad_answer")
  })
}

type Event = edit_record | revise | fetch_record | page | take_backup | put_back | restart

// What a data folder has: when each write was made and to which record, and any second edition.
data Past { writes: List<(Int, Text)> = [], revision: Text? = none }

// A record that a tablet fetched. It rests on the `past` that had been saved up to its version.
data Fetched { id: Text, edition: Int, version: Text, answers: Text, past: Past }

fn Past.has(self, other: Past) -> Bool {
  @writes.starts_with(other.writes) and (other.revision is none or other.revision == @revision)
}

fn fetch_copy(id: Str, edition: Int, past: Past) -> Fetched {
  reply = fetch(edition, id)
  answers =
    parsed(reply).at("answers").entries().map(entry => "'{entry.name}':{entry.value.json()}")
  last_write = past.writes.find_last_where(write => write.1 == id) else -1
  Fetched {
    id,
    edition,
    version: stamp_in(reply, "version"),
    answers: single_quoted(answers.join(",")),
    past: Past {
      writes: past.writes[..last_write + 1],
      revision: if edition == 2 { past.revision } else { none },
    },
  }
}

const second_editions: List<Text> = ["", remove_question("size")]

test "through any restores, a version stands for what was fetched, and no record is missed" (
  _run: u64,
) {
  with_amal(_ => {
    add_blank_records(["h2"])
    var past = Past {}, copies = List<Fetched>()
    var backups: List<(Backup, Past)> = [(back_up(), past)]
    var followers = [1, 2].map(edition => Follower { edition, cursor: "0@{edition}" })
    for step in 0..30 {
      id = one_of(["h1", "h2"])
      edition = if past.revision is none { 1 } else { one_of([1, 2]) }
      match one_of(Event.all[..] + [Event.edit_record, :fetch_record]) {
        :edit_record => {
          fetch_as("ann", 1, id).send(household("Head {step}", step))
          past.writes.push((step, id))
        }
        :revise => if past.revision is none {
          steps = one_of(second_editions)
          expect publish(2, [steps]) == published(2)
          past.revision = steps
        }
        :fetch_record => copies.push(fetch_copy(id, edition, past))
        :page => _ = followers[edition - 1].pull()
        :take_backup => backups.push((back_up(), past))
        :put_back => {
          (backup, saved) = one_of(backups)
          restore(backup)
          past = saved
        }
        :restart => {
          kill()
          start([])
        }
      }
    }

    if past.revision is none {
      expect publish(2, [second_editions[0]]) == published(2)
      past.revision = second_editions[0]
    }

    latest = ["h1", "h2"].map(id => fetch(1, id))
    for held in copies {
      outcome = if past.has(held.past) { "'reply':'merged'" } else { "'reason':'bad_base'" }
      expect submit("ann", held.edition, held.version, held.answers, held.id).contains(outcome)
      expect ["h1", "h2"].map(id => fetch(1, id)) == latest
    }

    for edit follower in followers {
      while follower.pull() {}
      expect ["h1", "h2"].all(id => follower.versions.get(id) == version_of(id, follower.edition))
    }
  })
}
