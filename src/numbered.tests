import json
import ./access
import ./refusal { Refusal }
import ./revision { Edition }
import ./samples { sheet_of, single_quoted }
import ./state { State, with_piped }
import ./view

// Ann sends h1 in the newest edition, and dismisses these flags of the question water.
fn send(edit server: State, base: Int, number: Int, answers: Str, flags: [Dismissible] = []) {
  edition: Edition = server.form.newest
  water = server.form.layout(edition).fields["water"].id
  dismissed = Set.of(flags.map(flag => (water, flag)))
  sent = Sheet { ..sheet_of(edition, answers), dismissed }
  server.submit_numbered(access.device("ann"), "h1", server.stamp(base, edition), number, sent)
}

fn stored(server: State) -> Record { server.saved(server.last_version).record }

fn answers_in(edition: Edition, server: State) -> Text {
  single_quoted(json.encode(view.of(server.form, edition, stored(server)).answers))
}

fn count_conflicts(server: State) -> Int {
  stored(server).answers.values().sum(answer => answer.conflicts.size)
}

test "the highest number again is the same send, however its blanks and ticks are written" {
  var server = with_piped(["h1"], newest: 3)
  send(edit server, 1, 1, `{'water':['lake','truck'],'size':null}`)
  send(edit server, 1, 1, `{'water':['truck','lake'],'phone':[]}`)
  expect server.last_version == 2
  expect send(edit server, 1, 1, `{'water':['lake','truck']}`, [:conflict]) fails Refusal {
    reason: :bad_send,
    ..,
  }

  expect send(edit server, 1, 1, `{}`) fails Refusal { reason: :bad_send, .. }
}

test "an answer that was in conflict is applied once the choice in its way is dismissed" {
  var server = with_piped(["h1"])
  send(edit server, 1, 1, `{'water':'well'}`)
  send(edit server, 1, 2, `{'water':'well'}`, [:ambiguous])
  expect answers_in(2, server) == `{'water':'well'}` and count_conflicts(server) == 1
}

test "dismissing an old conflict doesn't lose a new edit that's just like it" {
  var server = with_piped(["h1"])
  send(edit server, 1, 1, `{'water':'well'}`)
  send(edit server, 2, 2, `{'water':'well'}`)
  send(edit server, 2, 3, `{'water':'well'}`, [:conflict])
  expect count_conflicts(server) == 1
  send(edit server, 2, 4, `{'water':'well'}`, [:conflict, :ambiguous])
  expect answers_in(2, server) == `{'water':'well'}`
  send(edit server, 4, 5, `{'water':'well'}`, [:conflict])
  expect count_conflicts(server) == 0
}

test "a dismissal that's made again doesn't drop a choice that has been given since" {
  var server = with_piped(["h1"])
  send(edit server, 1, 1, `{}`, [:ambiguous])
  server.submit(access.device("bo"), "h1", server.stamp(2, 1), sheet_of(1, `{'water':'piped'}`))
  send(edit server, 1, 2, `{}`)
  send(edit server, 1, 3, `{}`, [:ambiguous])
  expect answers_in(1, server) == `{'water':'piped'}`
}

test "a new dismissal doesn't repeat an answer that someone has changed since" {
  var server = with_piped(["h1"])
  send(edit server, 1, 1, `{'water':'tap'}`)
  server.submit(access.device("bo"), "h1", server.stamp(2, 2), sheet_of(2, `{'water':'lake'}`))
  send(edit server, 1, 2, `{'water':'tap'}`, [each(Dismissible.all)])
  expect answers_in(2, server) == `{'water':'lake'}` and count_conflicts(server) == 0
}

test "the same ticks in another order are a second flag, but keep a dismissed edit on record" {
  var server = with_piped(["h1"], newest: 3)
  server.submit(access.device("bo"), "h1", server.stamp(1, 3), sheet_of(3, `{'water':['river']}`))
  for ticks in [`['lake','truck']`, `['truck']`, `['truck','lake']`] {
    send(edit server, 1, server.last_version, "\{'water':{ticks}}")
  }

  expect count_conflicts(server) == 3

  // She raises one of them again from a later base, and then dismisses the rest.
  server.submit(access.device("bo"), "h1", server.stamp(5, 3), sheet_of(3, `{'water':['tap']}`))
  send(edit server, 5, 5, `{'water':['lake','truck']}`)
  send(edit server, 5, 6, `{'water':['truck','lake']}`, [:conflict])
  expect count_conflicts(server) == 1 and server.last_version == 8
}
