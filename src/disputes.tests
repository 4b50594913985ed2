// Tablets dispute a household's size from old copies, and dismiss conflicts. With so few sizes, the
// same conflict is often raised again. The model notes when each was last raised.
import sim { one_of }
import ./access
import ./samples { revisions, sheet_of, steps_of }
import ./stamp { Stamp }
import ./state

data Held { device: Text, base: Stamp, size: Int, fetched_at: Int }

test "a dismissal drops just the conflicts that were last raised before its fetch" (_run: u64) {
  var server = state.empty()
  server.publish(state.office(), 1, steps_of(revisions[0]))
  server.submit(access.device("office"), "h1", none, sheet_of(1, `{'size':0}`))
  question = server.form.layout(1).fields["size"].id
  var size = 0, raised_at = Map<(Text, Int), Int>()
  var copies = List<Held>(), given_out = Set<(Text, Int)>()
  for step in 0..80 {
    device: Text = one_of(["ann", "bo"])
    if given_out.add((device, server.last_version)) {
      copies.push(Held {
        device,
        base: server.stamp(server.last_version, 1),
        size,
        fetched_at: step,
      })
    }

    if copies.is_empty() or Sim.below(3) == 0 { continue }
    held = copies.swap_remove(Sim.below(copies.size))
    sent = Sim.below(3)
    var sheet = sheet_of(1, "\{'size':{sent}}")
    if Sim.below(3) == 0 {
      sheet.dismissed.add((question, :conflict))
      raised_at.retain((_, at) => at >= held.fetched_at)
    }

    if sent != held.size and sent != size {
      if size == held.size { size = sent } else { raised_at[(held.device, sent)] = step }
    }

    state.send(edit server, held.device, held.base, one_of([none, some(1)]), sheet)
    answer = server.saved(server.last_version).record.answer(question)
    expect answer.items == [:integer(size)] and answer.conflicts.size == raised_at.size
    expect raised_at.keys().all(((by, value)) => {
      answer.conflicts.any(
        conflict => conflict.device == by and conflict.values == [:integer(value)]
      )
    })
  }
}
