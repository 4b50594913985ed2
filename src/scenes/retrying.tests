// Sends with no number that come again, and sends that a failure cuts short.
import tasks
import server/scenarios { power_loss, set_disk_fault, start }
import ./client { Marks, SeenMarks, dismissal, fetch, submit }
import ./replies { conflict, fetched, merged }
import ./setups { behind_the_cleared, with_look_alikes, with_survey }

with scenarios, Marks = SeenMarks {}

test "an edit that's sent again isn't merged again" {
  with_survey(2, () => {
    _ = submit("ann", 2, "", `'phone':['1','1']`)
    expect submit("bo", 1, "1@1", "") == merged("2@1", `'phone':'1'`)

    power_loss()
    start([])
    expect submit("bo", 1, "1@1", "") == merged("2@1", `'phone':'1'`)
  })
}

test "a late retry doesn't undo or dispute what others have done since" {
  with_survey(1, () => {
    _ = submit("ann", 1, "", `'size':1`)
    _ = submit("ann", 1, "1@1", `'size':2`)
    _ = submit("bo", 1, "1@1", `'size':2`)
    _ = submit("cy", 1, "2@1", `'size':1`)
    expect submit(each("ann", "bo"), 1, "1@1", `'size':2`) == merged("3@1", `'size':1`)
  })
}

test "a retry that has one more answer filled in doesn't undo what others have done since" {
  with_survey(1, () => {
    _ = submit("ann", 1, "", `'size':1`)
    _ = submit("ann", 1, "1@1", `'size':2`)
    _ = submit("cy", 1, "2@1", `'size':1`)
    expect submit("ann", 1, "1@1", `'head':'Amina','size':2`)
      == merged("4@1", `'head':'Amina','size':1`)
    expect submit("ann", 1, "1@1", `'size':2`) == merged("4@1", `'head':'Amina','size':1`)
  })
}

test "a retry that lists its ticked boxes in another order doesn't undo someone's clearing" {
  with_survey(3, () => {
    _ = submit("ann", 3, "", `'water':['tap','lake']`)
    _ = submit("cy", 3, "1@3", "")
    expect submit("ann", 3, "", `'water':['lake','tap']`) == merged("2@3", "")
  })
}

test "a retry that also dismisses a flag doesn't undo what others have done since" {
  with_survey(1, () => {
    _ = submit("ann", 1, "", `'size':1`)
    _ = submit("bo", 1, "", `'size':2`)
    _ = submit("office", 1, "2@1", `'size':2`)
    _ = submit("cy", 1, "3@1", `'size':1`)
    expect submit("office", 1, "2@1", `'size':2`, dismiss: dismissal("conflict", "size"))
      == merged("5@1", `'size':1`)
  })
}

test "a dismissal that's sent again with another answer doesn't drop what has come since" {
  with_survey(2, () => {
    _ = submit("ann", 1, "", `'water':'piped'`)
    _ = submit("office", 2, "1@2", "", dismiss: dismissal("ambiguous", "water"))
    _ = submit("bo", 1, "2@1", `'water':'piped'`)
    _ = submit("office", 2, "1@2", `'water':'well'`, dismiss: dismissal("ambiguous", "water"))
    expect fetch(1).contains(`'answers':{'water':'piped'},`)
    expect fetch(1).contains(conflict("water", "office", 2, "'well'"))
  })
}

test "an answer that was in conflict is merged when it's sent again with a dismissal" {
  with_survey(2, () => {
    _ = submit("ann", 1, "", `'water':'piped'`)
    expect submit("office", 2, "1@2", `'water':'well'`).contains(`'answers':{},`)
    expect submit("office", 2, "1@2", `'water':'well'`, dismiss: dismissal("ambiguous", "water"))
      .contains(`'answers':{'water':'well'},`)
  })
}

test "an answer that's taken back after a lost reply is flagged, once" {
  with_survey(1, () => {
    _ = submit("ann", 1, "", `'size':1`)
    _ = submit("ann", 1, "1@1", `'size':2,'phone':'7'`)
    expect submit("ann", 1, "1@1", `'size':1,'phone':'7'`)
      == merged("3@1", `'size':2,'phone':'7'`, conflict("size", "ann", 1, "1"))

    _ = submit("office", 1, "3@1", `'size':2,'phone':'7'`, dismiss: dismissal("conflict", "size"))
    expect submit("ann", 1, "1@1", `'head':'Amina','size':1,'phone':'7'`)
      == merged("5@1", `'head':'Amina','size':2,'phone':'7'`)
  })
}

test "an answer that's cleared from a new record after a lost reply is flagged" {
  with_survey(1, () => {
    _ = submit("ann", 1, "", `'head':'Amina','size':1`)
    flag = conflict("head", "ann", 1, "null")
    expect submit("ann", 1, "", `'size':1`) == merged("2@1", `'head':'Amina','size':1`, flag)
  })
}

test "an edit and its retry that arrive at once are merged once" {
  with_look_alikes(() => {
    replies = simulate(only: [], () => tasks.map_index(3, _ => submit("ann", 1, "1@1", "")))
    expect replies.all(reply => reply.starts_with(`{'reply':'merged','id':'h1','version':'2@1'`))
    expect fetch(2) == fetched("2@2", behind_the_cleared)
  })
}

test "an edit that can't be saved isn't confirmed or shown" {
  with_survey(1, () => {
    _ = submit("ann", 1, "", `'size':1`)
    set_disk_fault(:full)
    expect submit("ann", 1, "1@1", `'size':2`) == `{'reply':'unavailable'}`
    expect fetch(1) == fetched("1@1", `'size':1`)

    set_disk_fault(:ok)
    expect submit("ann", 1, "1@1", `'size':2`) == merged("2@1", `'size':2`)
  })
}

// This runs many times, each with a different fault inside `simulate`: a crash, a power loss, a
// full disk or a failed sync, at each write in turn.
test "whatever fails, a confirmed edit is kept, and a retry merges it exactly once" {
  with_survey(2, () => {
    _ = submit("ann", 2, "", `'phone':['1','1']`)
    reply = simulate(() => submit("bo", 1, "1@1", `'size':5`))

    edited = `'size':5,'phone':['1']`
    found = fetch(2)
    was_dropped = found == fetched("1@2", `'phone':['1','1']`)
    expect found == fetched("2@2", edited) or (was_dropped and not reply.contains("'merged'"))

    expect submit("bo", 1, "1@1", `'size':5`) == merged("2@1", `'size':5,'phone':'1'`)
    power_loss()
    start([])
    expect fetch(2) == fetched("2@2", edited)
  })
}
