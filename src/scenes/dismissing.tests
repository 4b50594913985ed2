// Dismissing flags, in time and late.
import tasks
import server/scenarios
import ./client {
  Marks, SeenMarks, Settlement, dismissal, fetch, fetch_as, flagged, h1_in, settle, submit,
}
import ./replies { conflict, fetched, merged, piped_flag, refused, settled, showing }
import ./setups {
  household, no_water, piped_dismissal, revise, settle_piped, split, with_ambiguous_water,
  with_survey, with_water, written,
}

with scenarios, Marks = SeenMarks {}

test "a conflict stays until it's dismissed, and one that came later stays then" {
  with_survey(2, () => {
    _ = submit("ann", 1, "", `'size':1`)
    expect submit("bo", 1, "", `'size':2`)
      == merged("2@1", `'size':1`, conflict("size", "bo", 1, "2"))
    expect submit("ann", 1, "2@1", `'size':3`)
      == merged("3@1", `'size':3`, conflict("size", "bo", 1, "2"))

    _ = submit("cy", 1, "1@1", `'size':4`)
    expect submit("office", 1, "3@1", `'size':2`, dismiss: dismissal("conflict", "size"))
      == merged("5@1", `'size':2`, conflict("size", "cy", 1, "4"))
    expect submit("office", 2, "5@2", `'size':2`, dismiss: dismissal("conflict", "size"))
      == merged("6@2", `'size':2`)
  })
}

test "an unclear choice can be dismissed for a different answer" {
  with_survey(2, () => {
    _ = submit("ann", 1, "", `'water':'piped'`)
    expect submit("office", 2, "1@2", `'water':'well'`, dismiss: dismissal("ambiguous", "water"))
      == merged("2@2", `'water':'well'`)
  })
}

test "dismissing leaves a clear answer as it was given" {
  with_survey(4, () => {
    _ = submit("ann", 1, "", `'water':'lake'`)
    _ = submit(
      "office",
      4,
      "1@4",
      `'water':['surface']`,
      dismiss: dismissal(each("ambiguous", "conflict"), "water"),
    )
    expect fetch(1) == fetched("1@1", `'water':'lake'`)
  })
}

test "an edition can't dismiss the flags of a question that has been reshaped since" {
  with_survey(2, () => {
    _ = submit("ann", 2, "", `'phone':['1','2'],'water':'truck'`)
    message = "the question has been revised, so dismiss its flags in a newer edition"
    expect submit(
      "office",
      1,
      "1@1",
      "",
      dismiss: dismissal(each("ambiguous", "conflict"), each("phone", "water")),
    ) == refused("h1", "outdated_edition", message)
    expect fetch(2) == fetched("1@2", `'phone':['1','2'],'water':'truck'`)
  })
}

test "a tablet can dismiss a choice and pick later, unless someone else had cleared it first" {
  is_list = each(false, true)
  with_ambiguous_water(is_list, () => {
    var ann = fetch_as("ann", 2, is_numbered: each(false, true))
    is_late = each(false, true)
    if is_late { fetch_as("bo", 1).send(no_water) }
    ann.send(no_water, piped_dismissal)

    tap = written("tap", is_list)
    ann.send(with_water(tap), each("", piped_dismissal))
    expect h1_in(2)
      == if is_late {
        showing(no_water, conflict("water", "ann", 2, tap))
      } else {
        showing(with_water(tap))
      }
  })
}

test "a late dismissal is a conflict if the choice has been settled or picked, unless it agrees" {
  is_list = each(false, true)
  with_ambiguous_water(is_list, () => {
    var ann = fetch_as("ann", 2, is_numbered: each(false, true))
    standpipe = with_water(written("standpipe", is_list))
    if each(false, true) { settle_piped(2, "standpipe") } else { fetch_as("bo", 2).send(standpipe) }
    if each(false, true) {
      ann.send(standpipe, piped_dismissal)
      expect fetch(2) == fetched("2@2", standpipe)
      return
    }

    blank = if is_list { "[]" } else { "null" }
    for _ in 0..2 {
      ann.send(no_water, piped_dismissal)
      expect fetch(2) == fetched("3@2", standpipe, conflict("water", "ann", 2, blank))
    }
  })
}

test "a late dismissal agrees with a clearing" {
  with_ambiguous_water(each(false, true), () => {
    var ann = fetch_as("ann", 2, is_numbered: each(false, true))
    fetch_as("bo", 1).send(no_water)
    ann.send(no_water, piped_dismissal)
    expect h1_in(2) == showing(no_water)
  })
}

test "dismissing a choice that the tablet has picked already doesn't dispute a later edit" {
  with_ambiguous_water(false, () => {
    var ann = fetch_as("ann", 2, is_numbered: each(false, true))
    ann.send(with_water("'tap'"))
    fetch_as("bo", 2).send(with_water("'well'"))
    ann.send(with_water("'tap'"), piped_dismissal)
    expect h1_in(2) == showing(with_water("'well'"))
  })
}

test "a settlement and a dismissal that race leave a blank, or else a conflict" {
  with_ambiguous_water(false, () => {
    var ann = fetch_as("ann", 2, is_numbered: each(false, true))
    request = Settlement { as_of: ann.base, choice: "standpipe" }
    (_, reply) = simulate(
      only: [],
      () => tasks.all(() => ann.send(no_water, piped_dismissal), () => settle(request)),
    )

    expect h1_in(2)
      == if reply == settled(1) {
        showing(with_water("'standpipe'"), conflict("water", "ann", 2, "null"))
      } else {
        showing(no_water)
      }
  })
}

const conflict_dismissal = dismissal("conflict", "size")

fn sized(size: Int) -> Text { household("Amal", size) }

fn with_anns_five(size: Int, head: Str = "Amal") -> Text {
  showing(household(head, size), "{conflict("size", "ann", 2, "5")},{piped_flag()}")
}

// Ann and Bob fetch h1. Bob sends this size, and Ann's 5 becomes a conflict.
fn dispute_size(size: Int, is_numbered: Bool) {
  var ann = fetch_as("ann", 2, is_numbered: is_numbered)
  var bo = fetch_as("bo", 2, is_numbered: is_numbered)
  bo.send(sized(size))
  ann.send(sized(5))
  expect h1_in(2) == with_anns_five(size)
}

test "a late dismissal leaves a conflict that has been raised again" {
  with_ambiguous_water(false, () => {
    is_numbered = each(false, true)
    dispute_size(6, is_numbered)
    var cy = fetch_as("cy", 2, is_numbered: is_numbered)
    var office = fetch_as("office", 2, is_numbered: is_numbered)
    if each(false, true) { office.send(sized(6), conflict_dismissal) }
    dispute_size(7, is_numbered)
    cy.send(sized(6), conflict_dismissal)
    expect h1_in(2) == with_anns_five(7)

    cy = fetch_as("cy", 2, is_numbered: is_numbered)
    cy.send(sized(7), conflict_dismissal)
    expect h1_in(2) == showing(sized(7), piped_flag())
  })
}

test "a late dismissal leaves a conflict that was raised again with no change that it could see" {
  with_ambiguous_water(false, () => {
    dispute_size(6, false)
    var ann = fetch_as("ann", 2, is_numbered: each(false, true))
    fetch_as("bo", 2).send(sized(7))
    var cy = fetch_as("cy", 2, is_numbered: ann.is_numbered)
    ann.send(sized(5))
    if each(false, true) {
      cy.send(sized(7), conflict_dismissal)
    } else {
      ann.send(sized(5), conflict_dismissal)
    }

    expect h1_in(2) == with_anns_five(7)
  })
}

test "raising a conflict again saves a version, so a settlement from before skips the record" {
  with_ambiguous_water(false, () => {
    is_numbered = each(false, true)
    var first = fetch_as("ann", 2, is_numbered: is_numbered)
    var bo = fetch_as("bo", 2, is_numbered: is_numbered)
    bo.send(household("Omar", 4))
    var second = fetch_as("ann", 2, is_numbered: is_numbered)
    bo = fetch_as("bo", 2, is_numbered: is_numbered)
    bo.send(household("Omar", 6))
    first.send(household("Amal", 5))
    disputed = with_anns_five(6, head: "Omar")
    expect h1_in(2) == disputed
    expect flagged(2).last()?.ends_with("'as_of':'4@2'}") == true

    second.send(household("Omar", 5))
    expect h1_in(2) == disputed and fetch(2).contains("'version':'5@2'")
    expect settle(Settlement { as_of: "4@2", choice: "tap" }) == settled(0, "'h1'")
  })
}

test "a late dismissal that's a conflict still drops the ambiguous choices that are left" {
  with_ambiguous_water(true, () => {
    fetch_as("bo", 1).send(with_water("['piped','well']"))
    revise(3, [split("water", "well", "open", "covered")])
    var ann = fetch_as("ann", 3, is_numbered: each(false, true))
    var bo = fetch_as("bo", 3, is_numbered: ann.is_numbered)
    bo.send(with_water("['tap']"))
    ann.send(no_water, piped_dismissal)
    expect h1_in(3) == showing(with_water("['tap']"), conflict("water", "ann", 3, "[]"))
    expect h1_in(1) == showing(with_water("['piped']"), conflict("water", "ann", 3, "[]"))
  })
}
