// Edits that arrive after someone else has changed the same answer.
import tasks
import server/scenarios
import ./client {
  Marks, SeenMarks, fetch, fetch_as, flagged, h1_in, outcomes, publish, submit, unsettle,
}
import ./replies { conflict, fetched, merged, piped_flag, published, showing, unsettled }
import ./setups {
  behind_the_cleared, no_water, piped_dismissal, settle_piped, with_ambiguous_water,
  with_look_alikes, with_survey, with_water, written,
}

with scenarios, Marks = SeenMarks {}

test "tablets that edit one record at once lose nothing" {
  with_survey(2, () => {
    expect submit("ann", 1, "", `'size':1`) == merged("1@1", `'size':1`)
    _ = simulate(
      only: [],
      () => tasks.all(
        () => submit("ann", 1, "1@1", `'head':'Amina','size':2`),
        () => submit("bo", 2, "1@2", `'size':3,'ages':[9]`),
      ),
    )

    outcomes = [(2, "bo", 2, 3), (3, "ann", 1, 2)].map(
      ((kept, device, edition, sent)) => fetched(
        "3@2",
        "'respondent':'Amina','size':{kept},'ages':[9]",
        conflict("size", device, edition, "{sent}"),
      )
    )

    expect outcomes.has(fetch(2))
  })
}

// The flags that edition 2 gets when a device's clearing of both answers wasn't applied.
fn clearing_conflicts(device: Str) -> Text {
  ["size", "water"].map(question => conflict(question, device, 1, "null", answer: "[]")).join(",")
}

test "two old tablets that clear the same answers erase only what they were shown" {
  with_look_alikes(() => {
    _ = simulate(only: [], () => tasks.map(["ann", "bo"], device => submit(device, 1, "1@1", "")))
    outcomes =
      ["ann", "bo"].map(later => fetched("3@2", behind_the_cleared, clearing_conflicts(later)))
    expect outcomes.has(fetch(2))
  })
}

test "a clearing that's sent again with one more answer erases nothing more" {
  with_look_alikes(() => {
    _ = submit("ann", 1, "1@1", "")
    _ = submit("ann", 1, "1@1", `'head':'Amina'`)
    expect fetch(2) == fetched("3@2", "'head':'Amina',{behind_the_cleared}")
  })
}

test "a late clearing is a conflict if someone has given an answer that only looks blank" {
  with_survey(2, () => {
    _ = submit("ann", 1, "", `'water':'well'`)
    _ = submit("bo", 2, "1@2", `'water':'truck'`)
    _ = submit("ann", 1, "1@1", "")
    flag = conflict("water", "ann", 1, "null")
    expect fetch(2) == fetched("3@2", `'water':'truck'`, flag)
  })
}

test "a late correction is a conflict if the wrong value has only moved out of sight" {
  with_look_alikes(() => {
    _ = submit("bo", 2, "1@2", `'size':[9,4,4]`)
    _ = submit("ann", 1, "1@1", `'size':9,'water':'piped'`)
    flag = conflict("size", "ann", 1, "9", answer: "[9]")
    expect fetch(2) == fetched("3@2", `'size':[9,4,4]`, flag)
  })
}

const merge_into_shared =
  `{'step':'merge_choices','question':'water','choices':['standpipe','well'],'into':'shared'}`

test "unticking a box is a conflict if its value has become one that the tablet can't display" {
  with_ambiguous_water(true, () => {
    expect publish(3, [merge_into_shared]) == published(3)
    var ann = fetch_as("ann", 1, is_numbered: each(false, true))
    if each(false, true) {
      settle_piped(3, "shared")
    } else {
      fetch_as("bo", 3).send(with_water("['shared']"))
    }

    ann.send(with_water("[]"))
    expect h1_in(3) == showing(with_water("['shared']"), conflict("water", "ann", 1, "[]"))
    expect outcomes(flagged(3)) == ["record h1", "listed"]
  })
}

test "unticking a settled box is a conflict if it's been unsettled, but not if it's been unticked" {
  with_ambiguous_water(true, () => {
    fetch_as("bo", 1).send(with_water("['piped','well']"))
    settle_piped(2, "standpipe")
    var ann = fetch_as("ann", 2, is_numbered: each(false, true))
    expected = if each(false, true) {
      expect unsettle("s1") == unsettled(1)
      flag = conflict("water", "ann", 2, "['well']")
      showing(with_water("['piped','well']"), "{piped_flag()},{flag}")
    } else {
      fetch_as("bo", 2).send(with_water("['well']"))
      showing(with_water("['well']"))
    }

    ann.send(with_water("['well']"))
    expect h1_in(1) == expected
  })
}

test "a late pick is a conflict if someone has cleared the choice or dismissed it" {
  is_list = each(false, true)
  with_ambiguous_water(is_list, () => {
    var ann = fetch_as("ann", 2, is_numbered: each(false, true))
    (edition, dismiss) = each((1, ""), (2, piped_dismissal))
    var bo = fetch_as("bo", edition, is_numbered: ann.is_numbered)
    bo.send(no_water, dismiss)

    tap = written("tap", is_list)
    ann.send(with_water(tap), each("", piped_dismissal))
    expect h1_in(2) == showing(no_water, conflict("water", "ann", 2, tap))
  })
}

test "a late pick is applied if someone has only changed another answer" {
  is_list = each(false, true)
  with_ambiguous_water(is_list, () => {
    var ann = fetch_as("ann", 2, is_numbered: each(false, true))
    fetch_as("bo", 1).send(with_water(written("piped", is_list), head: "Omar"))
    ann.send(with_water(written("tap", is_list)))
    expect h1_in(2) == showing(with_water(written("tap", is_list), head: "Omar"))
  })
}

test "a late answer is a conflict if the one that only looked blank has been cleared since" {
  with_ambiguous_water(false, () => {
    var ann = fetch_as("ann", 2, is_numbered: each(false, true))
    var bo = fetch_as("bo", 1, is_numbered: ann.is_numbered)
    bo.send(no_water)
    ann.send(with_water("'well'"))
    expect h1_in(each(1, 2)) == showing(no_water, conflict("water", "ann", 2, "'well'"))
  })
}
