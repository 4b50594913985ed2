import ./samples { revise, survey }

fn water_choices(edition: Edition) -> List<Name> {
  survey().layout(edition).fields["water"].choices.keys().sorted()
}

test "each edition keeps its own questions" {
  expect survey().layout(1).fields.keys() == ["head", "size", "phone", "radio", "water"]
  expect survey().layout(3).fields.keys() == ["respondent", "size", "phone", "water", "ages"]
  expect not survey().layout(2).fields["water"].is_list
  expect survey().layout(3).fields["water"].is_list
  expect survey().layout(5) fails Refusal { reason: :unknown_edition, .. }
}

test "each edition keeps its own choices" {
  expect water_choices(1) == ["lake", "piped", "river", "well"]
  expect water_choices(2) == ["lake", "river", "standpipe", "tap", "truck", "well"]
  expect water_choices(4) == ["borehole", "indoor", "standpipe", "surface", "truck", "yard"]
}

test "later revisions don't change an edition" {
  edition = each(1..=4)
  expect survey().layout(edition) == survey(edition).layout(edition)
}

test "a question that takes a name which has been given up is a new question" {
  name = each("head", "radio")
  form = revise(survey(), "\{'step':'add_question','question':'{name}','kind':'text'}")
  expect form.layout(5).fields[name].id != form.layout(1).fields[name].id
}

test "a step that doesn't fit the form is refused" {
  (step, problem) = each(
    (`'add_question','question':'size','kind':'text'`, "there is already a question size"),
    (`'add_question','question':'x','kind':'choice'`, "a question has choices if"),
    (`'add_question','question':'x','kind':'text','choices':['a']`, "a question has choices if"),
    (
      `'add_question','question':'x','kind':'choice','choices':['a','a']`,
      "a choice is named twice",
    ),
    (`'rename_question','question':'head','to':'x'`, "there is no question head"),
    (`'rename_question','question':'size','to':'phone'`, "there is already a question phone"),
    (`'remove_question','question':'radio'`, "there is no question radio"),
    (`'make_list','question':'phone'`, "phone is a list already"),
    (`'add_choices','question':'size','choices':['a']`, "size has no choices"),
    (`'add_choices','question':'water','choices':[]`, "there are no choices to add"),
    (`'rename_choice','question':'water','choice':'well','to':'a'`, "water has no choice well"),
    (`'rename_choice','question':'water','choice':'yard','to':'truck'`, "water already has"),
    (`'split_choice','question':'water','choice':'yard','into':['a']`, "a split makes at least"),
    (`'merge_choices','question':'water','choices':['yard'],'into':'a'`, "a merge takes at least"),
  )
  _ = revise(survey(), "\{'step':{step}}") catch Refusal(refusal) {
    expect refusal.reason is :bad_revision and refusal.message.starts_with("step 1: {problem}")
    return
  }

  panic("it was accepted")
}

test "a form can't grow without limit" {
  choices: List<Name> = List.filled_by(21_000, i => i.zero_pad(100))
  step: Step = :add_question(AddQuestion { question: "village", kind: :choice, choices })
  expect Form {}.revised([step]) fails Refusal { reason: :too_large, .. }
}
