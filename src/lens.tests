import ./form { Form }
import ./samples { revise, survey }

// What a choice of water source means in another edition.
fn meaning(form: Form, choice: Name, given_in: Edition, edition: Edition) -> Text {
  lens = Lens { question: form.questions[form.layout(1).fields["water"].id], edition }
  match lens.reading(:choice(choice, given_in)) {
    :clear(:choice(name)) => name
    :clear(_) => panic("a choice reads as a choice")
    :one_of(names) => names.keys().sorted().join(" or ")
    :missing => "missing"
  }
}

fn split(choice: Str, first: Str, second: Str) -> Text {
  "\{'step':'split_choice','question':'water','choice':'{choice}','into':['{first}','{second}']}"
}

fn merge(first: Str, second: Str, into: Str) -> Text {
  "\{'step':'merge_choices','question':'water','choices':['{first}','{second}'],'into':'{into}'}"
}

// A rename
expect meaning(survey(), "well", 1, 4) == "borehole"
expect meaning(survey(), "borehole", 4, 1) == "well"

// One split, and two
expect meaning(survey(), "piped", 1, 1) == "piped"
expect meaning(survey(), "piped", 1, 2) == "standpipe or tap"
expect meaning(survey(), "piped", 1, 4) == "indoor or standpipe or yard"
expect meaning(survey(), "yard", 4, 3) == "tap"
expect meaning(survey(), "yard", 4, 1) == "piped"

// A merge
expect meaning(survey(), "lake", 1, 4) == "surface"
expect meaning(survey(), "lake", 1, 3) == "lake"
expect meaning(survey(), "surface", 4, 1) == "lake or river"

// An addition
expect meaning(survey(), "truck", 4, 2) == "truck"
expect meaning(survey(), "truck", 4, 1) == "missing"

test "a split that's merged again is clear in both directions" {
  form = revise(survey(2), merge("tap", "standpipe", "mains"))
  expect meaning(form, "piped", 1, 3) == "mains"
  expect meaning(form, "mains", 3, 1) == "piped"
}

test "a merge with an added choice isn't taken for the old choice" {
  form = revise(survey(2), merge("truck", "well", "bought"))
  expect meaning(form, "bought", 3, 1) == "missing"
}

test "a choice that keeps its name through a split is still unclear" {
  form = revise(survey(1), split("well", "well", "spring"))
  expect meaning(form, "well", 1, 2) == "spring or well"
  expect meaning(form, "well", 2, 2) == "well"
}

test "choices that swap names in one revision are told apart" {
  renames = [("well", "spare"), ("lake", "well"), ("spare", "lake")].map(((choice, to)) => {
    "\{'step':'rename_choice','question':'water','choice':'{choice}','to':'{to}'}"
  })

  form = revise(survey(1), renames.join(","))
  expect meaning(form, "well", 1, 2) == "lake"
  expect meaning(form, "well", 2, 1) == "lake"
}

test "an edition displays what it can of a list" {
  form = survey()
  water = form.questions[form.layout(1).fields["water"].id]
  items: List<Item> = [
    :choice("truck", 4),
    :choice("yard", 4),
    :choice("indoor", 4),
    :choice("piped", 1),
  ]
  expect Lens { question: water, edition: 1 }.shown(items) == [:choice("piped")]
  expect Lens { question: water, edition: 3 }.shown(items) == [:choice("truck"), :choice("tap")]
  expect Lens { question: water, edition: 4 }.shown(items).size == 3
}
