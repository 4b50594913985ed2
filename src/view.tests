import ./record { Answer }
import ./samples { revise, single_quoted, survey }

// The record's answers are named as in edition 1.
fn seen(form: Form, edition: Edition, answers: [(Name, Answer)]) -> Text {
  fields = form.layout(1).fields
  record = Record { answers: Map.of(answers, ((name, answer)) => (fields[name].id, copy answer)) }
  single_quoted(json.encode(of(form, edition, record)))
}

fn water(items: [Item], conflicts: [Conflict] = []) -> List<(Name, Answer)> {
  [("water", Answer { items, conflicts })]
}

test "each edition gets its own names and shapes" {
  answers: List<(Name, Answer)> = [
    ("radio", Answer { items: [:choice("yes", 1)] }),
    ("head", Answer { items: [:text("Amina")] }),
    ("size", Answer { items: [:integer(5)] }),
    ("phone", Answer { items: [:text("555")] }),
  ]

  expect seen(survey(), 1, answers)
    == `{'answers':{'head':'Amina','size':5,'phone':'555','radio':'yes'},'flags':[]}`
  expect seen(survey(), 4, answers)
    == `{'answers':{'respondent':'Amina','size':5,'phone':['555']},'flags':[]}`
}

test "an old choice with several meanings is left blank in new editions, and flagged in all" {
  piped = water([:choice("piped", 1)])
  flag = `{'flag':'ambiguous','question':'water','given':['piped'],'edition':2,'could_be':['standpipe','tap']}`
  expect seen(survey(1), 1, piped) == `{'answers':{'water':'piped'},'flags':[]}`
  expect seen(survey(2), 1, piped) == "\{'answers':\{'water':'piped'},'flags':[{flag}]}"
  expect seen(survey(2), 2, piped) == "\{'answers':\{},'flags':[{flag}]}"
}

test "an old choice isn't flagged for a question that the newest edition has dropped" {
  form = revise(survey(2), `{'step':'remove_question','question':'water'}`)
  expect seen(form, 1, water([:choice("piped", 1)])) == `{'answers':{'water':'piped'},'flags':[]}`
}

test "a merged choice is flagged in old editions" {
  expect seen(survey(), 1, water([:choice("surface", 4)]))
    == `{'answers':{},'flags':[{'flag':'ambiguous','question':'water','given':['surface'],`
      + `'edition':1,'could_be':['lake','river']}]}`
}

test "an edition is told how many values it can't display" {
  sources = water([:choice("truck", 4), :choice("yard", 4), :choice("borehole", 4)])
  expect seen(survey(), 1, sources)
    == `{'answers':{'water':'piped'},'flags':[{'flag':'hidden','question':'water','count':2}]}`
  expect seen(survey(), 3, sources) == `{'answers':{'water':['truck','tap','borehole']},'flags':[]}`
}

test "a conflict is translated only if that's clear" {
  conflicts = [
    Conflict { device: "ann", edition: 1, values: [:choice("well")] },
    Conflict { device: "bo", edition: 1, values: [:choice("piped")] },
    Conflict { device: "cy", edition: 1, values: [] },
  ]

  start = `{'flag':'conflict','question':'water','device':`
  expect seen(survey(), 4, water([], conflicts))
    == "\{'answers':\{},'flags':[{start}'ann','edition':1,'sent':'well','answer':['borehole']},"
      + "{start}'bo','edition':1,'sent':'piped'},{start}'cy','edition':1,'sent':null,'answer':[]}]}"
}
