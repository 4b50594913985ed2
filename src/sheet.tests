import ./samples { sheet_of }

fn problem(edition: Edition, answers: Str) -> Text {
  _ = sheet_of(edition, answers) catch e {
    Refusal(refusal) = e else panic("the JSON is wrong")
    return refusal.message
  }

  "none"
}

expect problem(1, `{'head':'','size':-9007199254740991,'water':'piped','phone':null}`) == "none"
expect problem(3, `{'phone':['1','1'],'water':['tap','truck'],'ages':[]}`) == "none"

expect problem(2, `{'head':'Amina'}`) == "edition 2 has no question head"
expect problem(1, `{'ages':[1]}`) == "edition 1 has no question ages"
expect problem(1, `{'head':1}`) == "head takes a text"
expect problem(1, `{'phone':['1']}`) == "phone takes a text"
expect problem(2, `{'phone':'1'}`) == "phone takes a list of texts"
expect problem(1, `{'size':'5'}`) == "size takes an integer"
expect problem(1, `{'size':1.5}`) == "size takes an integer"
expect problem(1, `{'size':9007199254740992}`) == "size takes an integer"
expect problem(2, `{'ages':[1,null]}`) == "ages takes a list of integers"
expect problem(1, `{'water':'tap'}`) == "water takes one of its choices"
expect problem(2, `{'water':'piped'}`) == "water takes one of its choices"
expect problem(2, `{'water':''}`) == "water takes one of its choices"
expect problem(3, `{'water':['tap','tap']}`) == "water takes a list of its choices, with no repeats"
