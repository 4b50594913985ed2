import json

test "the JSON by which a record's size is measured stays as it has always been" {
  conflict = Conflict { device: "ann", edition: 1, values: [:integer(5)], raised_in: 2 }
  var record = Record {}
  record.set(0, Answer { items: [:choice("piped", 1)], conflicts: [conflict] })
  expect json.encode(record)
    == `{"answers":[[0,{"items":[{"choice":["piped",1]}],"rivals":`
      + `[{"device":"ann","edition":1,"values":[{"integer":5}],"raised_in":2}]}]]}`
}
