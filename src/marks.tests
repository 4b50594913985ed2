test "a label stands for its selection, which is only saved if it's too long to spell out" {
  last: QuestionId = each(0, 159, 160, 20_000)
  var state = State {}
  selected = selection.of([0, last])
  expect (state.selection(selected.label()) is none) == (last >= 160)

  for asked in [selected, selection.of([1, last]), selected] { state.remember(asked) }
  expect state.selection(selected.label()) == selected
  expect state.selections.size() == if last >= 160 { 2 } else { 0 }
}
