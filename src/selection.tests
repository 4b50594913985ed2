import ./record { Answer }
import ./refusal { Refusal }
import ./samples { survey }

fn named(names: [Name]) -> Selection { read(survey().layout(3), names) }

expect named(["size", "ages", "size"]) == named(["ages", "size"])
expect named(["ages", "water", "phone", "size", "respondent"]) == :whole
expect named([]) == of([])

test "a question has to be named as its edition does" {
  expect named(["size", each("head", "radio")]) fails Refusal { reason: :bad_answer, .. }
}

type SmallId = Int where 0 <= it < 200

test "a selection covers just those that add no question" (
  ids: List<SmallId>,
  more: List<SmallId>,
) {
  (some_ids, all_ids) = (of(ids.map(id => id)), of((ids + more).map(id => id)))
  expect all_ids.covers(some_ids)
    and Selection.whole.covers(some_ids)
    and not some_ids.covers(:whole)
  expect some_ids.covers(all_ids) == more.all(id => ids.has(id))
}

test "a part has just the answers that were asked for" (ids: List<SmallId>) {
  var whole = Record {}, expected = Record {}
  for id in 0..210 {
    answer = Answer { items: [:integer(id)] }
    whole.set(id, answer)
    if ids.any(other => other == id) { expected.set(id, answer) }
  }

  expect of(ids.map(id => id)).part_of(whole) == expected
  expect Selection.whole.part_of(whole) == whole
}
