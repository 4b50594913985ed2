// Editing a record in one edition, and reading it in another.
import server/scenarios
import ../samples { revisions }
import ./client { Marks, SeenMarks, fetch, publish, submit }
import ./replies { fetched, hidden_phone, merged, piped_flag, published }
import ./setups { with_survey }

with scenarios, Marks = SeenMarks {}

test "an old tablet returns and edits a new record without erasing anything" {
  with_survey(2, () => {
    answers = `'respondent':'Amina','phone':['1','2'],'water':'tap','ages':[4,4]`
    expect submit("ann", 2, "", answers) == merged("1@2", answers)

    in_old_words = `'head':'Amina','phone':'1','water':'piped'`
    expect fetch(1) == fetched("1@1", in_old_words, hidden_phone)
    expect submit("bo", 1, "1@1", in_old_words) == merged("1@1", in_old_words, hidden_phone)

    edited = `'head':'Amina','phone':'3','water':'piped'`
    expect submit("bo", 1, "1@1", edited) == merged("2@1", edited, hidden_phone)
    expect fetch(2)
      == fetched("2@2", `'respondent':'Amina','phone':['3','2'],'water':'tap','ages':[4,4]`)
  })
}

test "a split flags the records that have the old choice, until someone picks a new one" {
  with_survey(1, () => {
    expect submit("bo", 1, "", `'water':'piped'`) == merged("1@1", `'water':'piped'`)
    expect publish(2, [revisions[1]]) == published(2)

    flag = piped_flag()
    expect fetch(2) == fetched("1@2", "", flag)
    expect submit("ann", 2, "1@2", `'size':3`) == merged("2@2", `'size':3`, flag)
    expect submit("ann", 2, "2@2", `'size':3,'water':'tap'`)
      == merged("3@2", `'size':3,'water':'tap'`)
    expect fetch(1) == fetched("3@1", `'size':3,'water':'piped'`)
  })
}
