// A household survey in four editions, which the other tests share. JSON is written here with ' for
// ", so that a test can put values in it.
import json
import ./form { Form }
import ./revision { Edition, Name, Step }
import ./sheet { Sheet }

pub const revisions: List<Text> = [
  """
    \{'step':'add_question','question':'head','kind':'text'},
    \{'step':'add_question','question':'size','kind':'integer'},
    \{'step':'add_question','question':'phone','kind':'text'},
    \{'step':'add_question','question':'radio','kind':'choice','choices':['yes','no']},
    \{'step':'add_question','question':'water','kind':'choice','choices':['piped','well','river','lake']}
    """,
  """
    \{'step':'rename_question','question':'head','to':'respondent'},
    \{'step':'split_choice','question':'water','choice':'piped','into':['tap','standpipe']},
    \{'step':'add_choices','question':'water','choices':['truck']},
    \{'step':'make_list','question':'phone'},
    \{'step':'add_question','question':'ages','kind':'integer','list':true}
    """,
  """
    \{'step':'make_list','question':'water'},
    \{'step':'remove_question','question':'radio'},
    \{'step':'rename_choice','question':'water','choice':'well','to':'borehole'}
    """,
  """
    \{'step':'merge_choices','question':'water','choices':['river','lake'],'into':'surface'},
    \{'step':'split_choice','question':'water','choice':'tap','into':['indoor','yard']}
    """,
]

pub fn double_quoted(text: Str) -> Text { text.replace("'", `"`) }

pub fn single_quoted(text: Str) -> Text { text.replace(`"`, "'") }

pub fn steps_of(steps: Str) -> List<Step> {
  json.decode_strict<List<Step>>(double_quoted("[{steps}]"))
}

pub fn revise(form: Form, steps: Str) -> Form { form.revised(steps_of(steps)) }

// The survey as it was when this edition was the newest.
pub fn survey(newest: Size = 4) -> Form {
  var form = Form {}
  for steps in revisions[..newest] { form = revise(form, steps) }
  form
}

pub fn sheet_of(edition: Edition, answers: Str) -> Sheet {
  sheet.read(survey().layout(edition), json.decode<Map<Name, json.Tree>>(double_quoted(answers)))
}
