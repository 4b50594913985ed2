// The stored data, and the rules that every change to it has to follow.
import server/saved_state
import server/store
import ./access { Office }
import ./form { Form }
import ./refusal { Refusal }
import ./revision { Edition, Step }

data Revision { steps: List<Step> }

pub type State {
  revisions: store.Table<Edition, Revision> = store.Table(),
  pub readonly form: Frozen<Form> = Frozen.of(Form {}),  // what the revisions add up to
}

pub State is store.Tables

pub const database = saved_state.Database<State>.new()

pub State is saved_state.Stored {
  fn rules(before: State, after: State, edit tx: saved_state.Tx) {
    revisions_are_fixed = after.revisions.all_old_rows(before.revisions, _ => false)
    tx.guard_rule("a published revision never changes", revisions_are_fixed)
  }
}

// Publishing the same revision again does nothing, so it's safe to retry.
pub fn State.publish(edit self, _office: Office, edition: Edition, steps: [Step]) {
  revision = Revision { steps }
  if @revisions.get(edition) == revision { return }
  if edition != @form.newest + 1 {
    fail Refusal(:wrong_edition, "the next edition is {@form.newest + 1}")
  }

  @form = Frozen.of(@form.revised(steps))
  @revisions.insert(edition, revision)
}
