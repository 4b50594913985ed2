// Adds editions to the form.
part of state

// Publishing the same revision again does nothing, so it's safe to retry.
pub fn State.publish(edit self, _office: Office, edition: Edition, steps: [Step]) {
  if @revisions.get(edition)?.steps == steps { return }
  if edition != @form.newest + 1 {
    fail Refusal(:wrong_edition, "the next edition is {@form.newest + 1}")
  }

  @form = Frozen.of(@form.revised(steps))
  mark = mark_from(sha256.sha256(json.encode(@form)))
  @revisions.insert(edition, Revision { steps, mark })
}
