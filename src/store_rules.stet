// The rules that every change to the stored data has to follow.
part of state

pub State is saved_state.Stored {
  fn rules(before: State, after: State, edit tx: saved_state.Tx) {
    revisions_are_fixed = after.revisions.all_old_rows(before.revisions, _ => false)
    kept_revisions = tx.keeps_rule("a published revision never changes", revisions_are_fixed)
    proved require kept_revisions

    versions_are_fixed = after.versions.all_old_rows(before.versions, _ => false)
    kept_versions = tx.keeps_rule("a saved version of a record never changes", versions_are_fixed)
    proved require kept_versions

    // No cursor is past `last_version`, so every tablet's next sync finds the change.
    moves_ahead = after.last_version >= before.last_version
      and after.latest.all_changes(before.latest, (_, _, row) => {
        row is some(latest)
          and latest.version > before.last_version
          and latest.version <= after.last_version
      })

    kept_order =
      tx.keeps_rule("a record stays, and moves past every cursor if changed", moves_ahead)
    proved require kept_order

    remembers_edits = after.receipts.all_old_rows(before.receipts, _ => false)
      and after.merged.all_changes(before.merged, (_, old_row, row) => {
        row is some(merged) and merged.edits.starts_with(old_row?.edits else [])
      })

    kept_edits = tx.keeps_rule("a merged edit is never forgotten", remembers_edits)
    proved require kept_edits

    numbers_rise = after.sends.all_changes(before.sends, (_, old_row, row) => {
      row is some(highest) and highest.number >= (old_row?.number else 1)
    })

    kept_numbers = tx.keeps_rule("a send's number is never forgotten", numbers_rise)
    proved require kept_numbers

    terms_are_fixed = after.settlements.all_old_rows(before.settlements, _ => false)
    kept_terms = tx.keeps_rule("a settlement's name never has two meanings", terms_are_fixed)
    proved require kept_terms

    selections_are_fixed = after.selections.all_old_rows(before.selections, _ => false)
    kept_selections = tx.keeps_rule("a label never has two meanings", selections_are_fixed)
    proved require kept_selections

    if not tx.skips_proof {
      proved require if before.is_valid() { after.is_valid() }
    }
  }
}

// Each record's latest version is a saved version of that record, and it has no later one.
spec fn State.is_valid(self) -> Bool {
  (every id: Name {
    if @latest.row(id) is some(latest) { @versions.row(latest.version)?.id == id }
  })
    and every version: Version {
      if @versions.row(version) is some(saved) {
        version <= @last_version
          and @latest.row(saved.id) is some(latest)
          and latest.version >= version
      }
    }
}

pub proof fn new_state_is_valid() { claim State {}.is_valid() }
