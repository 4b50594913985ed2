# Notes

## Open questions about the spec
- **Who wins when two tablets change the same answer?** The spec only says "merges the edits". The
  first to arrive stays, and the second is kept beside it in a `conflict` flag until a person
  dismisses it. Lists get the same treatment, since a blend of two lists would be a guess.
- **Who may see which records?** Every device with a token may read and edit every record.
- **Can a record be deleted?** The spec doesn't mention it, so there's no way to.

## Rules that must always hold
1. If I fetch a record and send it back unchanged, nothing changes, whatever my edition.
2. Editing one answer never erases an answer that my edition can't display.
3. When an old choice could mean several new ones, the record is flagged, and no guess is stored or
   shown.
4. When someone else has edited the same record, neither of us loses an edit. It's merged or flagged.
5. An edit that the server confirmed survives a crash, and sending it again doesn't apply it twice.
6. If I keep syncing, I get the latest version of every record, in my own edition.
7. Only the agency's devices see records, and only its office revises the form.
