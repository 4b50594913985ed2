# Notes

## Open questions about the spec
There are none.

## Rules that must always hold
Where today's program falls short of one of these, README.md says so, under Known limits or Upgrading.

1. If I fetch a record and send it back unchanged, nothing changes, whatever my edition or `only`.
   A send with a higher number does take back what my earlier ones from that base changed.
2. Editing one answer never erases an answer that my edition can't display, or that `only` left out.
3. When an old choice could mean several new ones, the record is flagged, and no guess is stored or
   shown. Only a person's edit or the office's settlement says which it is.
4. When two of us edit one record, neither loses an edit. The second takes full effect without
   undoing the first, or is flagged. Clearing, unticking, picking a meaning, dropping an ambiguous
   choice and settling all count as edits. There are two exceptions:
   - An answer that others have changed and changed back counts as unchanged. So a late edit replaces
     it with no conflict, and a correction takes back what its tablet did before.
   - A numbered correction also takes back another tablet's edit that only agreed with the first send.
5. A dismissal never drops a conflict that was raised after its base.
6. An edit that the server confirmed survives a crash, and sending it again doesn't apply it twice.
7. In whatever order my numbered sends from one base arrive, my latest is applied or flagged, and
   erases nothing that I wasn't shown. Taking back my own edit never loses what was there before it,
   unless someone has since changed that answer or dismissed its flag. Numbers from different bases
   aren't compared.
8. If I keep syncing, I get the latest version of every record, in my own edition, with every
   question that I now ask for. The one exception is a copy whose version a restore has lost, as
   README.md says.
9. A version that I hand back never stands for answers other than those I fetched, even after a
   restore.
10. A bad record never holds up a good one.
11. A listing agrees with what fetching every record at that moment would show.
12. Each answer and flag that I get with `only` is just what I'd have got without it, and none is
    missing for a question that I named.
13. A settlement changes only ambiguous values, each to one of its own meanings, in records that are
    just as I listed them. Taking it back never erases anyone's edit.
14. If I send a `settle` or an `unsettle` again, it finishes the job and reports all of it. Once it's
    finished, it always gets the same reply and changes nothing.
15. Only the agency's devices see records, and only its office revises the form, settles flags or
    takes a settlement back.

## Other rules that a user would notice
- Two tablets' changes to one list aren't blended, and the second is a conflict, except as README.md
  says under Known limits.
- Repeats of one value in a list can't be told apart, and are only counted.
- A dismissal that becomes a conflict still drops the base's ambiguous choices that are left.
- Every device may read and edit every record, and has no quota, so any of them can fill the disk.
- Records can't be deleted.
- A caller has a minute to sign in. It may then be silent or stop reading for five, and take 15 over
  one request.
- A server has one form. A published edition can't be changed or withdrawn.
- An edition that takes one answer displays the first value of a list that it has a clear word for.
  If it clears that value, the next one takes its place. If that value may have gone since the
  fetch, changing or clearing it is a conflict, even where the next one looks just the same. So it is
  if that value has only moved down the list, even where the first is now what the tablet sent.
- A list of choices is a set of ticked boxes, so reordering it isn't an edit. Lists of texts and
  integers keep their order and their repeats.
- An old edition displays a refined choice as the choice that it was split from. Changing or
  unticking that replaces the refined choice, and every other one that was displayed by that box.
- A removed question's answers stay, and old editions can still read and edit them. A later question
  with the same name is a different question.
- An empty text is an answer, and not a blank. There are no fractions, so ask in a smaller unit.
- Two tablets that each begin a record with the same id are taken to mean the same household, and
  their answers are merged. A tablet that makes up ids should use UUIDs.
- A tablet may send a record again from the same base, with more changes. An answer or a dismissal
  that it has sent already isn't merged again, unless it now dismisses an unclear choice that's in
  that answer's way. Two tablets mustn't share a device's name.
- Without numbers, an answer that's changed a second time, or back to the base's, may conflict with
  the tablet's first edit. A whole record that's as it was sent before is taken for a retry.
- Once someone else has changed an answer, or the tablet has dismissed one of its unclear choices, a
  numbered correction brings back no detail that the sends before then replaced.
- A correction that's a conflict leaves the tablet's earlier edits in place if they only added
  values, and otherwise takes them back.
- If someone else had made a tablet's edit first, the value is theirs, and correcting it is a
  conflict.
- If a numbered send clears the one value that its edition displays, a later one puts its value in
  front of the hidden ones, or is a conflict if someone has changed those.
- A numbered send only rules out sends with no number from its base if it changes an answer,
  dismisses a flag or begins the record.
- A record with two ids has no valid one. A repeated name, or bytes that aren't UTF-8 in a text, make
  just that record a `bad_record`.
- A value in `where` is never a list or null, so there's no way to ask for a blank answer.
- A settled value is kept beside a box that was ticked already, and the two are displayed as one. An
  edition that takes one answer still counts both.
- A settlement's name is used for good, even once it's taken back. To settle again, list again and
  choose another name.
- A later settlement of the same answer counts as an edit of it, even once that has been taken back.
- The first request with an `only` that has to be saved, as README.md says, is a write. So even a
  `fetch` is then `unavailable` if the disk is full.
- Every version of every record is kept, so a cleared answer remains in the data folder.
