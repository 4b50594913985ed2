# Reviews

## 2027-01-07, of 545b9a1

Four bugs. Three lose a confirmed edit with no conflict, and one makes a conflict that nobody sent.
Each was seen in the built server, both with `send` numbers and without. The program wasn't changed.

The cases use the form of TICKET.md, each on a fresh server. Edition 1 asks `head`, `size`, `phone`
and `water` (piped or well). Edition 2 splits piped into tap and standpipe. h1 was begun in edition 1,
as Amal, 4, "111", piped. Each send has the version that its tablet fetched as its `base`.

### Bug 1. Unticking a box is lost if someone has since made that value unclear to the tablet

Here `water` is a list from edition 1, and edition 3 merges standpipe and well into shared.

1. Ann begins h2 in edition 1 with `{"water":["piped"]}`, and fetches it.
2. The office settles piped as shared, in edition 3. Bob ticking shared there has the same effect.
3. Ann sends h2 in edition 1 with `{"water":[]}`.

**Right:** a `conflict` with Ann's `[]`, by rule 4 of NOTES.md. That's what she gets if edition 3
merges nothing and piped is settled as standpipe.

**Seen:** she's answered `merged`, and h2 doesn't change. Edition 3 shows `{"water":["shared"]}` with
no flags, and `flagged` doesn't list h2 there. So the household is shown with a source that came only
from an answer that Ann withdrew. `unsettle` then skips h2 as edited, and shared stays.

It also happens with no edition 3. Begin h1 with `["piped","well"]`, and settle piped as standpipe.
Ann fetches `["standpipe","well"]` in edition 2, the office takes the settlement back, and Ann sends
`["well"]`. There's no conflict, and piped still `could_be` standpipe. Settling again gives
`["standpipe","well"]` with no flags. If `water` takes one answer, clearing it is a conflict, rightly.

### Bug 2. A late dismissal of an ambiguous choice is lost to a settlement, and makes it permanent

1. Ann fetches h1 in edition 2, where `water` is blank and flagged as ambiguous.
2. The office settles piped as standpipe, as s1.
3. Ann sends h1 with `water` blank, and `"dismiss":[{"flag":"ambiguous","question":"water"}]`. That's
   how README.md says to drop the choice on purpose.
4. The office sends `unsettle` for s1.

**Right:** Ann's decision is applied or flagged. README.md calls a dismissal an edit, and says that
after a settlement "late edits merge or conflict as usual". Rule 4 says the same.

**Seen:** she's answered `merged`, with `"water":"standpipe"` and no flags, and h1 doesn't change.
`unsettle` gives `count` 0 and `skipped` `["h1"]`. So the one effect of her rejecting the answer is
that the office can't take standpipe back.

### Bug 3. A late pick of a meaning overwrites someone's clearing

1. Ann fetches h1 in edition 2, where piped could be standpipe or tap. Bob fetches it in edition 1.
2. Bob clears `water`, and is answered `merged`.
3. Ann sends `"water":"tap"`.

**Right:** `water` stays blank, with Ann's tap in a `conflict`. NOTES.md says that when two tablets
change the same answer, the first edit stays and the second is flagged. In the other order, Bob's
edit is a conflict.

**Seen:** `"water":"tap"` and no flags. Nothing shows that Bob withdrew the answer. A list does the
same, when Bob unticks piped and Ann then ticks tap.

### Bug 4. A question that `only` left out gets a conflict which says that the tablet cleared it

1. Ann fetches h1 in edition 1 with `only` `["head"]`.
2. She sends `{"head":"Amal","phone":"111"}` as send 1, with the same `only`. That phone is stored
   already, so she's answered with `{"head":"Amal"}` and the same version.
3. She fetches h1 again with the same `only`, and sends it back unchanged, as send 2.

**Right:** nothing changes. SPEC.md says so of a record that's fetched and returned unchanged, and
send 1 changed nothing that send 2 could take back. README.md says that leaving out an answer that
`only` left out doesn't make it blank.

**Seen:** h1 gets a new version, with
`{"flag":"conflict","question":"phone","device":"ann","edition":1,"sent":null,"answer":null}`. The
office is told that Ann cleared the phone, and her own reply doesn't show the flag. With no numbers,
the same conflict appears if step 3 changes `head`.

### For the owner to decide

These are as README.md, NOTES.md or a claim allows. Each was tried, and could hurt a user.

- **A short send from a whole copy erases the rest.** Ann fetches all of h1, and sends just `head` in
  a sync with `only` `["head"]`. The other three answers are cleared, and her reply doesn't show it.
- **An old whole copy, sent with a part's version, brings back what others cleared.** Bob clears
  `phone`. Ann fetches `["head"]`, and sends her older answers with that version. "111" is back, with
  no flag. And `"phone":null` from such a version is answered `merged`, but ignored.
- **A correction undoes another tablet's agreeing edit.** Bob and then Ann change `size` from 4 to 5.
  Bob's send 2 puts back 4. It's 4, and nothing shows that Ann said 5.
- **A late edit replaces an answer that was changed and changed back,** with no conflict.
- **With no numbers, an undo can be ignored.** Ann sends `size` 5, and then the record as she fetched
  it. It stays 5, with no flag.
- **One tick can drop two old answers.** A list has piped and well. Each is split, and a half of each
  is merged into public. Ticking public drops both, though the household may also have a tap.
- **Settling can blank an answer on the tablets that gave it.** With bug 1's edition 3, settling piped
  as shared leaves edition 1 a blank that could be piped or well. Giving piped again is a conflict.
- **Old tablets aren't sent the flags that a revision causes,** until the record next changes.
- **A misspelled `given` settles nothing and uses up the name.**
- **An extreme form makes one record take minutes.** 7,000 choices, all ticked, were merged into one,
  and that was split into 80,000. A sync that reached the record took 69 s in edition 1 and 123 s in
  edition 3. With 200 and 2,000 it took under 0.1 s. With 7,000 and 30,000, another caller's fetch
  didn't wait.

### Tried, with nothing wrong

- Odd numbers, control characters, half emoji, cut UTF-8, escaped and repeated names, 500,000 levels
  of nesting, an oversized record, and bad records among good ones.
- Strangers, 300 wrong tokens before a right one, a tablet that publishes or unsettles, and made-up
  bases and cursors.
- Five lists for `only`, on both sides of the 160th question, against a whole download of 20,000
  records of 201 answers. Eight tablets that edit different parts of one record at once.
- A kill during a settlement, two callers who resend it at once, and taking it back. Syncing,
  listing, settling and taking back 115,000 small records.
- A restore with a lost base, cursor and saved list. A second server on the same folder, and a table
  or the journal cut short, each of which stops the start.

A full disk, the time limits and data from an earlier release weren't tried.
