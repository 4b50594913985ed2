# Reviews

## 2027-01-07, of 545b9a1

Four bugs. Three lose a confirmed edit with no conflict, and one makes a conflict that nobody sent.
Each was seen in the built server, both with `send` numbers and without. The program wasn't changed.

The cases use the form of TICKET.md, each on a fresh server. Edition 1 asks `head`, `size`, `phone`
and `water` (piped or well). Edition 2 splits piped into tap and standpipe. h1 was begun in edition 1,
as Amal, 4, "111", piped. Each send has the version that its tablet fetched as its `base`.

### Bug 1. Unticking a box is lost if someone has since made that value unclear to the tablet

Here `water` is a list from edition 1, and edition 3 merges standpipe and well into shared.

1. Ann begins h2 in edition 1 with `{"water":["piped"]}`, and fetches it.
2. The office settles piped as shared, in edition 3. Bob ticking shared there has the same effect.
3. Ann sends h2 in edition 1 with `{"water":[]}`.

**Right:** a `conflict` with Ann's `[]`, by rule 4 of NOTES.md. That's what she gets if edition 3
merges nothing and piped is settled as standpipe.

**Seen:** she's answered `merged`, and h2 doesn't change. Edition 3 shows `{"water":["shared"]}` with
no flags, and `flagged` doesn't list h2 there. So the household is shown with a source that came only
from an answer that Ann withdrew. `unsettle` then skips h2 as edited, and shared stays.

It also happens with no edition 3. Begin h1 with `["piped","well"]`, and settle piped as standpipe.
Ann fetches `["standpipe","well"]` in edition 2, the office takes the settlement back, and Ann sends
`["well"]`. There's no conflict, and piped still `could_be` standpipe. Settling again gives
`["standpipe","well"]` with no flags. If `water` takes one answer, clearing it is a conflict, rightly.

### Bug 2. A late dismissal of an ambiguous choice is lost to a settlement, and makes it permanent

1. Ann fetches h1 in edition 2, where `water` is blank and flagged as ambiguous.
2. The office settles piped as standpipe, as s1.
3. Ann sends h1 with `water` blank, and `"dismiss":[{"flag":"ambiguous","question":"water"}]`. That's
   how README.md says to drop the choice on purpose.
4. The office sends `unsettle` for s1.

**Right:** Ann's decision is applied or flagged. README.md calls a dismissal an edit, and says that
after a settlement "late edits merge or conflict as usual". Rule 4 says the same.

**Seen:** she's answered `merged`, with `"water":"standpipe"` and no flags, and h1 doesn't change.
`unsettle` gives `count` 0 and `skipped` `["h1"]`. So the one effect of her rejecting the answer is
that the office can't take standpipe back.

### Bug 3. A late pick of a meaning overwrites someone's clearing

1. Ann fetches h1 in edition 2, where piped could be standpipe or tap. Bob fetches it in edition 1.
2. Bob clears `water`, and is answered `merged`.
3. Ann sends `"water":"tap"`.

**Right:** `water` stays blank, with Ann's tap in a `conflict`. NOTES.md says that when two tablets
change the same answer, the first edit stays and the second is flagged. In the other order, Bob's
edit is a conflict.

**Seen:** `"water":"tap"` and no flags. Nothing shows that Bob withdrew the answer. A list does the
same, when Bob unticks piped and Ann then ticks tap.

### Bug 4. A question that `only` left out gets a conflict which says that the tablet cleared it

1. Ann fetches h1 in edition 1 with `only` `["head"]`.
2. She sends `{"head":"Amal","phone":"111"}` as send 1, with the same `only`. That phone is stored
   already, so she's answered with `{"head":"Amal"}` and the same version.
3. She fetches h1 again with the same `only`, and sends it back unchanged, as send 2.

**Right:** nothing changes. SPEC.md says so of a record that's fetched and returned unchanged, and
send 1 changed nothing that send 2 could take back. README.md says that leaving out an answer that
`only` left out doesn't make it blank.

**Seen:** h1 gets a new version, with
`{"flag":"conflict","question":"phone","device":"ann","edition":1,"sent":null,"answer":null}`. The
office is told that Ann cleared the phone, and her own reply doesn't show the flag. With no numbers,
the same conflict appears if step 3 changes `head`.

### For the owner to decide

These are as README.md, NOTES.md or a claim allows. Each was tried, and could hurt a user.

- **A short send from a whole copy erases the rest.** Ann fetches all of h1, and sends just `head` in
  a sync with `only` `["head"]`. The other three answers are cleared, and her reply doesn't show it.
- **An old whole copy, sent with a part's version, brings back what others cleared.** Bob clears
  `phone`. Ann fetches `["head"]`, and sends her older answers with that version. "111" is back, with
  no flag. And `"phone":null` from such a version is answered `merged`, but ignored.
- **A correction undoes another tablet's agreeing edit.** Bob and then Ann change `size` from 4 to 5.
  Bob's send 2 puts back 4. It's 4, and nothing shows that Ann said 5.
- **A late edit replaces an answer that was changed and changed back,** with no conflict.
- **With no numbers, an undo can be ignored.** Ann sends `size` 5, and then the record as she fetched
  it. It stays 5, with no flag.
- **One tick can drop two old answers.** A list has piped and well. Each is split, and a half of each
  is merged into public. Ticking public drops both, though the household may also have a tap.
- **Settling can blank an answer on the tablets that gave it.** With bug 1's edition 3, settling piped
  as shared leaves edition 1 a blank that could be piped or well. Giving piped again is a conflict.
- **Old tablets aren't sent the flags that a revision causes,** until the record next changes.
- **A misspelled `given` settles nothing and uses up the name.**
- **An extreme form makes one record take minutes.** 7,000 choices, all ticked, were merged into one,
  and that was split into 80,000. A sync that reached the record took 69 s in edition 1 and 123 s in
  edition 3. With 200 and 2,000 it took under 0.1 s. With 7,000 and 30,000, another caller's fetch
  didn't wait.

### Tried, with nothing wrong

- Odd numbers, control characters, half emoji, cut UTF-8, escaped and repeated names, 500,000 levels
  of nesting, an oversized record, and bad records among good ones.
- Strangers, 300 wrong tokens before a right one, a tablet that publishes or unsettles, and made-up
  bases and cursors.
- Five lists for `only`, on both sides of the 160th question, against a whole download of 20,000
  records of 201 answers. Eight tablets that edit different parts of one record at once.
- A kill during a settlement, two callers who resend it at once, and taking it back. Syncing,
  listing, settling and taking back 115,000 small records.
- A restore with a lost base, cursor and saved list. A second server on the same folder, and a table
  or the journal cut short, each of which stops the start.

A full disk, the time limits and data from an earlier release weren't tried.

## 2027-01-07, of 300866f

A second review of the same code, which looked where the first didn't. Four more bugs, numbered on
from those above. Two lose a confirmed edit with no conflict, one applies an edit twice, and one
blends two lists. Each was seen in the built server. The program wasn't changed.

The cases use the form of TICKET.md, where edition 2 calls `size` `members`, each on a fresh server.
Bugs 5 and 6 are all in edition 2, and both begin like this:

- Ann and Bob fetch h1, with `members` 4. Bob sends 6. Ann sends 5, which becomes a conflict. Call
  the version that she's answered with V.

To "dismiss" is to send `"dismiss":[{"flag":"conflict","question":"members"}]`.

### Bug 5. A late dismissal drops a newer conflict that looks like the one it saw

1. Cy fetches V. The office dismisses the conflict, and keeps 6.
2. Ann and Bob fetch h1 again. Bob sends 7. Ann sends 5, which becomes a new conflict.
3. Cy sends h1 from V, with 6, and dismisses.

**Right:** Ann's new conflict stays. README.md says that a dismissal "drops only what was in its
base", and that one had gone already. Nobody has decided between 7 and 5, so rule 4 keeps both.

**Seen:** `members` is 7, with no conflict, with `send` numbers and without. Ann's confirmed edit is
gone, dropped by someone who never saw it or the 7.

### Bug 6. With no numbers, adding a dismissal to a resend loses the tablet's own edit

1. Bob fetches h1, and changes 6 to 7.
2. Ann sends 5 from V. It's a conflict, and her reply is lost.
3. She sends 5 from V again, and now dismisses, which is how README.md says to resolve a conflict.

**Right:** 7, with Ann's 5 in a conflict, by rule 4. That's what she gets if step 2 never arrives, or
if her sends have numbers.

**Seen:** she's answered `merged`, with 7 and no conflict, and `flagged` finds none. She said 5 in
every send, and nothing shows it.

### Bug 7. After an upgrade from the first release, a resend brings back what others cleared

1. On a server built from 96356ab, Ann begins h1 in edition 1, as Amal, 4, "111", piped. Her reply is
   lost. Bob fetches h1, and clears `phone`.
2. The server is stopped, and this release is started on the same folder.
3. Ann sends h1 again with no base, with the same answers but for `size` 5.

**Right:** `phone` stays blank. NOTES.md says that an earlier release's folder opens as it is, and
that an answer which a tablet has sent already isn't merged again. So does rule 5. If step 3 has a
number, README.md says that it's a `bad_send`. Both hold if step 1 is on 2040f07 or on this release.

**Seen:** `phone` is "111" again, with no flag on it, with a number and without. A resend from a base
does the same: Ann's `size` 5, which Bob had put back to 4, is applied again when she also changes
`head`. An exact resend is rightly ignored.

### Bug 8. Two tablets' lists are blended if one can't display the other's ticks

Here `water` is a list from edition 1, and h2 has no `water`.

1. Ann fetches h2 in edition 2, and Bob fetches it in edition 1.
2. Bob sends `["piped"]`, and then Ann sends `["well"]`.

**Right:** `["piped"]`, with Ann's list in a conflict. NOTES.md says that the first edit stays, the
second is flagged, and "lists aren't blended". In the other order, Bob's list is a conflict.

**Seen:** edition 1 shows `["piped","well"]`, which neither gave, and there's no conflict, with
numbers and without. So it does if piped was stored and `only` left `water` out of Ann's copy, where
README.md says that her answer "is a conflict if a different one is there".

### For the owner to decide

These are as README.md, NOTES.md or a claim allows. Each was tried, and could hurt a user.

- **Undoing a mistaken pick erases the household's answer.** Piped is ambiguous. Ann's send 1 picks
  tap, and her send 2 is the record just as she fetched it. `water` is then blank in both editions,
  with no flag. In the same way, an old tablet that changes piped to well and back loses a stored tap.
- **Two people can resolve a conflict in opposite ways, and neither is told.** From V, Cy sends 5 and
  dismisses. The office then sends 6 and dismisses. It's 5, with no flag.
- **A delayed send can land after a higher one.** Ann's send 1, of `size` 5, is held up. She gets a
  newer version, and her send 2 from there has 4. Send 1 then arrives, and it's 5, with no flag.
  Rule 9 reads as if this couldn't happen, but README.md compares numbers only within one base.
- **With no numbers, a resend ticks a box again.** Ann ticks tap in an empty list, and Bob unticks it.
  Ann sends tap and well from her first base. Tap is back, with no flag.
- **The last page's `as_of` settles records that changed after their own page was listed.** README.md
  doesn't say to settle with the first page's.

### Tried, with nothing wrong

- Folders from five earlier releases, each after a clean stop and after a kill, with their versions,
  cursors and exact resends, and a settlement from the last. Restoring each after the upgrade, and
  kills while a folder of 20,000 records was being upgraded.
- Writes that fail, by a limit on the size of a file, and not by a disk that was really full. They
  were `unavailable`, reads went on, writes resumed, and nothing confirmed was lost. A folder that was
  removed while in use also gave `unavailable`.
- The time limits, which are as NOTES.md says: a silent stranger, one who drips bytes, pauses of
  280 s, a 14-minute upload and one that overran, and long downloads at 2 and 15 KB/s.
- Twenty runs in which four tablets edit and page while two callers settle and take back, with a kill
  or a stop every second or two. Every edit was kept, and every tablet caught up.
- A backup copied over the newer folder, a lost edition published again, a folder reached by a link,
  and one token for two devices, which stops the start.
- Ids and settlements' names with NULs and emoji, paged in byte order. Numbers of 4 million digits, a
  record with 350,000 names, and settling records at the limit on size.
- 10,000 choices renamed at once, over 21,000 records. A whole download took 14 s, and a listing 5 s.

About 44,000 random histories of two tablets' edits to one answer were also searched for lost edits.
The shortest of each kind were read, and showed nothing beyond what these two reviews and NOTES.md
describe.
