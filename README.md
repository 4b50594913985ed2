# Mixed Version Form Sync

A TCP server that syncs survey records among tablets that run different editions of a form. The office publishes each revision as a list of steps. A tablet calls with its edition and its edited records, and gets them back merged, in its own edition, with a flag for whatever has no clear translation.

Each choice is stored as it was given, along with its edition, and is translated when it's read. An edit is whatever differs from the version that the tablet fetched, so what a tablet can't see, it can't erase.

## Run it

    stet build
    TOKENS=office:change-this-office-token,ann:change-this-tablet-token tmp/main --listen 127.0.0.1:7400 --data data

`TOKENS` names each device. Give each one a name of its own, and a token made from 16 random bytes. Only the device named `office` may publish, settle or take a settlement back. The protocol isn't encrypted, so have tablets reach it through a VPN or a TLS tunnel.

Then, in bash:

```bash
exec 3<>/dev/tcp/127.0.0.1/7400
cat >&3 <<'END'
{"op":"hello","token":"change-this-office-token"}
{"op":"publish","edition":1,"steps":[{"step":"add_question","question":"phone","kind":"text"},{"step":"add_question","question":"water","kind":"choice","choices":["piped","well"]}]}
{"op":"publish","edition":2,"steps":[{"step":"make_list","question":"phone"},{"step":"split_choice","question":"water","choice":"piped","into":["tap","standpipe"]}]}
{"op":"sync","edition":2,"records":[{"id":"h1","answers":{"phone":["111","222"],"water":"well"}}]}
{"op":"fetch","edition":1,"id":"h1"}
END
version=$(head -n 6 <&3 | tail -n 1 | cut -d '"' -f 12)
cat >&3 <<END
{"op":"sync","edition":1,"records":[{"id":"h1","base":"$version","answers":{"phone":"333","water":"piped"}}]}
{"op":"fetch","edition":2,"id":"h1"}
END
head -n 3 <&3
```

Edition 1 changed the one phone number that it could see, and gave a choice that has since been split. So the last reply still has the other number, and has a flag in place of a guess:

```json
{"reply":"record","id":"h1","version":"2.5c1e07b9d3a48f26@2.9b40e6d17fa2c835","answers":{"phone":["333","222"]},"flags":[{"flag":"ambiguous","question":"water","given":["piped"],"edition":2,"could_be":["standpipe","tap"]}]}
```

## The protocol

Each request and each reply is one line of JSON. A request's `op` says what it is, and a reply's `reply` does. The first line has to be a `hello`.

| `op` | Members | Replies |
|-|-|-|
| `hello` | `token` | `welcome`, with `device` and `newest_edition` |
| `publish` | `edition` (the next one, from 1), `steps` | `published` |
| `form` | `edition` | `form`, with that edition's `questions` |
| `fetch` | `edition`, `id`, and optionally `only` | `record`, with `id`, `version`, `answers` and `flags` |
| `sync` | `edition`, and optionally `records`, `cursor`, `limit` and `only` | `merged` (shaped like `record`) or `refused` for each record sent, then a `record` for each other one that has changed since `cursor`, then `synced`, with the next `cursor` and whether there's `more` |
| `flagged` | `edition`, and optionally `flag`, `question`, `where`, `after`, `limit` and `only` | a `record` for each match on the page, then `listed`, with `more`, `total`, `counts` and `as_of` |
| `settle` | `name`, `edition`, `as_of`, `question`, `given`, `choice`, and optionally `where` | `settled`, with `count` and `skipped` |
| `unsettle` | `name` | `unsettled`, with `count` and `skipped` |

`refused` and `error` have a `reason` and a `message`, and mean that the record or the request changed nothing. The connection closes after a failed `hello`, a `bad_request` or a line that's too long. After `unavailable` or no reply, a write may or may not have been saved. **Send the same thing again,** which is always safe.

### Steps

Each step has a `step` and a `question`, and uses the names that the steps before it have left.

| `step` | Other members |
|-|-|
| `add_question` | `kind` (`text`, `integer` or `choice`), `choices` for a choice, and `"list":true` if it takes several answers |
| `rename_question` | `to` |
| `remove_question`, `make_list` | none |
| `add_choices` | `choices` |
| `rename_choice` | `choice`, `to` |
| `split_choice` | `choice`, and the list `into` |
| `merge_choices` | the list `choices`, and `into` |

To retire a choice, merge it into another. If a new choice used to fall under `other`, split `other` into itself and that choice.

### Sending a record

A record has an `id`, all its `answers` in the tablet's edition, and as its `base` the `version` that the tablet began editing from. A new record has no `base`. An answer that's null or left out is blank, unless `only` left it out of the base. The base has to have been fetched in the same edition, so a tablet sends its edits before it moves to a newer one. Its first sync afterwards starts again from the first record. Versions and cursors are texts of up to 100 bytes, which a tablet hands back just as it got them.

A record that can't be read, as with half an emoji in a text, is `refused` as `bad_record`, and the rest of the sync goes on. The reply's `id` is null if the record has no valid one, so match replies to records by their order. A line that isn't JSON, or is wrong outside its records, is a `bad_request`.

### Numbering sends

A record should also have a `send`, from 1 to 2^53 − 1, which the tablet raises whenever it changes its copy, and never resets. It can then correct a record whose reply was lost. Numbers are compared among one device's sends of one record, in one edition, from one base or from none.

| The number is | The send |
|-|-|
| Higher than any before | Applies what differs from the highest send so far, and doesn't conflict with it. It replaces only what the tablet was shown or itself put there. If someone else has changed that answer, or it can't be applied without loss, it's a conflict. Earlier conflicts stay until they're dismissed. |
| Lower, or the highest again with the same answers and dismissals | Changes nothing, and is answered `merged` with the record as it stands. |
| The highest again, with other answers or dismissals | Is `refused` as `bad_send`. |

While nobody else changes an answer, and the tablet dismisses none of its ambiguous choices, its values are just as if only the highest send had arrived. So undoing a mistaken pick makes the choice ambiguous again, and changing the pick to something that it can't mean is a conflict. If others changed the answer before the tablet did, taking the edit back still restores all that it replaced. Dismissals stand.

A send that changes nothing leaves the version alone, but its number counts. A refused one's doesn't. Once an edit from a base has been merged with a number, or without, the other kind of send is `refused` there as `bad_send`.

### Downloading only some questions

`fetch`, `sync` and `flagged` may have `only`, a list of questions by their names in the request's edition. Its order and any repeats don't matter, and it may be empty. Each `record` and `merged` reply then has just those questions' answers and flags.

```json
{"op":"fetch","edition":2,"id":"h1","only":["phone"]}
{"reply":"record","id":"h1","version":"2.5c1e07b9d3a48f26@2.9b40e6d17fa2c835~AQ","answers":{"phone":["333","222"]},"flags":[]}
```

It lasts for one request, and doesn't change which records are returned or how `flagged` matches and counts. A name that the edition doesn't ask is a `bad_answer`, and none of that request's records is saved. Anything but a list of names, even null, is a `bad_request`.

- **Edit and send such a copy as usual.** Its `version` says which questions it had, so the others are kept, whatever `only` the sync that sends it has. Keep each version with the answers that came with it, since one that was fetched without `only` stands for the whole record.
- An answer to a question that was left out fills a blank, and is a conflict if a different one is there. Dismissing that question's flags drops nothing. A new record is saved whole.
- Copies of one record that were fetched with different questions are different bases.
- A cursor goes on with the same questions or fewer. It starts again from the first record if a sync asks for one that the cursor's own sync left out, so a tablet that switches back and forth should keep a cursor for each `only`.

### Flags

| `flag` | Meaning |
|-|-|
| `ambiguous` | The choices that were `given` `could_be` several in `edition`, which is the caller's or the newest. They're left out of that edition's `answers`. Picking one of them in the newer edition clears the flag, unless it was ticked already, or replaces the one value that the edition displayed. |
| `hidden` | The answer has `count` more values, which the caller's edition has no word or no room for. |
| `conflict` | A `device` `sent` an edit, in its `edition`, that wasn't applied: someone else had changed that answer, or one that it couldn't display was in the way. `answer` is `sent` in the caller's words, if that's clear. If the device's edition takes one answer, it stands only for the one value that it displayed, and not for the whole list. |

To drop a conflict or an ambiguous choice on purpose, send the record with the right answer and, for example, `"dismiss":[{"flag":"conflict","question":"water"}]`. That drops only what was in its base. A conflict that has been raised again since then stays, even with the same device and value. It's still one flag, but raising it again gives the record a new version. A dismissal is refused in an edition whose question has since had its choices changed or been made a list.

### When two people change one answer

The first change stays. The second takes effect if it undoes none of the first, changes nothing if it plainly agrees, and is otherwise a conflict. Clearing, unticking, picking a meaning, dismissing an ambiguous choice and settling are all changes.

An edition may display too little to tell whether two changes agree. **If someone has already removed or replaced a value of a tablet's base, its edit is a conflict wherever the two could disagree about that value.** That's when the edit:

- removes that value too, but one that has come since could stand for it, even if the tablet can't display that one
- adds that value or one of its meanings, or fills a single answer that's now blank
- dismisses it as ambiguous, but any value has come since that the tablet didn't send

### Finding flagged records

Any device may send `flagged`. A record matches if, fetched in that `edition`, it has that `flag` (`ambiguous` or `conflict`) on that `question`. Leaving either out means any, but `hidden` never counts. `where` maps questions to one value each, and the edition has to display every one, alone or in a list. A question or a value that the edition doesn't have is a `bad_answer`.

```json
{"op":"flagged","edition":2,"where":{"village":"Kafr"},"limit":0}
{"reply":"listed","more":true,"total":2,"counts":{"water":{"ambiguous":2,"conflict":0}},"as_of":"4.5c1e07b9d3a48f26@2.9b40e6d17fa2c835"}
```

The page is the first `limit` matches whose ids come after `after`, in byte order. `total` is the number of matches, whatever the page, and `counts` is how many of those match by each question and flag. `as_of` names the one moment that all of a request's replies describe. Each request reads every record, so ask for large pages.

### Settling flags in bulk

The office lists in the newest edition, and then sends `settle`, with that listing's `as_of` and a `name` of its choosing. **After listing in pages, it settles with the first page's `as_of`.** A later page's would also settle records that changed after their own page was listed.

```json
{"op":"settle","name":"s1","edition":2,"as_of":"4.5c1e07b9d3a48f26@2.9b40e6d17fa2c835","question":"water","given":"piped","choice":"standpipe","where":{"village":"Kafr"}}
{"reply":"settled","count":2,"skipped":[]}
```

In each record that meets `where`, each value of that question that was given as `given`, is ambiguous in that edition, and could itself mean `choice`, becomes `choice`, in its place. Other values and all conflicts stay. A record is skipped if it was begun or changed since `as_of`, even by another settlement, or would grow too large. `count` is how many records changed, and `skipped` has the ids, in byte order, of those that would otherwise have.

`unsettle` puts back the values that the settlement with that `name` replaced, so they're flagged again, even after later revisions. Edits of other answers stay. It skips a record that would grow too large, or if anyone has edited that answer since, even if the edit agreed with the settlement, was changed back or became a conflict. Dismissing one of the answer's flags is an edit, and so is another settlement of it. A settlement that was cut short is finished before it's taken back.

Each is an ordinary edit by the office. Changed records get new versions and reach tablets as they sync, and late edits merge or conflict as usual. It's saved in batches, so others may see part of it while it runs, or after a crash. The same request then finishes the job, and reports all of it. Once it's finished, it always gets the same reply, and changes nothing.

These errors change nothing and use up no name. The first that applies is given.

| `reason` | Cause |
|-|-|
| `forbidden` | The caller isn't the office. |
| `bad_settlement` | The name was used for a different settlement, or `unsettle` doesn't know it. |
| `unknown_edition`, `outdated_edition` | A new settlement isn't in the newest edition, but in a later or an earlier one. |
| `bad_base` | `as_of` is from another edition, or a restore lost it. |
| `bad_answer` | The edition has no such `question` or `choice`, or can't take a value in `where`. |

### Restoring a backup

Stop the server, put the data folder back, and start it. Bases, cursors and `as_of`s that the backup has still work. The others are lost, which includes those of an edition that the backup lacks, unless the office publishes it again as it was.

- What was saved after the backup is gone, even if it was confirmed. That includes settlements and their names.
- A lost cursor starts again from the first record. A cursor is lost if anything that had been saved when it was given out is.
- A record with a lost base is `refused` as `bad_base`. To recover it, the tablet keeps its copy, fetches the record, makes the changes that are still wanted in what it fetched, and sends that with the fetched `version` as its base. It mustn't just give its old copy the new base, which would erase what others have saved since. If the fetch is an `unknown_record`, it sends its copy with no base.
- If `only` names a question after the first 160 that the form has ever had, the server saves that list when it's first used. A restore from before then loses the bases and cursors that came with it, until any device asks for the same questions again.
- A tablet that got a lost version by `fetch`, or from a sync that was cut off, may have a cursor that still works. The server can't tell, and doesn't resend that record. So the copy stays stale until the record next changes, or until it's sent and refused. This is an accepted limit.

### Limits

A line may take 4 MiB, a stored record 256 KiB, the form with all its editions 2 MiB, and a name or an id 100 bytes. A sync or a listing returns up to `limit` records, which is 100 by default and at most 10,000. An integer has to be within ±(2^53 − 1).

## Known limits

An edit can be undone or passed over with no flag in these cases.

- **An answer that was changed and changed back counts as unchanged.** So a late edit replaces it, and a correction takes back what its tablet did before.
- **A correction can undo another tablet's agreeing edit.** If Bob and then Ann change 4 to 5, and Bob's next numbered send puts back 4, nothing shows that Ann said 5.
- **A delayed send can land after a higher one from a newer base,** since numbers are only compared within one base.
- **Without numbers, a tablet can't reliably correct itself.** Sending the record again as it was fetched is taken for a retry, and undoes nothing. Sending a list again with one more tick brings back an earlier tick that someone has since removed.
- **Two people can resolve one conflict in opposite ways.** If one takes the conflict's value and the other keeps the stored one, the conflict's value stays, and neither is told.
- **Answers that are sent with the wrong version do harm.** Just some answers, sent with a whole copy's version, clear the rest. An old whole copy, sent with a part's version, brings back what others have cleared, and its own clearings of the questions that were left out are ignored.

These may also come as a surprise.

- **Two lists can be blended.** If a tablet can't display the boxes that someone else has ticked, its own ticks are added to them with no conflict. That holds even if `only` left the question out of its copy.
- **A question that `only` left out can get a false conflict.** If a tablet sends such a question the answer that it already has, and a later send from the same base leaves it out again, that's flagged as a clearing. No value changes.
- **One tick can replace two old answers,** if each of them could mean that choice.
- **Settling can blank an answer on the tablets that gave it.** That happens if the settled choice was merged from several of their edition's. Giving the old answer again is then a conflict.
- **A revision resends no record.** Old tablets see the flags that it causes when they next get each one.
- **A settlement's `given` isn't checked.** A misspelled one settles nothing, and uses up the name.
- **An extreme form can make one record take minutes.** With 7,000 ticked choices merged into one, and that split into 80,000, a sync took up to two minutes. With 200 and 2,000, it took under 0.1 s.

## Upgrading the server

A data folder from any earlier release opens as it is, and the versions and cursors that it gave out still work. **Back the folder up first,** since that release may not open it again afterwards.

The code and this section number the releases by what they added.

| Release | What it added |
|-|-|
| 1 | Publishing, syncing and flags |
| 2 | Retries that are recognized answer by answer |
| 3 | Numbered sends, and versions that can be told apart after a restore |
| 4 | Listing and settling |
| 5 | `only` |
| 6, whose data is the same as today's | Taking an edit back in full, and saving when a conflict was raised |

The earlier ones saved less, so work that spans an upgrade isn't always exact.

- **An edit that release 1 merged can be applied twice.** It only remembered whole edits. If a tablet resends one with a further change, all of it is merged again, and may bring back what others have cleared or changed back. An exact resend is ignored.
- **Releases 1 and 2 gave out versions and cursors that are only numbers,** such as `7@2`. One is refused or starts again if a restore has lost its version or edition and a later release has used that number. But the server can't detect a number that release 1 or 2 used twice, before and after a restore. Nor can such a cursor, from the middle of a catch-up, show that it passed over a record whose later version was then lost. After a restore that involves those, have the tablets drop their cursors and fetch their records again.
- **Releases 1 to 5 didn't save when a conflict was raised.** If one of them changed an answer's values after a dismissal's base, the dismissal drops none of that answer's conflicts, and has to be made again from a new copy. If it raised a conflict again and left the values as they were, the dismissal drops it.
- **Nor did they save what an edit replaced.** A numbered edit from before the upgrade is only taken back in full if the stored values are just what its last send would make of the base. The base's values then come back, even one that had been dismissed or cleared before that send. And if a tablet with no numbers dismissed a choice before the upgrade, picking one of its meanings or filling the blank from the same base is a conflict.
- **Undoing or picking in a list may be inexact** if the tablet's earlier sends from that base went to release 5 or before. The list may keep a value that would have gone, or get an extra conflict, and a late pick may be applied where it would have been flagged.

All of this is only tested. And it's only proved that a record's latest version is its newest in a folder that today's program began. Nothing checks that in an older one, and the claims on which records a settlement changes or takes back rest on it.

## What's proved

**Translating and flagging** (choices.stet, lens.stet, view.stet)

With `only`, these hold of the part of the record that was asked for.

- A choice is displayed only if the chain of revisions gives it no other meaning, and a translation that finds several meanings leaves none out. In its own edition, it reads as it was given.
- A fetched record has an answer under the name of each question that its edition asks and can display a value for.
- An old choice that could mean several in the caller's edition, or in the newest, gets an `ambiguous` flag that offers them all, provided that both that edition and the caller's ask the question.
- For each question that the caller's edition asks, there's a `hidden` flag if it has no word or no room for a value, and a `conflict` flag that names the device of each edit that was kept as a conflict.

**Merging** (merge.stet, edits.stet)

- A record that comes back with the answers that were displayed, and dismisses nothing, counts as no edit. Every answer that differs from what was displayed counts as changed.
- An edit leaves every question alone that it didn't change or dismiss a flag of, including those that its edition doesn't ask.
- With no number, a tablet can't undo its own edit from the same base. Putting the answer back alters no value, and is a conflict if the edition now displays something else. It's ignored if the whole record could be a retry from before that edit.
- A dismissal drops just the unclear choices or the conflicts that were in its base, and only for its own question.
- Dismissing an ambiguous choice is a conflict if someone has changed that choice and a value has come that the tablet didn't send, unless the tablet picked one of its meanings.

And of each changed answer, once its own dismissals are done:

- It stores nothing but what was there already and what was sent.
- It drops no more copies of a value than the tablet was shown when it fetched. If others have removed those since, a hidden one that looks the same doesn't go in their place.
- It keeps every choice that has no clear translation, unless a newer edition picks one of its meanings. An edition that takes one answer keeps every other value of a list.
- It keeps every conflict, and every stored value that its base didn't have. If it's a conflict itself, that's marked with the version that's about to be saved.
- It doesn't add a value that others have removed since the fetch, or any meaning of one, and doesn't fill a single answer that they've cleared.
- It's a conflict if a displayed value that it removes has gone already, and one that has come since could stand for it.
- If it differs from what its edition now displays, it takes effect in full, removals included, or else it's kept as a conflict and no value changes.
- If an edition that takes one answer displays it already, it's still a conflict unless the value that it replaced has gone. A clearing is also a conflict if someone has since given a value that the edition can't display.
- It's never a conflict if the stored values are still those of its base, unless it's a single answer that only looked blank, because the edition couldn't display it.

It's only tested that a base never has a later version's conflict, which is what keeps a dismissal from dropping one. So are that edits which agree make no conflict, that a tablet's own dismissal isn't taken for someone else's change, and what's done about an earlier release's conflicts.

**Numbered sends** (footing.stet, sends.stet, state.stet)

A numbered send is merged from the tablet's *footing*, which is its base along with its own edits that took effect. Those that it has made since anyone else last changed the answer are taken back first.

- An answer is left alone if it's as it was in the highest send so far, and has no new dismissal.
- A changed answer has the guarantees under Merging, with the footing as its base and the values that were there before those edits. If it's a conflict, values that those edits only added may stay. After a clearing that left hidden values and isn't taken back, the next value replaces nothing: it goes in front, or is a conflict.
- Each send leaves the next to start from the same place, until someone else changes the answer or an ambiguous choice is dismissed. Sending what was displayed there loses nothing that was there.
- A later send can only replace values that the tablet was shown or gave. A conflict, or an edit that someone had made already, doesn't make a value the tablet's own.
- While nobody else changes an answer, and none of its flags is dismissed, no send conflicts on it. The exceptions are a single answer that only looked blank, and an answer that `only` left out.
- A send that's refused, or whose number is no higher than one before, saves nothing. Any other's number is saved, and no request lowers it. The highest number is only accepted again for the same answers and dismissals.
- A numbered send is never accepted from a base where its device has had an edit merged without one.

The first five are proved of the merge itself. That it's given the right record and earlier sends, and that its result is what's saved, is only tested. So for a numbered send, it's only tested that an unchanged record stays as it is in the store.

Also only tested are that an answer is merged from its footing when it has a new dismissal, follows such a clearing or was last sent to an earlier release, that a dismissed choice doesn't come back, telling whether two sends differ, and that a send with no number is refused after a numbered edit.

**Downloading only some questions** (selection.stet, edits.stet, state.stet)

- The part of a record that's picked out has the stored answers and conflicts of just the questions that were named, unaltered. A name that the edition doesn't ask is refused.
- A send's edits are found by comparing it with just the questions that its base names.
- A send with no number removes no value and no conflict from a question that was left out of its base, whatever it says or dismisses. For a numbered send, that's only tested.
- The check that a cursor's questions include all those now asked for never passes when one is missing.

Nothing proves that a question that was left out gains no conflict, and it can gain a false one, as Known limits says.

Only tested are that each reply is made from the part that was picked out, with the very flags that it would otherwise have, that a version or a cursor names the questions that it came with, and when a cursor starts again. A saved list of questions is told from others by 128 bits of its hash.

**Listing, settling and taking back** (view.stet, search.stet, settlement.stet, settling.stet, state.stet)

- A listing finds an `ambiguous` or a `conflict` flag on an answer just when the code that fetches would give it one. A record matches by just those that were asked for, and only if it displays every value in `where`.
- A settlement changes just the ambiguous values that were given as `given` and whose own flag offers `choice`, each in its place, in a record that meets `where`.
- A new settlement is in the newest edition, and its `as_of` matches what's stored. A refused one uses up no name, and one that's sent again doesn't start over.
- A settlement only changes a record that hasn't changed since `as_of`, and leaves its other answers and all its conflicts. It keeps a copy of the values that it replaced.
- Once a send has edited a settled answer, or dismissed one of its flags, taking the settlement back leaves that answer alone. That holds even if the send saved no version.
- Otherwise, taking back can only put the replaced values back. It leaves the other answers and all conflicts.
- Once settling or taking back is finished, running it again changes nothing.

It's only tested that a listing or a settlement goes by the `flag`, `question`, `given`, `choice` and `where` that were sent. So are a listing's pages and counts, that it describes one moment, that settling and taking back reach every record that they should, their `count` and `skipped`, and that a flag offers no meaning that the choice doesn't have.

**Saving** (state.stet)

Of a send with no number:

- A stored record that comes back unchanged saves nothing at all, and nor does one that's refused.
- Any other becomes just what the merge made of it.
- The merge skips just the answers and dismissals that this device has already sent from that base, so a retry is no edit. An answer that displays as blank may be tried again, along with a new dismissal of an unclear choice.

And with a number or without:

- A send changes no other record.
- A base is only accepted for its own record and edition, and only if its *marks* match those stored. A mark tells a version or an edition from another that had its number before a restore.
- No request alters the steps of a published revision or a saved version, removes a record, or forgets a merged edit.
- A record's latest version is its newest saved one, and a record that changes gets a higher version than any before. The search for the next change after a cursor skips no record.

**Signing in and confirming** (access.stet, talk.stet, syncing.stet)

- A connection neither reads nor changes the store until its token has been accepted, and only the device named `office` gets the permission to publish, settle or take a settlement back.
- A record is answered with `merged` only after the store has reported the change as saved.

### Where the proofs stop

- They take the form as they find it. Turning steps into a form is only tested. That includes which questions each edition asks, by what names and as lists or not, and that a revision leaves earlier editions as they were. Reading a request's answers and writing a reply's JSON are only tested too.
- The claims on merging take "displayed" from the code that translates. That's proved never to guess, but it's only tested that it finds a clear translation when there is one, and that a list is displayed in order.
- They hold for calls that return. That a valid request is accepted, and doesn't panic, is only tested.
- A version's mark is 64 random bits, and an edition's is 64 bits of a hash of the form. That a restore therefore gives no base a second meaning is only tested, and so is all that it does to cursors.
- They assume that the library's store and its check of tokens work as documented.

## What's checked or tested

After every change, the store also checks as it runs that no revision, saved version, saved list of questions or settlement's terms were altered, no record removed or left behind a cursor, and no merged edit or send's number forgotten. It saves nothing if one was.

The rest is only tested. That includes a flag's `count`, `sent` and `answer`, that a record has no needless flags, paging through a sync, retries of edits that an earlier release merged, that a bad record holds up no other, and that a confirmed edit or number survives a crash.

| Tests | What they try |
|-|-|
| src/surveys.tests | Generated forms, with every kind of question and step, against an independent model |
| src/fieldwork.tests | Generated histories of revisions, late edits of whole records and of parts, dismissals and retries, by tablets of every edition, among listings and settlements that may be taken back |
| src/corrections.tests | Generated numbered sends, of whole records and of parts, that arrive in any order, among other tablets' edits and settlements, against the highest send alone |
| src/clashes.tests | Generated late changes to choices that others have edited or settled, on forms that are split and merged in every edition |
| src/disputes.tests | Generated conflicts and late dismissals, against a model of when each was raised |
| src/histories.tests | Generated chains of revisions and edits to one question's choices |
| src/main.tests | The whole server, with simulated races and faults, generated restores, changes of `only` and spoiled records, and that a stranger's replies don't depend on the data |
| test/run.py | The built program, at its largest sizes and through a kill |
| test/bulk.py | Downloading in part, listing, settling and taking back 20,000 records of 120 answers, with a kill in each job, and the heaviest records |
