# Mixed Version Form Sync

This server keeps a household survey's records in sync among field tablets, even when some of them have gone months without an update and still run an old edition of the form.

The office publishes each revision of the form as a list of steps, such as renaming a question, splitting a choice or turning one answer into a list. A tablet calls over TCP with its edition and the records that it has edited. The server merges those edits with everyone else's, and returns the records in the tablet's own edition. It never erases an answer that the tablet couldn't display. Where an old choice could mean several new ones, or two people disagree, it flags the record for a person to decide.

That works because each choice is stored as it was given, along with its edition, and is only translated when it's read. An edit is whatever differs from the version that the tablet fetched.

## Run it

Build the server, and start it with a token for each device. It keeps the form and the records in the folder that `--data` names.

```bash
stet build
TOKENS=office:change-this-office-token,ann:change-this-tablet-token tmp/main --listen 127.0.0.1:7400 --data data
```

Then run this in bash, in a second terminal. The office publishes two editions, of which the second lets a household have several phones, and splits piped water into tap and standpipe. It then begins a record in edition 2, and edits it as a tablet of edition 1 would.

```bash
exec 3<>/dev/tcp/127.0.0.1/7400
send() { echo "$1" >&3; }
receive() { read -r reply <&3; echo "$reply"; }

send '{"op":"hello","token":"change-this-office-token"}'; receive
send '{"op":"publish","edition":1,"steps":[{"step":"add_question","question":"phone","kind":"text"},{"step":"add_question","question":"water","kind":"choice","choices":["piped","well"]}]}'; receive
send '{"op":"publish","edition":2,"steps":[{"step":"make_list","question":"phone"},{"step":"split_choice","question":"water","choice":"piped","into":["tap","standpipe"]}]}'; receive
send '{"op":"sync","edition":2,"records":[{"id":"h1","answers":{"phone":["111","222"],"water":"well"}}]}'; receive; receive

send '{"op":"fetch","edition":1,"id":"h1"}'; receive
version=$(echo "$reply" | cut -d '"' -f 12)
send '{"op":"sync","edition":1,"records":[{"id":"h1","base":"'"$version"'","answers":{"phone":"333","water":"piped"}}]}'; receive; receive
send '{"op":"fetch","edition":2,"id":"h1"}'; receive
```

Edition 1 changed the one phone number that it could see, and gave a choice that has since been split. So the last reply still has the other number, and has a flag in place of a guess. The digits in your `version` will differ.

```json
{"reply":"record","id":"h1","version":"2.5c1e07b9d3a48f26@2.9b40e6d17fa2c835","answers":{"phone":["333","222"]},"flags":[{"flag":"ambiguous","question":"water","given":["piped"],"edition":2,"could_be":["standpipe","tap"]}]}
```

For real use, give each device a name of its own in `TOKENS`, and a token made from 16 random bytes. Only the device named `office` may publish, settle or take a settlement back. The protocol isn't encrypted, so have tablets reach it through a VPN or a TLS tunnel.

The rest of this page has [the protocol](#the-protocol), the [known limits](#known-limits), [upgrading the server](#upgrading-the-server) and [how each rule is checked](#what-is-proved-and-what-is-only-tested).

## The protocol

Each request and each reply is one line of JSON. A request's `op` says what it is, and a reply's `reply` does. The first line has to be a `hello`.

| `op` | Members | Replies |
|-|-|-|
| `hello` | `token` | `welcome`, with `device` and `newest_edition` |
| `publish` | `edition` (the next one, from 1), `steps` | `published` |
| `form` | `edition` | `form`, with that edition's `questions` |
| `fetch` | `edition`, `id`, and optionally `only` | `record`, with `id`, `version`, `answers` and `flags` |
| `sync` | `edition`, and optionally `records`, `cursor`, `limit` and `only` | `merged` (shaped like `record`) or `refused` for each record sent, then a `record` for each other one that has changed since `cursor`, then `synced`, with the next `cursor` and whether there's `more` |
| `flagged` | `edition`, and optionally `flag`, `question`, `where`, `after`, `limit` and `only` | a `record` for each match on the page, then `listed`, with `more`, `total`, `counts` and `as_of` |
| `settle` | `name`, `edition`, `as_of`, `question`, `given`, `choice`, and optionally `where` | `settled`, with `count` and `skipped` |
| `unsettle` | `name` | `unsettled`, with `count` and `skipped` |

`refused` and `error` have a `reason` and a `message`, and mean that the record or the request changed nothing. The connection closes after a failed `hello`, a `bad_request` or a line that's too long. After `unavailable` or no reply, a write may or may not have been saved. **Send the same thing again,** which is always safe.

### Steps

Each step has a `step` and a `question`, and uses the names that the steps before it have left.

| `step` | Other members |
|-|-|
| `add_question` | `kind` (`text`, `integer` or `choice`), `choices` for a choice, and `"list":true` if it takes several answers |
| `rename_question` | `to` |
| `remove_question`, `make_list` | none |
| `add_choices` | `choices` |
| `rename_choice` | `choice`, `to` |
| `split_choice` | `choice`, and the list `into` |
| `merge_choices` | the list `choices`, and `into` |

To retire a choice, merge it into another. If a new choice used to fall under `other`, split `other` into itself and that choice.

### Sending a record

A record has an `id`, all its `answers` in the tablet's edition, and as its `base` the `version` that the tablet began editing from. A new record has no `base`. An answer that's null or left out is blank, unless `only` left it out of the base. The base has to have been fetched in the same edition, so a tablet sends its edits before it moves to a newer one. Its first sync afterwards starts again from the first record. Versions and cursors are texts of up to 100 bytes, which a tablet hands back just as it got them.

A record that can't be read, as with half an emoji in a text, is `refused` as `bad_record`, and the rest of the sync goes on. The reply's `id` is null if the record has no valid one, so match replies to records by their order. A line that isn't JSON, or is wrong outside its records, is a `bad_request`.

### Numbering sends

A record should also have a `send`, from 1 to 2^53 − 1, which the tablet raises whenever it changes its copy, and never resets. It can then correct a record whose reply was lost. Numbers are compared among one device's sends of one record, in one edition, from one base or from none.

| The number is | The send |
|-|-|
| Higher than any before | Applies what differs from the highest send so far, and doesn't conflict with it. It replaces only what the tablet was shown or itself put there. If someone else has changed that answer, or it can't be applied without loss, it's a conflict. Earlier conflicts stay until they're dismissed. |
| Lower, or the highest again with the same answers and dismissals | Changes nothing, and is answered `merged` with the record as it stands. |
| The highest again, with other answers or dismissals | Is `refused` as `bad_send`. |

While nobody else changes an answer, and the tablet dismisses none of its ambiguous choices, its values are just as if only the highest send had arrived. So undoing a mistaken pick makes the choice ambiguous again, and changing the pick to something that it can't mean is a conflict. If others changed the answer before the tablet did, taking the edit back still restores all that it replaced. Dismissals stand.

A send that changes nothing leaves the version alone, but its number counts. A refused one's doesn't. Once an edit from a base has been merged with a number, or without, the other kind of send is `refused` there as `bad_send`.

### Downloading only some questions

`fetch`, `sync` and `flagged` may have `only`, a list of questions by their names in the request's edition. Its order and any repeats don't matter, and it may be empty. Each `record` and `merged` reply then has just those questions' answers and flags.

```json
{"op":"fetch","edition":2,"id":"h1","only":["phone"]}
{"reply":"record","id":"h1","version":"2.5c1e07b9d3a48f26@2.9b40e6d17fa2c835~AQ","answers":{"phone":["333","222"]},"flags":[]}
```

It lasts for one request, and doesn't change which records are returned or how `flagged` matches and counts. A name that the edition doesn't ask is a `bad_answer`, and none of that request's records is saved. Anything but a list of names, even null, is a `bad_request`.

- **Edit and send such a copy as usual.** Its `version` says which questions it had, so the others are kept, whatever `only` the sync that sends it has. Keep each version with the answers that came with it, since one that was fetched without `only` stands for the whole record.
- An answer to a question that was left out fills a blank, and is a conflict if a different one is there. Dismissing that question's flags drops nothing. A new record is saved whole.
- Copies of one record that were fetched with different questions are different bases.
- A cursor goes on with the same questions or fewer. It starts again from the first record if a sync asks for one that the cursor's own sync left out, so a tablet that switches back and forth should keep a cursor for each `only`.

### Flags

| `flag` | Meaning |
|-|-|
| `ambiguous` | The choices that were `given` `could_be` several in `edition`, which is the caller's or the newest. They're left out of that edition's `answers`. Picking one of them in the newer edition clears the flag, unless it was ticked already, or replaces the one value that the edition displayed. |
| `hidden` | The answer has `count` more values, which the caller's edition has no word or no room for. |
| `conflict` | A `device` `sent` an edit, in its `edition`, that wasn't applied: someone else had changed that answer, or one that it couldn't display was in the way. `answer` is `sent` in the caller's words, if that's clear. If the device's edition takes one answer, it stands only for the one value that it displayed, and not for the whole list. |

To drop a conflict or an ambiguous choice on purpose, send the record with the right answer and, for example, `"dismiss":[{"flag":"conflict","question":"water"}]`. That drops only what was in its base. A conflict that has been raised again since then stays, even with the same device and value. It's still one flag, but raising it again gives the record a new version. A dismissal is refused in an edition whose question has since had its choices changed or been made a list.

### When two people change one answer

The first change stays. The second takes effect if it undoes none of the first, changes nothing if it plainly agrees, and is otherwise a conflict. Clearing, unticking, picking a meaning, dismissing an ambiguous choice and settling are all changes.

An edition may display too little to tell whether two changes agree. **If someone has already removed or replaced a value of a tablet's base, its edit is a conflict wherever the two could disagree about that value.** That's when the edit:

- removes that value too, but one that has come since could stand for it, even if the tablet can't display that one
- adds that value or one of its meanings, or fills a single answer that's now blank
- dismisses it as ambiguous, but any value has come since that the tablet didn't send

### Finding flagged records

Any device may send `flagged`. A record matches if, fetched in that `edition`, it has that `flag` (`ambiguous` or `conflict`) on that `question`. Leaving either out means any, but `hidden` never counts. `where` maps questions to one value each, and the edition has to display every one, alone or in a list. A question or a value that the edition doesn't have is a `bad_answer`.

```json
{"op":"flagged","edition":2,"where":{"village":"Kafr"},"limit":0}
{"reply":"listed","more":true,"total":2,"counts":{"water":{"ambiguous":2,"conflict":0}},"as_of":"4.5c1e07b9d3a48f26@2.9b40e6d17fa2c835"}
```

The page is the first `limit` matches whose ids come after `after`, in byte order. `total` is the number of matches, whatever the page, and `counts` is how many of those match by each question and flag. `as_of` names the one moment that all of a request's replies describe. Each request reads every record, so ask for large pages.

### Settling flags in bulk

The office lists in the newest edition, and then sends `settle`, with that listing's `as_of` and a `name` of its choosing. **After listing in pages, it settles with the first page's `as_of`.** A later page's would also settle records that changed after their own page was listed.

```json
{"op":"settle","name":"s1","edition":2,"as_of":"4.5c1e07b9d3a48f26@2.9b40e6d17fa2c835","question":"water","given":"piped","choice":"standpipe","where":{"village":"Kafr"}}
{"reply":"settled","count":2,"skipped":[]}
```

In each record that meets `where`, each value of that question that was given as `given`, is ambiguous in that edition, and could itself mean `choice`, becomes `choice`, in its place. Other values and all conflicts stay. A record is skipped if it was begun or changed since `as_of`, even by another settlement, or would grow too large. `count` is how many records changed, and `skipped` has the ids, in byte order, of those that would otherwise have.

`unsettle` puts back the values that the settlement with that `name` replaced, so they're flagged again, even after later revisions. Edits of other answers stay. It skips a record that would grow too large, or if anyone has edited that answer since, even if the edit agreed with the settlement, was changed back or became a conflict. Dismissing one of the answer's flags is an edit, and so is another settlement of it. A settlement that was cut short is finished before it's taken back.

Each is an ordinary edit by the office. Changed records get new versions and reach tablets as they sync, and late edits merge or conflict as usual. It's saved in batches, so others may see part of it while it runs, or after a crash. The same request then finishes the job, and reports all of it. Once it's finished, it always gets the same reply, and changes nothing.

These errors change nothing and use up no name. The first that applies is given.

| `reason` | Cause |
|-|-|
| `forbidden` | The caller isn't the office. |
| `bad_settlement` | The name was used for a different settlement, or `unsettle` doesn't know it. |
| `unknown_edition`, `outdated_edition` | A new settlement isn't in the newest edition, but in a later or an earlier one. |
| `bad_base` | `as_of` is from another edition, or a restore lost it. |
| `bad_answer` | The edition has no such `question` or `choice`, or can't take a value in `where`. |

### Restoring a backup

Stop the server, put the data folder back, and start it. Bases, cursors and `as_of`s that the backup has still work. The others are lost, which includes those of an edition that the backup lacks, unless the office publishes it again as it was.

- What was saved after the backup is gone, even if it was confirmed. That includes settlements and their names.
- A lost cursor starts again from the first record. A cursor is lost if anything that had been saved when it was given out is.
- A record with a lost base is `refused` as `bad_base`. To recover it, the tablet keeps its copy, fetches the record, makes the changes that are still wanted in what it fetched, and sends that with the fetched `version` as its base. It mustn't just give its old copy the new base, which would erase what others have saved since. If the fetch is an `unknown_record`, it sends its copy with no base.
- If `only` names a question after the first 160 that the form has ever had, the server saves that list when it's first used. A restore from before then loses the bases and cursors that came with it, until any device asks for the same questions again.
- A tablet that got a lost version by `fetch`, or from a sync that was cut off, may have a cursor that still works. The server can't tell, and doesn't resend that record. So the copy stays stale until the record next changes, or until it's sent and refused. This is an accepted limit.

### Limits

A line may take 4 MiB, a stored record 256 KiB, the form with all its editions 2 MiB, and a name or an id 100 bytes. A sync or a listing returns up to `limit` records, which is 100 by default and at most 10,000. An integer has to be within ±(2^53 − 1).

## Known limits

An edit can be undone or passed over with no flag in these cases.

- **An answer that was changed and changed back counts as unchanged.** So a late edit replaces it, and a correction takes back what its tablet did before.
- **A correction can undo another tablet's agreeing edit.** If Bob and then Ann change 4 to 5, and Bob's next numbered send puts back 4, nothing shows that Ann said 5.
- **A delayed send can land after a higher one from a newer base,** since numbers are only compared within one base.
- **Without numbers, a tablet can't reliably correct itself.** Sending the record again as it was fetched is taken for a retry, and undoes nothing. Sending a list again with one more tick brings back an earlier tick that someone has since removed.
- **Two people can resolve one conflict in opposite ways.** If one takes the conflict's value and the other keeps the stored one, the conflict's value stays, and neither is told.
- **Answers that are sent with the wrong version do harm.** Just some answers, sent with a whole copy's version, clear the rest. An old whole copy, sent with a part's version, brings back what others have cleared, and its own clearings of the questions that were left out are ignored.

These may also come as a surprise.

- **Two lists can be blended.** If a tablet can't display the boxes that someone else has ticked, its own ticks are added to them with no conflict. That holds even if `only` left the question out of its copy.
- **A question that `only` left out can get a false conflict.** If a tablet sends such a question the answer that it already has, and a later send from the same base leaves it out again, that's flagged as a clearing. No value changes.
- **One tick can replace two old answers,** if each of them could mean that choice.
- **Settling can blank an answer on the tablets that gave it.** That happens if the settled choice was merged from several of their edition's. Giving the old answer again is then a conflict.
- **A revision resends no record.** Old tablets see the flags that it causes when they next get each one.
- **A settlement's `given` isn't checked.** A misspelled one settles nothing, and uses up the name.
- **An extreme form can make one record take minutes.** With 7,000 ticked choices merged into one, and that split into 80,000, a sync took up to two minutes. With 200 and 2,000, it took under 0.1 s.

## Upgrading the server

A data folder from any earlier release opens as it is, and the versions and cursors that it gave out still work. **Back the folder up first,** since that release may not open it again afterwards.

The code and this section number the releases by what they added.

| Release | What it added |
|-|-|
| 1 | Publishing, syncing and flags |
| 2 | Retries that are recognized answer by answer |
| 3 | Numbered sends, and versions that can be told apart after a restore |
| 4 | Listing and settling |
| 5 | `only` |
| 6, whose data is the same as today's | Taking an edit back in full, and saving when a conflict was raised |

The earlier ones saved less, so work that spans an upgrade isn't always exact.

- **An edit that release 1 merged can be applied twice.** It only remembered whole edits. If a tablet resends one with a further change, all of it is merged again, and may bring back what others have cleared or changed back. An exact resend is ignored.
- **Releases 1 and 2 gave out versions and cursors that are only numbers,** such as `7@2`. One is refused or starts again if a restore has lost its version or edition and a later release has used that number. But the server can't detect a number that release 1 or 2 used twice, before and after a restore. Nor can such a cursor, from the middle of a catch-up, show that it passed over a record whose later version was then lost. After a restore that involves those, have the tablets drop their cursors and fetch their records again.
- **Releases 1 to 5 didn't save when a conflict was raised.** If one of them changed an answer's values after a dismissal's base, the dismissal drops none of that answer's conflicts, and has to be made again from a new copy. If it raised a conflict again and left the values as they were, the dismissal drops it.
- **Nor did they save what an edit replaced.** A numbered edit from before the upgrade is only taken back in full if the stored values are just what its last send would make of the base. The base's values then come back, even one that had been dismissed or cleared before that send. And if a tablet with no numbers dismissed a choice before the upgrade, picking one of its meanings or filling the blank from the same base is a conflict.
- **Undoing or picking in a list may be inexact** if the tablet's earlier sends from that base went to release 5 or before. The list may keep a value that would have gone, or get an extra conflict, and a late pick may be applied where it would have been flagged.

All of this is only tested. And it's only proved that a record's latest version is its newest in a folder that today's program began. Nothing checks that in an older one, and the claims on which records a settlement changes or takes back rest on it.

## What is proved, and what is only tested

What's proved holds for every input, and `stet prove --thorough` checks it. What's tested has been tried on written and generated cases, by `stet test --thorough --scripts`. The numbers are those of the rules in NOTES.md.

| Rule | Proved | Only tested |
|-|-|-|
| 1. An unchanged record alters nothing. | It counts as no edit, and with no number it saves nothing at all. Every answer that does differ counts as changed. | With a number, the stored record stays as it is. |
| 2. An edit erases nothing unseen. | It leaves other questions and records alone, stores only what was there or was sent, and drops no more copies of a value than the tablet was shown. An unclear choice only goes if it's dismissed, or a newer edition picks one of its meanings. With no number, a question that `only` left out loses nothing. | With a number, a question that `only` left out loses nothing. |
| 3. No guess is stored or shown. | A choice is only displayed if it has no other meaning. An old one that has several gets an `ambiguous` flag that offers them all, in the editions that ask the question. No displayed answer, `hidden` flag or `conflict` flag is left out. | A clear translation is found when there is one, and a list keeps its order. No flag or meaning is needless, and a flag's `count`, `sent` and `answer` are right. |
| 4. Neither of two edits is lost. | An edit that differs from what's now displayed takes effect in full, or is kept as a conflict and changes no value. It keeps every value that its base didn't have and every conflict that it doesn't dismiss, and brings back nothing that others have removed. It's a conflict if a value that it removes may live on as something else. So is dismissing a choice, and picking none of its meanings, once that has given way to a value that the tablet didn't send. There's no conflict if the values are still its base's, unless a single answer only looked blank. | Edits that agree make no conflict. A tablet's own dismissal isn't taken for someone else's change. |
| 5. A dismissal drops no later conflict. | It drops just the conflicts or unclear choices that were in its base, for its own question. A new conflict is marked with the version that's about to be saved. | A base never has a later version's conflict. |
| 6. A confirmed edit is kept, and is applied once. | A record is only answered as `merged` once the store has reported it saved, and a refused one saves nothing. With no number, what's saved is just what the merge made, and a retry is no edit. No request alters a saved version or a revision's steps, removes a record, or forgets a merged edit. | An edit or a send's number survives a crash. |
| 7. The latest numbered send wins. | A number that isn't higher saves nothing, and none is forgotten. An answer that's as it was in the highest send, with no new dismissal, is left alone. A changed one is merged as under rules 2 and 4, once the tablet's edits since anyone else's have been taken back, so going back loses nothing that was there. While nobody else changes an answer and none of its flags is dismissed, no send conflicts on it, unless a single answer only looked blank or `only` left it out. A numbered send never follows an unnumbered edit from its base. | The merge is given the right record and earlier sends, and its result is what's saved. It's merged in the same way along with a new dismissal or after a clearing, and a dismissed choice doesn't come back. Two sends are rightly told apart. An unnumbered send is refused after a numbered edit. |
| 8. Syncing misses no record. | A changed record gets a higher version than any before, and the search for the next change skips none. The check that a cursor had all the questions now asked for never passes when one is missing. | Paging gets every record, and a cursor starts again when it should. |
| 9. A version has one meaning. | A base is only accepted for its own record and edition, and only if its marks match those stored. A version's mark is 64 random bits, and an edition's is 64 bits of a hash of the form. | The marks tell a version or a cursor from one that a restore lost. |
| 10. A bad record holds up no other. | Nothing is proved. | The whole rule is only tested. |
| 11. A listing agrees with fetching. | It finds a flag just when the code that fetches would give one. A record matches by just the flags that were asked for, and only if it displays every value in `where`. | It goes by the terms that were sent, describes one moment, and has the right pages and counts. |
| 12. `only` changes no answer or flag. | The part that's picked out has the stored answers and conflicts of just the named questions, and a send is compared with just those. A name that the edition doesn't ask is refused. | Each reply is made from that part, with the flags that it would otherwise have. A version names the questions that it came with, by 128 bits of a hash if the list is saved. |
| 13. Settling and taking back erase no edit. | A settlement only changes a record that hasn't changed since `as_of` and meets `where`, and there just the ambiguous values that could mean its `choice`. Taking it back only restores the values that it replaced, and leaves an answer that anyone has edited since. | Both go by the terms that were sent, and reach every record that they should. |
| 14. Both are safe to send again. | A refused settlement uses up no name, and a resent one doesn't start over. Once either job is finished, running it again changes nothing. | A job that was cut short is finished, and `count` and `skipped` are right. |
| 15. Only the agency has access. | A connection doesn't touch the store until its token has been accepted. Only `office` gets the permission to publish, settle or take back. | A stranger's replies don't depend on the data. |

The store also checks after every change that no revision, saved version, saved list of questions or settlement's terms were altered, no record was removed or left behind a cursor, and no merged edit or send's number was forgotten. It saves nothing if one was.

### Where the proofs stop

- They take the form as they find it. Turning steps into a form is only tested, and so are reading a request's answers and writing a reply's JSON.
- The claims on merging take "displayed" from the code that translates, so they rest on what's only tested under rule 3.
- They hold for calls that return. That a valid request is accepted, and doesn't panic, is only tested.
- They assume that the library's store and its check of tokens work as documented.
- They don't rule out the [known limits](#known-limits), and say less of an [older data folder](#upgrading-the-server).

### The tests

Each module's own tests are beside it. These cover more than one.

| Tests | What they try |
|-|-|
| src/surveys.tests | Generated forms, with every kind of question and step, against an independent model |
| src/fieldwork.tests | Generated histories of revisions, late edits of whole records and of parts, dismissals and retries, by tablets of every edition, among listings and settlements that may be taken back |
| src/corrections.tests | Generated numbered sends, of whole records and of parts, that arrive in any order, among other tablets' edits and settlements, against the highest send alone |
| src/clashes.tests | Generated late changes to choices that others have edited or settled, on forms that are split and merged in every edition |
| src/disputes.tests | Generated conflicts and late dismissals, against a model of when each was raised |
| src/histories.tests | Generated chains of revisions and edits to one question's choices |
| src/scenes/ and src/main.tests | The whole server, a subject to a file, with simulated races and faults, and generated restores, changes of `only` and spoiled records |
| test/run.py | The built program, at its largest sizes and through a kill |
| test/bulk.py | Downloading in part, listing, settling and taking back 20,000 records of 120 answers, with a kill in each job, and the heaviest records |
