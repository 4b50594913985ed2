// All the code that's only there for what earlier releases saved. README.md numbers the releases,
// under Upgrading. Where one only lacked a field, such as a mark, the field's default is enough.
part of state

// ## Release 1 only remembered whole edits

// It marked an edit as merged, under its base and a hash of the rest. These are still read, since a
// tablet may retry months later.
data Receipt {}
type ReceiptKey = (Version, [u8; 32])

fn receipt_key(origin: Origin, change: Edit) -> ReceiptKey {
  (origin.base, sha256.sha256(json.encode((origin.id, origin.device, change))))
}

fn State.has_receipt(self, origin: Origin, whole: Edit) -> Bool {
  @receipts.has(receipt_key(origin, whole))
}

// ## Releases 2 to 4 had no `only`, so every copy was whole

data OriginV1 { base: Version, id: Name, device: Text, edition: Edition }

OriginV1 is Ordered

fn as_whole(origin: OriginV1) -> Origin? {
  Origin { base: origin.base, id: origin.id, device: origin.device, edition: origin.edition }
}

// ## Releases 1 to 5 didn't save when a conflict was raised

// Each of the record's versions after this one says when its conflicts were raised. A record that
// hasn't changed since the upgrade has no such version yet, and a new one has no other kind.
fn State.dated_after(self, id: Name) -> Version {
  latest = @latest.get(id) else return 0
  latest.dated_after else latest.version
}

// The copy that was fetched, with just the conflicts that a dismissal from it may drop.
fn State.without_doubtful(self, id: Name, base: Stamp?, fetched: Record) -> Record {
  claim identical(result, @dismissible_copy(id, base, fetched))
  claim every question: QuestionId {
    fetched.answers.has(question) or not result.answers.has(question)
  }

  last_undated = @dated_after(id)
  if not (base is some(stamp) and stamp.version < last_undated) { return fetched }
  without_conflicts_where_changed(fetched, @saved(last_undated).record)
}

// Where one of those releases changed an answer's values between `base` and `later`, it may also
// have raised its conflicts again, and left no sign.
fn without_conflicts_where_changed(base: Record, later: Record) -> Record {
  claim every id: QuestionId { base.answers.has(id) or not result.answers.has(id) }

  var record = copy base
  for id, answer in base.answers {
    if answer.items != later.answer(id).items { record.set(id, Answer { items: answer.items }) }
  }

  record
}

spec fn State.dismissible_copy(self, id: Name, base: Stamp?, fetched: Record) -> Record {
  if base is some(stamp)
      and @latest.row(id) is some(latest)
      and stamp.version < (latest.dated_after else latest.version) {
    without_conflicts_where_changed(fetched, @record_at(latest.dated_after else latest.version))
  } else {
    fetched
  }
}

// ## Releases 3 to 5 didn't save what a numbered edit replaced

// Brings up to date the footings that this send is about to use.
fn upgrade_footings(form: Form, send: numbered.Send, edit footings: Map<QuestionId, Footing>) {
  for id, edit footing in footings {
    if footing.undo is none and send.touches(form, id) {
      footing.undo = recovered_undo(form, send, id, footing.answer.items)
    }

    // They also kept every conflict of the base there, even one that's now doubtful.
    if send.whole.dismissed.has((id, :conflict)) {
      footing.answer.conflicts = send.base.answer(id).conflicts
    }
  }
}

// Their edits can still be taken back if they `left` just what the last of them would have made of
// the base by itself.
fn recovered_undo(form: Form, send: numbered.Send, id: QuestionId, left: [Item]) -> Undo? {
  if send.previous.dismissed.has((id, :ambiguous)) { return none }
  sent = try send.previous.changed.get(id)
  lens = Lens { question: form.questions[id], edition: send.sheet.edition }
  base = send.base.answer(id)
  if merge(lens, send.sender, base, base, sent).items != left { return none }
  Undo { known: base.items, was_cleared: false, found: base.items, left }
}
