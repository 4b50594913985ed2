// Merges the records that tablets send, with numbers or without.
part of state

// Merges a tablet's copy of a record into the stored one. It has no base if the tablet began the
// record itself.
pub fn State.submit(edit self, device: Device, id: Name, base: Stamp?, sheet: Sheet) {
  spec was = old self
  spec sent_from = origin_for(device, id, base, sheet.edition)
  spec as_fetched = was.copy_at(base)

  // A record that comes back unchanged saves nothing at all, and nor does one that's refused.
  claim if was.latest.row(id) is not none and edits.is_unchanged(was.form, as_fetched, sheet) {
    identical(self, was)
  }

  claim if fails { identical(self, was) }

  // The record becomes just what `apply` makes of it, given the part of the edit that's new.
  claim if succeeds {
    spec found = edits.find(was.form, as_fetched, sheet)
    spec news =
      found.news(was.form, sheet, was.record_of(id), was.merged.row(sent_from)?.edits else [])
    if was.latest.row(id) is not none
        and (news.is_empty() or was.receipts.row(receipt_key(sent_from, found)) is not none) {
      identical(self, was)
    } else {
      spec sent = unnumbered.Send {
        sender: Sender { device: device.name, version: was.last_version + 1 },
        base: was.dismissible_copy(id, base, as_fetched),
        sheet,
        news,
        dropped: was.merged.row(sent_from)?.dropped else Map(),
      }

      @latest.row(id) is not none
        and @record_of(id) == sent.apply(was.form, was.record_of(id)).record
    }
  }

  // Whatever is sent, no value and no conflict goes from a question that `only` left out.
  claim if succeeds and base is some(stamp) and was.selected_by(stamp.label) is some(shown) {
    every question in 0..was.form.questions.size {
      shown.has(question)
        or unnumbered.keeps_all(was.record_of(id).answer(question), @record_of(id).answer(question))
    }
  }

  // That part is remembered, so it's left out if it's sent again.
  claim if succeeds and not identical(self, was) {
    spec earlier_edits = was.merged.row(sent_from)?.edits else []
    @merged.row(sent_from)?.edits
      == earlier_edits + [
        edits.find(was.form, as_fetched, sheet)
          .news(was.form, sheet, was.record_of(id), earlier_edits),
      ]
  }

  // No settlement can be taken back from an answer that it edits, even if that saves no version.
  claim if succeeds {
    spec found = edits.find(was.form, as_fetched, sheet)
    spec news =
      found.news(was.form, sheet, was.record_of(id), was.merged.row(sent_from)?.edits else [])
    was.receipts.row(receipt_key(sent_from, found)) is not none or every question: QuestionId {
      @settled_by(id, question) is none
        or not (news.changed.has(question)
          or news.dismissed.has((question, :ambiguous))
          or news.dismissed.has((question, :conflict)))
    }
  }

  claim @leaves_settled_answers(was, id)

  // It never follows an edit that had a number.
  claim if succeeds { was.sends.row(sent_from)?.has_edited != true }
  claim if succeeds and base is some(stamp) { was.gave_out(stamp, id, sheet.edition) }

  // No other record changes, and nor does the form.
  claim every other: Name { other == id or @latest.row(other) == was.latest.row(other) }
  claim identical(@form, was.form)

  Received { origin, fetched, whole } = @receive(device, id, base, sheet)
  if @sends.get(origin)?.has_edited == true {
    fail Refusal(:bad_send, "an earlier edit from this base had a number, so this needs one")
  }

  // Without this, the first claim needs the prover's longer search.
  prove if edits.is_unchanged(was.form, as_fetched, sheet) { whole.is_empty() }
  earlier = @merged.get(origin) else Merged { edits: [] }
  current = @current(id)
  change = whole.news(@form, sheet, current, earlier.edits)
  if @latest.has(id) and (change.is_empty() or @has_receipt(origin, whole)) { return }

  known = @without_doubtful(id, base, fetched)
  sender = Sender { device: device.name, version: @last_version + 1 }
  send = unnumbered.Send { sender, base: known, sheet, news: change, dropped: earlier.dropped }
  unnumbered.Applied { record, dropped } = send.apply(@form, current)
  @save_edit(id, current, record, change.touched())
  @merged.put(origin, Merged { edits: earlier.edits + [change], dropped })
}

// The same for a copy that the tablet has numbered.
pub fn State.submit_numbered(
  edit self,
  device: Device,
  id: Name,
  base: Stamp?,
  number: SendNumber,
  sheet: Sheet,
) {
  spec was = old self
  spec sent_from = origin_for(device, id, base, sheet.edition)
  spec as_fetched = was.copy_at(base)

  // A send that's refused saves nothing at all, and nor does one whose number isn't the highest.
  claim if fails or number <= (was.sends.row(sent_from)?.number else 0) { identical(self, was) }

  // Any other number counts, along with what was sent under it. A number never has two meanings.
  claim if succeeds {
    @sends.row(sent_from) is some(highest)
      and highest.number == max(number, was.sends.row(sent_from)?.number else 0)
      and (highest.number > number
        or highest.whole == edits.find(was.form, as_fetched, sheet)
        or numbered.are_same(was.form, edits.find(was.form, as_fetched, sheet), highest.whole))
  }

  // No settlement can be taken back from an answer that it edits, even if that saves no version.
  claim if succeeds and number > (was.sends.row(sent_from)?.number else 0) {
    spec found = edits.find(was.form, as_fetched, sheet)
    spec before = was.sends.row(sent_from)?.whole
      else Edit { edition: sheet.edition, changed: Map(), dismissed: Set() }
    spec sent = numbered.Send {
      sender: Sender { device: device.name, version: was.last_version + 1 },
      base: as_fetched,
      sheet,
      whole: found,
      previous: before,
    }

    every question: QuestionId {
      @settled_by(id, question) is none or not sent.is_edit_of(was.form, question)
    }
  }

  claim @leaves_settled_answers(was, id)

  // It never follows an edit that had no number.
  claim if succeeds { was.merged.row(sent_from) is none }
  claim if succeeds and base is some(stamp) { was.gave_out(stamp, id, sheet.edition) }

  // No other record changes, and nor does the form.
  claim every other: Name { other == id or @latest.row(other) == was.latest.row(other) }
  claim identical(@form, was.form)

  Received { origin, fetched, whole } = @receive(device, id, base, sheet)
  if @merged.has(origin) or @has_receipt(origin, whole) {
    fail Refusal(:bad_send, "an earlier edit from this base had no number, so this can't have one")
  }

  highest = @sends.get(origin)
  previous = highest?.whole else Edit { edition: sheet.edition, changed: Map(), dismissed: Set() }
  if highest is some(last) and number <= last.number {
    if number < last.number or numbered.are_same(@form, whole, previous) { return }
    fail Refusal(:bad_send, "send {number} has come already, with other answers or dismissals")
  }

  current = @current(id)
  has_edited = highest?.has_edited == true or not @latest.has(id) or not whole.is_empty()
  var footings = highest?.footings else Map()
  known = @without_doubtful(id, base, fetched)
  sender = Sender { device: device.name, version: @last_version + 1 }
  send = numbered.Send { sender, base: known, sheet, whole, previous }
  upgrade_footings(@form, send, edit footings)
  @save_edit(id, current, send.apply(@form, current, edit footings), send.touched(@form))
  @sends.put(origin, Highest { number, whole, footings, has_edited })
}

// ## What both kinds share

// A send, with the copy that it was `fetched` as, and the `whole` of what it changes in that.
data Received { origin: Origin, fetched: Record, whole: Edit }

fn State.receive(self, device: Device, id: Name, base: Stamp?, sheet: Sheet) -> Received {
  claim if succeeds {
    identical(result.origin, origin_for(device, id, base, sheet.edition))
      and identical(result.fetched, @copy_at(base))
      and identical(result.whole, edits.find(@form, @copy_at(base), sheet))
  }

  claim if succeeds and base is some(stamp) { @gave_out(stamp, id, sheet.edition) }

  // The copy has nothing of a question that `only` left out.
  claim if succeeds and base is some(stamp) and @selected_by(stamp.label) is some(shown) {
    every question: QuestionId {
      shown.has(question) or not result.fetched.answers.has(question)
    }
  }

  fetched = if base is some(stamp) { @fetched(id, stamp, sheet.edition) } else { Record {} }
  origin = Origin {
    base: base?.version else 0,
    id,
    device: device.name,
    edition: sheet.edition,
    label: label_text(base),
  }

  Received { origin, whole: edits.find(@form, fetched, sheet), fetched }
}

// The record as the tablet got it. What `only` left out is blank, so the tablet can't have cleared
// it.
fn State.fetched(self, id: Name, base: Stamp, edition: Edition) -> Record {
  // A tablet that has moved to a newer edition would seem to have cleared all that it couldn't see
  // before.
  if base.edition != edition {
    fail Refusal(:bad_base, "it was fetched in edition {base.edition}, so send it in that one")
  }

  if @has(base)
      and @versions.get(base.version) is some(saved)
      and saved.id == id
      and @selection(base.label) is some(shown) {
    return shown.part_of(saved.record)
  }

  fail Refusal(:bad_base, "{id} has no version {base}")
}

fn label_text(base: Stamp?) -> Text {
  if base is some(stamp) { stamp.label.text() } else { "" }
}

// A record that hasn't been begun is blank.
fn State.current(self, id: Name) -> Record {
  claim identical(result, @record_of(id))

  @saved(@latest_version(id) else return Record {}).record
}

// The send has made `record` of `current`. It only gets a version if it's new or different, but the
// answers that were `touched` count as edited either way.
fn State.save_edit(
  edit self,
  id: Name,
  current: Record,
  take record: Record,
  touched: [QuestionId],
) {
  spec was = old self
  claim if fails { identical(self, was) }
  claim if succeeds and identical(current, was.record_of(id)) {
    @latest.row(id) is not none and @record_of(id) == old record
  }

  claim every other: Name { other == id or @latest.row(other) == was.latest.row(other) }
  claim if succeeds {
    every question: QuestionId {
      @settled_by(id, question)
        == if touched.has(question) { none } else { was.settled_by(id, question) }
    }
  }

  if not @latest.has(id) or record != current { @save(id, record) }
  @note_edit(id, touched)
}

// ## Terms for the claims

spec fn origin_for(device: Device, id: Name, base: Stamp?, edition: Edition) -> Origin {
  Origin { base: base?.version else 0, id, device: device.name, edition, label: label_text(base) }
}

// The stamp is of a version of this record, in this edition, and both have the marks that it has.
spec fn State.gave_out(self, stamp: Stamp, id: Name, edition: Edition) -> Bool {
  stamp.edition == edition
    and @versions.row(stamp.version) is some(saved)
    and saved.id == id
    and saved.mark == stamp.version_mark
    and @revisions.row(edition)?.mark == stamp.edition_mark
}

// The part of a base's version that its label says the tablet was sent.
spec fn State.copy_at(self, base: Stamp?) -> Record {
  stamp = base else return Record {}
  shown = @selected_by(stamp.label) else return Record {}
  shown.part_of(@record_at(stamp.version))
}

spec fn State.selected_by(self, label: Label) -> Selection? {
  match label {
    :whole => Selection.whole
    :spelled(bits) => Selection.only(bits)
    :hashed(hash) => @selections.row(hash)
  }
}
