// Carries out settlements, a record at a time. Each step saves how far the job has come along with
// what it did, so any connection can take the next one, even after a crash.
part of state

// While it's settling, it goes through the records in the order of their versions, and has seen
// those up to this one. A record that changes meanwhile moves to the end, and is seen there.
type Stage = settling(Version) | settled

// What became of a record that a settlement would change.
type Outcome = skipped | settled

// Does nothing if this settlement has been begun already.
pub fn State.begin_settlement(edit self, _office: Office, request: Settle) {
  if @settlements.get(request.name) is some(terms) {
    is_same = (settlement.read(@form, request) == terms) catch _ { false }
    if is_same { return }
    fail Refusal(:bad_settlement, "{request.name} is the name of a different settlement")
  }

  @form.check_has(request.edition)
  if request.edition != @form.newest {
    fail Refusal(:outdated_edition, "the newest edition is {@form.newest}, so settle in that one")
  }

  if request.as_of.edition != request.edition or not @has(request.as_of) {
    fail Refusal(:bad_base, "as_of isn't of a listing that this server has in this edition")
  }

  @settlements.insert(request.name, settlement.read(@form, request))
  @stages.put(request.name, :settling(0))
}

// Takes one step, or returns false if the settlement is finished.
pub fn State.settle_next(edit self, _office: Office, name: Name) -> Bool {
  some(:settling(seen)) = @stages.get(name) else return false
  if @next_change(seen) is some(version) {
    @settle_record(name, version)
    @stages.put(name, :settling(version))
  } else {
    @stages.put(name, :settled)
  }

  true
}

// `version` is the latest of its record.
fn State.settle_record(edit self, name: Name, version: Version) {
  terms = @settlements.get(name) else panic("a settlement that has a stage has terms")
  saved = @saved(version)
  key = (name, saved.id)
  if @outcomes.get(key) is some(:settled) { return }
  items = terms.settled_items(@form, saved.record) else {
    if @outcomes.has(key) { @outcomes.remove(key) }  // It was skipped, and has changed again.
    return
  }

  is_saved = version <= terms.as_of.version and @save_items(saved, terms.question, items)
  @outcomes.put(key, if is_saved { :settled } else { :skipped })
}

// Saves a record with other values for one question. Returns false if it would grow too large.
fn State.save_items(
  edit self,
  latest: Saved,
  question: QuestionId,
  take items: List<Item>,
) -> Bool {
  var record = copy latest.record
  record.set(question, Answer { items, rivals: record.answer(question).rivals })
  @save(latest.id, record) catch Refusal(_) { return false }
  true
}

// What a finished settlement did.
pub fn State.settled(self, name: Name) -> Report {
  var report = Report {}
  for row in @outcomes.all().under(name) {
    match row.value() {
      :skipped => report.skipped.push(row.key().1)
      :settled => report.count += 1
    }
  }

  report
}
