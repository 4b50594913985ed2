// Carries out settlements and takes them back, a record at a time. Each step saves how far the job
// has come along with what it did, so any connection can take the next one, even after a crash.
part of state

type Stage =
  | settling(Version)  // It has seen the records up to this version.
  | settled
  | unsettling(Name)  // It has seen the records up to this id.
  | unsettled

// What became of a record that a settlement would change.
type Outcome =
  | skipped
  | settled(List<Item>)  // These were the answer's values before.
  | taken_back
  | left_settled

// The answers of one record that nobody has edited since they were settled, each with the name of
// its settlement. Versions can't tell that, since an edit that agrees with the answer saves none.
data Unedited { settled_by: Map<QuestionId, Name> = Map() }

// ## Settling

// Does nothing if this settlement has been begun already.
pub fn State.begin_settlement(edit self, _office: Office, request: Settle) {
  if @settlements.get(request.name) is some(terms) {
    is_same = (settlement.read(@form, request) == terms) catch _ { false }
    if is_same { return }
    fail Refusal(:bad_settlement, "{request.name} is the name of a different settlement")
  }

  @form.check_has(request.edition)
  if request.edition != @form.newest {
    fail Refusal(:outdated_edition, "the newest edition is {@form.newest}, so settle in that one")
  }

  if request.as_of.edition != request.edition or not @has(request.as_of) {
    fail Refusal(:bad_base, "as_of isn't of a listing that this server has in this edition")
  }

  @settlements.insert(request.name, settlement.read(@form, request))
  @stages.put(request.name, :settling(0))
}

// Takes one step, or returns false if the settlement is finished. It goes in the order of
// versions, so a record that changes meanwhile moves to the end, and is seen there.
pub fn State.settle_next(edit self, _office: Office, name: Name) -> Bool {
  some(:settling(seen)) = @stages.get(name) else return false
  if @next_change(seen) is some(version) {
    @settle_record(name, version)
    @stages.put(name, :settling(version))
  } else {
    @stages.put(name, :settled)
  }

  true
}

// `version` is the latest of its record.
fn State.settle_record(edit self, name: Name, version: Version) {
  terms = @terms_of(name)
  saved = @saved(version)
  key = (name, saved.id)
  if @outcomes.get(key) is some(:settled(_)) { return }
  items = terms.settled_items(@form, saved.record) else {
    if @outcomes.has(key) { @outcomes.remove(key) }  // It was skipped, and has changed again.
    return
  }

  if version > terms.as_of.version or not @save_items(saved, terms.question, items) {
    return @outcomes.put(key, :skipped)
  }

  @outcomes.put(key, :settled(saved.record.answer(terms.question).items))
  var unedited = @unedited.get(saved.id) else Unedited {}
  unedited.settled_by[terms.question] = name
  @unedited.put(saved.id, unedited)
}

fn State.terms_of(self, name: Name) -> Terms {
  @settlements.get(name) else panic("a settlement that has a stage has terms")
}

// Saves a record with other values for one question. Returns false if it would grow too large.
fn State.save_items(
  edit self,
  latest: Saved,
  question: QuestionId,
  take items: List<Item>,
) -> Bool {
  var record = copy latest.record
  record.set(question, Answer { items, rivals: record.answer(question).rivals })
  @save(latest.id, record) catch Refusal(_) { return false }
  true
}

// What a finished settlement did.
pub fn State.settled(self, name: Name) -> Report {
  var report = Report {}
  for row in @outcomes.all().under(name) {
    match row.value() {
      :skipped => report.skipped.push(row.key().1)
      :settled(_) | :taken_back | :left_settled => report.count += 1
    }
  }

  report
}

// ## Taking a settlement back

// No settlement can be taken back from the answers that an edit has touched.
fn State.note_edit(edit self, id: Name, touched: [QuestionId]) {
  var unedited = @unedited.get(id) else return
  if not touched.any(question => unedited.settled_by.has(question)) { return }
  unedited.settled_by.retain((question, _) => not touched.has(question))
  if unedited.settled_by.is_empty() { @unedited.remove(id) } else { @unedited.put(id, unedited) }
}

// Takes one step, or returns false if the settlement has been taken back. One that was cut short is
// finished first, so that it gets the same reply whenever it's sent again.
pub fn State.unsettle_next(edit self, office: Office, name: Name) -> Bool {
  stage = @stages.get(name) else fail Refusal(:bad_settlement, "there is no settlement {name}")
  next = match stage {
    :settling(_) => return @settle_next(office, name)
    :settled => @outcomes.all().under(name).limit(1).keys()
    :unsettling(seen) => @outcomes.all().under(name).after((name, seen)).limit(1).keys()
    :unsettled => return false
  }

  if next is [(_, id)] {
    @unsettle_record(name, id)
    @stages.put(name, :unsettling(id))
  } else {
    @stages.put(name, :unsettled)
  }

  true
}

fn State.unsettle_record(edit self, name: Name, id: Name) {
  some(:settled(items)) = @outcomes.get((name, id)) else return
  question = @terms_of(name).question
  latest = @saved(@latest_version(id) else panic("a record is never removed"))
  is_unedited = @unedited.get(id) is some(unedited) and unedited.settled_by.get(question) == name
  if not is_unedited or not @save_items(latest, question, items) {
    return @outcomes.put((name, id), :left_settled)
  }

  @outcomes.put((name, id), :taken_back)
  @note_edit(id, [question])
}

// What taking a settlement back did, once that's finished.
pub fn State.unsettled(self, name: Name) -> Report {
  var report = Report {}
  for row in @outcomes.all().under(name) {
    match row.value() {
      :skipped | :settled(_) => {}
      :taken_back => report.count += 1
      :left_settled => report.skipped.push(row.key().1)
    }
  }

  report
}
