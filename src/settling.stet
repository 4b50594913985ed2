// Carries out settlements and takes them back, a record at a time. Each step saves how far the job
// has come along with what it did, so any connection can take the next one, even after a crash.
part of state

// A change may write only 64 MiB, and a step may write 512 KiB.
const steps_per_change = 100

// Other writers wait for a change, and the store gives up on one that takes too long. A long list
// can take a good part of a second to translate.
const time_per_change = 100ms

pub type Job = settle | unsettle

type Stage =
  | settling(Version)  // It has seen the records up to this version.
  | settled
  | unsettling(Name)  // It has seen the records up to this id.
  | unsettled

// What became of a record that a settlement would change.
type Outcome =
  | skipped
  | settled(List<Item>)  // These were the answer's values before.
  | taken_back
  | left_settled

// The answers of one record that nobody has edited since they were settled, each with the name of
// its settlement. Versions can't tell that, since an edit that agrees with the answer saves none.
data Unedited { settled_by: Map<QuestionId, Name> = Map() }

// Takes as many steps as suit one change. Returns false once the job is finished.
pub fn State.advance(edit self, office: Office, job: Job, name: Name) -> Bool {
  spec was = old self
  claim @only_adds_versions(was)

  began = Clock.monotonic()
  for _ in 0..steps_per_change {
    has_stepped = match job {
      :settle => @settle_next(office, name)
      :unsettle => @unsettle_next(office, name)
    }

    if not has_stepped { return false }
    if Clock.monotonic() - began >= time_per_change { break }
  }

  true
}

// ## Settling

// Does nothing if this settlement has been begun already.
pub fn State.begin_settlement(edit self, _office: Office, request: Settle) {
  spec was = old self

  // One that's refused uses up no name, and one that has been begun isn't begun again.
  claim if fails or was.settlements.row(request.name) is not none { identical(self, was) }

  // A new one is in the newest edition, and as of a moment that this state has been through.
  claim if succeeds and was.settlements.row(request.name) is none {
    @settlements.row(request.name) is some(terms)
      and terms.edition == was.form.newest
      and terms.as_of == request.as_of
      and terms.as_of.edition == terms.edition
      and terms.as_of.version <= was.last_version
      and terms.as_of.version_mark == was.versions.row(terms.as_of.version)?.mark
      and terms.as_of.edition_mark == was.revisions.row(terms.edition)?.mark
  }

  if @settlements.get(request.name) is some(terms) {
    is_same = (settlement.read(@form, request) == terms) catch _ { false }
    if is_same { return }
    fail Refusal(:bad_settlement, "{request.name} is the name of a different settlement")
  }

  @form.check_has(request.edition)
  if request.edition != @form.newest {
    fail Refusal(:outdated_edition, "the newest edition is {@form.newest}, so settle in that one")
  }

  if request.as_of.edition != request.edition or not @has(request.as_of) {
    fail Refusal(:bad_base, "as_of isn't of a listing that this server has in this edition")
  }

  @settlements.insert(request.name, settlement.read(@form, request))
  @stages.put(request.name, :settling(0))
}

// Takes one step, or returns false if the settlement is finished. It goes in the order of
// versions, so a record that changes meanwhile moves to the end, and is seen there.
pub fn State.settle_next(edit self, _office: Office, name: Name) -> Bool {
  spec was = old self

  // Once it's finished, it changes nothing.
  claim result == (was.stages.row(name) is some(:settling(_)))
  claim if not result { identical(self, was) }

  // A record only changes if it's as it was listed, and then only in the values that are settled.
  claim if was.is_valid() {
    every id: Name {
      @latest.row(id) == was.latest.row(id) or @has_settled(was, name, id)
    }
  }

  claim @only_adds_versions(was)

  some(:settling(seen)) = @stages.get(name) else return false
  if @next_change(seen) is some(version) {
    @settle_record(name, version)
    @stages.put(name, :settling(version))
  } else {
    @stages.put(name, :settled)
  }

  true
}

// `version` is the latest of its record.
fn State.settle_record(edit self, name: Name, version: Version) {
  spec was = old self
  claim if was.versions.row(version) is some(saved)
      and was.latest.row(saved.id)?.version == version {
    every id: Name {
      @latest.row(id) == was.latest.row(id) or @has_settled(was, name, id)
    }
  }

  claim @only_adds_versions(was)

  terms = @terms_of(name)
  saved = @saved(version)
  key = (name, saved.id)
  if @outcomes.get(key) is some(:settled(_)) { return }
  items = terms.settled_items(@form, saved.record) else {
    if @outcomes.has(key) { @outcomes.remove(key) }  // It was skipped, and has changed again.
    return
  }

  if version > terms.as_of.version or not @save_items(saved, terms.question, items) {
    return @outcomes.put(key, :skipped)
  }

  @outcomes.put(key, :settled(saved.record.answer(terms.question).items))
  var unedited = @unedited.get(saved.id) else Unedited {}
  unedited.settled_by[terms.question] = name
  @unedited.put(saved.id, unedited)
}

fn State.terms_of(self, name: Name) -> Terms {
  @settlements.get(name) else panic("a settlement that has a stage has terms")
}

// Saves a record with other values for one question. Returns false if it would grow too large.
fn State.save_items(
  edit self,
  latest: Saved,
  question: QuestionId,
  take items: List<Item>,
) -> Bool {
  spec was = old self
  claim if not result { identical(self, was) }
  claim every other: Name {
    other == latest.id or @latest.row(other) == was.latest.row(other)
  }

  claim if result {
    differs_only_by(@record_of(latest.id), latest.record, question, old items)
  }

  claim @only_adds_versions(was)

  var record = copy latest.record
  record.set(question, Answer { items, conflicts: record.answer(question).conflicts })
  @save(latest.id, record) catch Refusal(_) { return false }
  true
}

// What a finished settlement did.
pub fn State.settled(self, name: Name) -> Report {
  var report = Report {}
  for row in @outcomes.all().under(name) {
    match row.value() {
      :skipped => report.skipped.push(row.key().1)
      :settled(_) | :taken_back | :left_settled => report.count += 1
    }
  }

  report
}

// ## Taking a settlement back

// No settlement can be taken back from the answers that an edit has touched.
fn State.note_edit(edit self, id: Name, touched: [QuestionId]) {
  claim identical(self, State { ..old self, unedited: @unedited })
  claim every other: Name, question: QuestionId {
    @settled_by(other, question)
      == if other == id and touched.has(question) {
        none
      } else {
        (old self).settled_by(other, question)
      }
  }

  var unedited = @unedited.get(id) else return
  if not touched.any(question => unedited.settled_by.has(question)) { return }
  unedited.settled_by.retain((question, _) => not touched.has(question))
  if unedited.settled_by.is_empty() { @unedited.remove(id) } else { @unedited.put(id, unedited) }
}

// Takes one step, or returns false if the settlement has been taken back. One that was cut short is
// finished first, so that it gets the same reply whenever it's sent again.
pub fn State.unsettle_next(edit self, office: Office, name: Name) -> Bool {
  spec was = old self

  // It changes nothing if it's refused, or once it's finished.
  claim if fails or was.stages.row(name) is some(:unsettled) { identical(self, was) }

  // A record only changes if nobody has edited the answer, and then only in that answer's values.
  claim if was.is_valid() and was.stages.row(name) is not some(:settling(_)) {
    every id: Name {
      @latest.row(id) == was.latest.row(id) or @has_taken_back(was, name, id)
    }
  }

  claim @only_adds_versions(was)

  stage = @stages.get(name) else fail Refusal(:bad_settlement, "there is no settlement {name}")
  next = match stage {
    :settling(_) => return @settle_next(office, name)
    :settled => @outcomes.all().under(name).limit(1).keys()
    :unsettling(seen) => @outcomes.all().under(name).after((name, seen)).limit(1).keys()
    :unsettled => return false
  }

  if next is [(_, id)] {
    @unsettle_record(name, id)
    @stages.put(name, :unsettling(id))
  } else {
    @stages.put(name, :unsettled)
  }

  true
}

fn State.unsettle_record(edit self, name: Name, id: Name) {
  spec was = old self
  claim if was.is_valid() {
    every other: Name {
      @latest.row(other) == was.latest.row(other) or @has_taken_back(was, name, other)
    }
  }

  claim @only_adds_versions(was)

  some(:settled(items)) = @outcomes.get((name, id)) else return
  question = @terms_of(name).question
  latest = @saved(@latest_version(id) else panic("a record is never removed"))
  is_unedited = @unedited.get(id) is some(unedited) and unedited.settled_by.get(question) == name
  if not is_unedited or not @save_items(latest, question, items) {
    return @outcomes.put((name, id), :left_settled)
  }

  @outcomes.put((name, id), :taken_back)
  @note_edit(id, [question])
}

// What taking a settlement back did, once that's finished.
pub fn State.unsettled(self, name: Name) -> Report {
  var report = Report {}
  for row in @outcomes.all().under(name) {
    match row.value() {
      :skipped | :settled(_) => {}
      :taken_back => report.count += 1
      :left_settled => report.skipped.push(row.key().1)
    }
  }

  report
}

// ## Terms for the claims

// The settlement that can still be taken back from this answer.
spec fn State.settled_by(self, id: Name, question: QuestionId) -> Name? {
  (try @unedited.row(id)).settled_by.get(question)
}

// The record is as it `was`, conflicts and all, but for having these values for this question.
spec fn differs_only_by(now: Record, was: Record, question: QuestionId, items: [Item]) -> Bool {
  now.answer(question).items == items
    and now.answer(question).conflicts == was.answer(question).conflicts
    and every other: QuestionId {
      other == question or now.answers.get(other) == was.answers.get(other)
    }
}

spec fn State.has_settled(self, was: State, name: Name, id: Name) -> Bool {
  was.settlements.row(name) is some(terms)
    and was.latest.row(id) is some(latest)
    and latest.version <= terms.as_of.version
    and terms.settled_items(was.form, was.record_of(id)) is some(items)
    and differs_only_by(@record_of(id), was.record_of(id), terms.question, items)
    and @outcomes.row((name, id)) is some(:settled(replaced))
    and replaced == was.record_of(id).answer(terms.question).items
    and @settled_by(id, terms.question) == name
}

spec fn State.has_taken_back(self, was: State, name: Name, id: Name) -> Bool {
  was.settlements.row(name) is some(terms)
    and was.settled_by(id, terms.question) == name
    and was.outcomes.row((name, id)) is some(:settled(replaced))
    and differs_only_by(@record_of(id), was.record_of(id), terms.question, replaced)
    and @settled_by(id, terms.question) is none
}

// Each answer of the record that a settlement can still be taken back from is just as it `was`.
spec fn State.leaves_settled_answers(self, was: State, id: Name) -> Bool {
  every question: QuestionId {
    if @settled_by(id, question) is some(name) {
      was.settled_by(id, question) == name
        and @record_of(id).answers.get(question) == was.record_of(id).answers.get(question)
    }
  }
}

// What the store's rules need to know of any number of steps.
spec fn State.only_adds_versions(self, was: State) -> Bool {
  @last_version >= was.last_version
    and (not was.is_valid() or @is_valid())
    and (every version: Version {
      was.versions.row(version) is none
        or identical(@versions.row(version), was.versions.row(version))
    })
    and every id: Name {
      @latest.row(id) == was.latest.row(id)
        or (@latest.row(id) is some(latest) and was.last_version < latest.version <= @last_version)
    }
}
