// Tries the rules on generated histories of a whole survey. The office revises the form, settles
// flags and takes that back, while tablets of every edition edit old copies of records, or of
// parts of them, dismiss flags and send things again. Each tablet works from what the model in
// surveys.tests displays, and sends JSON.
import json { Tree }
import sim { one_of }
import ./access
import ./form { QuestionId }
import ./listing { Listing }
import ./record { Answer, Item, Record, Conflict, Value }
import ./refusal { Refusal }
import ./reply { Counts, Listed, Report }
import ./request { Flagged, Settle }
import ./revision { Edition, Name }
import ./selection { Selection }
import ./sheet { Dismissal, Dismissible }
import ./stamp { Version }
import ./state { State }
import ./surveys { Survey, Topic, copies }
import ./view { View }

// What a tablet holds for one question.
data Entry { values: List<Value>, dismissed: Set<Dismissible> = Set() }

// The part of an entry that the server hasn't had. Unless it's an edit, its values are as fetched.
data News { is_edit: Bool, values: List<Value>, dismissed: Set<Dismissible> }

// A tablet's copy of a record. It `fetched` the `selected` questions of the version `base`.
data Held {
  device: Text,
  id: Name,
  edition: Edition,
  base: Version?,
  selected: Selection,
  fetched: Record,
  entries: Map<QuestionId, Entry>,
  news: Map<QuestionId, News> = Map(),  // as of when it was confirmed
}

data World {
  survey: Survey = Survey {},
  state: State,
  history: List<Name> = [],  // the record that each version is of, from version 1
  confirmed: List<Held> = [],
  cursor: Version = 0,  // of a tablet that only catches up
  caught_up: Map<Name, Version> = Map(),
  settlements: List<Settlement> = [],
}

test "no history of revisions, edits, dismissals, settlements and retries breaks a rule" (
  _run: u64,
) {
  var world = World { state: state.empty() }
  world.publish()
  for _ in 0..50 {
    match Sim.below(12) {
      0 | 1 => if world.survey.newest < 5 { world.publish() }
      2 => _ = world.pull_one()
      3 => world.return_unchanged()
      4..=6 => world.retry()
      else => world.send(world.edited(world.draw_fetch()))
    }

    world.list()
    if Sim.below(3) == 0 { world.settle() }
    if Sim.below(4) == 0 { world.unsettle() }
  }

  while world.pull_one() {}
  for id in world.history {
    expect world.caught_up.get(id) == world.versions_of(id).last()
  }
}

// ## What the devices do

fn World.publish(edit self) {
  steps = @survey.draw_revision()
  @state.publish(state.office(), @survey.newest, steps)
}

fn World.pull_one(edit self) -> Bool {
  @cursor = @state.next_change(@cursor) else return false
  @caught_up[@state.saved(@cursor).id] = @cursor
  true
}

fn World.versions_of(self, id: Name) -> List<Version> {
  all: List<Version> = List.filled_by(@history.size, at => at + 1)
  all.filter(version => @history[version - 1] == id)
}

fn World.record_at(self, version: Version?) -> Record {
  if version is some(saved) { @state.saved(saved).record } else { Record {} }
}

// One of a record's last few versions, or else a record that the tablet begins itself.
fn World.draw_fetch(self) -> Held {
  id: Name = one_of(["h1", "h1", "h1", "h2"])
  edition: Edition = 1 + Sim.below(@survey.newest)
  base = @versions_of(id).reversed().get(one_of([0, 0, 0, 1, 1, 2, 3, 99]))
  whole = @record_at(base)
  expect view.of(@state.form, edition, whole) == @survey.view(whole, edition)

  only = if base is none { @survey.names_in(edition) } else { @survey.draw_only(edition) }
  selected = selection.read(@state.form.layout(edition), only)
  fetched = @survey.part(whole, edition, only)
  expect view.of(@state.form, edition, selected.part_of(whole))
    == narrowed(@survey.view(whole, edition), only)

  entries = Map.of(@survey.ids_in(edition), question => {
    values = @survey.topics[question].displayed(fetched.answer(question).items, edition)
    (question, Entry { values })
  })

  Held { device: one_of(["ann", "bo"]), id, edition, base, selected, fetched, entries }
}

// Just these questions' answers, and just the flags that are on them.
fn narrowed(take whole: View, only: [Name]) -> View {
  whole.answers.retain((name, _) => only.has(name))
  whole.flags.retain(flag => match flag {
    :ambiguous(unclear) => only.has(unclear.question)
    :hidden(hidden) => only.has(hidden.question)
    :conflict(conflict) => only.has(conflict.question)
  })

  whole
}

fn World.edited(self, take held: Held) -> Held {
  for question in held.entries.keys() {
    edit entry = held.entries[question]
    if Sim.below(3) == 0 {
      entry.values = @survey.topics[question].draw_values(held.edition)
    }

    if Sim.below(10) == 0 { entry.dismissed.add(one_of(Dismissible.all)) }
  }

  held
}

fn World.return_unchanged(edit self) {
  held = @draw_fetch()
  if held.base is none { return }
  @submit(held)
  expect @state.last_version == @history.size
}

// Sends a recent copy again, either just as it was or with more edits.
fn World.retry(edit self) {
  if @confirmed.is_empty() { return }
  held = one_of(@confirmed.last_items(5))
  if Sim.below(2) == 0 { return @send(@edited(held)) }
  @submit(held)
  expect @state.last_version == @history.size
}

fn World.submit(edit self, held: Held) {
  var answers = Map<Name, Tree>(), dismissals = List<Dismissal>()
  for question, entry in held.entries {
    topic = @survey.topics[question]
    name = topic.asked_in(held.edition)?.name else panic("a copy has its edition's questions")
    answers[name] = topic.json(entry.values, held.edition)
    for flag in entry.dismissed { dismissals.push(Dismissal { flag, question: name }) }
  }

  received = json.decode<Map<Name, Tree>>(json.encode(answers))
  sent = sheet.read(@state.form.layout(held.edition), received, dismissals)
  base = held.base.map(version => @state.stamp(version, held.edition, held.selected.label()))
  @state.submit(access.device(held.device), held.id, base, sent)
}

// ## The rules

fn World.send(edit self, held: Held) {
  latest = @versions_of(held.id).last()
  before = @record_at(latest)
  var news = Map<QuestionId, News>()
  for question, _ in held.entries {
    if @news_in(held, question, before.answer(question)) is some(entry) { news[question] = entry }
  }

  is_outdated = news.any((question, entry) => {
    not entry.dismissed.is_empty() and @survey.topics[question].last_reshaped_in > held.edition
  })

  @submit(held) catch e {
    expect is_outdated and e is Refusal(Refusal { reason: :outdated_edition, .. })
    expect @state.last_version == @history.size
    return
  }

  expect not is_outdated
  after = @record_at(@state.latest_version(held.id))
  if latest is none or after != before { @history.push(held.id) }
  expect @state.last_version == @history.size

  for question, topic in @survey.topics {
    if not news.has(question) {
      expect after.answer(question) == before.answer(question)
      continue
    }

    outcome = Outcome {
      topic,
      device: held.device,
      edition: held.edition,
      version: @history.size,
      held: held.entries[question].values,
      sent: news[question],
      base: held.fetched.answer(question),
      was: before.answer(question),
      now: after.answer(question),
    }

    outcome.expect_nothing_lost()
    outcome.expect_nothing_invented()
    outcome.expect_edit_kept()
    outcome.expect_flags_dismissed()
  }

  for question, _ in news { @note_edit(held.id, question) }
  @confirmed.push(Held { ..held, news })
}

// The copies of this fetch that the server has confirmed, oldest first.
fn World.copies_sent(self, held: Held) -> List<Held> {
  @confirmed.filter(other => {
    (other.device, other.id, other.base, other.edition, other.selected)
      == (held.device, held.id, held.base, held.edition, held.selected)
  })
}

fn World.seen(self, held: Held, question: QuestionId) -> List<Value> {
  @survey.topics[question].displayed(held.fetched.answer(question).items, held.edition)
}

// Whether the copy has an edit or a dismissal that none of the others has.
fn World.adds_to(self, held: Held, others: [Held]) -> Bool {
  held.entries.any((question, entry) => {
    entries =
      others.map(other => copy other.entries[question]) + [Entry { values: @seen(held, question) }]
    not entries.any(other => @survey.topics[question].are_alike(other.values, entry.values))
      or entry.dismissed.any(flag => not entries.any(other => other.dismissed.has(flag)))
  })
}

// What the tablet has done to this question that the server hasn't confirmed yet, if anything.
fn World.news_in(self, held: Held, question: QuestionId, stored: Answer) -> News? {
  topic = @survey.topics[question]
  seen = @seen(held, question)
  sent = @copies_sent(held)
  var entry = copy held.entries[question]
  var is_edit = not topic.are_alike(entry.values, seen), was_merged = false
  for at, other in sent {
    news = other.news.get(question) else continue
    entry.dismissed.remove_all(news.dismissed)
    if not news.is_edit { continue }
    if topic.are_alike(news.values, entry.values) { was_merged = true }

    // Going back to what was fetched is an edit too, unless this copy may be the older one.
    if @adds_to(held, sent[..at]) { is_edit = true }
  }

  makes_room = entry.dismissed.has(:ambiguous)
    and not topic.is_list_in(held.edition)
    and not stored.items.is_empty()
    and topic.displayed(stored.items, held.edition).is_empty()
  if was_merged and not makes_room { is_edit = false }
  if not is_edit and entry.dismissed.is_empty() { return none }
  News { is_edit, values: if is_edit { entry.values } else { seen }, dismissed: entry.dismissed }
}

// What became of one answer. The tablet had fetched `base`, and the server changed `was` to `now`.
data Outcome {
  topic: Topic,
  device: Text,
  edition: Edition,
  version: Version,  // the latest, once it had been merged
  held: List<Value>,
  sent: News,
  base: Answer,
  was: Answer,
  now: Answer,
}

fn Outcome.seen(self) -> List<Value> { @topic.displayed(@base.items, @edition) }

fn Outcome.own_conflict(self) -> Conflict {
  Conflict { device: @device, edition: @edition, values: @held, raised_in: @version }
}

// Whether the tablet dismissed this unclear choice, or said what it means.
fn Outcome.is_picked_or_dismissed(self, item: Item) -> Bool {
  could_be = @topic.could_be(item, @edition)
  if could_be.is_empty() { return false }
  is_older = item is :choice(_, given_in) and given_in < @edition
  is_picked =
    could_be.any(name => @sent.values.has(:choice(name)) and not @seen().has(:choice(name)))
  @sent.dismissed.has(:ambiguous) or (is_older and is_picked)
}

fn Outcome.expect_nothing_lost(self) {
  for item in @was.items {
    fetched = copies(@base.items, item)
    shown = if @is_picked_or_dismissed(item) {
      fetched
    } else {
      copies(@topic.displayed_items(@base.items, @edition), item)
    }

    // No more go than the tablet was shown, and those that it wasn't shown stay.
    expect copies(@now.items, item) >= copies(@was.items, item) - shown
    expect copies(@now.items, item) >= min(copies(@was.items, item), fetched - shown)
  }

  for conflict in @was.conflicts {
    expect @now.conflicts.has(conflict)
      or (conflict.is_like(@own_conflict()) and @now.conflicts.has(@own_conflict()))
      or (@sent.dismissed.has(:conflict) and @base.conflicts.has(conflict))
  }
}

fn Outcome.expect_nothing_invented(self) {
  given = @sent.values.map(value => value.given_in(@edition))
  expect @now.items.all(item => copies(@now.items, item) <= copies(@was.items + given, item))
  expect @now.conflicts.all(conflict => @was.conflicts.has(conflict) or conflict == @own_conflict())
}

fn Outcome.expect_edit_kept(self) {
  if not @sent.is_edit {
    // A dismissal is only a conflict if someone has changed the values that it was about.
    if @was.items == @base.items or not @sent.dismissed.has(:ambiguous) {
      expect @now.conflicts.all(conflict => @was.conflicts.has(conflict))
    }

    return
  }

  if @topic.are_alike(@sent.values, @seen()) {
    expect @topic.are_alike(@topic.displayed(@now.items, @edition), @sent.values)
      or @now.conflicts.has(@own_conflict())
    return
  }

  // Where an edition takes one answer, the next value takes the place of one that's cleared.
  is_list = @topic.is_list_in(@edition)
  is_applied = @topic.are_alike(@topic.displayed(@now.items, @edition), @sent.values)
    or (not is_list and @sent.values.is_empty() and @now.items.size == @was.items.size - 1)
  expect (is_applied and @is_rid_of_unwanted()) or @now.conflicts.has(@own_conflict())

  // There's no conflict unless someone else has changed the answer, or it only looked blank.
  looked_blank = not is_list and @seen().is_empty() and not @base.items.is_empty()
  if @was.items == @base.items
      and (not looked_blank or @base.items.any(item => @is_picked_or_dismissed(item))) {
    expect is_applied and @now.conflicts.all(conflict => @was.conflicts.has(conflict))
    expect not is_list or @now.items.all(item => not @is_picked_or_dismissed(item))
  }
}

// A copy has gone of each value that the tablet removed, and not just to make way for a value that
// someone else gave and that it would see as blank.
fn Outcome.is_rid_of_unwanted(self) -> Bool {
  unwanted = @topic.displayed_items(@base.items, @edition).filter(item => {
    not @sent.values.any(value => @topic.value(item, @edition) == value)
  })

  is_overruled = not @topic.is_list_in(@edition)
    and @sent.values.is_empty()
    and @now.items == @was.items
    and @now.items.any(item => not @base.items.has(item))

  not is_overruled and unwanted.all(item => {
    copies(@now.items, item) < max(copies(@base.items, item), copies(@was.items, item))
  })
}

fn Outcome.expect_flags_dismissed(self) {
  if @sent.dismissed.has(:conflict) {
    expect @base.conflicts.all(
      conflict => conflict == @own_conflict() or not @now.conflicts.has(conflict)
    )
  }

  if @sent.dismissed.has(:ambiguous) {
    for item in @base.items {
      was_given_again = copies(@was.items, item) > copies(@base.items, item)
      expect not @is_picked_or_dismissed(item) or was_given_again or not @now.items.has(item)
    }
  }
}

// ## Listing

// The latest version of each record, in the order of their ids.
fn World.latest(self) -> List<(Name, Version)> {
  ids = Set.of(@history).into_list().sorted()
  ids.filter_map(id => @versions_of(id).last().map(version => (copy id, version)))
}

fn World.name_of(self, question: QuestionId, edition: Edition) -> Name {
  @survey.topics[question].asked_in(edition)?.name else panic("the edition asks the question")
}

fn World.draw_where(self, edition: Edition) -> Map<Name, Tree> {
  var wanted = Map<Name, Tree>()
  for question in @survey.ids_in(edition) {
    if Sim.below(6) > 0 { continue }
    topic = @survey.topics[question]
    answer = topic.json(topic.draw_values(edition), edition)
    value = if answer is :list(values) { values.first() else continue } else { answer }
    if value is not :null { wanted[@name_of(question, edition)] = value }
  }

  wanted
}

fn displays(fetched: View, wanted: Map<Name, Tree>) -> Bool {
  wanted.all((name, value) => {
    fetched.answers.get(name) is some(answer)
      and (answer == value or (answer is :list(values) and values.has(value)))
  })
}

// A listing has to agree with what the model says that fetching every record would show.
fn World.list(self) {
  edition: Edition = 1 + Sim.below(@survey.newest)
  request = Flagged {
    edition,
    flag: one_of([none, none, some(Dismissible.ambiguous), some(Dismissible.conflict)]),
    question: @survey.ids_in(edition).get(Sim.below(8)).map(id => @name_of(id, edition)),
    wanted: @draw_where(edition),
    after: one_of([none, some(Text("h")), some(Text("h1"))]),
    limit: Sim.below(3),
  }

  var total: Size = 0, counts = Map<Name, Counts>(), later = List<Version>()
  for (id, version) in @latest() {
    fetched = @survey.view(@record_at(version), edition)
    flags: List<(Name, Dismissible)> = fetched.flags.filter_map(flag => match flag {
      :ambiguous(unclear) => (copy unclear.question, Dismissible.ambiguous)
      :conflict(conflict) => (copy conflict.question, Dismissible.conflict)
      :hidden(_) => none
    })

    asked_for = flags.filter(((question, flag)) => {
      question == (request.question else question) and flag == (request.flag else flag)
    })

    if asked_for.is_empty() or not displays(fetched, request.wanted) { continue }
    total += 1
    for (question, flag) in Set.of(asked_for) {
      edit count = counts.get_or_insert(question, Counts {})
      if flag is :ambiguous { count.ambiguous += 1 } else { count.conflict += 1 }
    }

    if id > (request.after else "") { later.push(version) }
  }

  var found = Listing(@state, request)
  found.add(found.find_in(@state, @state.latest_versions()))
  as_of = @state.stamp(@history.size, edition)
  expect found.page == later.first_items(request.limit)
  expect found.listed == Listed { more: later.size > request.limit, total, counts, as_of }
}

// ## Settling and taking back

data Settlement {
  request: Settle,
  question: QuestionId,
  settled: Report,
  replaced: Map<Name, List<Item>>,  // in each record that it changed
  edited: Set<Name> = Set(),        // the records in which that answer has been edited since
  unsettled: Report? = none,
}

fn World.note_edit(edit self, id: Name, question: QuestionId) {
  for edit settlement in @settlements {
    if settlement.question == question { settlement.edited.add(id) }
  }
}

fn World.settle(edit self) {
  edition: Edition = @survey.newest
  record = @record_at(@versions_of(one_of(["h1", "h2"])).last())
  decision = @survey.draw_decision(record) else return
  (question, topic) = (decision.question, @survey.topics[decision.question])
  listed: Version = max(@history.size - one_of([0, 0, 0, 1, 3]), 0)
  request = Settle {
    ..@survey.request(decision, "s{@settlements.size}", @state.stamp(listed, edition)),
    wanted: @draw_where(edition),
  }

  var settled = Report {}, replaced = Map<Name, List<Item>>(), expected = Map<Name, Record>()
  for (id, version) in @latest() {
    before = @record_at(version)
    items = before.answer(question).items
    after: List<Item> = items.map(item => {
      is_meant = item is :choice(given, _)
        and given == decision.given
        and topic.could_be(item, edition).has(decision.choice)
      if is_meant { :choice(decision.choice, edition) } else { item }
    })

    if after == items or not displays(@survey.view(before, edition), request.wanted) { continue }
    if version > listed {
      settled.skipped.push(id)
    } else {
      settled.count += 1
      replaced[id] = items
      expected[id] = with_items(before, question, after)
    }
  }

  expect state.settle(edit @state, request) == settled
  @expect_saved(expected, question)
  @settlements.push(Settlement { request, question, settled, replaced })
}

// It may have been taken back already. The settlement itself is then sent again too.
fn World.unsettle(edit self) {
  if @settlements.is_empty() { return }
  at = Sim.below(@settlements.size)
  settlement = copy @settlements[at]
  var report = Report {}, expected = Map<Name, Record>()
  for (id, version) in @latest() {
    items = settlement.replaced.get(id) else continue
    if settlement.edited.has(id) {
      report.skipped.push(id)
    } else {
      report.count += 1
      expected[id] = with_items(@record_at(version), settlement.question, items)
    }
  }

  if settlement.unsettled is none { @settlements[at].unsettled = report }
  expect state.unsettle(edit @state, settlement.request.name) == @settlements[at].unsettled
  expect state.settle(edit @state, settlement.request) == settlement.settled
  @expect_saved(expected, settlement.question)
}

fn with_items(take record: Record, question: QuestionId, items: [Item]) -> Record {
  record.answers[question].items = items
  record
}

// Just these records have a new version, in which the office has edited this question.
fn World.expect_saved(edit self, expected: Map<Name, Record>, question: QuestionId) {
  expect @state.last_version == @history.size + expected.size
  for _ in 0..expected.size { @history.push(@state.saved(@history.size + 1).id) }
  for id, record in expected {
    expect @record_at(@versions_of(id).last()) == record
    @note_edit(id, question)
  }
}
