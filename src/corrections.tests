// Ann's tablet gets no replies, and goes on correcting its copy of a record, or of part of one. Its
// numbered sends arrive in any order, and any number of times, while others may be editing or
// settling the record too. What's displayed comes from the model in surveys.tests.
import sim { one_of }
import ./form { QuestionId }
import ./record { Answer, Item, Record, Conflict }
import ./revision { Edition, Name }
import ./selection
import ./sheet { Dismissible, Sheet }
import ./site { Site }
import ./stamp { Stamp }
import ./surveys { Topic, copies }

data Visit {
  site: Site,
  unsent: Site,  // as it was when Ann fetched
  edition: Edition,
  base: Stamp? = none,
  fetched: Record = Record {},
  copies: List<Sheet> = [],  // by their numbers, where 0 is the copy as it was fetched
  highest: Size = 0,
  hers: Map<(QuestionId, Item), Int> = Map(),  // what Ann was shown or gave, and hasn't removed
  removed: Map<(QuestionId, Item), Int> = Map(),  // by Ann, and not brought back
  touched: Set<QuestionId> = Set(),  // by others, since she fetched or out of her sight
  dismissed: Set<QuestionId> = Set(),  // by Ann, of their unclear choices
  changes: Map<QuestionId, Change> = Map(),  // her latest of each answer
  settled: Settled? = none,
}

data Change { was: List<Item>, now: List<Item> }

// The latest settlement, and whether anyone has edited its answer since.
data Settled { name: Name, question: QuestionId, was: Answer, is_edited: Bool = false }

test "in any order, a tablet's latest send is applied or flagged, and erases only its own" (
  _run: u64,
) {
  site = Site(survey => survey.draw_revision())
  for _ in 0..8 {
    edition: Edition = 1 + Sim.below(site.survey.newest)
    var visit = Visit { site: copy site, unsent: copy site, edition }
    for _ in 0..Sim.below(6) { visit.edit_as_another() }
    visit.fetch_and_correct()
    is_busy = Sim.below(2) == 0
    for step in 0..8 {
      if is_busy and Sim.below(2) == 0 { visit.edit_as_another() }
      if is_busy and Sim.below(2) == 0 { visit.settle_or_take_back() }
      visit.deliver(one_of([visit.highest + 1, visit.highest + 1, 1 + Sim.below(step + 2)]))
    }
  }
}

fn Visit.displayed(self, record: Record, edition: Edition) -> Sheet {
  answers = Map.of(@site.survey.ids_in(edition), id => {
    (id, @site.survey.topics[id].displayed(record.answer(id).items, edition))
  })

  Sheet { edition, answers }
}

fn Visit.changed(self, take sheet: Sheet) -> Sheet {
  for id in @site.survey.ids_in(sheet.edition) {
    if Sim.below(2) == 0 {
      sheet.answers[id] = @site.survey.topics[id].draw_values(sheet.edition)
    }
  }

  sheet
}

// Sometimes it's from no base, which leaves conflicts.
fn Visit.edit_as_another(edit self) {
  edition: Edition = one_of([@site.survey.newest, 1 + Sim.below(@site.survey.newest)])
  base = if Sim.below(4) == 0 { none } else { @site.stamp(edition) }
  before = @site.record()
  seen = if base is none { Sheet { edition, answers: Map() } } else { @displayed(before, edition) }
  sheet = @changed(@displayed(before, edition))
  @site.send("tablet {@site.state.last_version}", base, none, sheet)
  for id in @site.survey.ids_in(edition) {
    if not @site.survey.topics[id].are_alike(sheet.values(id), seen.values(id)) { @note_edit(id) }
  }

  after = @site.record()
  for id in 0..@site.survey.topics.size {
    if after.answer(id).items != before.answer(id).items { @touched.add(id) }
  }
}

// Only the latest settlement is taken back, and just once.
fn Visit.settle_or_take_back(edit self) {
  before = @site.record()
  if @site.survey.draw_decision(before) is some(decision) {
    (name, report) = @site.settle(decision)
    expect report.count == 1
    @settled = Settled { name, question: decision.question, was: before.answer(decision.question) }
    @touched.add(decision.question)
    return
  }

  settled = @settled.take() else return
  expect @site.unsettle(settled.name).count == if settled.is_edited { 0 } else { 1 }
  var expected = before
  if not settled.is_edited { expected.set(settled.question, settled.was) }
  expect @site.record() == expected
  if not settled.is_edited { @touched.add(settled.question) }
}

fn Visit.note_edit(edit self, id: QuestionId) {
  if edit @settled is some(settled) and settled.question == id { settled.is_edited = true }
}

fn Visit.fetch_and_correct(edit self) {
  (whole, only) = (@site.record(), @site.survey.draw_only(@edition))
  label = selection.read(@site.state.form.layout(@edition), only).label()
  @base = @site.stamp(@edition).map(stamp => Stamp { ..stamp, label })
  @fetched = @site.survey.part(whole, @edition, only)
  @touched = Set()
  @unsent = copy @site
  for id in @site.survey.ids_in(@edition) {
    if @fetched.answer(id) != whole.answer(id) { @touched.add(id) }
    for item in @site.survey.topics[id].displayed_items(@fetched.answer(id).items, @edition) {
      @hers.increment((id, item))
    }
  }

  @copies = [@displayed(@fetched, @edition)]
  for number in 1..=16 {
    var sheet = if Sim.below(4) == 0 { one_of(@copies) } else { @changed(@copies[number - 1]) }
    for id in @site.survey.ids_in(@edition) {
      can_dismiss = @site.survey.topics[id].last_reshaped_in <= @edition
      if can_dismiss and Sim.below(8) == 0 { sheet.dismissed.add((id, one_of(Dismissible.all))) }
    }

    @copies.push(sheet)
  }
}

fn Visit.deliver(edit self, number: Size) {
  (before, last_version) = (@site.record(), @site.state.last_version)
  @site.send("ann", @base, number, @copies[number])
  after = @site.record()
  if number <= @highest {
    expect @site.state.last_version == last_version
    return
  }

  expect (@site.state.last_version == last_version) == (last_version > 0 and after == before)
  alone = @stored_after_only(number)
  for id, topic in copy @site.survey.topics {
    (was, now) = (before.answer(id), after.answer(id))
    (previous, sheet) = (@copies[@highest], @copies[number])
    is_changed = not topic.are_alike(sheet.values(id), previous.values(id))
    dismisses = Dismissible.all.any(flag => {
      sheet.dismissed.has((id, flag)) and not previous.dismissed.has((id, flag))
    })

    if is_changed or dismisses { @note_edit(id) } else { expect now == was }
    if topic.asked_in(@edition) is none { continue }
    if is_changed or not @touched.has(id) { @expect_applied_or_flagged(id, sheet, was, now) }
    if not @touched.has(id) { @expect_no_conflict_with_herself(id, sheet, now) }
    @expect_only_hers_erased(id, sheet, was, now)

    if sheet.dismissed.has((id, :ambiguous)) { @dismissed.add(id) }
    if @dismissed.has(id) { continue }
    if not @touched.has(id) {
      expect have_same_values(topic, now.items, alone.answer(id).items)
    }

    if is_changed { @expect_taken_back(id, sheet, was, now) }
  }

  @highest = number
}

fn Visit.stored_after_only(self, number: Size) -> Record {
  var other = copy @unsent
  other.send("ann", @base, number, @copies[number])
  other.record()
}

// Ticked boxes may be in any order.
fn have_same_values(topic: Topic, first: [Item], second: [Item]) -> Bool {
  if topic.kind is not :choice { return first == second }
  (first + second).all(item => copies(first, item) == copies(second, item))
}

// If she goes back to what was displayed before her last change, all that was there then is back,
// whatever others had done earlier.
fn Visit.expect_taken_back(edit self, id: QuestionId, sheet: Sheet, was: Answer, now: Answer) {
  topic = @site.survey.topics[id]
  if @changes.get(id) is some(last)
      and last.now == was.items
      and topic.are_alike(sheet.values(id), topic.displayed(last.was, @edition)) {
    expect have_same_values(topic, now.items, last.was)
  }

  is_in_step = topic.are_alike(@copies[@highest].values(id), topic.displayed(was.items, @edition))
  @changes.swap_remove(id)
  if is_in_step and now.items != was.items {
    @changes[id] = Change { was: was.items, now: now.items }
  }
}

fn Visit.expect_applied_or_flagged(self, id: QuestionId, sheet: Sheet, was: Answer, now: Answer) {
  (topic, sent) = (@site.survey.topics[id], sheet.values(id))

  // Where an edition takes one answer, the next value takes the place of one that's cleared.
  is_cleared = sent.is_empty()
    and not topic.is_list_in(@edition)
    and (now.items.size < was.items.size
      or not now.items.any(item => (@hers.get((id, item)) else 0) > 0))
  is_flagged = now.conflicts.any(
    conflict => conflict.device == "ann" and topic.are_alike(conflict.values, sent)
  )
  expect topic.are_alike(topic.displayed(now.items, @edition), sent) or is_cleared or is_flagged
}

// With nobody else at work, the answer has what was hidden from her, and just her latest beside it.
fn Visit.expect_no_conflict_with_herself(self, id: QuestionId, sheet: Sheet, now: Answer) {
  (topic, base) = (@site.survey.topics[id], @fetched.answer(id))
  seen = topic.displayed_items(base.items, @edition)
  is_list = topic.is_list_in(@edition)
  if not is_list and seen.is_empty() and not base.items.is_empty() { return }
  expect now.conflicts.all(conflict => conflict.device != "ann")
  if is_list { return }

  clear = now.items.count(item => topic.value(item, @edition) is not none)
  hidden = base.items.count(item => topic.value(item, @edition) is not none) - seen.size
  expect clear == hidden + sheet.values(id).size
}

fn Visit.expect_only_hers_erased(
  edit self,
  id: QuestionId,
  sheet: Sheet,
  was: Answer,
  now: Answer,
) {
  (topic, base) = (@site.survey.topics[id], @fetched.answer(id))
  given = sheet.values(id).map(value => value.given_in(@edition))
  for item in Set.of(was.items + now.items) {
    gained = copies(now.items, item) - copies(was.items, item)
    removed = @removed.get((id, item)) else 0
    expect gained <= max(copies(given, item), removed)
    @removed[(id, item)] = max(removed - gained, 0)

    // An unclear choice of her base goes if she dismisses it, or says what it means.
    could_be = topic.could_be(item, @edition)
    is_picked_or_dismissed = (not could_be.is_empty() and sheet.dismissed.has((id, :ambiguous)))
      or could_be.any(name => sheet.values(id).has(:choice(name)))
    left = (@hers.get((id, item)) else 0) + gained
    expect left
      >= if is_picked_or_dismissed { -copies(base.items, item) } else { min(left - gained, 0) }
    @hers[(id, item)] = left
  }

  own = Conflict {
    device: "ann",
    edition: @edition,
    values: sheet.values(id),
    raised_in: @site.state.last_version,
  }

  for conflict in was.conflicts {
    expect now.conflicts.has(conflict)
      or (conflict.is_like(own) and now.conflicts.has(own))
      or (sheet.dismissed.has((id, :conflict)) and base.conflicts.has(conflict))
  }

  expect now.conflicts.all(conflict => was.conflicts.has(conflict) or conflict == own)
}
