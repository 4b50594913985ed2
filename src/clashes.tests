// Others change a question's choices after Ann has fetched it, and then she sends a change of her
// own. The form is split and merged so often that she can seldom see all that they did. What a
// choice means comes from the model in surveys.tests.
import sim { one_of }
import ./record { Answer, Item }
import ./revision { Edition, Name }
import ./sheet { Sheet }
import ./site { Site }
import ./surveys { Topic, copies }

data Household { site: Site, settlement: Name? = none }

test "the second change of an answer takes full effect without undoing the first, or is flagged" (
  _run: u64,
) {
  site = Site(survey => survey.draw_recoding())
  for _ in 0..40 {
    var household = Household { site: copy site }
    household.edit_in(1 + Sim.below(3))
    for _ in 0..Sim.below(3) { household.change() }
    household.clash()
  }
}

test "the same change, made twice from one version, is no conflict" (_run: u64) {
  var household = Household { site: Site(survey => survey.draw_recoding()) }
  household.edit_in(1)
  for step in 0..20 {
    edition = household.draw_edition()
    (base, was) = (household.site.stamp(edition), household.stored())
    sheet = household.draw_sheet(edition, was.items)
    household.site.send("bo {step}", base, none, sheet)
    first = household.stored()

    // With one answer, a clearing that leaves hidden values can't be told from the next clearing.
    if first.conflicts == was.conflicts
        and (household.topic().is_list_in(edition) or was.items.size < 2) {
      household.site.send("ann {step}", base, one_of([none, some(1)]), sheet)
      expect household.stored() == first
    }
  }
}

fn Household.topic(self) -> read Topic { @site.survey.topics[0] }

fn Household.stored(self) -> Answer { @site.record().answer(0) }

fn Household.draw_edition(self) -> Edition {
  one_of([@site.survey.newest, 1 + Sim.below(@site.survey.newest)])
}

// A copy of these items with other values, or with one box changed, or just with a dismissal.
fn Household.draw_sheet(self, edition: Edition, items: [Item]) -> Sheet {
  (seen, drawn) = (@topic().displayed(items, edition), @topic().draw_values(edition))
  dismisses = @topic().last_reshaped_in <= edition and Sim.below(3) == 0
  values = match Sim.below(4) {
    0 if dismisses => seen
    1 if not seen.is_empty() => {
      unticked = one_of(seen)
      seen.filter(value => value != unticked)
    }
    2 if @topic().is_list_in(edition) => Set.of(seen + drawn.first_items(1)).into_list()
    else => drawn
  }

  var sheet = Sheet { edition, answers: Map.of_pairs([(0, values)]) }
  if dismisses { sheet.dismissed.add((0, :ambiguous)) }
  sheet
}

fn Household.edit_in(edit self, edition: Edition) {
  sheet = @draw_sheet(edition, @stored().items)
  @site.send("tablet {@site.state.last_version}", @site.stamp(edition), none, sheet)
}

// Someone other than Ann edits the answer, settles it or takes a settlement back.
fn Household.change(edit self) {
  if Sim.below(2) == 0 and @settlement.take() is some(name) {
    _ = @site.unsettle(name)
  } else if Sim.below(3) == 0 and @site.survey.draw_decision(@site.record()) is some(decision) {
    @settlement = @site.settle(decision).0
  } else {
    @edit_in(@draw_edition())
  }
}

// If she numbers her sends, she goes on changing a list for as long as her changes take effect.
fn Household.clash(edit self) {
  edition = @draw_edition()
  (base, is_numbered) = (@site.stamp(edition), Sim.below(2) == 0)
  var known = @stored().items
  for number in 1..=3 {
    before = @stored().items
    for _ in 0..1 + Sim.below(2) { @change() }
    was = @stored()
    if was.items == before { return }

    sheet = @draw_sheet(edition, known)
    @site.send("ann", base, if is_numbered { number } else { none }, sheet)
    now = @stored()
    if now.conflicts.any(
      conflict => conflict.device == "ann" and conflict.values == sheet.values(0)
    ) {
      return
    }

    clash = Clash { topic: @topic(), sheet, known, was: was.items, now: now.items }
    clash.expect_withdrawn()
    clash.expect_nothing_revived()
    if not sheet.dismissed.is_empty() { clash.expect_dropped() }
    if not is_numbered or not @topic().is_list_in(edition) or not sheet.dismissed.is_empty() {
      return
    }

    if now.items == was.items { return }
    known = clash.known_after()
  }
}

// A send that wasn't flagged. Ann changed the items that she had `known`, but others had made them
// `was`, and they're `now` what her send left.
data Clash { topic: Topic, sheet: Sheet, known: List<Item>, was: List<Item>, now: List<Item> }

// The items that there are more of in the first list.
fn extra(items: [Item], over: [Item]) -> List<Item> {
  items.filter(item => copies(items, item) > copies(over, item))
}

fn Clash.is_sent(self, item: Item) -> Bool {
  @topic.value(item, @sheet.edition) is some(value) and @sheet.values(0).has(value)
}

fn Clash.unticked(self) -> List<Item> {
  @topic.displayed_items(@known, @sheet.edition).filter(item => not @is_sent(item))
}

fn Clash.known_after(self) -> List<Item> {
  removed = @unticked() + extra(@was, over: @now)
  @known.filter(item => not removed.has(item)) + extra(@now, over: @was)
}

// What she withdrew has gone, and so has anything that others may have turned it into.
fn Clash.expect_withdrawn(self) {
  for item in @unticked() {
    if @topic.is_list_in(@sheet.edition) {
      expect not @now.has(item)
    } else {
      // A repeat that someone else has added is theirs, and stays.
      expect extra(@known, over: @now).has(item) or extra(@was, over: @now).has(item)
    }

    value = @topic.value(item, @sheet.edition) else panic("it was displayed")
    if extra(@known, over: @was).has(item) {
      expect not extra(@now, over: @known).any(other => @topic.may_be(other, @sheet.edition, value))
    }
  }
}

// What others removed hasn't come back, in any words.
fn Clash.expect_nothing_revived(self) {
  added = extra(@now, over: @was).filter_map(item => @topic.value(item, @sheet.edition))
  for item in extra(@known, over: @was) {
    expect not added.any(value => @topic.may_be(item, @sheet.edition, value))
    if @was.is_empty() and not @topic.is_list_in(@sheet.edition) { expect @now.is_empty() }
  }
}

// Each unclear choice that she dropped has gone, and nothing but her own values has taken its
// place.
fn Clash.expect_dropped(self) {
  seen = @topic.displayed(@known, @sheet.edition)
  added = @sheet.values(0).filter(value => not seen.has(value))
  for item in @known {
    could_be = @topic.could_be(item, @sheet.edition)
    if could_be.is_empty() or could_be.any(name => added.has(:choice(name))) { continue }
    expect not @now.has(item)
    if extra(@known, over: @was).has(item) {
      expect extra(@now, over: @known).all(other => @is_sent(other))
    }
  }
}
