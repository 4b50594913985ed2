// The stored data, and the rules that every change to it has to follow.
import json
import sha256
import server/saved_state
import server/store
import ./access { Device, Office }
import ./edits { Edit }
import ./form { Form }
import ./record { Record }
import ./refusal { Refusal }
import ./revision { Edition, Name, Step }
import ./sheet { Sheet }
import ./stamp { Stamp, Version }

const max_record_bytes = 256 << 10  // as JSON, with its conflicts

data Revision { steps: List<Step> }

// One version of a record. They're all kept, since a tablet may come back with any as its base.
pub data Saved { id: Name, record: Record }

// The edits that a device has made of one base, and that have been merged. Merging any part of one
// again could undo what someone else has done since.
data Merged { edits: List<Edit> }
data Origin { base: Version, id: Name, device: Text, edition: Edition }

Origin is Ordered

// Earlier releases marked a whole edit as merged, under its base and a hash of the rest. These are
// still read, since a tablet may retry months later.
data Receipt {}
type ReceiptKey = (Version, [u8; 32])

data Latest { version: Version }
data LatestIndexes { version: store.Index<Version> }

LatestIndexes is store.Indexes<Name, Latest> {
  fn add_keys(edit self, _id: Name, latest: Latest) { @version.add_unique(latest.version) }
}

pub type State {
  revisions: store.Table<Edition, Revision> = store.Table(),
  pub readonly form: Frozen<Form> = Frozen.of(Form {}),  // what the revisions add up to
  versions: store.Table<Version, Saved, store.OnDisk> = store.Table(),
  latest: store.Table<Name, Latest, store.InMemory, LatestIndexes> = store.Table(),
  merged: store.Table<Origin, Merged, store.OnDisk> = store.Table(),
  receipts: store.Table<ReceiptKey, Receipt, store.OnDisk> = store.Table(),
  pub readonly last_version: Version = 0,
}

pub State is store.Tables

pub const database = saved_state.Database<State>.new()

pub State is saved_state.Stored {
  fn rules(before: State, after: State, edit tx: saved_state.Tx) {
    revisions_are_fixed = after.revisions.all_old_rows(before.revisions, _ => false)
    tx.guard_rule("a published revision never changes", revisions_are_fixed)

    versions_are_fixed = after.versions.all_old_rows(before.versions, _ => false)
    tx.guard_rule("a saved version of a record never changes", versions_are_fixed)
  }
}

// ## The form

// Publishing the same revision again does nothing, so it's safe to retry.
pub fn State.publish(edit self, _office: Office, edition: Edition, steps: [Step]) {
  revision = Revision { steps }
  if @revisions.get(edition) == revision { return }
  if edition != @form.newest + 1 {
    fail Refusal(:wrong_edition, "the next edition is {@form.newest + 1}")
  }

  @form = Frozen.of(@form.revised(steps))
  @revisions.insert(edition, revision)
}

// ## Records

pub fn State.latest_version(self, id: Name) -> Version? { @latest.get(id)?.version }

// Returns the first version after this one that's still the latest of its record.
pub fn State.next_change(self, after: Version) -> Version? {
  @latest.all_by(it => it.version).after(after).limit(1).values().first()?.version
}

pub fn State.saved(self, version: Version) -> Saved {
  @versions.get(version) else panic("every version is kept")
}

// Merges a tablet's copy of a record into the stored one. It has no base if the tablet began the
// record itself.
pub fn State.submit(edit self, device: Device, id: Name, base: Stamp?, sheet: Sheet) {
  fetched = if base is some(stamp) { @fetched(id, stamp, sheet.edition) } else { Record {} }
  origin = Origin { base: base?.version else 0, id, device: device.name, edition: sheet.edition }
  earlier = @merged.get(origin)?.edits else []
  whole = edits.find(@form, fetched, sheet)
  change = whole.without(@form, earlier)
  version = @latest_version(id)
  if version is not none and (change.is_empty() or @has_receipt(origin, whole)) { return }

  current = if version is some(latest) { @saved(latest).record } else { Record {} }
  record = edits.apply(@form, device.name, fetched, current, change)
  if version is none or record != current { @save(id, record) }
  @merged.put(origin, Merged { edits: earlier + [change] })
}

fn State.has_receipt(self, origin: Origin, change: Edit) -> Bool {
  @receipts.has((origin.base, sha256.sha256(json.encode((origin.id, origin.device, change)))))
}

fn State.fetched(self, id: Name, base: Stamp, edition: Edition) -> Record {
  // A tablet that has been upgraded would seem to have cleared all that it couldn't see before.
  if base.edition != edition {
    fail Refusal(:bad_base, "it was fetched in edition {base.edition}, so send it in that one")
  }

  if @versions.get(base.version) is some(saved) and saved.id == id { return saved.record }
  fail Refusal(:bad_base, "{id} has no version {base}")
}

fn State.save(edit self, id: Name, take record: Record) {
  if json.encode(record).size > max_record_bytes {
    fail Refusal(:too_large, "the record would take over {max_record_bytes} bytes")
  }

  @last_version += 1
  @versions.insert(@last_version, Saved { id, record })
  @latest.put(id, Latest { version: @last_version })
}
