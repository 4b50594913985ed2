// The stored data. Each part has one job that reads or changes it.
part marks, publishing, settling, store_rules, submitting, upgrades

import json
import sha256
import server/saved_state
import server/store
import ./access { Device, Office }
import ./edits { Edit }
import ./footing { Footing, Undo }
import ./form { Form, QuestionId }
import ./lens { Lens }
import ./merge { merge }
import ./numbered { Highest, SendNumber }
import ./record { Answer, Item, Record, Sender }
import ./refusal { Refusal }
import ./reply { Report }
import ./request { Settle }
import ./revision { Edition, Name, Step }
import ./selection { Selection }
import ./settlement { Terms }
import ./sheet { Sheet }
import ./stamp { Hash, Label, Mark, Stamp, Version }
import ./unnumbered { Merged }

const max_record_bytes = 256 << 10  // as JSON, with its conflicts

// Its mark is a hash of the form so far. So if a restore loses an edition, and the office publishes
// the same one again, what was fetched in it still stands.
data Revision { steps: List<Step>, mark: Mark? = none }

// One version of a record. They're all kept, since a tablet may come back with any as its base.
// Its mark is random, so a state that has it also has the same versions before it.
pub data Saved { id: Name, record: Record, mark: Mark? = none }

// Copies of one version that have different questions are different bases. Otherwise a send from
// one would take back the edits that were made in the other.
data Origin { base: Version, id: Name, device: Text, edition: Edition, label: Text = "" }

Origin is Ordered

data Latest {
  version: Version,

  // The record's later versions say when each conflict was raised. Read it by `State.dated_after`,
  // since releases 1 to 5 saved none.
  dated_after: Version? = none,
}

Latest is store.Row { dated_after as "undated" }

data LatestIndexes { version: store.Index<Version> }

LatestIndexes is store.Indexes<Name, Latest> {
  fn add_keys(edit self, _id: Name, latest: Latest) { @version.add_unique(latest.version) }
}

pub type State {
  revisions: store.Table<Edition, Revision> = store.Table(),
  pub readonly form: Frozen<Form> = Frozen.of(Form {}),  // what the revisions add up to
  versions: store.Table<Version, Saved, store.OnDisk> = store.Table(),
  latest: store.Table<Name, Latest, store.InMemory, LatestIndexes> = store.Table(),
  merged: store.Table<Origin, Merged, store.OnDisk> = store.Table(),
  sends: store.Table<Origin, Highest, store.OnDisk> = store.Table(),
  receipts: store.Table<ReceiptKey, Receipt, store.OnDisk> = store.Table(),  // from release 1
  settlements: store.Table<Name, Terms> = store.Table(),
  stages: store.Table<Name, Stage> = store.Table(),
  outcomes: store.Table<(Name, Name), Outcome, store.OnDisk> = store.Table(),  // by name, then id
  unedited: store.Table<Name, Unedited, store.OnDisk> = store.Table(),
  selections: store.Table<Hash, Selection, store.OnDisk> = store.Table(),  // too long to spell out
  pub readonly last_version: Version = 0,
}

pub State is store.Tables {
  merged as store.key_version(2, by: as_whole)
  sends as store.key_version(2, by: as_whole)
}

pub const database = saved_state.Database<State>.new()

pub fn State.latest_version(self, id: Name) -> Version? { @latest.get(id)?.version }

// Returns each record's id and latest version, in the byte order of the ids.
pub fn State.latest_versions(self) -> List<(Name, Version)> {
  @latest.all().to_list().map(((id, latest)) => (copy id, latest.version))
}

// Returns the first version after this one that's still the latest of its record.
pub fn State.next_change(self, after: Version) -> Version? {
  claim if result is some(next) { next > after }

  // No record is skipped.
  claim every id: Name {
    if @latest.row(id) is some(latest) and latest.version > after {
      result is some(next) and next <= latest.version
    }
  }

  @latest.all_by(it => it.version).after(after).limit(1).values().first()?.version
}

pub fn State.saved(self, version: Version) -> Saved {
  @versions.get(version) else panic("every version is kept")
}

fn State.save(edit self, id: Name, take record: Record) {
  if json.encode(record).size > max_record_bytes {
    fail Refusal(:too_large, "the record would take over {max_record_bytes} bytes")
  }

  @last_version += 1
  @versions.insert(@last_version, Saved { id, record, mark: mark_from(Random.bytes(8)) })
  dated_after = @dated_after(id)
  @latest.put(id, Latest { version: @last_version, dated_after })
}

// ## Terms for the claims

// With no version, the record is blank.
spec fn State.record_at(self, version: Version?) -> Record {
  if version is some(number) and @versions.row(number) is some(saved) {
    saved.record
  } else {
    Record {}
  }
}

spec fn State.record_of(self, id: Name) -> Record { @record_at(@latest.row(id)?.version) }
