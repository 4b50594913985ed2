// Gives out stamps, and tells by their marks and labels what they stand for when they come back.
part of state

pub fn State.stamp(self, version: Version, edition: Edition, label: Label = :whole) -> Stamp {
  Stamp {
    version,
    version_mark: @versions.read(version, saved => saved.mark) else none,
    edition,
    edition_mark: @edition_mark(edition),
    label,
  }
}

pub fn State.edition_mark(self, edition: Edition) -> Mark? {
  @revisions.read(edition, revision => revision.mark) else none
}

// Whether this state gave out the stamp, and not one that a restore has since replaced.
pub fn State.has(self, stamp: Stamp) -> Bool {
  stamp.version <= @last_version and stamp == @stamp(stamp.version, stamp.edition, stamp.label)
}

// Returns none if the selection has to be saved and isn't, as after a restore.
pub fn State.selection(self, label: Label) -> Selection? {
  match label {
    :whole => Selection.whole
    :spelled(bits) => Selection.only(bits)
    :hashed(hash) => @selections.get(hash)
  }
}

// Saves a selection, unless its label stands for it already.
pub fn State.remember(edit self, selection: Selection) {
  if selection.label() is :hashed(hash) and not @selections.has(hash) {
    @selections.insert(hash, selection)
  }
}

fn mark_from(bytes: [u8]) -> Mark { bytes.be64(0) else panic("a mark is made of 8 bytes") }
