// Versions and cursors, and the form in which tablets hold them.
import codec
import ./revision { Edition }

// Each saved change to any record takes the next number, from 1. Version 0 is before them all.
pub type Version = Int where it >= 0

// After a backup is restored, the numbers of versions and editions are given out again. So each
// also has a mark, which tells it from any other with its number. Releases 1 and 2 saved none.
pub type Mark = u64

// A version as it was seen in an edition. It's written as in "7@2", where each number is followed
// by a dot and its mark if it has one, and then comes its label. A tablet only hands it back.
pub data Stamp {
  version: Version,
  version_mark: Mark?,
  edition: Edition,
  edition_mark: Mark?,
  label: Label = :whole,
}

pub Stamp is Shown {
  fn text(self) -> Text {
    "{marked(@version, @version_mark)}@{marked(@edition, @edition_mark)}{@label}"
  }
}

pub Stamp is FromText {
  misfit = "must be just as the server sent it"

  fn read(text: Str) -> Stamp? {
    (numbers, label) = text.cut('~')
    (before, after) = numbers.cut('@')
    (version, version_mark) = try read_marked(before)
    (edition, edition_mark) = try read_marked(try after)
    Stamp {
      version: try Version.of(version),
      version_mark,
      edition: try Edition.of(edition),
      edition_mark,
      label: if label is some(written) { try read_label(written) } else { :whole },
    }
  }
}

fn marked(number: Int, mark: Mark?) -> Text {
  if mark is some(bits) { "{number}.{codec.hex(bits.be_bytes())}" } else { "{number}" }
}

fn read_marked(text: Str) -> (Int, Mark?)? {
  (digits, rest) = text.cut('.')
  number = try digits.parse_digits(10)
  hex = rest else return (number, none)
  if hex.size != 16 { return none }
  (number, try (try codec.from_hex(hex)).be64(0))
}

// Which questions a tablet was sent. A stamp has room to spell out a selection from the form's
// first 160 questions. Any other is saved under its hash.
pub type Label = whole | spelled(ShortBits) | hashed(Hash)
pub type ShortBits = List<u8> where it.size <= 20
pub type Hash = [u8; 16]

pub Label is Shown {
  fn text(self) -> Text {
    match self {
      :whole => ""
      :spelled(bits) => "~{codec.base64_url(bits)}"
      :hashed(hash) => "~~{codec.base64_url(hash)}"
    }
  }
}

// The first ~ has been read.
fn read_label(text: Str) -> Label? {
  rest = text.strip_prefix("~")
  bytes = try codec.from_base64_exact(rest else text, codec.base64_url_safe)
  if rest is none { return :spelled(try ShortBits.of(bytes)) }
  if bytes.size == 16 { :hashed(hash_from(bytes)) } else { none }
}

// Takes the first 16 bytes.
pub fn hash_from(bytes: [u8]) -> Hash {
  var hash: Hash = [0; 16]
  for at in 0..16 { hash[at] = bytes[at] }
  hash
}

// A tablet has had the changes up to `position`, as they stood at the newest version, `as_of`. It
// passed over each record that had a later version by then, so it's lost if `as_of` is.
pub data Cursor { position: Version, as_of: Stamp } where position <= as_of.version

// It's written as in "3/7@2", or as "7@2" once the tablet has caught up.
pub Cursor is Shown {
  fn text(self) -> Text {
    if @position == @as_of.version { "{@as_of}" } else { "{@position}/{@as_of}" }
  }
}

pub Cursor is FromText {
  misfit = "must be just as the server sent it"

  fn read(text: Str) -> Cursor? {
    (first, rest) = text.cut('/')
    as_of = try Stamp.read(rest else first)
    position = if rest is none { as_of.version } else { try first.parse_digits(10) }
    if position <= as_of.version { Cursor { position, as_of } } else { none }
  }
}

test "a stamp reads back" (stamp: Stamp) { expect Stamp.read("{stamp}") == stamp }
test "a cursor reads back" (cursor: Cursor) { expect Cursor.read("{cursor}") == cursor }

test "the longest label leaves a cursor within 100 bytes, after ten billion versions" {
  as_of = Stamp {
    version: 10_000_000_000,
    version_mark: 0,
    edition: 1_000_000_000,
    edition_mark: 0,
    label: each(Label.spelled(List.filled(20, u8(255))), Label.hashed([0; 16])),
  }

  expect "{Cursor { position: as_of.version - 1, as_of }}".size <= 100
}

expect ["", "7", "7@", "@1", "7@0", "-1@1", "7@1@1"].all(text => Stamp.read(text) is none)
expect ["7.@1", "7.ab@1", "7@1.0123456789abcdeg", "3/7@1"].all(text => Stamp.read(text) is none)
expect ["~AQ", "7@1~A", "7@1~~", "7@1~~AQ", "7@1~AQ~AQ"].all(text => Stamp.read(text) is none)
expect ["/7@1", "3/", "8/7@1", "2/3/7@1"].all(text => Cursor.read(text) is none)
