// Versions, and the form in which tablets hold them.
import ./revision { Edition }

// Each saved change to any record takes the next number, from 1. Version 0 is before them all.
pub type Version = Int where it >= 0

// A version as it was seen in an edition, written as in "7@2". A tablet only hands it back.
pub data Stamp { version: Version, edition: Edition }

pub Stamp is Shown {
  fn text(self) -> Text { "{@version}@{@edition}" }
}

pub Stamp is FromText {
  misfit = "must be just as the server sent it"

  fn read(text: Str) -> Stamp? {
    (version, edition) = text.cut('@')
    Stamp {
      version: try Version.of(try version.parse_digits(10)),
      edition: try Edition.of(try (try edition).parse_digits(10)),
    }
  }
}

test "a stamp reads back" (stamp: Stamp) { expect Stamp.read("{stamp}") == stamp }

expect ["", "7", "7@", "@1", "7@0", "-1@1", "7@1@1"].all(text => Stamp.read(text) is none)
