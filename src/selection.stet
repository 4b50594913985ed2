// The questions that a request asks for with `only`.
import sha256
import ./form { Layout, QuestionId }
import ./record { Record }
import ./revision { Name }
import ./sheet
import ./stamp { Label, ShortBits, hash_from }

// It has a bit for each question of the form, by its id, up to the last one that's asked for.
pub type Selection = whole | only(List<u8>)

// Neither the order of the names nor a repeat makes a difference, and naming them all is the same
// as having no `only`.
pub fn read(layout: Layout, names: [Name]) -> Selection {
  // Of the edition's questions, it has just those that were named, and no name is passed over.
  claim if succeeds {
    every _, field in layout.fields {
      result.has(field.id) == any name in names { layout.fields.get(name)?.id == field.id }
    }
  }

  claim fails == any name in names { not layout.fields.has(name) }

  ids = names.map(name => sheet.field_named(layout, name).id)
  asked_for = Set.of(ids)
  if layout.fields.all((_, field) => asked_for.has(field.id)) { :whole } else { of(ids) }
}

pub fn of(ids: [QuestionId]) -> Selection {
  claim every id: QuestionId { result.has(id) == ids.has(id) }

  var bits = List<u8>()
  for id in ids {
    bits.grow_to(id / 8 + 1, 0)
    bits[id / 8] |= 1 << (id % 8)
  }

  :only(bits)
}

pub fn Selection.has(self, id: QuestionId) -> Bool {
  :only(bits) = self else return true
  bits.get(id / 8) is some(byte) and (byte & (1 << (id % 8))) != 0
}

// Whether it has every question that the other has.
pub fn Selection.covers(self, other: Selection) -> Bool {
  claim if result {
    every id: QuestionId { @has(id) or not other.has(id) }
  }

  if self is :whole { return true }
  :only(bits) = other else return false
  for id in 0..bits.size * 8 {
    if other.has(id) and not @has(id) { return false }
  }

  true
}

pub fn Selection.label(self) -> Label {
  :only(bits) = self else return :whole
  short = ShortBits.of(bits) else return :hashed(hash_from(sha256.sha256(bits)))
  :spelled(short)
}

// The record as a tablet gets it. Every other question is blank there, and has no flags.
pub fn Selection.part_of(self, take record: Record) -> Record {
  claim every id: QuestionId {
    result.answers.get(id) == if @has(id) { (old record).answers.get(id) } else { none }
  }

  if self is :only(_) { record.answers.retain((id, _) => @has(id)) }
  record
}
