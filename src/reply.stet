// What the server sends. Each reply is one line of JSON.
import format { Flat }
import json { Json }
import server/listener { Connection }
import ./form { Layout }
import ./refusal { Refusal }
import ./revision { Edition, Kind, Name }
import ./stamp { Cursor, Stamp }
import ./view { View }

pub type Reply =
  | welcome(Welcome)
  | published(Published)
  | form(Description)
  | record(Versioned)
  | merged(Versioned)
  | refused(Refused)
  | synced(Synced)
  | listed(Listed)
  | settled(Report)
  | unsettled(Report)
  | error(Refusal)
  | unavailable

pub Reply is Json { tag = :member("reply") }

pub data Welcome { device: Text, newest_edition: Size }
pub data Published { edition: Edition }
pub data Description { edition: Edition, questions: List<Asked> }
pub data Asked { question: Name, kind: Kind, list: Bool, choices: List<Name>? }
pub data Versioned { id: Name, version: Stamp, view: Flat<View> }
pub data Refused { id: Name?, refusal: Flat<Refusal> }
pub data Synced { cursor: Cursor, more: Bool }
pub data Listed { more: Bool, total: Size, counts: Map<Name, Counts>, as_of: Stamp }
pub data Counts { ambiguous: Size = 0, conflict: Size = 0 }
pub data Report { count: Size = 0, skipped: List<Name> = [] }

pub Refused is Json { writes_null = true }

pub fn Reply.line(self) -> Text { "{json.encode(self)}\n" }

pub fn describe(layout: Layout) -> Reply {
  questions = layout.fields.map((name, field) => Asked {
    question: name,
    kind: field.kind,
    list: field.is_list,
    choices: if field.kind is :choice { field.choices.keys().sorted() } else { none },
  })

  :form(Description { edition: layout.edition, questions })
}

pub fn send(edit connection: Connection, reply: Reply) { connection.send(reply.line()) }
