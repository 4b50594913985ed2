// What the server sends. Each reply is one line of JSON.
import json { Json }
import ./refusal { Refusal }
import ./revision { Edition }

pub type Reply = published(Published) | error(Refusal) | unavailable

pub Reply is Json { tag = :member("reply") }

pub data Published { edition: Edition }

pub fn Reply.line(self) -> Text { "{json.encode(self)}\n" }
