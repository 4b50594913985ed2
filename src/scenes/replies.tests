// The lines and flags that the tests expect the server to send.

pub fn published(edition: Int) -> Text { "\{'reply':'published','edition':{edition}}" }

pub fn refusal(reason: Str, message: Str) -> Text {
  "\{'reply':'error','reason':'{reason}','message':'{message}'}"
}

pub fn record_line(reply: Str, id: Str, version: Str, answers: Str, flags: Str = "") -> Text {
  "\{'reply':'{reply}','id':'{id}','version':'{version}','answers':\{{answers}},'flags':[{flags}]}"
}

pub fn merged(version: Str, answers: Str, flags: Str = "") -> Text {
  record_line("merged", "h1", version, answers, flags)
}

pub fn fetched(version: Str, answers: Str, flags: Str = "") -> Text {
  record_line("record", "h1", version, answers, flags)
}

pub fn blank_record(id: Str, version: Str) -> Text { record_line("record", id, version, "") }

pub fn showing(answers: Str, flags: Str = "") -> Text { "\{{answers}},'flags':[{flags}]}" }

pub fn refused(id: Str, reason: Str, message: Str) -> Text {
  "\{'reply':'refused','id':'{id}','reason':'{reason}','message':'{message}'}"
}

pub fn synced(cursor: Str, more: Bool = false) -> Text {
  "\{'reply':'synced','cursor':'{cursor}','more':{more}}"
}

pub fn listed(total: Int, counts: Str, as_of: Str = "4@2", more: Bool = false) -> Text {
  "\{'reply':'listed','more':{more},'total':{total},'counts':\{{counts}},'as_of':'{as_of}'}"
}

pub fn water_counts(ambiguous: Int, conflict: Int) -> Text {
  "'water':\{'ambiguous':{ambiguous},'conflict':{conflict}}"
}

pub fn settled(count: Int, skipped: Str = "") -> Text {
  "\{'reply':'settled','count':{count},'skipped':[{skipped}]}"
}

pub fn unsettled(count: Int, skipped: Str = "") -> Text {
  "\{'reply':'unsettled','count':{count},'skipped':[{skipped}]}"
}

// `sent` and `answer` are JSON. The answer is just what was sent, unless it's given.
pub fn conflict(question: Str, device: Str, edition: Int, sent: Str, answer: Str? = none) -> Text {
  "\{'flag':'conflict','question':'{question}','device':'{device}','edition':{edition},"
    + "'sent':{sent},'answer':{answer else sent}}"
}

pub fn ambiguous(question: Str, given: Str, edition: Int, could_be: Str) -> Text {
  "\{'flag':'ambiguous','question':'{question}','given':['{given}'],'edition':{edition},'could_be':[{could_be}]}"
}

pub fn piped_flag() -> Text { ambiguous("water", "piped", 2, `'standpipe','tap'`) }

pub const hidden_phone = `{'flag':'hidden','question':'phone','count':1}`
