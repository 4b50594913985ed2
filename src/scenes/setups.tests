// The forms and records that the tests start from.
import server/scenarios { main_host, send_sigterm, start }
import ../main
import ../samples { revisions }
import ./client {
  Settlement, dismissal, fetch_as, flagged, publish, settle, submission, submit, sync, token_of,
  version_of,
}
import ./replies { listed, merged, published, settled, water_counts }

pub fn with_server(scenario: fn()) {
  tokens = ["office", "ann", "bo", "cy"].map(device => "{device}:{token_of(device)}").join(",")
  scenarios.run(main.main, settings: ["--listen", "127.0.0.1:8090", "TOKENS={tokens}"], scenario)
}

// ## Forms

pub fn add_question(name: Str, kind: Str) -> Text {
  "\{'step':'add_question','question':'{name}','kind':'{kind}'}"
}

// `choices` has the names that go between its brackets.
pub fn add_choice_question(name: Str, choices: Str, is_list: Bool) -> Text {
  "\{'step':'add_question','question':'{name}','kind':'choice','list':{is_list},'choices':[{choices}]}"
}

pub fn make_list(question: Str) -> Text { "\{'step':'make_list','question':'{question}'}" }

pub fn remove_question(question: Str) -> Text {
  "\{'step':'remove_question','question':'{question}'}"
}

pub fn rename_question(question: Str, to: Str) -> Text {
  "\{'step':'rename_question','question':'{question}','to':'{to}'}"
}

pub fn split(question: Str, choice: Str, first: Str, second: Str) -> Text {
  "\{'step':'split_choice','question':'{question}','choice':'{choice}','into':['{first}','{second}']}"
}

pub const add_head = add_question("head", "text")

pub const add_size = add_question("size", "integer")

pub const split_piped = split("water", "piped", "tap", "standpipe")

// Publishes an edition, which has to be accepted.
pub fn revise(edition: Int, steps: [Str]) {
  expect publish(edition, steps) == published(edition)
  _ = sync("cy", edition, limit: 0)  // to learn the edition's mark
}

// Starts the server, and publishes the sample survey up to this edition.
pub fn with_survey(newest: Size, scenario: fn()) {
  with_server(() => {
    for edition in 1..=newest { revise(edition, [revisions[edition - 1]]) }
    scenario()
  })
}

// Starts the server with a shorter form, which has one edition, for tests that revise it
// themselves.
pub fn with_short_form(water_is_list: Bool, scenario: fn()) {
  with_server(() => {
    revise(1, [
      add_head,
      add_size,
      add_question("phone", "text"),
      add_question("village", "text"),
      add_choice_question("water", `'piped','well'`, water_is_list),
    ])
    scenario()
  })
}

// ## Records

pub fn household(head: Str, size: Int) -> Text { "'head':'{head}','size':{size}" }

pub fn add_blank_records(ids: [Str]) {
  records = ids.map(id => submission(id, "", ""))
  _ = sync("ann", 1, records)
}

// The scenario is given the version at which h1 is Amal, 4.
pub fn with_amal(scenario: fn(Str)) {
  with_short_form(false, () => {
    _ = submit("office", 1, "", household("Amal", 4))
    scenario(version_of("h1"))
  })
}

// Edition 2 makes size and water lists, and splits piped. So edition 1 displays 4 and piped, and
// behind each is a value that would look just the same to it.
pub fn with_look_alikes(scenario: fn()) {
  with_short_form(false, () => {
    revise(2, [make_list("size"), make_list("water"), split_piped])
    answers = `'size':[4,4,9],'water':['tap','standpipe']`
    expect submit("cy", 2, "", answers) == merged("1@2", answers)
    scenario()
  })
}

pub const behind_the_cleared = `'size':[4,9],'water':['standpipe']`

// h1 was begun in edition 1 as Amal, 4, piped, and edition 2 has split piped.
pub fn with_ambiguous_water(is_list: Bool, scenario: fn()) {
  with_short_form(is_list, () => {
    fetch_as("cy", 1).send(with_water(written("piped", is_list)))
    revise(2, [split_piped])
    scenario()
  })
}

pub fn written(choice: Str, is_list: Bool) -> Text {
  if is_list { "['{choice}']" } else { "'{choice}'" }
}

pub const no_water = `'head':'Amal','size':4`

pub fn with_water(water: Str, head: Str = "Amal") -> Text { "{household(head, 4)},'water':{water}" }

pub const piped_dismissal = dismissal("ambiguous", "water")

pub fn settle_piped(edition: Int, choice: Str) {
  as_of = version_of("h1", edition)
  expect settle(Settlement { edition, as_of, choice }) == settled(1)
}

pub fn home(village: Str, water: Str) -> Text { "'village':'{village}','water':'{water}'" }

// Edition 2 has split piped, which h1, h2 and h3 have. Their versions are 1 to 4, in order.
pub fn with_villages(scenario: fn()) {
  with_short_form(false, () => {
    fetch_as("ann", 1, "h1").send(home("Kafr", "piped"))
    fetch_as("ann", 1, "h2").send(home("Kafr", "piped"))
    fetch_as("ann", 1, "h3").send(home("Tal", "piped"))
    fetch_as("ann", 1, "h4").send(home("Kafr", "well"))
    revise(2, [split_piped])
    expect flagged(2, `'limit':0`) == [listed(3, water_counts(3, 0), more: true)]
    scenario()
  })
}

// It settles Kafr's piped water as standpipes, as of the listing that `with_villages` makes.
pub const s1 = Settlement { as_of: "4@2", choice: "standpipe", wanted: `'village':'Kafr'` }

pub fn everything() -> List<Text> { sync("cy", 1, cursor: "0@1", limit: 1_000) }

// Kafr has 120 piped households, which take more than one batch. The scenario is given the request
// that settles them. Since that was listed, h3 has moved there too.
pub fn with_large_village(scenario: fn(Settlement)) {
  with_villages(() => {
    records = List.filled_by(118, n => submission("g{n}", "", home("Kafr", "piped")))
    _ = sync("ann", 1, records)
    fetch_as("bo", 1, "h3").send(home("Kafr", "piped"))
    scenario(Settlement { ..s1, as_of: "122@2" })
  })
}

// Whether this many records are flagged, and this many versions have been saved.
pub fn stands_at(total: Int, versions: Int) -> Bool {
  flagged(2, `'limit':0`) == [listed(total, water_counts(total, 0), "{versions}@2", more: true)]
}

// ## Backups

pub type Backup = Map<Text, List<u8>>

pub fn back_up() -> Backup {
  send_sigterm()
  backup = main_host().edit_disk(disk => copy disk.files)
  start([])
  backup
}

pub fn restore(backup: Backup) {
  send_sigterm()
  main_host().edit_disk(disk => { disk.files = backup })
  start([])
}
