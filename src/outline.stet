// Finds the parts of a JSON text without reading what's in them. The library's readers reject a
// whole text for one repeated name, or one byte that isn't UTF-8, wherever that is.
import json

// Where a value is in a text.
pub data Place { from: Size, end: Size }

// Returns none unless the text is an object that has this member just once.
pub fn find_member(text: [u8], name: Str) -> Place? {
  syntax = try syntax_of(text)
  var members = json.Parts.of(syntax), found = List<Place>()
  while members.next_member() is some((key, value)) {
    if key == name { found.push(place_of(value, text, members)) }
  }

  [place] = found else return none
  place
}

// Returns none unless the text is an array.
pub fn items(text: [u8]) -> List<List<u8>>? {
  if not text.starts_with("[") { return none }
  syntax = try syntax_of(text)
  var parts = json.Parts.of(syntax), found = List<List<u8>>()
  while parts.next_item() is some(item) {
    place = place_of(item, text, parts)
    found.push(copy text[place.from..place.end])
  }

  found
}

// Returns the text in ASCII, with each part where it was, or none if it isn't JSON. Only a string
// can have other bytes.
fn syntax_of(text: [u8]) -> Text? {
  ascii: List<u8> = text.map(byte => if byte < 128 { byte } else { '?' })
  syntax = ascii.utf8_lossy()
  if json.RawJson.read_json(syntax) is none { none } else { syntax }
}

fn place_of(last_part: Str, text: [u8], parts: json.Parts) -> Place {
  end = text.size - parts.bytes_left()
  Place { from: end - last_part.size, end }
}

expect find_member(` {"é": 1, "a" : [2] } `, "a") == Place { from: 17, end: 20 }

expect [`{"a":1,"a":1}`, `{"b":{"a":1}}`, `["a",1]`, `{"a":1`].all(
  text => find_member(text, "a") is none
)

expect items(`[ "é]" , {"a":[1,2]} ]`)?.map(item => item.utf8_lossy()) == [`"é]"`, `{"a":[1,2]}`]
expect [`{}`, `null`, `[1,]`].all(text => items(text) is none)
