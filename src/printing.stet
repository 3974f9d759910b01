// Names and values may come from outside, so they're only printed through here.
import json

const name_characters = ascii_set_where(c => {
  c.is_letter() or c.is_digit() or c is '_' | '-' | '.' | ':' | '/'
})

// A name is left bare if it's a plain word, and is quoted otherwise.
pub fn name(text: Str) -> Text {
  if text != "" and text.bytes.all(c => name_characters.has(c)) { text } else { quoted(text) }
}

// Returns a JSON string. JSON lets line separators, text direction marks and some terminal controls
// through, so those are escaped too.
pub fn quoted(text: Str) -> Text {
  var escaped = ""
  for c in json.quote(text).chars {
    if c.is_unsafe_to_print() {
      for unit in "{c}".to_utf16() { escaped.add("\\u{Int(unit).hex(4)}") }
    } else {
      escaped.push_char(c)
    }
  }

  escaped
}
