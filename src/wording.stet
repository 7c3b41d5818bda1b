// How every text writes a name, a count and a list.

import json

// A name in a message or a refusal. `Map<K, V>` stays bare.
pub fn name_in_message(name: Str) -> Text {
  if needs_quotes_in_message(name) { quote(name) } else { name }
}

// Whether a name could be overlooked, break its line, or pass for another name that's quoted.
pub fn needs_quotes_in_message(name: Str) -> Bool {
  name.is_empty()
    or name.starts_with(" ")
    or name.ends_with(" ")
    or name.bytes.any(byte => byte is not ' '..='~' or byte == '"')
}

// The name of a root or a field in a path.
pub fn name_in_path(name: Str) -> Text {
  if needs_quotes_in_path(name) { quote(name) } else { name }
}

// This rule is stricter, since a name mustn't be taken for more than one step either.
fn needs_quotes_in_path(name: Str) -> Bool {
  name.is_empty() or name.bytes.any(byte => byte is not '!'..='~' or `.[]()"`.has(byte))
}

// A JSON string. JSON allows Unicode's own line breaks, but some viewers start a new line at them.
fn quote(name: Str) -> Text {
  json.quote(name)
    .replace("\u{85}", `\u0085`)
    .replace("\u{2028}", `\u2028`)
    .replace("\u{2029}", `\u2029`)
}

// A count and its noun, as in "1 instance" or "2500 instances". Int.with_noun would add commas, and
// a search of the log for the number would miss it.
pub fn counted(count: Size, noun: Str) -> Text {
  if count == 1 { "1 {noun}" } else { "{count} {noun}s" }
}

// One leak can break a million assertions, so text shows only this many of a list's items, and
// counts the rest. The lists themselves are always whole.
const shown_count = 20

// Each line comes after a line break.
pub fn shown_lines<T>(items: [T], indent: Str, text_of: fn(T) -> Text) -> Text {
  var text = ""
  for item in items.first_items(shown_count) { text.add("\n{indent}{text_of(item)}") }
  if items.size > shown_count { text.add("\n{indent}and {items.size - shown_count} more") }
  text
}
