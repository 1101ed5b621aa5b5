// Writes a name so that a person can see all of it, and tell it from any other.

import unicode

// What a summary calls the pool. No category is written this way.
internal const pool_label = "(rare categories)"

// A category, or a watch's name, can be any text. It's quoted and escaped if it could be missed, be
// taken for another, or break the line.
internal fn quote_if_needed<T: Shown>(name: T) -> Text {
  text = "{name}"
  is_plain = not text.is_empty()
    and text.trim() == text
    and not text.starts_with(`"`)
    and text != pool_label
    and text.char_list().all(is_visible)
  if is_plain { return text }

  var quoted = `"`
  for c in text.chars {
    if c is '"' | '\\' { quoted.push('\\') }
    if is_visible(c) { quoted.push_char(c) } else { quoted.add("\\u\{{Int(c).hex(1)}}") }
  }

  quoted + `"`
}

fn is_visible(c: Char) -> Bool {
  unicode.is_printable(c) and not unicode.is_default_ignorable(c) and not is_blank(c)
}

// Unicode counts these as ordinary characters, but they have nothing to draw: the blanks of Braille
// and of Egyptian hieroglyphs, the Khitan filler and the null notehead.
fn is_blank(c: Char) -> Bool {
  c is '\u{2800}' | '\u{13441}' | '\u{13442}' | '\u{16fe4}' | '\u{1d159}'
}
