// Finds the differences between two names that someone who reads them wouldn't notice.

import json
import unicode

pub fn is_blank_or_padded(text: Str) -> Bool { text.is_empty() or unicode.trim(text) != text }

pub fn has_hidden_char(text: Str) -> Bool { text.chars.any(char => is_hidden(char)) }

fn is_hidden(char: Char) -> Bool { unicode.category(char) is :control | :format }

// Quotes the text for a message, and spells out each character that wouldn't show.
pub fn quote_visibly(text: Str) -> Text {
  shown = text.chars.map(char => {
    if is_hidden(char) { "<U+{Int(char).hex(4).upper_ascii()}>" } else { "{char}" }
  })

  json.quote(shown.join(""))
}

// Reads the full-width forms as ordinary ones, and leaves every other character alone.
pub fn without_full_width(text: Str) -> Text {
  var plain = ""
  for char in text.chars {
    plain.push_char(
      if char is '\u{ff01}'..='\u{ff5e}' { Char(u8(Int(char) - 0xfee0)) } else { char }
    )
  }

  plain
}
