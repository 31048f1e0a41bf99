// How fields and values are printed.

// What records and rows are printed with, around their fields and values.
const punctuation = ascii_set(" ,=[]\{}\"")

// Ordinary text is printed as it is. Any that could be misread is put in quotes.
internal fn shown(text: Str) -> Text {
  is_plain = not text.is_empty()
    and text.find_in(punctuation) is none
    and not text.chars.any(char => char.is_unsafe_to_print())
  if is_plain { text } else { "\"{text.char_list().map(escaped).join("")}\"" }
}

fn escaped(char: Char) -> Text {
  match char {
    '"' | '\\' => "\\{char}"
    '\n' => "\\n"
    _ if char.is_unsafe_to_print() => "\\u\{{Int(char).hex(4)}}"
    else => "{char}"
  }
}
