// How fields and values are printed.

// What records and rows are printed with, around their fields and values.
const punctuation = ascii_set(" ,=[]\{}\"")

// Ordinary text is printed as it is. Any that could be misread is put in quotes.
internal fn shown(text: Str) -> Text {
  is_plain = not text.is_empty()
    and text.find_in(punctuation) is none
    and not text.chars.any(char => char.is_unsafe_to_print())
  if is_plain { text } else { "\"{text.char_list().map(escaped).join("")}\"" }
}

// In a test's list, a value could also be misread as a range or a subnet.
internal fn shown_in_list(value: Str) -> Text {
  (address, length) = value.cut('/')
  is_like_subnet = are_numbers(address, '.', 4) and length is some(bits) and is_number(bits)
  if is_like_subnet or are_numbers(value, '-', 2) { "\"{value}\"" } else { shown(value) }
}

fn are_numbers(text: Str, separator: Ascii, count: Int) -> Bool {
  text.split(separator).count() == count and text.split(separator).all(is_number)
}

fn is_number(text: Str) -> Bool {
  not text.is_empty() and text.bytes.all(byte => byte.is_digit())
}

fn escaped(char: Char) -> Text {
  match char {
    '"' | '\\' => "\\{char}"
    '\n' => "\\n"
    _ if char.is_unsafe_to_print() => "\\u\{{Int(char).hex(4)}}"
    else => "{char}"
  }
}
