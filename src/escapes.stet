// Reads the escapes of JSON in a ticket, which may have just a scrap of it.

table escaped_by(letter: u8) -> Str? {
  'n'  => "\n"
  'r'  => "\r"
  't'  => "\t"
  'b'  => "\u{8}"
  'f'  => "\u{c}"
  '"'  => `"`
  '/'  => "/"
  '\\' => `\`
  else => none
}

// Reads the \u00e9 that the text begins with.
fn code_unit(text: Str) -> u16? {
  digits = try (try text.strip_prefix(`\u`)).slice(0, 4)
  u16.of(try digits.parse_digits(16))
}

// A backslash that starts no escape is left as it is.
pub fn undo(text: Str) -> Text {
  var plain = "", rest: Str = text
  while rest.find('\\') is some(at) {
    plain += rest[..at]
    rest = rest[at..]

    // A character may take two of these.
    var units = List<u16>()
    while code_unit(rest) is some(unit) {
      units.push(unit)
      rest = rest[6..]
    }

    if not units.is_empty() {
      plain += Text.from_utf16(units)
    } else if rest.get(1) is some(letter) and escaped_by(letter) is some(meant) {
      plain += meant
      rest = rest[2..]
    } else {
      plain += `\`
      rest = rest[1..]
    }
  }

  plain + rest
}

// Blots out each \", and leaves every other character at its position.
pub fn without_escaped_marks(text: Str) -> Text { text.replace(`\\`, "//").replace(`\"`, "//") }
