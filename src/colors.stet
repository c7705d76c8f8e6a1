// Takes a terminal's colors out of a ticket.

const settings = ascii_set("0123456789;")

// The escape character, as it is and as JSON writes it.
const escapes: List<Text> = ["\u{1b}", `\u001b`]

// Returns where the color starts, if the text ends with one.
fn last_color(text: Str) -> Size? {
  before = try (try text.strip_suffix("m")).trim_end_chars(settings).strip_suffix("[")
  escape = try escapes.first_where(it => before.bytes.last_items(it.size).equals_no_case_ascii(it))
  before.size - escape.size
}

// No color is left, even if one was written in the middle of another.
pub fn removed(ticket: Str) -> Text {
  var plain = ""
  for c in ticket.chars {
    plain.push_char(c)
    if last_color(plain) is some(start) { plain.truncate(start) }
  }

  plain
}

test "a color is taken out of any text" (before: Text, after: Text) {
  color = each("\u{1b}", `\u001b`, `\u001B`, `\U001B`) + each("[m", "[31m", "[1;;0m")
  expect removed(before + color + after) == removed(before + after)
}

test "what only looks like a color is kept" {
  text = each("[31m", "é[m", `u001b[31m`, `\033[31m`, "\u{1b}31m", "\u{1b}[31M", "\u{1b}[K m", "m")
  expect removed(text) == text
}
