// Recognizes how Python reports an exception, as in `ValueError: Declined`.
import ./marks { Span }
import ./words

pub fn is_name_char(c: Char) -> Bool { words.is_word_char(c) or c is '_' | '.' }

// Returns the name that comes before a colon at the start of the text, after any spaces.
pub fn label_of(chars: [Char]) -> Text? {
  start = try chars.find_where(c => not c.is_space())

  // An exception class that's defined in a function is printed as pay.<locals>.Refusal.
  size = try chars[start..].find_where(c => not (is_name_char(c) or c is '<' | '>'))
  if size == 0 or chars[start + size] != ':' { return none }
  name = marks.text_of(chars[start..start + size]).replace(".<locals>", "")
  is_name = name.split('.').all(part => {
    part.get(0) is some(first) and not first.is_digit() and not part.has('<') and not part.has('>')
  })

  if is_name { name } else { none }
}

// "Error:" by itself is how people and programs introduce anything.
pub fn starts_with_error(chars: [Char]) -> Bool {
  label_of(chars) is some(name)
    and name.strip_suffix("Error") is some(kind)
    and kind.char_list().any(c => words.is_word_char(c))
}

// Returns what follows the colon in each quote that starts with an error, at any depth.
pub fn details_in(chars: [Char], pairs: [Span]) -> List<Span> {
  pairs.filter_map(pair => {
    inside = chars[pair.start + 1..pair.end]
    if not starts_with_error(inside) { return none }
    Span { start: pair.start + 1 + try inside.find(':'), end: pair.end }
  })
}
