// Recognizes how Python reports an exception, as in `ValueError: Declined`. What follows the colon
// is the error's detail.
import unicode
import ./escapes
import ./marks { Span }
import ./words

pub fn is_name_char(c: Char) -> Bool { words.is_word_char(c) or c is '_' | '.' }

// Returns the name, perhaps dotted, that's all of the text.
fn as_name(text: Str) -> Text? {
  // An exception class that's defined in a function is printed as pay.<locals>.Refusal.
  name = text.replace(".<locals>", "")
  is_name = name.split('.').all(part => {
    part.get(0) is some(first) and not first.is_digit() and part.char_list().all(is_name_char)
  })

  if is_name { name } else { none }
}

// Returns the name that comes before a colon at the start of the text, after any spaces.
pub fn label_of(chars: [Char]) -> Text? {
  start = try chars.find_where(c => not c.is_space())
  size = try chars[start..].find_where(c => not (is_name_char(c) or c is '<' | '>'))
  if chars[start + size] == ':' { as_name(marks.text_of(chars[start..start + size])) } else { none }
}

// Whether the line could be an error with no text, such as AssertionError or queue.Empty.
pub fn is_bare_error(line: Str) -> Bool {
  name = as_name(unicode.trim(line)) else return false
  (name.cut_last('.').1 else name).char_list().first() is some(first) and unicode.is_upper(first)
}

// "Error:" by itself is how people and programs introduce anything.
pub fn starts_with_error(chars: [Char]) -> Bool {
  label_of(chars) is some(name)
    and name.strip_suffix("Error") is some(kind)
    and kind.char_list().any(c => words.is_word_char(c))
}

// Returns the detail of each quote that starts with an error, at any depth.
pub fn details_in(chars: [Char], pairs: [Span]) -> List<Span> {
  pairs.filter_map(pair => {
    inside = chars[pair.start + 1..pair.end]
    if not starts_with_error(inside) { return none }
    Span { start: pair.start + 1 + try inside.find(':'), end: pair.end }
  })
}

// Some of a ticket's text, and which of its characters are in an error's detail.
pub type Excerpt { pub readonly chars: List<Char>, is_detail: List<Bool> }

pub fn Excerpt.new(text: Str, details: [Span] = []) -> Excerpt {
  chars = text.char_list()
  var is_detail = List.filled(chars.size, false)
  for span in details { is_detail[span.start + 1..span.end].fill(true) }
  Excerpt { chars, is_detail }
}

pub fn Excerpt.inside(self, span: Span) -> Excerpt {
  Excerpt {
    chars: @chars[span.start + 1..span.end],
    is_detail: @is_detail[span.start + 1..span.end],
  }
}

// Cuts the text wherever its characters' flags change.
fn pieces(chars: [Char], flags: [Bool]) -> List<(Text, Bool)> {
  var found = List<(Text, Bool)>()
  for at, c in chars {
    if flags.get(at - 1) != flags[at] { found.push(("", flags[at])) }
    found[found.size - 1].0.push_char(c)
  }

  found
}

pub fn Excerpt.unescaped(self) -> Excerpt {
  var plain = Excerpt("")
  for (text, is_detail) in pieces(@chars, @is_detail) {
    plain.chars += escapes.undo(text).char_list()
    plain.is_detail.grow_to(plain.chars.size, is_detail)
  }

  plain
}

// Returns which characters are in a value, which is a detail's lone word in single marks.
pub fn Excerpt.values(self) -> List<Bool> {
  var is_value = List.filled(@chars.size, false)
  if not @is_detail.has(true) { return is_value }
  for pair in marks.pairs_in(@chars) {
    if @is_detail[pair.start]
        and marks.mark_of(@chars[pair.start]) == :single
        and unicode.words(pair.text_in(@chars)).size == 1 {
      is_value[pair.start..=pair.end].fill(true)
    }
  }

  is_value
}

// Returns the positions, among the excerpt's words, of those that are in a value.
pub fn Excerpt.value_words(self) -> Set<Size> {
  var positions = Set<Size>(), start = 0
  if not @is_detail.has(true) { return positions }
  for (text, is_value) in pieces(@chars, @values()) {
    end = start + words.split_ignoring_case(text).size
    if is_value {
      for at in start..end { positions.add(at) }
    }

    start = end
  }

  positions
}
