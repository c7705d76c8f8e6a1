// Says what kind of line a ticket's line is, as far as tracebacks go.
import ./errors
import ./marks { mark_of }
import ./words

pub data Frame { path: Text, line: Int, name: Text }

pub const heading = "Traceback (most recent call last):"
const tab_width = 8

// Returns how far a line is indented, and the rest of it. A mail's marks don't count, and nor does
// the space after each.
pub fn split_margin(line: Str) -> (Int, Str) {
  var indent = 0, size = 0, follows_mark = false
  for c in line.chars {
    match c {
      '>' | '\u{feff}' => {}
      '\t' => indent += tab_width
      _ if c.is_space() => if not follows_mark { indent += 1 }
      else => break
    }

    follows_mark = c == '>'
    size += c.utf8_size()
  }

  (indent, line[size..])
}

fn has_words(text: Str) -> Bool { text.char_list().any(c => words.is_word_char(c)) }

// Returns the name that the text starts with, which may be dotted, or empty.
fn leading_name(text: Str) -> Str {
  var size = 0
  for c in text.chars {
    if not errors.is_name_char(c) { break }
    size += c.utf8_size()
  }

  text[..size].trim_end_chars(".")
}

// What a line has on each side of a frame, or of Python's stock text.
pub data Around { before: Str, after: Str }

pub fn Around.text(self) -> Text { "{@before} {@after}" }

// Returns what's before `File "PATH"`, and the path, if the text ends with that.
fn cut_path(text: Str) -> (Str, Str)? {
  var rest = text
  if mark_of(try rest.next_back()) != :double { return none }
  var before = rest
  loop {
    (earlier, some(_)) = before.cut_last_text("File ") else return none
    var path = rest[earlier.size + "File ".size..]
    if path.next_char() is some(mark) and mark_of(mark) == :double { return (earlier, path) }
    before = earlier
  }
}

// No word may follow a frame, since `File "a.csv", line 3, in column B` could well be a message.
pub fn frame_in(line: Str) -> (Frame, Around)? {
  (place, some(tail)) = line.cut_last_text(", in ") else return none
  (file, some(number)) = place.cut_last_text(", line ") else return none
  (before, path) = try cut_path(file)
  name = if tail.starts_with("<") { tail[..try tail.find('>') + 1] } else { leading_name(tail) }
  after = tail[name.size..]
  if name.is_empty() or has_words(after) { return none }
  (Frame { path, line: try number.parse_digits(10), name }, Around { before, after })
}

// Like a frame, Python's stock text may have anything before it, and no word after it.
fn around_stock(line: Str, stock: Str) -> Around? {
  (before, some(after)) = line.cut_last_text(stock) else return none
  if has_words(after) { none } else { Around { before, after } }
}

fn heading_in(line: Str) -> Around? { around_stock(line, heading) }

// Finds the text that joins two tracebacks, or counts repeated frames.
fn joint_in(line: Str) -> Around? {
  if line.cut_last_text("[Previous line repeated ") is (before, some(rest)) {
    counted = try (around_stock(rest, " more times]") else around_stock(rest, " more time]"))
    return if words.is_number(counted.before) {
      Around { before, after: counted.after }
    } else {
      none
    }
  }

  around_stock(line, "During handling of the above exception, another exception occurred:")
    else around_stock(line, "The above exception was the direct cause of the following exception:")
}

pub fn is_stock_line(line: Str) -> Bool {
  (heading_in(line) else joint_in(line)) is some(around) and around.before.is_blank()
}

// Where a line stands in relation to the latest frame.
pub type Position =
  | under_frame   // deeper, and with only the frame's code between them
  | after_frames  // where its traceback's error would be
  | elsewhere

// Where a line comes from.
pub type Origin =
  | typed   // it's a line of the ticket
  | logged  // it's a line of a JSON string
  | scrap   // it's only what a line has beside a JSON string

pub type Kind =
  | frame(Frame, Around)
  | heading(Around)
  | joint(Around)
  | code
  | last_error   // a traceback's own, which may have any name, as in `Refusal: no`
  | bare_error   // a traceback's own with no text, such as `AssertionError`
  | stray_error  // any other that starts with a name such as `ValueError`
  | prose

pub fn Kind.ends_traceback(self) -> Bool { self is :heading(_) | :last_error | :bare_error }

fn starts_with_label(body: Str) -> Bool {
  errors.label_of(body.char_list()) is not none
    and body.cut(':').1 is some(detail)
    and detail.starts_with(" ")
}

// Returns the kind of a line that's code or an error with text, and so may only mention a frame.
fn code_or_error(body: Str, position: Position) -> Kind? {
  match position {
    :under_frame => :code
    :after_frames if starts_with_label(body) => :last_error
    _ if errors.starts_with_error(body.char_list()) => :stray_error
    else => none
  }
}

// `body` is the line without its margin. Code and errors may mention a frame, and code a heading,
// but they don't start with one.
pub fn kind_of(body: Str, position: Position, origin: Origin) -> Kind {
  known = code_or_error(body, position)
  if frame_in(body) is some((frame, around)) and (around.before.is_empty() or known is none) {
    return :frame(frame, around)
  }

  if heading_in(body) is some(around) and (around.before.is_empty() or known is not some(:code)) {
    return :heading(around)
  }

  if known is some(kind) { return kind }
  if position == :after_frames and origin != :scrap and errors.is_bare_error(body) {
    return :bare_error
  }

  if joint_in(body) is some(around) { :joint(around) } else { :prose }
}
