// Finds the tracebacks in a ticket, and takes out the lines that only say where the program was.
import unicode
import ./errors
import ./marks { Span, mark_of }
import ./words

pub data Frame { path: Text, line: Int, name: Text }

// Its frames, with the outermost first.
pub type Traceback = List<Frame>

pub data Ticket {
  text: Text,  // what's left to be searched for words and quotes
  tracebacks: List<Traceback> = [],
  details: List<Span> = [],  // from the colon of each error line in `text` to that line's end
}

const heading = "Traceback (most recent call last):"
const tab_width = 8

// Returns how far a line is indented, and the rest of it. A mail's marks don't count, and nor does
// the space after each.
fn split_margin(line: Str) -> (Int, Str) {
  var indent = 0, size = 0, follows_mark = false
  for c in line.chars {
    match c {
      '>' | '\u{feff}' => {}
      '\t' => indent += tab_width
      _ if c.is_space() => if not follows_mark { indent += 1 }
      else => break
    }

    follows_mark = c == '>'
    size += c.utf8_size()
  }

  (indent, line[size..])
}

fn has_words(text: Str) -> Bool { text.char_list().any(c => words.is_word_char(c)) }

// Returns the name that the text starts with, which may be dotted, or empty.
fn leading_name(text: Str) -> Str {
  var size = 0
  for c in text.chars {
    if not errors.is_name_char(c) { break }
    size += c.utf8_size()
  }

  text[..size].trim_end_chars(".")
}

fn may_end_traceback(line: Str) -> Bool {
  errors.label_of(line.char_list()) is not none
    and line.cut(':').1 is some(detail)
    and detail.starts_with(" ")
}

// What a line has on each side of a frame or a heading.
type Around { before: Str, after: Str }

fn Around.text(self) -> Text { "{@before} {@after}" }

// Returns what's before `File "PATH"`, and the path, if the text ends with that.
fn cut_path(text: Str) -> (Str, Str)? {
  var rest = text
  if mark_of(try rest.next_back()) != :double { return none }
  var before = rest
  loop {
    (earlier, some(_)) = before.cut_last_text("File ") else return none
    var path = rest[earlier.size + "File ".size..]
    if path.next_char() is some(mark) and mark_of(mark) == :double { return (earlier, path) }
    before = earlier
  }
}

// No word may follow a frame, since `File "a.csv", line 3, in column B` could well be a message.
fn frame_in(line: Str) -> (Frame, Around)? {
  (place, some(tail)) = line.cut_last_text(", in ") else return none
  (file, some(number)) = place.cut_last_text(", line ") else return none
  (before, path) = try cut_path(file)
  name = if tail.starts_with("<") { tail[..try tail.find('>') + 1] } else { leading_name(tail) }
  after = tail[name.size..]
  if name.is_empty() or has_words(after) { return none }
  (Frame { path, line: try number.parse_digits(10), name }, Around { before, after })
}

fn heading_in(line: Str) -> Around? {
  (before, some(after)) = line.cut_last_text(heading) else return none
  if has_words(after) { none } else { Around { before, after } }
}

fn is_stock_line(line: Str) -> Bool {
  match unicode.trim(line) {
    "During handling of the above exception, another exception occurred:" => true
    "The above exception was the direct cause of the following exception:" => true
    text => text.words().list()
        is ["[Previous", "line", "repeated", count, "more", "time]" | "times]"]
      and words.is_number(count)
  }
}

type Reader {
  text: Text = "",
  char_count: Size = 0,
  tracebacks: List<Traceback> = [],
  details: List<Span> = [],
  frame_indent: Int? = none,  // that of the latest frame, until its traceback ends
  is_under_frame: Bool = false,
}

fn Reader.keep(edit self, line: Str) {
  @text += "{line}\n"
  @char_count += line.char_count() + 1
}

fn Reader.keep_error(edit self, line: Str) {
  start = @char_count + line.cut(':').0.char_count()
  @details.push(Span { start, end: @char_count + line.char_count() })
  @keep(line)
}

fn Reader.add_frame(edit self, take frame: Frame, indent: Int) {
  if @frame_indent is none { @tracebacks.push([]) }
  @tracebacks[@tracebacks.size - 1].push(frame)
  @frame_indent = indent
  @is_under_frame = true
}

fn Reader.read(edit self, line: Str) {
  (indent, body) = split_margin(line)
  is_deeper = @frame_indent is some(frame_indent) and indent > frame_indent
  is_code = @is_under_frame and is_deeper and not body.is_empty()
  is_last = @frame_indent is not none and not is_deeper and may_end_traceback(body)
  is_error = is_last or errors.starts_with_error(body.char_list())
  @is_under_frame = is_code

  // Code and errors may mention a frame or a heading, but don't start with one.
  if frame_in(body) is some((frame, around))
      and (around.before.is_empty() or not (is_code or is_error)) {
    @add_frame(frame, indent)
    @keep(around.text())
  } else if heading_in(body) is some(around) and (around.before.is_empty() or not is_code) {
    @frame_indent = none
    @keep(around.text())
  } else if not is_code and not is_stock_line(body) {
    if is_last { @frame_indent = none }
    if is_error { @keep_error(line) } else { @keep(line) }
  }
}

pub fn Ticket.new(text: Str) -> Ticket {
  claim if result.tracebacks.is_empty() and result.details.is_empty() { result.text == text }

  var reader = Reader {}
  for line in text.lines() { reader.read(line) }
  if reader.tracebacks.is_empty() and reader.details.is_empty() { return Ticket { text } }
  Ticket { text: reader.text, tracebacks: reader.tracebacks, details: reader.details }
}
