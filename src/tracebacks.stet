// Finds the tracebacks in a ticket, and takes out the lines that only say where the program was.
import ./errors
import ./escapes
import ./marks { Span, mark_of }
import ./signatures
import ./words

pub data Frame { path: Text, line: Int, name: Text }

// Its frames, with the outermost first.
pub type Traceback = List<Frame>

pub data Ticket {
  text: Text,  // what's left to be searched for words and quotes
  tracebacks: List<Traceback> = [],
  details: List<Span> = [],  // from the colon of each error line in `text` to that line's end
  // the other lines of a JSON string with a traceback, which are still quotes
  logged: List<Span> = [],
}

const heading = "Traceback (most recent call last):"
const tab_width = 8

// Returns how far a line is indented, and the rest of it. A mail's marks don't count, and nor does
// the space after each.
fn split_margin(line: Str) -> (Int, Str) {
  var indent = 0, size = 0, follows_mark = false
  for c in line.chars {
    match c {
      '>' | '\u{feff}' => {}
      '\t' => indent += tab_width
      _ if c.is_space() => if not follows_mark { indent += 1 }
      else => break
    }

    follows_mark = c == '>'
    size += c.utf8_size()
  }

  (indent, line[size..])
}

fn has_words(text: Str) -> Bool { text.char_list().any(c => words.is_word_char(c)) }

// Returns the name that the text starts with, which may be dotted, or empty.
fn leading_name(text: Str) -> Str {
  var size = 0
  for c in text.chars {
    if not errors.is_name_char(c) { break }
    size += c.utf8_size()
  }

  text[..size].trim_end_chars(".")
}

fn may_end_traceback(line: Str) -> Bool {
  errors.label_of(line.char_list()) is not none
    and line.cut(':').1 is some(detail)
    and detail.starts_with(" ")
}

// What a line has on each side of a frame, or of Python's stock text.
type Around { before: Str, after: Str }

fn Around.text(self) -> Text { "{@before} {@after}" }

// Returns what's before `File "PATH"`, and the path, if the text ends with that.
fn cut_path(text: Str) -> (Str, Str)? {
  var rest = text
  if mark_of(try rest.next_back()) != :double { return none }
  var before = rest
  loop {
    (earlier, some(_)) = before.cut_last_text("File ") else return none
    var path = rest[earlier.size + "File ".size..]
    if path.next_char() is some(mark) and mark_of(mark) == :double { return (earlier, path) }
    before = earlier
  }
}

// No word may follow a frame, since `File "a.csv", line 3, in column B` could well be a message.
fn frame_in(line: Str) -> (Frame, Around)? {
  (place, some(tail)) = line.cut_last_text(", in ") else return none
  (file, some(number)) = place.cut_last_text(", line ") else return none
  (before, path) = try cut_path(file)
  name = if tail.starts_with("<") { tail[..try tail.find('>') + 1] } else { leading_name(tail) }
  after = tail[name.size..]
  if name.is_empty() or has_words(after) { return none }
  (Frame { path, line: try number.parse_digits(10), name }, Around { before, after })
}

// Like a frame, Python's stock text may have anything before it, and no word after it.
fn around_stock(line: Str, stock: Str) -> Around? {
  (before, some(after)) = line.cut_last_text(stock) else return none
  if has_words(after) { none } else { Around { before, after } }
}

fn heading_in(line: Str) -> Around? { around_stock(line, heading) }

// Finds the text that joins two tracebacks, or counts repeated frames.
fn joint_in(line: Str) -> Around? {
  if line.cut_last_text("[Previous line repeated ") is (before, some(rest)) {
    counted = try (around_stock(rest, " more times]") else around_stock(rest, " more time]"))
    return if words.is_number(counted.before) {
      Around { before, after: counted.after }
    } else {
      none
    }
  }

  around_stock(line, "During handling of the above exception, another exception occurred:")
    else around_stock(line, "The above exception was the direct cause of the following exception:")
}

fn is_stock_line(line: Str) -> Bool {
  (heading_in(line) else joint_in(line)) is some(around) and around.before.is_blank()
}

// Returns the lines of a JSON string, if they're part of a traceback.
fn logged_lines(string: Str) -> List<Text>? {
  if not string.has('\\') { return none }

  // In a plain frame with curly marks, the \t of C:\tool is no escape.
  if frame_in(string) is some((_, around)) and not around.before.contains(`\n`) { return none }
  lines = escapes.undo(string).lines().map(line => copy line)
  if lines.any(line => frame_in(line) is not none or is_stock_line(line)) { lines } else { none }
}

type Reader {
  text: Text = "",
  char_count: Size = 0,
  tracebacks: List<Traceback> = [],
  details: List<Span> = [],
  logged: List<Span> = [],
  frame_indent: Int? = none,  // that of the latest frame, until its traceback ends
  is_under_frame: Bool = false,
  is_signed_off: Bool = false,  // since the latest frame
}

fn Reader.keep(edit self, line: Str, is_logged: Bool = false) {
  end = @char_count + line.char_count()
  if is_logged {
    // The string's marks are gone, so the line breaks around its lines stand in for them.
    if @logged.last()?.end != @char_count - 1 { @logged.push(Span { start: @char_count - 1, end }) }
    @logged[@logged.size - 1].end = end
  }

  @text += "{line}\n"
  @char_count = end + 1
}

fn Reader.keep_error(edit self, line: Str) {
  start = @char_count + line.cut(':').0.char_count()
  @details.push(Span { start, end: @char_count + line.char_count() })
  @keep(line)
}

fn Reader.add_frame(edit self, take frame: Frame, indent: Int) {
  if @frame_indent is none { @tracebacks.push([]) }
  @tracebacks[@tracebacks.size - 1].push(frame)
  @frame_indent = indent
  @is_under_frame = true
  @is_signed_off = false
}

// `is_scrap` is for what a line has beside a JSON string.
fn Reader.read(edit self, line: Str, is_logged: Bool = false, is_scrap: Bool = false) {
  (indent, body) = split_margin(line)
  is_deeper = @frame_indent is some(frame_indent) and indent > frame_indent
  is_code = @is_under_frame and is_deeper and not body.is_empty()
  may_be_last = @frame_indent is not none and not is_deeper and not @is_signed_off
  is_last = may_be_last and may_end_traceback(body)
  is_error = is_last or errors.starts_with_error(body.char_list())
  @is_under_frame = is_code

  // Code and errors may mention a frame or a heading, but don't start with one.
  if frame_in(body) is some((frame, around))
      and (around.before.is_empty() or not (is_code or is_error)) {
    @add_frame(frame, indent)
    @keep(around.text(), is_logged)
  } else if heading_in(body) is some(around) and (around.before.is_empty() or not is_code) {
    @frame_indent = none
    @keep(around.text(), is_logged)
  } else if is_error and not is_code {
    if is_last { @frame_indent = none }
    @keep_error(line)
  } else if may_be_last and not is_scrap and errors.is_bare_error(body) {
    @frame_indent = none
    @keep(line)
  } else if not is_code {
    @keep(joint_in(body)?.text() else line, is_logged)
  }
}

// Reads a line of the ticket, in which a JSON string may have lines of its own. Nothing says which
// marks start a string, since the line may be cut short or have a stray one, so each stretch is
// tried.
fn Reader.read_with_strings(edit self, typed: Str) {
  is_curled = typed.contains(`\“`) or typed.contains(`\”`)
  line: Text = if is_curled { typed.replace("“", `"`).replace("”", `"`) } else { typed }
  var start = 0, unread = 0
  for stretch in escapes.without_escaped_marks(line).split('"') {
    end = start + stretch.size
    if logged_lines(line[start..end]) is some(lines) {
      before = line[unread..start].trim_suffix(`"`)
      @read(if unread == 0 { before } else { before.trim_start() }, is_scrap: true)
      for each in lines { @read(each, is_logged: true) }
      unread = min(end + 1, line.size)
    }

    start = end + 1
  }

  if unread == 0 { @read(typed) } else { @read(line[unread..].trim_start(), is_scrap: true) }
}

pub fn Ticket.new(text: Str) -> Ticket {
  claim if result.tracebacks.is_empty() and result.details.is_empty() { result.text == text }

  lines = text.lines()
  sign_off = signatures.start_in(lines)
  var reader = Reader {}
  for at, line in lines {
    reader.read_with_strings(line)
    if at == sign_off { reader.is_signed_off = true }
  }

  if reader.tracebacks.is_empty() and reader.details.is_empty() { return Ticket { text } }
  Reader { text: left, tracebacks, details, logged, .. } = take reader
  Ticket { text: left, tracebacks, details, logged }
}
