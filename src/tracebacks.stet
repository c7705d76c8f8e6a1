// Finds the tracebacks in a ticket, and takes out the lines that only say where the program was.
import ./escapes
import ./line_kinds { Frame, Origin, Position, frame_in, is_stock_line }
import ./marks { Span }

// Its frames, with the outermost first.
pub type Traceback = List<Frame>

// A text with its tracebacks taken out.
pub data Sifted {
  text: Text,  // what's left to be searched for words and quotes
  tracebacks: List<Traceback> = [],
  details: List<Span> = [],  // from the colon of each error line in `text` to that line's end
  // the other lines of a JSON string with a traceback, which are still quotes
  logged: List<Span> = [],
}

// Returns the lines of a JSON string, if they're part of a traceback.
fn logged_lines(string: Str) -> List<Text>? {
  if not string.has('\\') { return none }

  // In a plain frame with curly marks, the \t of C:\tool is no escape.
  if frame_in(string) is some((_, around)) and not around.before.contains(`\n`) { return none }
  lines = escapes.undo(string).lines().map(line => copy line)
  if lines.any(line => frame_in(line) is not none or is_stock_line(line)) { lines } else { none }
}

// The latest frame of a traceback that hasn't ended, and what has come since.
type Open { indent: Int, is_code_over: Bool = false, is_signed_off: Bool = false }

fn Open.position_of(self, indent: Int, body: Str) -> Position {
  if indent <= @indent {
    return if @is_signed_off { :elsewhere } else { :after_frames }
  }

  if @is_code_over or body.is_empty() { :elsewhere } else { :under_frame }
}

type Reader {
  text: Text = "",
  char_count: Size = 0,
  tracebacks: List<Traceback> = [],
  details: List<Span> = [],
  logged: List<Span> = [],
  open: Open? = none,
}

fn Reader.keep(edit self, line: Str, origin: Origin = :typed) {
  end = @char_count + line.char_count()
  if origin == :logged {
    // The string's marks are gone, so the line breaks around its lines stand in for them.
    if @logged.last()?.end != @char_count - 1 { @logged.push(Span { start: @char_count - 1, end }) }
    @logged[@logged.size - 1].end = end
  }

  @text += "{line}\n"
  @char_count = end + 1
}

fn Reader.keep_error(edit self, line: Str) {
  start = @char_count + line.cut(':').0.char_count()
  @details.push(Span { start, end: @char_count + line.char_count() })
  @keep(line)
}

fn Reader.add_frame(edit self, take frame: Frame, indent: Int) {
  if @open is none { @tracebacks.push([]) }
  @tracebacks[@tracebacks.size - 1].push(frame)
  @open = Open { indent }
}

fn Reader.read(edit self, line: Str, origin: Origin) {
  (indent, body) = line_kinds.split_margin(line)
  kind = line_kinds.kind_of(body, @open?.position_of(indent, body) else :elsewhere, origin)
  if kind.ends_traceback() { @open = none }
  if kind is not :code and edit @open is some(open) { open.is_code_over = true }
  match kind {
    :frame(frame, around) => {
      @add_frame(frame, indent)
      @keep(around.text(), origin)
    }
    :heading(around) | :joint(around) => @keep(around.text(), origin)
    :code => {}
    :last_error | :stray_error => @keep_error(line)
    :bare_error => @keep(line)  // It's no quote, even in a JSON string.
    :prose => @keep(line, origin)
  }
}

// Reads a line of the ticket, in which a JSON string may have lines of its own. Nothing says which
// marks start a string, since the line may be cut short or have a stray one, so each stretch is
// tried.
fn Reader.read_with_strings(edit self, typed: Str) {
  is_curled = typed.contains(`\“`) or typed.contains(`\”`)
  line: Text = if is_curled { typed.replace("“", `"`).replace("”", `"`) } else { typed }
  var start = 0, unread = 0
  for stretch in escapes.without_escaped_marks(line).split('"') {
    end = start + stretch.size
    if logged_lines(line[start..end]) is some(lines) {
      before = line[unread..start].trim_suffix(`"`)
      @read(if unread == 0 { before } else { before.trim_start() }, :scrap)
      for each in lines { @read(each, :logged) }
      unread = min(end + 1, line.size)
    }

    start = end + 1
  }

  if unread == 0 { @read(typed, :typed) } else { @read(line[unread..].trim_start(), :scrap) }
}

// `sign_off` is the position of the line where the signature starts.
pub fn sift(text: Str, sign_off: Size? = none) -> Sifted {
  claim if result.tracebacks.is_empty() and result.details.is_empty() { result.text == text }

  var reader = Reader {}
  for at, line in text.lines() {
    reader.read_with_strings(line)
    if at == sign_off and edit reader.open is some(open) { open.is_signed_off = true }
  }

  if reader.tracebacks.is_empty() and reader.details.is_empty() { return Sifted { text } }
  Reader { text: left, tracebacks, details, logged, .. } = take reader
  Sifted { text: left, tracebacks, details, logged }
}
