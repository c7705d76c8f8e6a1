// Words the answer for a person.
import printf
import unicode
import ./codebase { Codebase }
import ./frames { FrameCount }
import ./outline { Message }
import ./reasons { Link, SharedWord, Why }
import ./search { Results }

fn describe_word(codebase: Codebase, shared: SharedWord) -> Text {
  sighting = shared.sighting
  spelling = if sighting.written == shared.word { "" } else { " as {sighting.written}" }
  line = if sighting.place.is_in_body { "line {sighting.line}, " } else { "" }
  spread = "in {shared.function_count.with_noun("function", "functions")}"
  text = "word \"{shared.word}\" in {sighting.place.label}{spelling} ({line}{spread})"
  meaning = sighting.short_for else return text
  "{text}, short for \"{meaning.long}\" by {codebase.files[meaning.file].path}:{meaning.line}"
}

fn one_line(text: Str) -> Text { unicode.truncate(unicode.words(text).join(" "), 100) }

fn describe_quote(message: Message) -> Text {
  origin = if message.constant is some(name) { ", from {name}" } else { "" }
  "quoted message \"{one_line(message.text())}\" (line {message.line}{origin})"
}

fn describe_link(codebase: Codebase, link: Link) -> Text {
  text = "{link.direction.label} {describe_function(codebase, link.other)}"
  if link.caller_count == 1 { text } else { "{text}, divided among {link.caller_count} callers" }
}

fn describe(codebase: Codebase, why: Why) -> Text {
  match why {
    :word(shared) => describe_word(codebase, shared)
    :quote(message) => describe_quote(message)
    :crash(line) => "crashed here (traceback, line {line})"
    :led_to_crash(line) => "led to the crash (traceback, line {line})"
    :link(link) => describe_link(codebase, link)
    :quote_lead => "for a quote, to put it above every function without one"
    :crash_lead => "for a crash, to put it above every function without one"
  }
}

fn describe_function(codebase: Codebase, function: Size) -> Text {
  entry = codebase.entries[function]
  "{entry.function.full_name()} ({codebase.files[entry.file].path}:{entry.function.line})"
}

fn describe_frames(count: FrameCount) -> Text {
  frames = count.total.with_noun("traceback frame", "traceback frames")
  "Matched {count.matched.with_commas()} of {frames}."
}

pub fn describe_tests_left_out(count: Size) -> Text {
  "Left out {count.with_noun("test file", "test files")} (see --tests)."
}

pub fn answer(
  codebase: Codebase,
  results: Results,
  skipped_count: Size,
  tests_left_out: Size = 0,
) -> Text {
  var lines = List<Text>()
  for at, finding in results.findings {
    lines.push("{at + 1}. {describe_function(codebase, finding.function)}  score {finding.score}")
    for reason in finding.reasons {
      lines.push("  {"+{reason.points}".pad_start(5)}  {describe(codebase, reason.why)}")
    }

    lines.push("")
  }

  functions = codebase.entries.size.with_noun("function", "functions")
  if results.findings.is_empty() { lines.push("No function matches this ticket.") }
  if results.frames.total > 0 { lines.push(describe_frames(results.frames)) }
  lines.push("Searched {functions} in {codebase.files.size.with_noun("file", "files")}.")
  if tests_left_out > 0 { lines.push(describe_tests_left_out(tests_left_out)) }
  if skipped_count > 0 {
    skipped = skipped_count.with_noun("file or folder", "files or folders")
    lines.push("This answer may be incomplete: {skipped} couldn't be searched.")
  }

  if results.signature_line is some(line) {
    lines.push("Left out the signature, from line {line}.")
  }

  // Tickets and source may hold anything, and mustn't be able to steer the terminal.
  lines.map(line => printf.replace_control_chars(line) + "\n").join("")
}
