// Finds where a mail's signature starts.
import unicode

fn is_sign_off(line: Str) -> Bool {
  text = unicode.trim(line).lower_ascii()
  phrase = text.strip_suffix(",") else text.strip_suffix(".") else text.trim_suffix("!")
  text == "--" or phrase is "thanks" | "thank you" | "regards" | "kind regards" | "best regards"
}

// The line is a sign-off, and some line above it isn't blank.
pub spec fn signs_off_at(lines: [Str], at: Int) -> Bool {
  0 <= at < lines.size
    and is_sign_off(lines[at])
    and any above in 0..at { not lines[above].is_blank() }
}

// Returns the position of the signature's first line. A mail may open with "Thanks,", so a sign-off
// needs something above it.
pub fn start_in(lines: [Str]) -> Size? {
  claim if result is some(start) { signs_off_at(lines, start) }
  claim every at in 0..(result else lines.size) { not signs_off_at(lines, at) }

  opening = try lines.find_where(line => not line.is_blank())
  for at in opening + 1..lines.size {
    if is_sign_off(lines[at]) { return at }
  }

  none
}
