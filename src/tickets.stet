// Reads a ticket. `Ticket.new` has the steps in their order.
import ./colors
import ./encoding
import ./signatures
import ./tracebacks { Sifted, sift }

// Only words stop at the signature. A quote or a crash has to come first wherever it is, and a P.S.
// or an older reply may have one.
pub type Ticket {
  pub readonly whole: Sifted,         // for quotes and frames
  pub readonly complaint: Text,       // for words
  pub readonly signature_line: Int?,  // that of the sign-off, counting from 1
}

// Returns what's above the signature, or all of a ticket that has none.
spec fn trimmed(text: Str) -> Text {
  lines = text.lines()
  if signatures.start_in(lines) is some(at) { lines[..at].join("\n") } else { text }
}

pub fn Ticket.new(bytes: [u8]) -> Ticket {
  claim if colors.removed(encoding.decode(bytes)) returns text {
    result.signature_line == signatures.start_in(text.lines()).map(at => at + 1)
  }

  // Nothing is cut from the whole, and the complaint has nothing of the signature.
  claim if colors.removed(encoding.decode(bytes)) returns text {
    identical(result.whole, sift(text, signatures.start_in(text.lines())))
  }

  claim if colors.removed(encoding.decode(bytes)) returns text {
    result.complaint == sift(trimmed(text)).text
  }

  text = colors.removed(encoding.decode(bytes))
  lines = text.lines()
  sign_off = signatures.start_in(lines)
  whole = sift(text, sign_off)

  // The complaint is sifted by itself, so that a traceback in the signature can't change its words.
  complaint = if sign_off is some(at) { sift(lines[..at].join("\n")).text } else { whole.text }
  Ticket { whole, complaint, signature_line: sign_off.map(at => at + 1) }
}
