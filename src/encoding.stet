// Reads a ticket's bytes, which have no label to say how they're encoded.

// The bytes from 0x80 to 0x9f in Windows-1252, which is otherwise Latin-1.
const windows_chars = "€ ‚ƒ„…†‡ˆ‰Š‹Œ Ž  ‘’“”•–—˜™š›œ žŸ".char_list()

fn windows_char(byte: u8) -> Char { windows_chars.get(Int(byte) - 0x80) else Char(byte) }

// The text is UTF-16 if it begins with that mark, and otherwise UTF-8. A byte that doesn't fit is
// taken for Windows-1252, since a ticket may be pasted together from both.
pub fn decode(bytes: [u8]) -> Text {
  match bytes {
    [0xff, 0xfe, ..] => return Text.from_utf16(bytes[2..].chunks(2).filter_map(it => it.le16(0)))
    [0xfe, 0xff, ..] => return Text.from_utf16(bytes[2..].chunks(2).filter_map(it => it.be16(0)))
    else => {}
  }

  var text = "", at = 0
  while at < bytes.size {
    (c, size) = bytes.decode_char(at) else (windows_char(bytes[at]), 1)
    text.push_char(c)
    at += size
  }

  text
}

test "UTF-8 is left as it is" (text: Text) { expect decode(text) == text }
test "any bytes can be read" (bytes: List<u8>) { expect decode(bytes).char_count() <= bytes.size }
