// Works out what a person sees of a message that's shown on a web page.
import html
import html/appearance
import ./outline { Message }

// A tag may have a value in it, so a message is read whole, with this noncharacter for each gap.
const gap = "\u{fdd0}"

fn without_tags(source: Str, separates: fn(Str) -> Bool) -> Text {
  // A browser would drop all that follows the < in "total <limit".
  end = (source.find_last('>') else -1) + 1
  var seen = ""
  for token in html.tokens(source[..end]) {
    match token {
      :text(text) => seen += text
      :start(html.Tag { name, .. }) | :end(name) => if separates(name) { seen += " " }
      :comment(_) => {}
    }
  }

  seen + html.unescape(source[end..])
}

// Returns the ways that the message may look, other than as it's written.
pub fn appearances(message: Message) -> List<Message> {
  if not message.pieces.any(piece => piece.has('<') or piece.has('&')) { return [] }
  source = message.pieces.map(piece => piece.replace(gap, " ")).join(gap)
  texts = Set.of([
    without_tags(source, name => appearance.separates_words(name)),
    without_tags(source, _ => true),  // A style sheet can set any element apart.
    html.unescape(source),            // The <file> in a usage line isn't a tag.
  ])
  texts.keys().filter(text => text != source).map(text => {
    Message { ..message, pieces: text.split_text(gap).map(piece => copy piece) }
  })
}
