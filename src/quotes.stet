// Finds a ticket's quotes.
import ./errors { Excerpt }
import ./escapes
import ./marks { Span, spans_in, text_of }
import ./tickets { Ticket }
import ./wording { Phrase }

pub data Quote {
  excerpt: Excerpt,
  text: Text,
  phrase: Phrase,
  inner: List<Text>,  // the innermost quotes in the text
  values: Set<Size>,  // the positions of the phrase's words that are an error's values
}

pub fn Quote.new(take excerpt: Excerpt, take inner: List<Text> = []) -> Quote {
  text = text_of(excerpt.chars)
  Quote { text, phrase: Phrase(text), inner, values: excerpt.value_words(), excerpt }
}

fn Quote.has_only_values(self) -> Bool { 0 < @values.size == @phrase.words.size }

fn texts_at(spans: [Span], excerpt: Excerpt, is_value: [Bool]) -> List<Text> {
  spans.filter(span => not is_value[span.start]).map(span => span.text_in(excerpt.chars))
}

// Returns what's in quotation marks, and each error's detail. A quote inside another is left as
// part of it, and an error's value is no quote.
pub fn quotes_in(ticket: Ticket) -> List<Quote> {
  // A string of JSON is cut short at a \", unless that's blotted out.
  blotted = escapes.without_escaped_marks(ticket.whole.text).char_list()
  details = ticket.whole.details + errors.details_in(blotted, marks.pairs_in(blotted))
  excerpt = Excerpt(ticket.whole.text, details)
  strings = spans_in(blotted).filter(((span, _)) => span.text_in(excerpt.chars).contains(`\"`))
  is_value = excerpt.values()
  spans = spans_in(excerpt.chars)
    + strings
    + (ticket.whole.logged + details).map(span => (span, List<Span>()))
  spans
    .filter(((span, _)) => not is_value[span.start])
    .map(((span, inner)) => Quote(excerpt.inside(span), texts_at(inner, excerpt, is_value)))
    .filter(quote => not quote.has_only_values())
}

// Returns the quote with JSON's escapes undone, if it has any.
pub fn Quote.unescaped(self) -> Quote? {
  if escapes.undo(@text) == @text { return none }
  plain = @excerpt.unescaped()
  innermost =
    spans_in(plain.chars).flat_map(((span, inner)) => if inner.is_empty() { [span] } else { inner })
  quote = Quote(plain, texts_at(innermost, plain, plain.values()))
  if quote.has_only_values() { none } else { quote }
}

// A log repeats its quotes many times.
pub fn distinct(quotes: [Quote]) -> List<Quote> {
  claim every quote in quotes {
    any kept in result { kept.phrase.words == quote.phrase.words }
  }

  var kept = Map<(Text, List<Text>, List<Size>), Quote>()
  for at, quote in quotes {
    invariant every key, each in kept { each.phrase.words == key.1 }
    invariant every each in quotes[..at] {
      kept.has((each.text, each.phrase.words, each.values.keys()))
    }

    kept[(copy quote.text, copy quote.phrase.words, quote.values.keys())] = quote
  }

  kept.values()
}

// Cuts the ticket at the marks of its outer quotes, which are then the stretches at odd positions.
pub fn stretches_in(ticket: Str) -> List<Text> {
  chars = ticket.char_list()
  var stretches = List<Text>(), start = 0
  for (span, _) in spans_in(chars) {
    stretches += [text_of(chars[start..span.start]), span.text_in(chars)]
    start = span.end + 1
  }

  stretches + [text_of(chars[start..])]
}
