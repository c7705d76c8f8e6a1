// Finds the messages that a ticket quotes, and the functions that contain them.
import ./codebase { Codebase }
import ./errors { Excerpt }
import ./escapes
import ./marks { Span, spans_in, text_of }
import ./outline { Message }
import ./pages
import ./ranking { is_quoted }
import ./reasons { Reason }
import ./tickets { Ticket }
import ./wording { Fit, Pattern, Phrase, is_exact }
import ./words

const points_per_word = 25

pub data Quote {
  excerpt: Excerpt,
  text: Text,
  phrase: Phrase,
  inner: List<Text>,  // the innermost quotes in the text
  values: Set<Size>,  // the positions of the phrase's words that are an error's values
}

fn Quote.new(take excerpt: Excerpt, take inner: List<Text> = []) -> Quote {
  text = text_of(excerpt.chars)
  Quote { text, phrase: Phrase(text), inner, values: excerpt.value_words(), excerpt }
}

fn Quote.has_only_values(self) -> Bool { 0 < @values.size == @phrase.words.size }

fn texts_at(spans: [Span], excerpt: Excerpt, is_value: [Bool]) -> List<Text> {
  spans.filter(span => not is_value[span.start]).map(span => span.text_in(excerpt.chars))
}

// Returns what's in quotation marks, and each error's detail. A quote inside another is left as
// part of it, and an error's value is no quote.
pub fn quotes_in(ticket: Ticket) -> List<Quote> {
  // A string of JSON is cut short at a \", unless that's blotted out.
  blotted = escapes.without_escaped_marks(ticket.whole.text).char_list()
  details = ticket.whole.details + errors.details_in(blotted, marks.pairs_in(blotted))
  excerpt = Excerpt(ticket.whole.text, details)
  strings = spans_in(blotted).filter(((span, _)) => span.text_in(excerpt.chars).contains(`\"`))
  is_value = excerpt.values()
  spans = spans_in(excerpt.chars)
    + strings
    + (ticket.whole.logged + details).map(span => (span, List<Span>()))
  spans
    .filter(((span, _)) => not is_value[span.start])
    .map(((span, inner)) => Quote(excerpt.inside(span), texts_at(inner, excerpt, is_value)))
    .filter(quote => not quote.has_only_values())
}

// Returns the quote with JSON's escapes undone, if it has any.
fn Quote.unescaped(self) -> Quote? {
  if escapes.undo(@text) == @text { return none }
  plain = @excerpt.unescaped()
  innermost =
    spans_in(plain.chars).flat_map(((span, inner)) => if inner.is_empty() { [span] } else { inner })
  quote = Quote(plain, texts_at(innermost, plain, plain.values()))
  if quote.has_only_values() { none } else { quote }
}

// Cuts the ticket at the marks of its outer quotes, which are then the stretches at odd positions.
fn stretches_in(ticket: Str) -> List<Text> {
  chars = ticket.char_list()
  var stretches = List<Text>(), start = 0
  for (span, _) in spans_in(chars) {
    stretches += [text_of(chars[start..span.start]), span.text_in(chars)]
    start = span.end + 1
  }

  stretches + [text_of(chars[start..])]
}

// A message with markup is a candidate as it's written, and again for each way that it may look.
type Candidate { function: Size, message: read Message, pattern: Pattern, is_as_written: Bool }
type Match { function: Size, message: Message, is_as_written: Bool, fit: Fit }

spec fn has_match(found: [Match], function: Int) -> Bool {
  any each in found { each.function == function }
}

spec fn has_whole_match(found: [Match], function: Int, phrase: Phrase) -> Bool {
  any each in found {
    each.function == function and each.fit.is_whole(phrase.words.size)
  }
}

fn matches(candidates: [Candidate], fit_of: fn(Pattern) -> Fit?) -> List<Match> {
  candidates.filter_map(candidate => {
    fit = try fit_of(candidate.pattern)
    Match {
      function: candidate.function,
      message: candidate.message,
      is_as_written: candidate.is_as_written,
      fit,
    }
  })
}

// The message could have printed the whole quote, and its gaps wouldn't hold most of it.
fn accounts_for_whole_quote(fit: Fit, phrase: Phrase) -> Bool {
  count = fit.supplied.size
  fit.extent == :same and count >= min(2, phrase.words.size) and count * 2 >= phrase.words.size
}

// An error's value may be a part of a message, but a message that's all in it isn't quoted.
fn Quote.fit(self, fit_of: fn(Phrase) -> Fit?) -> Fit? {
  fit = try fit_of(@phrase)
  if accounts_for_whole_quote(fit, @phrase)
      or not fit.supplied.all(position => @values.has(position)) {
    return fit
  }

  fit_of(@phrase.without(@values))
}

// A message that's a piece of a longer one which is also quoted only shares words with the quote.
fn gives_way(fit: Fit, phrase: Phrase, rivals: Set<List<Size>>) -> Bool {
  count = fit.supplied.size
  if accounts_for_whole_quote(fit, phrase) { return false }
  rivals.any(rival => rival.size > count and fit.supplied.all(position => rival.has(position)))
}

// Returns the matches that count as quotes, which are those that don't give way to another.
fn without_pieces(phrase: Phrase, take found: List<Match>) -> List<Match> {
  claim every each in old found {
    if each.fit.is_whole(phrase.words.size) { has_whole_match(result, each.function, phrase) }
  }

  rivals = Set.of(found.map(each => each.fit.supplied))
  found.retain(each => not gives_way(each.fit, phrase, rivals))
  found
}

// Nothing says whether the \n of C:\new is an escape, so such a text is read both ways. `found` has
// all the messages that fit it in one of them.
type Reading { quote: Quote, found: List<Match> }

fn Reading.fullest(self) -> Size { @found.map(each => each.fit.supplied.size).max() else 0 }

fn Match.key(self) -> (Size, List<Text>) { (@function, @message.pieces) }

spec fn keeps_whole_matches(found: [Match], reading: Reading) -> Bool {
  every each in reading.found {
    if each.fit.is_whole(reading.quote.phrase.words.size) { has_match(found, each.function) }
  }
}

// Returns the matches that count in any reading, with the best first. The reading with the fullest
// match is likely the true one, so a piece that gives way there doesn't come back by the other.
fn choose_among_readings(readings: [Reading]) -> List<Match> {
  claim every reading in readings { keeps_whole_matches(result, reading) }

  likeliest = readings.reversed().max_by(reading => reading.fullest()) else return []
  kept = Set.of(without_pieces(likeliest.quote.phrase, likeliest.found).map(each => each.key()))
  dropped = Set.of(likeliest.found.map(each => each.key())).difference(kept)
  var found = List<Match>()
  for at, reading in readings {
    invariant every done in readings[..at] { keeps_whole_matches(found, done) }

    phrase = reading.quote.phrase
    found += without_pieces(phrase, reading.found)
      .filter(each => accounts_for_whole_quote(each.fit, phrase) or not dropped.has(each.key()))
  }

  found.sort_by(each => -each.fit.supplied.size)
  found
}

fn read_quote(quote: Quote, candidates: [Candidate]) -> Reading {
  claim every each in candidates {
    if is_exact(quote.phrase.words, each.pattern) {
      has_whole_match(result.found, each.function, result.quote.phrase)
    }
  }

  Reading {
    quote,
    found: matches(candidates, pattern => quote.fit(phrase => phrase.fit_quoted(pattern))),
  }
}

fn readings_of(quote: Quote, candidates: [Candidate]) -> List<Reading> {
  claim every each in candidates {
    if is_exact(quote.phrase.words, each.pattern) {
      any reading in result {
        has_whole_match(reading.found, each.function, reading.quote.phrase)
      }
    }
  }

  var readings: List<Reading> = [read_quote(quote, candidates)]
  if quote.unescaped() is some(plain) { readings.push(read_quote(plain, candidates)) }
  readings
}

fn read_as_short(quote: Quote, candidates: [Candidate]) -> Reading {
  runs = wording.runs_in(quote.text)
  Reading {
    quote,
    found: matches(candidates, pattern => quote.fit(phrase => phrase.fit_short(runs, pattern))),
  }
}

// A short message fits too much by chance, so it's only tried if nothing else fits the quote.
fn quoted_by(readings: [Reading], candidates: [Candidate]) -> List<Match> {
  claim every reading in readings { keeps_whole_matches(result, reading) }

  if readings.any(reading => not reading.found.is_empty()) {
    return choose_among_readings(readings)
  }

  choose_among_readings(readings.map(reading => read_as_short(reading.quote, candidates)))
}

// What's all inside one quote is left to that quote, where it may have given way.
fn read_as_pasted(stretches: [Text], candidates: [Candidate]) -> Reading {
  ticket = Quote(Excerpt(stretches.join(" ")))
  var stretch_of = List<Size>()
  for at, stretch in stretches {
    stretch_of.grow_by(words.split_ignoring_case(stretch).size, at)
  }

  found = matches(candidates, pattern => ticket.phrase.fit_pasted(pattern, (first, last) => {
    stretch_of[first] != stretch_of[last] or stretch_of[first] % 2 == 0
  }))

  Reading { quote: ticket, found }
}

fn pasted_in(ticket: Str, candidates: [Candidate]) -> List<Match> {
  stretches = stretches_in(ticket)
  versions = Set.of([stretches, stretches.map(stretch => escapes.undo(stretch))])
  choose_among_readings(versions.map(each => read_as_pasted(each, candidates)))
}

spec fn has_only_quotes(evidence: [List<Reason>]) -> Bool {
  every reasons in evidence {
    every reason in reasons { reason.why is :quote(_) }
  }
}

// A message is one reason however often it's quoted, and is worth its fullest quote.
fn add_quote(edit reasons: List<Reason>, found: Match) {
  claim is_quoted(reasons)
  claim if every reason in old reasons { reason.why is :quote(_) } {
    every reason in reasons { reason.why is :quote(_) }
  }

  reason = Reason { points: points_per_word * found.fit.supplied.size, why: :quote(found.message) }
  if reasons.find_where(each => each.why == reason.why) is some(at) {
    if reasons[at].points < reason.points { reasons[at] = reason }
  } else {
    reasons.push(reason)
  }
}

// Gives each function one reason, from the first of its matches.
fn credit(edit evidence: [List<Reason>], found: [Match]) {
  claim every function, reasons in evidence {
    is_quoted(reasons) == (is_quoted((old evidence)[function]) or has_match(found, function))
  }

  claim if has_only_quotes(old evidence) { has_only_quotes(evidence) }

  var credited = Set<Size>()
  for at, each in found {
    invariant every function in credited { has_match(found[..at], function) }

    if credited.has(each.function) { continue }
    credited.add(each.function)
    add_quote(edit evidence[each.function], each)
  }
}

// Returns the words that belong to the messages in a phrase, counting one on each side as a value.
fn explained_words(phrase: Phrase, found: [Match]) -> Set<Text> {
  if found.any(each => each.fit.extent != :within_phrase) { return Set.of(phrase.words) }
  var explained = Set<Text>()
  for each in found {
    [first, .., last] = each.fit.supplied else panic("a message within a phrase has two words")
    explained.extend(phrase.words[max(first - 1, 0)..min(last + 2, phrase.words.size)])
  }

  explained
}

// Returns the inner quotes, except those that may be values in a message that fits as it's written.
fn Reading.unexplained(self) -> List<Text> {
  found = without_pieces(@quote.phrase, @found.filter(each => each.is_as_written))
  explained = explained_words(@quote.phrase, found)
  @quote.inner.filter(text => not Phrase(text).words.all(word => explained.has(word)))
}

// A log repeats its quotes many times.
fn distinct(quotes: [Quote]) -> List<Quote> {
  claim every quote in quotes {
    any kept in result { kept.phrase.words == quote.phrase.words }
  }

  var kept = Map<(Text, List<Text>, List<Size>), Quote>()
  for at, quote in quotes {
    invariant every key, each in kept { each.phrase.words == key.1 }
    invariant every each in quotes[..at] {
      kept.has((each.text, each.phrase.words, each.values.keys()))
    }

    kept[(copy quote.text, copy quote.phrase.words, quote.values.keys())] = quote
  }

  kept.values()
}

spec fn has_candidate(candidates: [Candidate], function: Int, pattern: Pattern) -> Bool {
  any each in candidates { each.function == function and each.pattern == pattern }
}

fn candidates_in(codebase: Codebase) -> List<Candidate> {
  claim every function, entry in codebase.entries {
    every message in entry.function.body.messages {
      has_candidate(result, function, Pattern(message))
        and every seen in pages.appearances(message) {
          has_candidate(result, function, Pattern(seen))
        }
    }
  }

  var candidates = List<Candidate>()
  for function, entry in codebase.entries {
    for message in entry.function.body.messages {
      candidates.push(Candidate {
        function,
        message,
        pattern: Pattern(message),
        is_as_written: true,
      })

      for seen in pages.appearances(message) {
        candidates.push(Candidate {
          function,
          message,
          pattern: Pattern(seen),
          is_as_written: false,
        })
      }
    }
  }

  candidates
}

spec fn credits_all(evidence: [List<Reason>], quotes: [Quote], candidates: [Candidate]) -> Bool {
  every quote in quotes {
    every each in candidates {
      if is_exact(quote.phrase.words, each.pattern) and each.function < evidence.size {
        is_quoted(evidence[each.function])
      }
    }
  }
}

// Returns the messages of each function that the ticket quotes.
pub fn quoted_messages(codebase: Codebase, ticket: Ticket) -> List<List<Reason>> {
  claim has_only_quotes(result)

  // No quote and no message is passed over.
  claim result.size == codebase.entries.size
  claim every quote in quotes_in(ticket) {
    every function, entry in codebase.entries {
      every message in entry.function.body.messages {
        if is_exact(quote.phrase.words, Pattern(message)) { is_quoted(result[function]) }
      }
    }
  }

  // Nor is any way that a message may look on a web page.
  claim every quote in quotes_in(ticket) {
    every function, entry in codebase.entries {
      every message in entry.function.body.messages {
        every seen in pages.appearances(message) {
          if is_exact(quote.phrase.words, Pattern(seen)) { is_quoted(result[function]) }
        }
      }
    }
  }

  candidates = candidates_in(codebase)
  var evidence = List.filled(codebase.entries.size, List<Reason>()), unexplained = Set<Text>()
  quotes = distinct(quotes_in(ticket))
  for at, quote in quotes {
    invariant credits_all(evidence, quotes[..at], candidates) and has_only_quotes(evidence)

    readings = readings_of(quote, candidates)
    credit(edit evidence, quoted_by(readings, candidates))
    unexplained.extend(readings.flat_map(reading => reading.unexplained()))
  }

  credit(edit evidence, pasted_in(ticket.whole.text, candidates))

  // A ticket may quote a customer, who quotes the message.
  for text in unexplained {
    invariant credits_all(evidence, quotes, candidates) and has_only_quotes(evidence)

    found = quoted_by(readings_of(Quote(Excerpt(text)), candidates), candidates)
    credit(edit evidence, found.filter(each => evidence[each.function].is_empty()))
  }

  evidence
}
