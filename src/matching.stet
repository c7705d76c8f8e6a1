// Decides which messages a quote counts for, when several fit it or it can be read in two ways.
import ./candidates { Candidate }
import ./errors { Excerpt }
import ./escapes
import ./outline { Message }
import ./quotes { Quote, stretches_in }
import ./wording { Fit, Pattern, Phrase, is_exact }
import ./words

pub data Match { function: Size, message: Message, is_as_written: Bool, fit: Fit }

pub spec fn has_match(found: [Match], function: Int) -> Bool {
  any each in found { each.function == function }
}

spec fn has_whole_match(found: [Match], function: Int, phrase: Phrase) -> Bool {
  any each in found {
    each.function == function and each.fit.is_whole(phrase.words.size)
  }
}

fn matches(candidates: [Candidate], fit_of: fn(Pattern) -> Fit?) -> List<Match> {
  candidates.filter_map(candidate => {
    fit = try fit_of(candidate.pattern)
    Match {
      function: candidate.function,
      message: candidate.message,
      is_as_written: candidate.is_as_written,
      fit,
    }
  })
}

// The message could have printed the whole quote, and its gaps wouldn't hold most of it.
fn accounts_for_whole_quote(fit: Fit, phrase: Phrase) -> Bool {
  count = fit.supplied.size
  fit.extent == :same and count >= min(2, phrase.words.size) and count * 2 >= phrase.words.size
}

// An error's value may be a part of a message, but a message that's all in it isn't quoted.
fn fit_around_values(quote: Quote, fit_of: fn(Phrase) -> Fit?) -> Fit? {
  fit = try fit_of(quote.phrase)
  if accounts_for_whole_quote(fit, quote.phrase)
      or not fit.supplied.all(position => quote.values.has(position)) {
    return fit
  }

  fit_of(quote.phrase.without(quote.values))
}

// A message that's a piece of a longer one which is also quoted only shares words with the quote.
fn gives_way(fit: Fit, phrase: Phrase, rivals: Set<List<Size>>) -> Bool {
  count = fit.supplied.size
  if accounts_for_whole_quote(fit, phrase) { return false }
  rivals.any(rival => rival.size > count and fit.supplied.all(position => rival.has(position)))
}

// Returns the matches that count as quotes, which are those that don't give way to another.
fn without_pieces(phrase: Phrase, take found: List<Match>) -> List<Match> {
  claim every each in old found {
    if each.fit.is_whole(phrase.words.size) { has_whole_match(result, each.function, phrase) }
  }

  rivals = Set.of(found.map(each => each.fit.supplied))
  found.retain(each => not gives_way(each.fit, phrase, rivals))
  found
}

// Nothing says whether the \n of C:\new is an escape, so such a text is read both ways. `found` has
// all the messages that fit it in one of them.
pub type Reading { quote: Quote, found: List<Match> }

fn Reading.fullest(self) -> Size { @found.map(each => each.fit.supplied.size).max() else 0 }

fn Match.key(self) -> (Size, List<Text>) { (@function, @message.pieces) }

spec fn keeps_whole_matches(found: [Match], reading: Reading) -> Bool {
  every each in reading.found {
    if each.fit.is_whole(reading.quote.phrase.words.size) { has_match(found, each.function) }
  }
}

// Returns the matches that count in any reading, with the best first. The reading with the fullest
// match is likely the true one, so a piece that gives way there doesn't come back by the other.
fn choose_among_readings(readings: [Reading]) -> List<Match> {
  claim every reading in readings { keeps_whole_matches(result, reading) }

  likeliest = readings.reversed().max_by(reading => reading.fullest()) else return []
  kept = Set.of(without_pieces(likeliest.quote.phrase, likeliest.found).map(each => each.key()))
  dropped = Set.of(likeliest.found.map(each => each.key())).difference(kept)
  var found = List<Match>()
  for at, reading in readings {
    invariant every done in readings[..at] { keeps_whole_matches(found, done) }

    phrase = reading.quote.phrase
    found += without_pieces(phrase, reading.found)
      .filter(each => accounts_for_whole_quote(each.fit, phrase) or not dropped.has(each.key()))
  }

  found.sort_by(each => -each.fit.supplied.size)
  found
}

fn read_quote(quote: Quote, candidates: [Candidate]) -> Reading {
  claim every each in candidates {
    if is_exact(quote.phrase.words, each.pattern) {
      has_whole_match(result.found, each.function, result.quote.phrase)
    }
  }

  Reading {
    quote,
    found: matches(
      candidates,
      pattern => fit_around_values(quote, phrase => phrase.fit_quoted(pattern)),
    ),
  }
}

pub fn readings_of(quote: Quote, candidates: [Candidate]) -> List<Reading> {
  claim every each in candidates {
    if is_exact(quote.phrase.words, each.pattern) {
      any reading in result {
        has_whole_match(reading.found, each.function, reading.quote.phrase)
      }
    }
  }

  var readings: List<Reading> = [read_quote(quote, candidates)]
  if quote.unescaped() is some(plain) { readings.push(read_quote(plain, candidates)) }
  readings
}

fn read_as_short(quote: Quote, candidates: [Candidate]) -> Reading {
  runs = wording.runs_in(quote.text)
  Reading {
    quote,
    found: matches(
      candidates,
      pattern => fit_around_values(quote, phrase => phrase.fit_short(runs, pattern)),
    ),
  }
}

// A short message fits too much by chance, so it's only tried if nothing else fits the quote.
pub fn quoted_by(readings: [Reading], candidates: [Candidate]) -> List<Match> {
  claim every reading in readings { keeps_whole_matches(result, reading) }

  if readings.any(reading => not reading.found.is_empty()) {
    return choose_among_readings(readings)
  }

  choose_among_readings(readings.map(reading => read_as_short(reading.quote, candidates)))
}

// What's all inside one quote is left to that quote, where it may have given way.
fn read_as_pasted(stretches: [Text], candidates: [Candidate]) -> Reading {
  ticket = Quote(Excerpt(stretches.join(" ")))
  var stretch_of = List<Size>()
  for at, stretch in stretches {
    stretch_of.grow_by(words.split_ignoring_case(stretch).size, at)
  }

  found = matches(candidates, pattern => ticket.phrase.fit_pasted(pattern, (first, last) => {
    stretch_of[first] != stretch_of[last] or stretch_of[first] % 2 == 0
  }))

  Reading { quote: ticket, found }
}

pub fn pasted_in(ticket: Str, candidates: [Candidate]) -> List<Match> {
  stretches = stretches_in(ticket)
  versions = Set.of([stretches, stretches.map(stretch => escapes.undo(stretch))])
  choose_among_readings(versions.map(each => read_as_pasted(each, candidates)))
}

// Returns the words that belong to the messages in a phrase, counting one on each side as a value.
fn explained_words(phrase: Phrase, found: [Match]) -> Set<Text> {
  if found.any(each => each.fit.extent != :within_phrase) { return Set.of(phrase.words) }
  var explained = Set<Text>()
  for each in found {
    [first, .., last] = each.fit.supplied else panic("a message within a phrase has two words")
    explained.extend(phrase.words[max(first - 1, 0)..min(last + 2, phrase.words.size)])
  }

  explained
}

// Returns the inner quotes, except those that may be values in a message that fits as it's written.
pub fn Reading.unexplained(self) -> List<Text> {
  found = without_pieces(@quote.phrase, @found.filter(each => each.is_as_written))
  explained = explained_words(@quote.phrase, found)
  @quote.inner.filter(text => not Phrase(text).words.all(word => explained.has(word)))
}
