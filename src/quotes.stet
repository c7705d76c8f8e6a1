// Finds the messages that a ticket quotes, and the functions that contain them.
import ./codebase { Codebase }
import ./outline { Message }
import ./reasons { Reason }
import ./wording { Fit, Pattern, Phrase }
import ./words

const points_per_word = 25

type Mark = double | single | single_angle | backtick

// People and their mail programs mix straight and curly marks, so neither says which end it's at.
table mark_of(c: Char) -> Mark? {
  '"' or '“' or '”' or '„' or '«' or '»' or '「' or '」' or '『' or '』' => :double
  '\'' or '‘' or '’' or '‚' => :single
  '‹' or '›'                => :single_angle
  '`'                       => :backtick
  else                      => none
}

fn looks_like_start(before: Char, after: Char) -> Bool {
  (before.is_space() or before is '(' | '[')
    and not (after.is_space() or after is '.' | ',' | ';' | ')' | '!' | '?')
}

// The marks in `the users' page`, `a 5" label` and `Home » Orders` don't start anything.
fn may_start(before: Char, c: Char, after: Char) -> Bool {
  if mark_of(c) == :single { return not words.continues_word(before) }
  if c is '»' | '›' { return not after.is_space() }
  not (c is '"' | '”' and before.is_digit()) or words.is_word_char(after)
}

// Returns what's in quotation marks. A quote inside another is left as part of it.
fn quoted_texts(ticket: Str) -> List<Text> {
  chars = ticket.char_list()
  var open = List<(Mark, Size)>(), spans = List<(Size, Size)>()
  for at, c in chars {
    mark = mark_of(c) else continue
    before = chars.get(at - 1) else ' '
    after = chars.get(at + 1) else ' '
    if mark == :single and words.continues_word(before) and words.continues_word(after) { continue }

    // Marks are doubled by people who type ''this'', and by exports to CSV.
    follows_start = open.last()?.1 == at - 1 and words.is_word_char(after)
    is_start = follows_start or looks_like_start(before, after)
    if not is_start and open.find_last_where(each => each.0 == mark) is some(depth) {
      start = open[depth].1
      open.truncate(depth)
      while spans.last() is some(inner) and inner.0 > start { _ = spans.pop() }
      spans.push((start, at))
    } else if may_start(before, c, after) {
      open.push((mark, at))
    }
  }

  spans.map(((start, end)) => chars[start + 1..end].map(c => "{c}").join(""))
}

type Candidate { function: Size, message: read Message, pattern: Pattern }
type Match { function: Size, message: Message, fit: Fit }

fn matches(candidates: [Candidate], fit_of: fn(Pattern) -> Fit?) -> List<Match> {
  candidates.filter_map(candidate => {
    fit = try fit_of(candidate.pattern)
    Match { function: candidate.function, message: candidate.message, fit }
  })
}

// A message that's a piece of a longer one which is also quoted only shares words with the quote.
// But one that could have printed the whole quote stands, unless its gaps would hold most of it.
fn gives_way(fit: Fit, phrase: Phrase, rivals: Set<List<Size>>) -> Bool {
  count = fit.supplied.size
  if fit.extent == :same and count >= 2 and count * 2 >= phrase.words.size { return false }
  rivals.any(rival => rival.size > count and fit.supplied.all(position => rival.has(position)))
}

// Gives each function one reason for the phrase, from its message that fits best.
fn credit(edit evidence: [List<Reason>], phrase: Phrase, take found: List<Match>) {
  rivals = Set.of(found.map(each => each.fit.supplied))
  found.sort_by(each => -each.fit.supplied.size)
  var credited = Set<Size>()
  for each in found {
    if credited.has(each.function) or gives_way(each.fit, phrase, rivals) { continue }
    credited.add(each.function)
    points = points_per_word * each.fit.supplied.size
    evidence[each.function].push(Reason { points, why: :quote(each.message) })
  }
}

// Returns the messages of each function that the ticket quotes.
pub fn quoted_messages(codebase: Codebase, ticket: Str) -> List<List<Reason>> {
  var candidates = List<Candidate>()
  for function, entry in codebase.entries {
    for message in entry.function.body.messages {
      candidates.push(Candidate { function, message, pattern: Pattern(message) })
    }
  }

  var evidence = List.filled(codebase.entries.size, List<Reason>()), seen = Set<List<Text>>()
  for text in quoted_texts(ticket) {
    phrase = Phrase(text)
    if seen.has(phrase.words) { continue }
    seen.add(phrase.words)
    credit(edit evidence, phrase, matches(candidates, pattern => phrase.fit_quoted(pattern)))
  }

  // A ticket's own prose can match a message by chance, so it never competes with a real quote.
  // But a single word in marks is often a button, or a value in a message that was pasted.
  if evidence.all(reasons => reasons.all(reason => reason.points == points_per_word)) {
    whole = Phrase(ticket)
    credit(edit evidence, whole, matches(candidates, pattern => whole.fit_pasted(pattern)))
  }

  evidence
}
