// Decides whether some quoted words are one of the program's messages. Case, spacing and
// punctuation are ignored, and a gap in the message stands for any words.
part lining, proofs/wording

import unicode
import ./outline { Message }
import ./words

// A word that touches a gap may be only part of what was printed, as in "{n} item{plural}".
type Part = word(Text) | beginning(Text) | middle(Text) | ending(Text) | gap

pub type Pattern { parts: List<Part> }

pub type Phrase { pub readonly words: List<Text>, distinct: Set<Text>, has_label: Bool }
  claim every word in @words { @distinct.has(word) }

// `supplied` has the positions of the phrase's words that are the message's own, and not in a gap.
pub data Fit { supplied: List<Size>, extent: Extent }

// The phrase is the whole message, and at least half of it is the message's own words.
pub spec fn Fit.is_whole(self, word_count: Int) -> Bool {
  @extent == :same
    and (@supplied.size == word_count or (@supplied.size >= 2 and @supplied.size * 2 >= word_count))
}

pub type Extent =
  | same            // the phrase is the message, from end to end
  | within_phrase   // as when a handler has added "Error:"
  | within_message  // as when someone quotes just one sentence

// The first `part_count` parts can print the first `word_count` words, or would with the beginning
// of a gap that comes next.
spec fn prints(parts: [Part], part_count: Int, phrase: [Text], word_count: Int) -> Bool {
  decreases part_count + word_count

  if not (0 <= part_count <= parts.size and 0 <= word_count <= phrase.size) { return false }
  if word_count > 0
      and parts.get(part_count) is some(:gap)
      and prints(parts, part_count, phrase, word_count - 1) {
    return true
  }

  if part_count == 0 { return word_count == 0 }
  match parts[part_count - 1] {
    :gap => prints(parts, part_count - 1, phrase, word_count)
    :word(own) | :beginning(own) | :middle(own) | :ending(own) => word_count > 0
      and phrase[word_count - 1] == own
      and prints(parts, part_count - 1, phrase, word_count - 1)
  }
}

spec fn own_count(parts: [Part]) -> Int { parts.count(part => part is not :gap) }

// The phrase is the whole message, word for word. If it has values, then the message's own words
// are at least three, and at least half of it. README.md calls this an exact quote.
pub spec fn is_exact(phrase: [Text], pattern: Pattern) -> Bool {
  opaque
  own = own_count(pattern.parts)
  prints(pattern.parts, pattern.parts.size, phrase, phrase.size)
    and own > 0
    and (own == phrase.size or (own >= 3 and own * 2 >= phrase.size))
}

// A colon may follow a label, as in "Declined: no funds", unless it's in a number such as 10:30.
fn has_label_colon(text: Str) -> Bool {
  chars = " {text} ".char_list()
  any at in 1..chars.size - 1 {
    chars[at] == ':' and not (unicode.is_digit(chars[at - 1]) and unicode.is_digit(chars[at + 1]))
  }
}

pub fn Phrase.new(text: Str) -> Phrase {
  claim result.words == words.split_ignoring_case(text)

  found = words.split_ignoring_case(text)
  Phrase { distinct: Set.of(found), words: found, has_label: has_label_colon(text) }
}

// Returns the phrase with blanks at these positions, which only a gap can stand for.
pub fn Phrase.without(self, positions: Set<Size>) -> Phrase {
  left = List.filled_by(@words.size, at => if positions.has(at) { "" } else { copy @words[at] })
  Phrase { distinct: Set.of(left), words: left, has_label: @has_label }
}

fn part_for(word: Str, follows_gap: Bool, precedes_gap: Bool) -> Part {
  match (follows_gap, precedes_gap) {
    (false, false) => :word(word)
    (false, true) => :beginning(word)
    (true, true) => :middle(word)
    (true, false) => :ending(word)
  }
}

// Returns the parts for one piece of a message, which may have a gap at either end.
fn parts_of(piece: Str, follows_gap: Bool, precedes_gap: Bool) -> List<Part> {
  claim if not follows_gap and not precedes_gap { spells(result, words.split_ignoring_case(piece)) }

  chars = piece.char_list().filter(c => not words.is_apostrophe(c))
  touches_before = follows_gap and chars.first() is some(first) and words.is_word_char(first)
  touches_after = precedes_gap and chars.last() is some(last) and words.is_word_char(last)
  found = words.split_ignoring_case(piece)
  List.filled_by(
    found.size,
    at => part_for(found[at], at == 0 and touches_before, at == found.size - 1 and touches_after),
  )
}

pub fn Pattern.new(message: Message) -> Pattern {
  // A message with no gaps is quoted exactly by anything that has just its words.
  claim if message.pieces is [only]
      and words.split_ignoring_case(only) returns own
      and own.size > 0 {
    is_exact(own, result)
  }

  var parts = List<Part>()
  for at, piece in message.pieces {
    if at > 0 { parts.push(:gap) }
    parts += parts_of(piece, at > 0, at < message.pieces.size - 1)
  }

  Pattern { parts }
}

fn Phrase.count_meaningful(self, supplied: [Size]) -> Size {
  supplied.count(position => words.is_meaningful(@words[position]))
}

// A message that's mostly gaps, or a scrap such as "is not", fits many phrases by chance.
// README.md gives these limits, under "What counts as a quote".
fn Phrase.is_convinced_by(self, fit: Fit) -> Bool {
  count = fit.supplied.size
  has_substance = count >= 3 or @count_meaningful(fit.supplied) > 0
  is_complete = count == @words.size
  match fit.extent {
    :same => {
      has_one_value = @words.count(word => not words.is_number(word)) <= 2
      (is_complete and count > 0) or (has_substance and (count >= 2 or has_one_value or @has_label))
    }
    :within_phrase => has_substance and count >= 2
    :within_message =>
      has_substance and count >= 2 and (is_complete or (count >= 3 and count * 2 > @words.size))
  }
}

fn Pattern.word_count(self) -> Size { @parts.count(part => part is not :gap) }

fn Phrase.lacks_a_word_of(self, pattern: Pattern) -> Bool {
  pattern.parts.any(part => part is :word(own) and not @distinct.has(own))
}

fn Phrase.fit_as(self, pattern: Pattern, extent: Extent) -> Fit? {
  claim if result is some(found) { found.supplied.size <= @words.size }
  claim if extent == :same and is_exact(@words, pattern) {
    result is some(found) and found.is_whole(@words.size)
  }

  // These tests only save time, by ruling out most messages before they're lined up.
  parts = pattern.parts
  if extent == :within_message {
    shared = parts.count(
      part => part is :word(own) | :beginning(own) | :middle(own) | :ending(own)
        and @distinct.has(own)
    )
    if shared < 2 or shared * 2 <= @words.size { return none }
  } else if @lacks_a_word_of(pattern) or (extent == :within_phrase and pattern.word_count() < 2) {
    return none
  }

  supplied = try match extent {
    :same => line_up(@words, parts, any_stretch: false)
    :within_phrase => line_up(@words, [Part.gap] + parts + [Part.gap], any_stretch: false)
    :within_message => line_up(@words, parts, any_stretch: true)
  }

  fit = Fit { supplied, extent }
  if @is_convinced_by(fit) { fit } else { none }
}

// Returns how a phrase that was in quotation marks fits a message, if it does.
pub fn Phrase.fit_quoted(self, pattern: Pattern) -> Fit? {
  claim if result is some(found) { found.supplied.size <= @words.size }
  claim if is_exact(@words, pattern) { result is some(found) and found.is_whole(@words.size) }

  @fit_as(pattern, :same)
    else @fit_as(pattern, :within_phrase)
    else @fit_as(pattern, :within_message)
}

const max_value_words = 2

// The positions of the words that are written with no space between them, as a path's are.
pub type Runs = List<List<Size>>

pub fn runs_in(text: Str) -> Runs {
  var runs = Runs(), start = 0
  for run in unicode.words(text) {
    count = words.split_ignoring_case(run).size
    if count > 0 { runs.push(List.filled_by(count, at => start + at)) }
    start += count
  }

  runs
}

fn Phrase.is_short_quote(self, runs: Runs, supplied: [Size]) -> Bool {
  if supplied.size < 2 and @count_meaningful(supplied) == 0 { return false }
  values = runs.map(run => run.filter(at => not supplied.has(at))).filter(run => not run.is_empty())
  values.size <= max_value_words
    and not values.any(value => value is [only] and words.is_filler(@words[only]))
}

// Returns how the phrase fits a whole message that has too few own words for `fit_quoted`.
pub fn Phrase.fit_short(self, runs: Runs, pattern: Pattern) -> Fit? {
  if runs.size > pattern.parts.size + max_value_words or @lacks_a_word_of(pattern) { return none }
  var supplied = try line_up(@words, pattern.parts, any_stretch: false)
  if not @is_short_quote(runs, supplied) {
    // An own word may have been found inside a path, so try again with just those that stand alone.
    alone = runs.flat_map(run => run.map(at => if run.size == 1 { copy @words[at] } else { "" }))
    supplied = try line_up(alone, pattern.parts, any_stretch: false)
  }

  if @is_short_quote(runs, supplied) { Fit { supplied, extent: :same } } else { none }
}

const min_pasted_words = 4

// With no quotation marks to point a message out, it takes more words, and closer together.
fn Phrase.stands_out(self, supplied: [Size]) -> Bool {
  [first, .., last] = supplied else return false
  count = supplied.size
  count >= min_pasted_words and last - first < count * 2 and @count_meaningful(supplied) >= 2
}

// Returns where a whole message was pasted into a text. `may_span` is asked about the positions of
// its first word and its last.
pub fn Phrase.fit_pasted(self, pattern: Pattern, may_span: fn(Size, Size) -> Bool) -> Fit? {
  if pattern.word_count() < min_pasted_words or @lacks_a_word_of(pattern) { return none }
  supplied = try find_last(@words, pattern.parts, each => {
    @stands_out(each) and may_span(each[0], each[each.size - 1])
  })

  Fit { supplied, extent: :within_phrase }
}
