// Decides whether some quoted words are one of the program's messages. Case, spacing and
// punctuation are ignored, and a gap in the message stands for any words.
import ./outline { Message }
import ./words

// A word that touches a gap may be only part of what was printed, as in "{n} item{plural}".
type Part = word(Text) | beginning(Text) | middle(Text) | ending(Text) | gap

pub type Pattern { parts: List<Part> }

pub type Phrase { pub readonly words: List<Text>, distinct: Set<Text>, has_colon: Bool }

// `supplied` has the positions of the phrase's words that are the message's own, and not in a gap.
pub data Fit { supplied: List<Size>, extent: Extent }

pub type Extent =
  | same            // the phrase is the message, from end to end
  | within_phrase   // as when a handler has added "Error:"
  | within_message  // as when someone quotes just one sentence

pub fn Phrase.new(text: Str) -> Phrase {
  found = words.split_ignoring_case(text)
  Phrase { distinct: Set.of(found), words: found, has_colon: text.has(':') }
}

fn part_for(word: Str, follows_gap: Bool, precedes_gap: Bool) -> Part {
  match (follows_gap, precedes_gap) {
    (false, false) => :word(word)
    (false, true) => :beginning(word)
    (true, true) => :middle(word)
    (true, false) => :ending(word)
  }
}

pub fn Pattern.new(message: Message) -> Pattern {
  var parts = List<Part>()
  for at, piece in message.pieces {
    if at > 0 { parts.push(:gap) }
    chars = piece.char_list().filter(c => c is not '\'' | '’')
    touches_before = at > 0 and chars.first() is some(first) and words.is_word_char(first)
    touches_after =
      at < message.pieces.size - 1 and chars.last() is some(last) and words.is_word_char(last)
    found = words.split_ignoring_case(piece)
    for position, word in found {
      parts.push(
        part_for(
          word,
          position == 0 and touches_before,
          position == found.size - 1 and touches_after,
        )
      )
    }
  }

  Pattern { parts }
}

// Of two ways to line a phrase up, prefers the one with more words, and then the one that starts
// later, which has less in its gaps.
fn keep_better(edit best: List<Size>?, other: [Size]) {
  if best is some(kept) and (kept.size, kept.first() else 0) >= (other.size, other.first() else 0) {
    return
  }

  best = copy other
}

// A gap may be empty, and one word may pass through several parts, as "reopened" does in
// "re{verb}ed".
fn needs_no_word(part: Part, previous: Str) -> Bool {
  match part {
    :gap => true
    :middle(own) => previous.contains(own)
    :ending(own) => previous.ends_with(own)
    :word(_) | :beginning(_) => false
  }
}

// Lines all of the phrase up with all of the parts, or with any stretch of them, and returns the
// positions that the parts supply.
fn line_up(phrase: [Text], parts: [Part], any_stretch: Bool) -> List<Size>? {
  // reached[n] is the best way for the words so far to get through the first n parts.
  var reached = List<List<Size>?>.filled(parts.size + 1, if any_stretch { some([]) } else { none })
  reached[0] = some([])
  for position in 0..=phrase.size {
    previous = phrase.get(position - 1) else ""
    for at, part in parts {
      if needs_no_word(part, previous) and reached[at] is some(way) {
        keep_better(edit reached[at + 1], copy way)
      }
    }

    word = phrase.get(position) else break
    var next = List<List<Size>?>.filled(parts.size + 1, none)
    for at, part in parts {
      way = reached[at] else continue
      match part {
        :gap => keep_better(edit next[at], way)
        :word(own) | :beginning(own) | :middle(own) | :ending(own) if word == own =>
          keep_better(edit next[at + 1], way + [position])
        :beginning(own) if word.starts_with(own) => keep_better(edit next[at + 1], way)
        :middle(own) if word.contains(own) => keep_better(edit next[at + 1], way)
        :ending(own) if word.ends_with(own) => keep_better(edit next[at + 1], way)
        else => {}
      }
    }

    reached = next
  }

  if not any_stretch { return reached[parts.size] }
  var best: List<Size>? = none
  for way in reached {
    if way is some(found) { keep_better(edit best, found) }
  }

  best
}

fn Phrase.count_meaningful(self, supplied: [Size]) -> Size {
  supplied.count(position => words.is_meaningful(@words[position]))
}

// A message that's mostly gaps, or a scrap such as "is not", fits many phrases by chance.
// README.md gives these limits, under "What counts as a quote".
fn Phrase.is_convinced_by(self, fit: Fit) -> Bool {
  count = fit.supplied.size
  has_substance = count >= 3 or @count_meaningful(fit.supplied) > 0
  is_complete = count == @words.size
  match fit.extent {
    :same => {
      has_one_value = @words.count(word => not words.is_number(word)) <= 2
      (is_complete and count > 0) or (has_substance and (count >= 2 or has_one_value or @has_colon))
    }
    :within_phrase => has_substance and count >= 2
    :within_message =>
      has_substance and count >= 2 and (is_complete or (count >= 3 and count * 2 > @words.size))
  }
}

fn Phrase.fit_as(self, pattern: Pattern, extent: Extent) -> Fit? {
  // These tests only save time, by ruling out most messages before they're lined up.
  parts = pattern.parts
  if extent == :within_message {
    shared = parts.count(
      part => part is :word(own) | :beginning(own) | :middle(own) | :ending(own)
        and @distinct.has(own)
    )
    if shared < 2 or shared * 2 <= @words.size { return none }
  } else if parts.any(part => part is :word(own) and not @distinct.has(own)) {
    return none
  }

  supplied = try match extent {
    :same => line_up(@words, parts, any_stretch: false)
    :within_phrase => line_up(@words, [Part.gap] + parts + [Part.gap], any_stretch: false)
    :within_message => line_up(@words, parts, any_stretch: true)
  }

  fit = Fit { supplied, extent }
  if @is_convinced_by(fit) { fit } else { none }
}

// Returns how a phrase that was in quotation marks fits a message, if it does.
pub fn Phrase.fit_quoted(self, pattern: Pattern) -> Fit? {
  @fit_as(pattern, :same)
    else @fit_as(pattern, :within_phrase)
    else @fit_as(pattern, :within_message)
}

// Returns where a whole message was pasted into a text. With no quotation marks to point it out, it
// takes more words, and closer together.
pub fn Phrase.fit_pasted(self, pattern: Pattern) -> Fit? {
  fit = try @fit_as(pattern, :within_phrase)
  [first, .., last] = fit.supplied else return none
  count = fit.supplied.size
  is_clear = count >= 4 and @count_meaningful(fit.supplied) >= 2 and last - first < count * 2
  if is_clear { fit } else { none }
}
