// Pairs up the quotation marks in a text.
import ./words

pub type Mark = double | single | single_angle | backtick

// People and their mail programs mix straight and curly marks, so neither says which end it's at.
pub table mark_of(c: Char) -> Mark? {
  '"' or '“' or '”' or '„' or '«' or '»' or '「' or '」' or '『' or '』' => :double
  '\'' or '‘' or '’' or '‚' => :single
  '‹' or '›'                => :single_angle
  '`'                       => :backtick
  else                      => none
}

fn looks_like_start(before: Char, after: Char) -> Bool {
  (before.is_space() or before is '(' | '[')
    and not (after.is_space() or after is '.' | ',' | ';' | ')' | '!' | '?')
}

// The marks in `the users' page`, `a 5" label` and `Home » Orders` don't start anything.
fn may_start(before: Char, c: Char, after: Char) -> Bool {
  if mark_of(c) == :single { return not words.continues_word(before) }
  if c is '»' | '›' { return not after.is_space() }
  not (c is '"' | '”' and before.is_digit()) or words.is_word_char(after)
}

pub fn text_of(chars: [Char]) -> Text { chars.map(c => "{c}").join("") }

// The positions of a quote's marks.
pub data Span { start: Size, end: Size }

pub fn Span.text_in(self, chars: [Char]) -> Text { text_of(chars[@start + 1..@end]) }

// Returns the quotes at every depth, in the order that they end.
pub fn pairs_in(chars: [Char]) -> List<Span> {
  var open = List<(Mark, Size)>(), pairs = List<Span>()
  for at, c in chars {
    mark = mark_of(c) else continue
    before = chars.get(at - 1) else ' '
    after = chars.get(at + 1) else ' '
    if words.is_apostrophe(c) and words.continues_word(before) and words.continues_word(after) {
      continue
    }

    // Marks are doubled by people who type ''this'', and by exports to CSV.
    follows_start = open.last()?.1 == at - 1 and words.is_word_char(after)
    is_start = follows_start or looks_like_start(before, after)
    if not is_start and open.find_last_where(each => each.0 == mark) is some(depth) {
      pairs.push(Span { start: open[depth].1, end: at })
      open.truncate(depth)
    } else if may_start(before, c, after) {
      open.push((mark, at))
    }
  }

  pairs
}

// Returns each outer quote, with the innermost ones in it.
pub fn spans_in(chars: [Char]) -> List<(Span, List<Span>)> {
  var spans = List<(Span, List<Span>)>()
  for pair in pairs_in(chars) {
    inside = spans.split_off(spans.partition_point(((span, _)) => span.start < pair.start))
    innermost = inside.flat_map(((span, inner)) => if inner.is_empty() { [span] } else { inner })
    spans.push((pair, innermost))
  }

  spans
}
