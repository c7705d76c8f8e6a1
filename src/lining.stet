// Lines a phrase's words up with a message's parts, a word at a time.
part of wording

// Of two ways to line a phrase up, prefers the one with more words, and then the one that starts
// later, which has less in its gaps.
fn keep_better(edit best: List<Size>?, other: [Size]) {
  claim best is some(now) and now.size >= other.size and (now == other or best == old best)
  claim if old best is some(was) { best is some(now) and now.size >= was.size }

  if best is some(kept) and (kept.size, kept.first() else 0) >= (other.size, other.first() else 0) {
    return
  }

  best = copy other
}

// A gap may be empty, and one word may pass through several parts, as "reopened" does in
// "re{verb}ed".
fn needs_no_word(part: Part, previous: Str) -> Bool {
  match part {
    :gap => true
    :middle(own) => previous.contains(own)
    :ending(own) => previous.ends_with(own)
    :word(_) | :beginning(_) => false
  }
}

// Item n is the best way for the words so far to get through the first n parts.
type Ways = List<List<Size>?>

// If the first `part_count` parts print the words so far, there's a way that has all their own
// words.
spec fn is_reached(
  ways: [List<Size>?],
  parts: [Part],
  part_count: Int,
  phrase: [Text],
  word_count: Int,
) -> Bool {
  if 0 <= part_count <= parts.size and prints(parts, part_count, phrase, word_count) {
    part_count < ways.size
      and ways[part_count] is some(way)
      and way.size >= own_count(parts[..part_count])
  } else {
    true
  }
}

spec fn is_within(ways: [List<Size>?], word_count: Int) -> Bool {
  every each in ways {
    if each is some(way) { way.size <= word_count }
  }
}

// Takes each way through the parts that need no more words.
fn pass_gaps(edit ways: Ways, parts: [Part], phrase: [Text], position: Size) {
  proved require ways.size == parts.size + 1
    and position <= phrase.size
    and is_within(ways, position)
  proved require every count in 0..=parts.size {
    follows_empty_gap(parts, count, phrase, position)
      or is_reached(ways, parts, count, phrase, position)
  }

  claim ways.size == parts.size + 1 and is_within(ways, position)
  claim every count in 0..=parts.size { is_reached(ways, parts, count, phrase, position) }

  previous = phrase.get(position - 1) else ""
  for at, part in parts {
    if needs_no_word(part, previous) and ways[at] is some(way) {
      keep_better(edit ways[at + 1], copy way)
    }
  }
}

spec fn follows_empty_gap(parts: [Part], part_count: Int, phrase: [Text], word_count: Int) -> Bool {
  0 < part_count <= parts.size
    and parts[part_count - 1] is :gap
    and prints(parts, part_count - 1, phrase, word_count)
}

// Returns the ways that go on with the word at `position`.
fn pass_word(ways: Ways, parts: [Part], phrase: [Text], position: Size) -> Ways {
  proved require ways.size == parts.size + 1
    and position < phrase.size
    and is_within(ways, position)
  proved require every count in 0..=parts.size { is_reached(ways, parts, count, phrase, position) }
  claim result.size == parts.size + 1 and is_within(result, position + 1)
  claim every count in 0..=parts.size {
    follows_empty_gap(parts, count, phrase, position + 1)
      or is_reached(result, parts, count, phrase, position + 1)
  }

  word = phrase[position]
  var next = Ways.filled(parts.size + 1, none)
  for at, part in parts {
    invariant every count in 0..=at {
      follows_empty_gap(parts, count, phrase, position + 1)
        or is_reached(next, parts, count, phrase, position + 1)
        or (count == at and parts.get(at) is some(:gap) and prints(parts, at, phrase, position))
    }

    way = ways[at] else continue
    match part {
      :gap => keep_better(edit next[at], way)
      :word(own) | :beginning(own) | :middle(own) | :ending(own) if word == own =>
        keep_better(edit next[at + 1], way + [position])
      :beginning(own) if word.starts_with(own) => keep_better(edit next[at + 1], way)
      :middle(own) if word.contains(own) => keep_better(edit next[at + 1], way)
      :ending(own) if word.ends_with(own) => keep_better(edit next[at + 1], way)
      else => {}
    }
  }

  next
}

// Lines all of the phrase up with all of the parts, or with any stretch of them, and returns the
// positions that the parts supply.
fn line_up(phrase: [Text], parts: [Part], any_stretch: Bool) -> List<Size>? {
  claim if result is some(supplied) { supplied.size <= phrase.size }
  claim if not any_stretch and prints(parts, parts.size, phrase, phrase.size) {
    result is some(supplied) and supplied.size >= own_count(parts)
  }

  var reached = Ways.filled(parts.size + 1, if any_stretch { some([]) } else { none })
  reached[0] = some([])
  pass_gaps(edit reached, parts, phrase, 0)
  for position in 0..phrase.size {
    // No way to print the words so far has been missed.
    invariant every count in 0..=parts.size { is_reached(reached, parts, count, phrase, position) }

    reached = pass_word(reached, parts, phrase, position)
    pass_gaps(edit reached, parts, phrase, position + 1)
    if reached.all(way => way is none) {
      prove not prints(parts, parts.size, phrase, phrase.size) by {
        if prints(parts, parts.size, phrase, phrase.size) {
          beginning_is_printed(parts, parts.size, phrase, phrase.size, position + 1)
        }
      }

      return none
    }
  }

  if not any_stretch { return reached[parts.size] }
  var best: List<Size>? = none
  for way in reached {
    if way is some(found) { keep_better(edit best, found) }
  }

  best
}

// Returns the positions that the parts supply at the last place in the phrase that `is_wanted`
// accepts. Each place is judged as soon as it ends, since later words may stretch it.
fn find_last(phrase: [Text], message: [Part], is_wanted: fn([Size]) -> Bool) -> List<Size>? {
  parts = [Part.gap] + message + [Part.gap]
  var reached = Ways.filled(parts.size + 1, none), found: List<Size>? = none
  reached[0] = some([])
  pass_gaps(edit reached, parts, phrase, 0)
  for position in 0..phrase.size {
    reached = pass_word(reached, parts, phrase, position)
    pass_gaps(edit reached, parts, phrase, position + 1)
    if reached[parts.size] is some(way) and is_wanted(way) { found = way }
  }

  found
}
