// Lemmas about what a message can print.
part of wording

proof fn own_words_are_printed(parts: [Part], part_count: Int, phrase: [Text], word_count: Int) {
  about prints(parts, part_count, phrase, word_count)

  require prints(parts, part_count, phrase, word_count)

  claim every at in 0..part_count {
    if parts[at] is :word(own) { phrase.has(own) }
  }
}

// Whatever prints some words has printed their beginning on the way.
proof fn beginning_is_printed(
  parts: [Part],
  part_count: Int,
  phrase: [Text],
  word_count: Int,
  size: Int,
) {
  require prints(parts, part_count, phrase, word_count), 0 <= size <= word_count
  claim any count in 0..=parts.size { prints(parts, count, phrase, size) }
  decreases part_count + word_count

  if size == word_count { return }
  if prints(parts, part_count, phrase, word_count - 1) {
    beginning_is_printed(parts, part_count, phrase, word_count - 1, size)
  } else if parts[part_count - 1] is :gap {
    beginning_is_printed(parts, part_count - 1, phrase, word_count, size)
  } else {
    beginning_is_printed(parts, part_count - 1, phrase, word_count - 1, size)
  }
}

spec fn spells(parts: [Part], phrase: [Text]) -> Bool {
  parts.size == phrase.size and every at, part in parts { part is :word(own) and own == phrase[at] }
}

proof fn words_print_themselves(parts: [Part], phrase: [Text], count: Int) {
  require spells(parts, phrase), 0 <= count <= parts.size
  claim prints(parts, count, phrase, count)

  if count > 0 { words_print_themselves(parts, phrase, count - 1) }
}

proof fn spelled_is_printed(parts: [Part], phrase: [Text]) {
  about spells(parts, phrase)

  require spells(parts, phrase)

  claim prints(parts, parts.size, phrase, phrase.size) and own_count(parts) == phrase.size

  words_print_themselves(parts, phrase, parts.size)
}
