// Matches words that one side runs together and the other doesn't, such as a ticket's "invoice" and
// `sendinvoice`, or a ticket's "login" and `log_in`.
import ./codebase { Codebase }
import ./words

const min_part_size = 3

// The stems that the source uses, in prose and anywhere at all.
pub type Vocabulary { in_prose: Set<Text> = Set(), known: Set<Text> = Set() }

fn add_stems(edit stems: Set<Text>, text: Str) {
  for word in words.split(text) {
    if words.is_meaningful(word) { stems.add(words.stem(word)) }
  }
}

pub fn Vocabulary.new(codebase: Codebase) -> Vocabulary {
  var in_prose = Set<Text>(), known = Set<Text>()
  for entry in codebase.entries {
    body = entry.function.body
    for comment in body.comments { add_stems(edit in_prose, comment.text) }
    for message in body.messages { add_stems(edit in_prose, message.text()) }
    for name in body.names { add_stems(edit known, name.text) }
    add_stems(edit known, entry.function.full_name())
  }

  known.add_all(in_prose)
  Vocabulary { in_prose, known }
}

// Returns the two known words that a word is made of, or nothing. One that the authors write in
// their prose, such as "password", is a word of its own.
pub fn Vocabulary.halves(self, word: Str) -> List<Text> {
  if not word.is_ascii() or words.is_number(word) or @in_prose.has(words.stem(word)) { return [] }
  for at in min_part_size..=word.size - min_part_size {
    halves: List<Text> = [word[..at], word[at..]]
    if halves.all(half => @known.has(words.stem(half))) { return halves }
  }

  []
}

// Returns each pair of neighbors in a name, run together.
pub fn joined(parts: [Text]) -> List<Text> {
  var pairs = List<Text>()
  for at in 1..parts.size { pairs.push(parts[at - 1] + parts[at]) }
  pairs
}
