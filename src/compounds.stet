// Matches words that one side runs together and the other doesn't, such as a ticket's "invoice" and
// `sendinvoice`, or a ticket's "login" and `log_in`.
import ./codebase { Codebase }
import ./words

const min_part_size = 3

// The stems that the source uses, in prose and anywhere at all.
pub type Vocabulary { in_prose: Set<Text> = Set(), known: Set<Text> = Set() }

fn add_stems(edit stems: Set<Text>, text: Str) {
  for word in words.split(text) {
    if words.is_meaningful(word) { stems.add(words.stem(word)) }
  }
}

pub fn Vocabulary.new(codebase: Codebase) -> Vocabulary {
  var in_prose = Set<Text>(), known = Set<Text>()
  for entry in codebase.entries {
    body = entry.function.body
    for comment in body.comments { add_stems(edit in_prose, comment.text) }
    for message in body.messages { add_stems(edit in_prose, message.text()) }
    for name in body.names { add_stems(edit known, name.text) }
    add_stems(edit known, entry.function.full_name())
  }

  known.add_all(in_prose)
  Vocabulary { in_prose, known }
}

// Returns the two known words that a word is made of, or nothing. One that the authors write in
// their prose, such as "password", is a word of its own.
pub fn Vocabulary.halves(self, word: Str) -> List<Text> {
  if not word.is_ascii() or words.is_number(word) or @in_prose.has(words.stem(word)) { return [] }
  for at in min_part_size..=word.size - min_part_size {
    halves: List<Text> = [word[..at], word[at..]]
    if halves.all(half => @known.has(words.stem(half))) { return halves }
  }

  []
}

// Returns each pair of neighbors in a name, run together.
pub fn joined(parts: [Text]) -> List<Text> {
  var pairs = List<Text>()
  for at in 1..parts.size { pairs.push(parts[at - 1] + parts[at]) }
  pairs
}

// Returns a ticket's words, and also "paypal" if it has "PayPal".
fn ticket_words(ticket: Str) -> List<Text> {
  words.split(ticket) + words.split_ignoring_case(ticket)
}

const particles = words.split("in out on off up down back")

// A word and the particle after it, which is what "log in", "logging in", "login" and
// `logged_in` have in common.
pub data Phrasal { root: Text, particle: Text }

// Returns the phrasal that a word may be, run together.
pub fn phrasal_in(word: Str) -> Phrasal? {
  particles
    .filter_map(particle => {
      Phrasal { root: words.strict_stem(try words.singular(word).strip_suffix(particle)), particle }
    })
    .first()
}

fn ticket_phrasals(ticket: Str) -> List<Phrasal> {
  parts = words.split(ticket)
  var found = List<Phrasal>()
  for at in 1..parts.size {
    (word, particle) = (parts[at - 1], parts[at])

    // These two are filler, though their plain forms aren't.
    if particles.has(particle) and (words.is_meaningful(word) or word[..] is "keeps" | "regards") {
      found.push(Phrasal { root: words.strict_stem(word), particle })
    }
  }

  found
}

// The ticket has the word, or has it as a phrasal.
pub spec fn says(ticket: Str, word: Str) -> Bool {
  ticket_words(ticket).has(word)
    or (phrasal_in(word) is some(phrasal) and ticket_phrasals(ticket).has(phrasal))
}

// Returns a ticket's words, and then the source's spellings of each of its phrasals, with the
// plain one first. Only the source can tell that "timed out" is "timeout" and not "timout".
pub fn words_to_find(ticket: Str, source_stems: [Text]) -> List<Text> {
  claim every word in result { says(ticket, word) }

  phrasals = Set.of(ticket_phrasals(ticket))

  // The stem of "signoff" has lost an f.
  spellings = source_stems
    .map(stem => if stem.ends_with("of") { stem + "f" } else { copy stem })
    .filter(word => phrasal_in(word) is some(phrasal) and phrasals.has(phrasal))
    .sorted_by(word => word.size)
  ticket_words(ticket)
    + phrasals.keys().flat_map(phrasal => spellings.filter(word => phrasal_in(word) == phrasal))
}
