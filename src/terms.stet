// Works out which words to look for in the source, for a ticket.
import ./phrasals { Phrasal }
import ./words

// A word to look for. Those with the same `phrasal` are spellings of one thing.
pub data Term { word: Text, phrasal: Phrasal? }

fn Term.new(word: Str) -> Term {
  claim result.word == word and result.phrasal == phrasals.in_word(word)

  Term { word, phrasal: phrasals.in_word(word) }
}

// Returns a ticket's words, and also "paypal" if it has "PayPal".
fn ticket_words(ticket: Str) -> List<Text> {
  words.split(ticket) + words.split_ignoring_case(ticket)
}

// The ticket has the word, or has it as a phrasal.
pub spec fn says(ticket: Str, word: Str) -> Bool {
  ticket_words(ticket).has(word)
    or (phrasals.in_word(word) is some(phrasal) and phrasals.in_text(ticket).has(phrasal))
}

// Returns the source's spellings of each phrasal, with the plain one first. Only the source can
// tell that "timed out" is "timeout" and not "timout".
fn spellings(wanted: Set<Phrasal>, source_stems: Set<Text>) -> List<Term> {
  claim every term in result { phrasals.in_word(term.word) is some(it) and wanted.has(it) }

  var found = List<Term>()
  for stem in source_stems {
    invariant every term in found { phrasals.in_word(term.word) is some(it) and wanted.has(it) }

    term = Term(words.word_with_stem(stem))
    if term.phrasal is some(phrasal) and wanted.has(phrasal) { found.push(term) }
  }

  found.sort_by(term => term.word.size)
  wanted.keys().flat_map(phrasal => found.filter(term => term.phrasal == phrasal))
}

// Returns the word's stem, if it can match the source and isn't taken.
fn new_stem(word: Str, source_stems: Set<Text>, by_stem: Map<Text, Term>) -> Text? {
  if not words.is_meaningful(word) { return none }
  stem = words.stem(word)
  if source_stems.has(stem) and not by_stem.has(stem) { stem } else { none }
}

// Returns the ticket's words that the source has, and then the spellings of its phrasals, by their
// stems.
pub fn to_find(ticket: Str, source_stems: Set<Text>) -> Map<Text, Term> {
  claim every _, term in result { says(ticket, term.word) }

  spelled = spellings(Set.of(phrasals.in_text(ticket)), source_stems)
  typed = ticket_words(ticket)
  var by_stem = Map<Text, Term>()
  for word in typed {
    invariant every _, each in by_stem { typed.has(each.word) }

    if new_stem(word, source_stems, by_stem) is some(stem) { by_stem[stem] = Term(word) }
  }

  for term in spelled {
    if new_stem(term.word, source_stems, by_stem) is some(stem) { by_stem[stem] = term }
  }

  by_stem
}
