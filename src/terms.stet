// Works out which words to look for in the source, for a ticket.
import ./phrasals { Phrasal }
import ./words

// A word to look for. Those with the same `phrasal` are spellings of one thing.
pub data Term { word: Text, phrasal: Phrasal? }

fn Term.new(word: Str) -> Term {
  claim result.word == word and result.phrasal == phrasals.in_word(word)

  Term { word, phrasal: phrasals.in_word(word) }
}

// Returns a ticket's words, and also "paypal" if it has "PayPal".
fn ticket_words(ticket: Str) -> List<Text> {
  words.split(ticket) + words.split_ignoring_case(ticket)
}

// The ticket has the word, or has it as a phrasal.
pub spec fn says(ticket: Str, word: Str) -> Bool {
  ticket_words(ticket).has(word)
    or (phrasals.in_word(word) is some(phrasal) and phrasals.in_text(ticket).has(phrasal))
}

// A log repeats its words many times, and each is only read once.
fn typed_in(ticket: Str) -> List<Term> {
  claim every term in result { ticket_words(ticket).has(term.word) }

  var found = List<Term>()
  for word in Set.of(ticket_words(ticket)) { found.push(Term(word)) }
  found
}

// Returns the source's spellings of each of the ticket's phrasals, with the plain one first. Only
// the source can tell that "timed out" is "timeout" and not "timout".
fn spellings(ticket: Str, source_stems: [Text]) -> List<Term> {
  claim every term in result { says(ticket, term.word) }

  wanted = Set.of(phrasals.in_text(ticket))
  var found = List<Term>()
  for stem in source_stems {
    invariant every term in found { says(ticket, term.word) }

    term = Term(words.word_with_stem(stem))
    if term.phrasal is some(phrasal) and wanted.has(phrasal) { found.push(term) }
  }

  found.sort_by(term => term.word.size)
  wanted.keys().flat_map(phrasal => found.filter(term => term.phrasal == phrasal))
}

// Keeps the first meaningful term with each stem.
fn by_stem(terms: [Term]) -> Map<Text, Term> {
  claim every _, kept in result { terms.has(kept) }

  var found = Map<Text, Term>()
  for term in terms {
    if not words.is_meaningful(term.word) { continue }
    stem = words.stem(term.word)
    if not found.has(stem) { found[stem] = term }
  }

  found
}

// Returns the ticket's words, and then the spellings of its phrasals, by their stems.
pub fn to_find(ticket: Str, source_stems: [Text]) -> Map<Text, Term> {
  claim every _, term in result { says(ticket, term.word) }

  by_stem(typed_in(ticket) + spellings(ticket, source_stems))
}
