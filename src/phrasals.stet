// Recognizes a pair such as "logging in", whether it's two words or run together.
import ./words

const particles = words.split("in out on off up down back")

// A word and the particle after it, which is what "log in", "logging in", "login" and
// `logged_in` have in common.
pub data Phrasal { root: Text, particle: Text }

// Returns the phrasal that a word may be, run together.
pub fn in_word(word: Str) -> Phrasal? {
  singular = words.singular(word)
  for particle in particles {
    first = singular.strip_suffix(particle) else continue
    return Phrasal { root: words.phrasal_root(first), particle }
  }

  none
}

// Returns the phrasals that a text has as two words.
pub fn in_text(text: Str) -> List<Phrasal> {
  parts = words.split(text)
  var found = List<Phrasal>()
  for at in 1..parts.size {
    (first, particle) = (parts[at - 1], parts[at])
    if particles.has(particle) and words.may_start_phrasal(first) {
      found.push(Phrasal { root: words.phrasal_root(first), particle })
    }
  }

  found
}
