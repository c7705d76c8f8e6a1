// Which functions have each word, and what sharing a word with a ticket is worth.
import ./abbreviations { Glossary }
import ./codebase { Codebase, File }
import ./compounds { Vocabulary }
import ./outline { Function, Line }
import ./phrasals { Phrasal }
import ./reasons { Meaning, Place, Reason, SharedWord, Sighting }
import ./terms
import ./words

// A function with more words than this is long.
const usual_word_count = 40.0

// What an abbreviation stands for is a guess, so it counts for less than the word written out.
const abbreviation_weight = 0.8

type Posting { function: Size, sighting: Sighting, weight: F64 }

pub type Index { function_count: Size, by_stem: Map<Text, List<Posting>> }

type Passage { text: Text, place: Place, line: Line }

fn passages(function: Function, file: File) -> List<Passage> {
  line = function.line
  var found: List<Passage> = [Passage { text: function.name, place: :name, line }]
  for owner in function.owners { found.push(Passage { text: owner, place: :owner, line }) }
  if file.module().last() is some(text) { found.push(Passage { text, place: :file, line }) }

  body = function.body
  found += body.messages.map(it => Passage { text: it.text(), place: :message, line: it.line })
  found += body.comments.map(it => Passage { text: it.text, place: :comment, line: it.line })
  found += body.names.map(it => Passage { text: it.text, place: :code, line: it.line })
  found
}

// The words of one function, by their stems. `word_count` leaves out the ones that were derived.
type Sightings { by_stem: List<(Text, Sighting)> = [], word_count: Size = 0 }

fn Sightings.add(edit self, word: Str, sighting: Sighting) {
  if words.is_meaningful(word) { @by_stem.push((words.stem(word), sighting)) }
}

fn Sightings.add_passage(
  edit self,
  passage: Passage,
  vocabulary: Vocabulary,
  meaning_of: fn(Str) -> Meaning?,
) {
  parts = words.split(passage.text)
  @word_count += parts.count(word => words.is_meaningful(word))
  sighting = Sighting { written: passage.text, place: passage.place, line: passage.line }
  if passage.place is :message | :comment {
    for word in parts {
      @add(word, Sighting { written: word, place: passage.place, line: passage.line })
    }

    return
  }

  for word in compounds.joined(parts) { @add(word, sighting) }
  for word in parts + parts.flat_map(part => vocabulary.halves(part)) {
    @add(word, sighting)
    meaning = meaning_of(word) else continue
    for long in words.split(meaning.long) {
      @add(long, Sighting { ..sighting, short_for: meaning })
    }
  }
}

fn weight_of(sighting: Sighting, word_count: Size) -> F64 {
  length = max(F64(word_count) / usual_word_count, 1.0)
  certainty = if sighting.short_for is none { 1.0 } else { abbreviation_weight }
  sighting.place.weight * certainty
    / (if sighting.place.is_in_body { length.pow(0.3) } else { 1.0 })
}

pub fn Index.new(codebase: Codebase) -> Index {
  glossary = Glossary(codebase)
  vocabulary = Vocabulary(codebase)
  var by_stem = Map<Text, List<Posting>>()
  for function, entry in codebase.entries {
    var found = Sightings {}
    for passage in passages(entry.function, codebase.files[entry.file]) {
      found.add_passage(passage, vocabulary, word => glossary.meaning(word, function, entry.file))
    }

    // A word counts once in a function, at the place where it counts most.
    for (stem, sighting) in found.by_stem {
      weight = weight_of(sighting, found.word_count)
      edit postings = by_stem.get_or_insert(stem, [])
      if postings.last() is some(earlier) and earlier.function == function {
        if earlier.weight >= weight { continue }
        _ = postings.pop()
      }

      postings.push(Posting { function, sighting, weight })
    }
  }

  Index { function_count: codebase.entries.size, by_stem }
}

// Returns the points for a word that `sharing` of the functions have, before its place is weighed.
fn Index.rarity(self, sharing: Size) -> F64 {
  10.0 * (1.0 + F64(@function_count) / F64(sharing)).ln()
}

// Rounds up, so that anything that matches is worth a point.
fn whole_points(points: F64) -> Int {
  points.ceil().to_int() else panic("points come from the logarithm of a count")
}

// Returns the words of the ticket that each function has, with the most telling first.
pub fn Index.shared_words(self, ticket: Str) -> List<List<Reason>> {
  // Sharing a word never passes for a quote, and no word is made up.
  claim every reasons in result {
    every reason in reasons {
      reason.why is :word(found) and terms.says(ticket, found.word)
    }
  }

  var evidence = List.filled(@function_count, List<Reason>()), counted = Set<(Size, Phrasal)>()
  for stem, term in terms.to_find(ticket, Set.of(@by_stem.keys())) {
    postings = @by_stem[stem]
    for posting in postings {
      // A function may spell a phrasal in several ways, and only the first counts.
      if term.phrasal is some(phrasal) and not counted.add((posting.function, phrasal)) { continue }

      points = whole_points(@rarity(postings.size) * posting.weight)
      shared = SharedWord {
        word: term.word,
        sighting: posting.sighting,
        function_count: postings.size,
      }

      evidence[posting.function].push(Reason { points, why: :word(shared) })
    }
  }

  for edit reasons in evidence { reasons.sort_by(reason => -reason.points) }
  evidence
}
