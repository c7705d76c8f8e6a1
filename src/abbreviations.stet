// Learns what the short words in names stand for, from the comments near them. If `qty` is used
// beside "# the quantity in stock", then `qty` means "quantity" wherever it's used.
import ./codebase { Codebase }
import ./outline { Comment, Name }
import ./reasons { Meaning }
import ./words

// A comment is near a name if it's no more than this many lines away.
const near_lines = 2

// Words that begin longer ones, as "pay" begins "payroll", but that mean just themselves.
const whole_words = Set.of(words.split("""
  act add age air art ask back bad ban bank bar bill bin bit block book box bug buy call car card
  cart cash cat chart check class clean clear cost count cut day down end even exit fail fast field
  fill find fix flag form full hand head help high hold host item job key kind last left let line
  link list load lock log long look loop low mail main man map mark miss mode name net new next old
  open order pack pad part pass path pay pin plan play point port post print put raw read real red
  rest root round row run search send set ship shop short show sign sort start step stock stop sum
  tab tag task tax term test text top total unit user view wait word work
  """))

// These are near almost every comment, and would pick up a meaning from any of them.
const python_words = Set.of(words.split("arg bool cls dict init int iter len os re str sys"))

fn is_subsequence(short: Str, long: Str) -> Bool {
  var matched = 0
  for byte in long.bytes {
    if short.get(matched) == byte { matched += 1 }
  }

  matched == short.size
}

// Returns whether `short` is the beginning of `long`, like "inv", or its outline, like "amt".
fn abbreviates(short: Str, long: Str) -> Bool {
  if short.size < 3 or long.size < short.size + 2 or short[0] != long[0] { return false }
  if words.stem(short) == words.stem(long) { return false }
  if long.starts_with(short) { return short.last_bytes(1) is not "a" | "e" | "y" }
  not words.has_vowel(short[1..].trim_suffix("y"))
    and is_subsequence(short, long.trim_suffix("ing").trim_suffix("ed"))
}

// Returns what `short` may stand for in a comment: a word, or several whose initials it is.
fn expansions(short: Str, comment: [Text]) -> List<Text> {
  var found = List<Text>()
  for at, word in comment {
    if word[0] != short[0] or not words.is_meaningful(word) { continue }
    if abbreviates(short, word) { found.push(word) }

    run = comment[at..].first_items(short.size)
    is_initials = run.map(each => each[0]) == short.bytes
    if is_initials and run.all(each => each.size >= 3 and words.is_meaningful(each)) {
      found.push(run.join(" "))
    }
  }

  found
}

fn may_be_short(word: Str) -> Bool {
  word.size <= 6
    and word.is_ascii()
    and words.is_meaningful(word)
    and not words.is_number(word)
    and not whole_words.has(word)
    and not python_words.has(word)
}

type Lesson { short: Text, meaning: Meaning }

// Returns each meaning that the comments of one body suggest, once.
fn lessons_in(names: [Name], comments: [Comment], file: Size) -> List<Lesson> {
  var shorts_by_line = Map<Int, List<Text>>()
  for name in names {
    for word in words.split(name.text) {
      short = words.singular(word)
      if may_be_short(short) {
        shorts_by_line.get_or_insert(name.line, []).push_unique(short)
      }
    }
  }

  var found = List<Lesson>(), seen = Set<(Text, Text)>()
  for comment in comments {
    var nearby = Set<Text>()
    for line in comment.line - near_lines..=comment.last_line + near_lines {
      if shorts_by_line.get(line) is some(shorts) { nearby.extend(shorts) }
    }

    comment_words = words.split(comment.text)
    for short in nearby {
      for long in expansions(short, comment_words) {
        if seen.has((short, words.stem(long))) { continue }
        seen.add((short, words.stem(long)))
        found.push(Lesson { short, meaning: Meaning { long, file, line: comment.line } })
      }
    }
  }

  found
}

// The same letters may mean "invoice" in one file and "inventory" in another.
type Scope = function(Size) | file(Size) | everywhere

type Tally { meaning: Meaning, votes: Int }

pub type Glossary { tallies: Map<(Scope, Text), List<Tally>> = Map() }

fn Glossary.vote(edit self, scope: Scope, lesson: Lesson) {
  edit tallies = @tallies.get_or_insert((scope, lesson.short), [])
  stem = words.stem(lesson.meaning.long)
  if edit tallies.first_where(each => words.stem(each.meaning.long) == stem) is some(tally) {
    tally.votes += 1
  } else {
    tallies.push(Tally { meaning: lesson.meaning, votes: 1 })
  }
}

pub fn Glossary.new(codebase: Codebase) -> Glossary {
  var glossary = Glossary {}
  var outer_names = codebase.files.map(file => copy file.context.outside.names)
  for id, entry in codebase.entries {
    function = entry.function
    name = Name { text: function.name, line: function.line }
    outer_names[entry.file].push(name)
    for lesson in lessons_in(function.body.names + [name], function.body.comments, entry.file) {
      for scope in [Scope.function(id), :file(entry.file), :everywhere] {
        glossary.vote(scope, lesson)
      }
    }
  }

  for id, file in codebase.files {
    for lesson in lessons_in(outer_names[id], file.context.outside.comments, id) {
      for scope in [Scope.file(id), :everywhere] { glossary.vote(scope, lesson) }
    }
  }

  glossary
}

// Returns what a word stands for in a function: the commonest meaning in the nearest scope with
// any.
pub fn Glossary.meaning(self, word: Str, function: Size, file: Size) -> Meaning? {
  short = words.singular(word)
  for scope in [Scope.function(function), :file(file), :everywhere] {
    tallies = @tallies.get((scope, short)) else continue
    return tallies.min_by(tally => -tally.votes)?.meaning
  }

  none
}
