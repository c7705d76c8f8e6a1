// Turns names and prose into words that can be compared. A ticket and the source both go through
// here, so that "printing invoices" meets `printInvoice`.
import text_search
import unicode

type Kind = lower | upper | digit | ideograph | accent | separator

// People type whichever of these their keyboard makes easy.
pub fn is_apostrophe(c: Char) -> Bool { c is '\'' | '’' | '‘' | '´' | '`' | 'ʼ' | '′' | '＇' }

fn kind_of(c: Char) -> Kind {
  if c is 'a'..='z' { return :lower }
  if c is 'A'..='Z' { return :upper }
  if c is '0'..='9' { return :digit }
  if Int(c) < 128 or is_apostrophe(c) { return :separator }
  if unicode.is_digit(c) { return :digit }
  if unicode.category(c) is :nonspacing_mark | :spacing_mark { return :accent }
  if not unicode.is_letter(c) { return :separator }

  if unicode.char_width(c) == 2 { return :ideograph }
  if unicode.is_upper(c) { :upper } else { :lower }
}

pub fn is_word_char(c: Char) -> Bool { kind_of(c) != :separator }

// Returns whether the character's neighbor may be part of the same word.
pub fn continues_word(c: Char) -> Bool { kind_of(c) is not :separator | :ideograph }

// Chinese and Japanese have no spaces, so each of their characters is a word.
table starts_word(before: Kind, here: Kind, after: Kind, at_capitals: Bool) -> Bool {
  :digit           | :digit           | _      | _    => false
  :lower           | :upper           | _      | true => true
  :upper           | :upper           | :lower | true => true
  :lower or :upper | :lower or :upper | _      | _    => false
  _                | _                | _      | _    => true
}

fn split_at(text: Str, at_capitals: Bool) -> List<Text> {
  claim every word in result { not word.is_empty() }

  chars = text.char_list()
  kinds = chars.map(c => kind_of(c))
  var found = List<Text>(), before = Kind.separator
  for at, c in chars {
    here = kinds[at]
    var after = kinds.get(at + 1) else Kind.separator
    if here == :accent {
      if before != :separator { found[found.size - 1].push_char(c) }
      continue
    }

    if is_apostrophe(c) and before is :lower | :upper and after is :lower | :upper { continue }

    // The s of "PDFs" is a plural, and doesn't make "Fs" a word.
    if chars.get(at + 1) == 's' and kinds.get(at + 2) != :lower { after = :separator }

    if here != :separator {
      if starts_word(before, here, after, at_capitals) { found.push("") }
      found[found.size - 1].push_char(c)
    }

    before = here
  }

  var folded =
    found.map(word => if word.is_ascii() { word.lower_ascii() } else { text_search.fold(word) })

  // Arabic's stretching stroke is a letter, and folding leaves nothing of it.
  folded.retain(word => not word.is_empty())
  folded
}

// Returns the words in lower case, without accents or apostrophes. Compound names come apart.
pub fn split(text: Str) -> List<Text> { split_at(text, at_capitals: true) }

// Like `split`, but gives the same words however the text is capitalized.
pub fn split_ignoring_case(text: Str) -> List<Text> { split_at(text, at_capitals: false) }

pub fn is_number(word: Str) -> Bool { word.bytes.all(byte => byte.is_digit()) }

const plain_filler = Set.of(split("""
  a about after again all also always am an and another any anyone anything are arent as at be
  because been before being both but by can cannot cant could couldnt dear did didnt do does doesnt
  doing dont each either even ever every for from get gets getting go goes going got had has hasnt
  have havent having he hello her here hi him his how however i if im in into is isnt it its ive
  just me might more most much must my never no nor not nothing now of off on only or other
  our out over please really said same say saying says seem seems self she should shouldnt
  since so some someone something still such than thank thanks that thats the their them then there
  theres these they this those though to today too tried tries try trying until up us very was wasnt
  we went were werent what whats when whenever where whether which while who why will with wont
  would wouldnt yesterday yet you your
  """))

// These are filler in "it keeps failing" and "kind regards", though their plain forms aren't.
const filler_forms = Set.of(split("keeps regards"))

const filler = plain_filler.union(filler_forms)

pub fn is_filler(word: Str) -> Bool { filler.has(word) }

fn is_single_letter(word: Str) -> Bool {
  word.char_count() == 1 and word.char_list().all(c => kind_of(c) != :ideograph)
}

// Returns whether a word can say anything about which function is meant. Short numbers are usually
// amounts or dates, while longer ones may be error codes.
pub fn is_meaningful(word: Str) -> Bool {
  word.size >= (if is_number(word) { 3 } else { 2 })
    and not is_single_letter(word)
    and not is_filler(word)
}

// Every form of a meaningful word may, so "keeps up" is a phrasal as "keep up" is.
pub fn may_start_phrasal(word: Str) -> Bool { is_meaningful(word) or filler_forms.has(word) }

table regular_form(word: Str) -> Str? {
  "bought"                  => "buy"
  "broke" or "broken"       => "break"
  "built"                   => "build"
  "chose" or "chosen"       => "choose"
  "embedded" or "embedding" => "embed"
  "found"                   => "find"
  "froze" or "frozen"       => "freeze"
  "hidden"                  => "hide"
  "ids"                     => "id"
  "lost"                    => "lose"
  "paid" or "payment"       => "pay"
  "ran"                     => "run"
  "sent"                    => "send"
  "shown"                   => "show"
  "sold"                    => "sell"
  "used" or "using"         => "use"
  "wrote" or "written"      => "write"
  else                      => none
}

const vowels = ascii_set("aeiouy")

pub fn has_vowel(word: Str) -> Bool { word.find_in(vowels) is not none }

// Returns the word without the ending, if that leaves a syllable of at least `min_size` bytes.
fn without(word: Str, ending: Str, min_size: Int) -> Str? {
  rest = try word.strip_suffix(ending)
  if rest.size >= min_size and has_vowel(rest) { rest } else { none }
}

pub fn singular(word: Str) -> Str {
  is_plural = word.size > 3 and not ["ss", "us", "sis"].any(ending => word.ends_with(ending))
  if is_plural { word.trim_suffix("s") } else { word }
}

// Returns whether the last letter is one that some forms of the word lack, as in "shipp(ed)" and
// "menus". A short word such as "fill" has its double letter in every form, and isn't "fil(e)".
fn has_spare_letter(root: Str) -> Bool {
  if root.size <= 3 or (root.size == 4 and root.last_bytes(2) is "ll" | "ss" | "ff") {
    return false
  }

  root[root.size - 1] == root[root.size - 2] or root.ends_with("us") or root.ends_with("ias")
}

// Returns what the English forms of a word have in common. It needn't be a word itself. Whole
// words are always compared by this.
pub fn stem(word: Str) -> Text {
  if is_number(word) or not word.is_ascii() { return word }
  var root = regular_form(singular(word)) else singular(word)
  if not root.ends_with("eed") {
    root = without(root, "ing", 3) else without(root, "ed", 3) else root
  }

  root = without(root, "ment", 4) else without(root, "ion", 5) else without(root, "e", 3) else root
  if has_spare_letter(root) { root = root[..root.size - 1] }
  if without(root, "y", 3) is some(rest) { rest + "i" } else { root }
}

// Returns a word that has this stem, and that ends in the particle if the stem's own word did. Only
// "off" has a spare letter, which "signoff" loses.
pub fn word_with_stem(stemmed: Str) -> Text {
  if stemmed.ends_with("of") { stemmed + "f" } else { stemmed }
}

// Forms whose endings `stem` leaves on, since they look like "speed", "shed" and "thing".
table unclear_form(word: Str) -> Str? {
  "aged" or "aging" => "age"
  "agreed"          => "agree"
  "died" or "dying" => "die"
  "freed"           => "free"
  "tied" or "tying" => "tie"
  else              => none
}

// Does the job of `stem` for the first half of a phrasal, and for nothing else. Cutting a particle
// off a word leaves many false halves, so here a word of one syllable keeps its silent e. "timing"
// gives "time", and "late in" isn't taken for "latin".
pub fn phrasal_root(word: Str) -> Text {
  form = unclear_form(word) else regular_form(singular(word)) else word
  root = stem(form)
  is_short = root.find_in(vowels) == root.size - 2 and not "aeiouwxy".contains(root.last_bytes(1))
  if is_short and form.get(root.size) is some('e' | 'i') { root + "e" } else { root }
}
