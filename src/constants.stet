// Works out which constants' messages a function can read.
import ./classes { ClassId, Classes }
import ./codebase { File }
import ./holders { Holder, Holders }
import ./key_rules { KeyRule }
import ./outline { Key, Message, Read, Source, Use }

pub type Constants {
  holders: Holders,
  classes: Classes,
  fields: Set<Text>,  // the attributes that an object may have its own value for
  followed: Map<Size, List<Set<Size>>> = Map(),  // what each of a holder's sources leads to
}

pub fn Constants.new(files: [File], package: Str) -> Constants {
  classes = Classes(files, package)
  Constants {
    holders: Holders(files, package, classes.exceptions(files)),
    classes,
    fields: Set.of(files.flat_map(file => file.context.fields)),
  }
}

// Returns what each of a constant's sources leads to. One that goes round in a circle, as in
// `TEXTS = TEXTS[language]`, only sees those before it.
fn Constants.follow_sources(edit self, id: Size) -> List<Set<Size>> {
  if not @followed.has(id) {
    @followed[id] = []
    for source in copy @holders.all[id].constant.sources {
      reached = @follow(@spellings_of(source.read, @holders.all[id].file), source.read.keys).reached
      @followed[id].push(reached)
    }
  }

  @followed[id]
}

fn supplies(source: Source, key: Key) -> Bool {
  key.text() is none or not source.replaced.any(each => each.text() == key.text())
}

// Returns the constants, and all the others that they may have this key's entry from.
fn Constants.with_sources(edit self, ids: Set<Size>, key: Key) -> Set<Size> {
  var found = Set<Size>(), pending = ids.keys().reversed()
  while pending.pop() is some(id) {
    if found.has(id) { continue }
    found.add(id)
    for at, reached in @follow_sources(id) {
      if supplies(@holders.all[id].constant.sources[at], key) { pending += reached.keys() }
    }
  }

  found
}

// A name, and those that have followed it so far. A module isn't a holder, and nor are most
// classes, so the constants in one are only found this way.
type Spelling { use: Use, file: Size, rest: List<Text> = [] }

fn Spelling.followed_by(self, keys: [Key]) -> Spelling? {
  var rest = copy @rest
  for key in keys { rest.push(try key.text()) }
  Spelling { ..self, rest }
}

fn spelling_of(class: ClassId, use: Use, take rest: List<Text> = []) -> Spelling {
  Spelling { use: Use { ..use, targets: [:own(class.1)] }, file: class.0, rest }
}

// An object is read as its class is. What any other call returns isn't known.
fn Constants.spellings_of(self, read: Read, file: Size) -> List<Spelling> {
  if not read.is_called { return [Spelling { use: read.use, file }] }
  class = @classes.find(read.use, file) else return []
  [spelling_of(class, read.use)]
}

fn Constants.spellings_for(self, holder: Holder, key: Key) -> List<Spelling> {
  holder.constant.sources.filter(source => supplies(source, key)).flat_map(source => {
    @spellings_of(source.read, holder.file).filter_map(each => each.followed_by(source.read.keys))
  })
}

fn Constants.names_class(self, spellings: [Spelling]) -> Bool {
  spellings.any(each => @classes.find(each.use, each.file, each.rest) is not none)
}

// Whether the constant is an object of one of the tool's classes, or a second name for one.
fn Constants.has_class(self, holder: Holder, key: Key) -> Bool {
  @names_class(@spellings_for(holder, key))
}

// Whether the key may find one of an object's arguments in place of its class's text, as it does
// in Page(title="Orders").title. The arguments are the object's only parts.
fn Constants.may_be_argument(self, key: Key, holder: Holder) -> Bool {
  key is :attribute(name)
    and @fields.has(name)
    and not holder.constant.parts.is_empty()
    and @has_class(holder, key)
}

fn Constants.find_all(self, spellings: [Spelling]) -> List<Size> {
  spellings.filter_map(each => @holders.find(each.use, each.file, each.rest))
}

// How far a read has got through its keys.
type Walk {
  spellings: List<Spelling>,
  reached: Set<Size>,  // the holders that it may give

  // Those that it had come to at the last key that ruled any out. Messages are taken from these, so
  // that ERRORS[code] has them "from ERRORS".
  narrowed: Set<Size>,

  // Whether `reached` has several values for one that's really read. Then a literal key that none
  // of them has finds nothing. Before that, the key must be there, so it may be any entry.
  has_guessed: Bool,
}

// Chooses the rule for a key, once the walk has reached all that's written with that key.
fn Constants.rule_for(self, key: Key, holders: [Holder], walk: Walk) -> KeyRule {
  if walk.has_guessed and key is :literal(_) { return :after_guess }
  if not walk.reached.is_empty() {
    if walk.has_guessed { return :after_guess }
    return if holders.any(holder => @may_be_argument(key, holder)) { :argument } else { :entry }
  }

  if holders.is_empty() or @names_class(walk.spellings) { return :namespace }

  // An object's attribute isn't the object, or texts.other.LATE would be texts.LATE.
  if key is :attribute(_) and not holders.any(holder => @has_class(holder, key)) {
    return :member_value
  }

  :any_entry
}

fn Constants.step(edit self, edit walk: Walk, key: Key) {
  ids = @with_sources(walk.reached, key)
  holders = ids.map(id => @holders.all[id])
  walk.spellings += holders.flat_map(holder => @spellings_for(holder, key))
  walk.spellings = walk.spellings.filter_map(each => each.followed_by([key]))
  walk.reached =
    Set.of(holders.flat_map(holder => holder.parts_named(key)) + @find_all(walk.spellings))

  rule = @rule_for(key, holders, walk)
  walk.reached.extend(rule.fallback(key, holders))
  if rule.narrows { walk.narrowed = walk.reached }
  if rule.is_guess { walk.has_guessed = true }
}

// Follows some names through the keys after them.
fn Constants.follow(
  edit self,
  take spellings: List<Spelling>,
  keys: [Key],
  has_guessed: Bool = false,
) -> Walk {
  reached = Set.of(@find_all(spellings))
  var walk = Walk { spellings, reached, narrowed: reached, has_guessed }
  for key in keys { @step(edit walk, key) }
  walk
}

// Returns the holders whose messages a read gives. For self.text, which subclass `self` belongs to
// is a guess.
fn Constants.read_by(edit self, read: Read, file: Size) -> List<Size> {
  found = @follow(@spellings_of(read, file), read.keys).narrowed.keys()
  attribute = read.of_self else return found
  overrides = @classes.below([(file, attribute.owner)])
    .map(class => spelling_of(class, read.use, [attribute.name]))
  found + @follow(overrides, read.keys, has_guessed: true).narrowed.keys()
}

// A holder to visit, and the name that its messages are "from". A part has none, since its
// messages come with the whole's, and it's only visited for its sources.
type Visit { id: Size, origin: Text? }

fn Constants.as_whole(self, id: Size) -> Visit {
  Visit { id, origin: @holders.all[id].constant.name }
}

// An exception has no messages but its variables', which are from the classes that set them.
fn Constants.variables_of(edit self, exception: ClassId) -> List<Visit> {
  @classes.variables(exception).map(variable => {
    (file, name) = variable.owner
    Visit { id: @holders.id_of(file, variable.constant), origin: name }
  })
}

fn Constants.inside(edit self, holder: Holder) -> List<Visit> {
  match holder.kind {
    :constant => holder.all_parts().map(part => Visit { id: part, origin: none })
    :exception(class) => @variables_of(class)
  }
}

// Returns the messages that a function's reads lead to, each at the first that does.
pub fn Constants.messages_for(edit self, reads: [Read], file: Size) -> List<Message> {
  var messages = List<Message>(), seen = Set<Size>()
  for read in reads {
    var pending = @read_by(read, file).map(id => @as_whole(id)).reversed()
    while pending.pop() is some(Visit { id, origin }) {
      if seen.has(id) { continue }
      seen.add(id)
      pending += @follow_sources(id).flat_map(ids => ids.map(each => @as_whole(each))).reversed()
      pending += @inside(@holders.all[id]).reversed()
      if origin is none { continue }
      for message in @holders.all[id].constant.messages {
        messages.push(Message { ..message, line: read.use.line, constant: origin })
      }
    }
  }

  messages
}
