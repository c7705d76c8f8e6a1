// Works out which constants' messages a function can read.
import ./codebase { File }
import ./directory { Directory }
import ./outline { Constant, Key, Message, Read }
import ./words

// A constant's id is its position among those of all the files. `first` is the file's first id.
type Placed { constant: read Constant, id: Size, first: Size }

fn Placed.parts_where(self, is_wanted: fn(Key) -> Bool) -> List<Size> {
  @constant.parts.filter_map(part => if is_wanted(part.key) {
    @first + part.constant
  } else {
    none
  })
}

fn Placed.parts_named(self, key: Key) -> List<Size> {
  text = key.text() else return []
  @parts_where(written => written.text() == text)
}

pub type Constants { directory: Directory, all: List<Placed> }

pub fn Constants.new(files: [File], package: Str) -> Constants {
  var directory = Directory(files, package), all = List<Placed>()
  for at, file in files {
    first = all.size
    for constant in file.constants {
      if constant.is_named { directory.add(at, constant.name, all.size) }
      all.push(Placed { constant, id: all.size, first })
    }
  }

  Constants { directory, all }
}

// Whether a key that's read may be one that's written differently.
fn may_equal(key: Key, written: Key) -> Bool {
  match (key, written) {
    (:literal(_), :literal(_)) | (:named(_), :named(_)) | (_, :attribute(_)) => false
    (:literal(text), :position) => words.is_number(text)
    else => true
  }
}

// Returns the constants that a read has come to, at the last key that narrows it.
fn Constants.follow(self, read: Read, file: Size) -> Set<Size> {
  var reached = Set<Size>(), is_sure = true
  if @directory.find(read.use, file) is some(id) { reached.add(id) }
  var narrowed = copy reached
  for at, key in read.keys {
    holders = reached.map(id => @all[id])
    reached = Set.of(holders.flat_map(holder => holder.parts_named(key)))
    names = read.keys[..=at].filter_map(each => copy (try each.text()))
    if names.size == at + 1 and @directory.find(read.use, file, names) is some(id) {
      reached.add(id)
    }

    if reached.is_empty() and (is_sure or key is not :literal(_)) {
      // It may be any part. An attribute, such as an Enum's value, may also be the whole.
      reached.extend(holders.flat_map(holder => holder.parts_where(_ => true)))
      if key is :attribute(_) { reached.extend(holders.map(holder => holder.id)) }
      if not holders.is_empty() { is_sure = false }
      continue
    }

    for holder in holders {
      if not is_sure and holder.parts_named(key).is_empty() {
        reached.extend(holder.parts_where(written => may_equal(key, written)))
      }
    }

    narrowed = reached
  }

  narrowed
}

// Returns the messages that a function's reads lead to, each at the first that does.
pub fn Constants.messages_for(self, reads: [Read], file: Size) -> List<Message> {
  var messages = List<Message>(), seen = Set<Size>()
  for read in reads {
    for id in @follow(read, file) {
      if seen.has(id) { continue }
      seen.add(id)
      constant = @all[id].constant
      for message in constant.messages {
        messages.push(Message { ..message, line: read.use.line, constant: constant.name })
      }
    }
  }

  messages
}
