// Lists all that holds messages for a function to read: the constants, and the exception classes.
import ./classes { ClassId, Classes }
import ./codebase { File }
import ./directory { Directory }
import ./outline { Constant, Key, Use }

// A function has an exception's messages just by naming it, as it does a constant's. No other class
// is a holder.
pub type Kind = constant | exception(ClassId)

// A holder's id is its position among those of all the files. `first` is the file's first id.
pub data Holder { kind: Kind, constant: read Constant, id: Size, file: Size, first: Size }

pub fn Holder.parts_where(self, is_wanted: fn(Key) -> Bool) -> List<Size> {
  @constant.parts.filter_map(part => if is_wanted(part.key) {
    @first + part.constant
  } else {
    none
  })
}

pub fn Holder.all_parts(self) -> List<Size> { @parts_where(_ => true) }

pub fn Holder.parts_named(self, key: Key) -> List<Size> {
  text = key.text() else return []
  @parts_where(written => written.text() == text)
}

pub type Holders {
  pub readonly all: List<Holder>,
  directory: Directory,
  firsts: List<Size>,  // each file's first id
}

pub fn Holders.new(files: [File], package: Str, exceptions: Set<ClassId>) -> Holders {
  from files, package

  var directory = Directory(files, package), all = List<Holder>(), firsts = List<Size>()
  for at, file in files {
    first = all.size
    firsts.push(first)
    for constant in file.context.constants {
      if constant.is_named { directory.add(at, constant.name, all.size) }
      all.push(Holder { kind: :constant, constant, id: all.size, file: at, first })
    }

    for class in file.context.classes {
      if not exceptions.has((at, class.name)) { continue }
      directory.add(at, class.name, all.size)
      kind = Kind.exception((at, class.name))
      all.push(Holder { kind, constant: class.constant, id: all.size, file: at, first })
    }
  }

  Holders { all, directory, firsts }
}

// Returns the id of the constant at this position in its file.
pub fn Holders.id_of(self, file: Size, position: Size) -> Size { @firsts[file] + position }

pub fn Holders.find(self, use: Use, file: Size, rest: [Text]) -> Size? {
  @directory.find(use, file, rest)
}
