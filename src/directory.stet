// Finds the definition that a name refers to. The code isn't run, and the folder that its imports
// start from isn't known, so an import matches any module whose path ends the same way.
//
// A name that a class inherits is looked for depth first, in all of one base's ancestors before the
// next base. That isn't Python's order, which `Classes.lineage` has, if two bases share a parent.
import ./codebase { File }
import ./outline { Alias, Target, Use }

type Definition { file: Size, id: Size }

pub type Directory {
  files: [File],
  package: Text,
  modules: Map<List<Text>, List<Size>> = Map(),  // the files whose modules' names end like this
  aliases: Map<(Size, Text), List<Target>> = Map(),
  own: Map<(Size, Text), Size> = Map(),
  imported: Map<List<Text>, List<Definition>> = Map(),
  members: Map<Text, List<Definition>> = Map(),
}

pub fn Directory.new(files: [File], package: Str) -> Directory {
  var directory = Directory { files, package }
  for at, file in files {
    module = directory.module_of(at)
    for start in 0..module.size {
      directory.modules.get_or_insert(module[start..], []).push(at)
    }

    directory.add_aliases(at, file.context.imports)
    directory.add_aliases(at, file.context.bases)
  }

  directory
}

pub fn Directory.add_aliases(edit self, file: Size, aliases: [Alias]) {
  for alias in aliases {
    @aliases.get_or_insert((file, alias.name), []).extend(alias.targets)
  }
}

fn Directory.module_of(self, file: Size) -> List<Text> { [@package] + @files[file].module() }

fn split_dots(name: Str) -> List<Text> { name.split('.').map(part => copy part) }

// `name` is the full name within the file. As in Python, a later definition replaces an earlier
// one.
pub fn Directory.add(edit self, file: Size, name: Str, id: Size) {
  @own[(file, name)] = id
  module = @module_of(file)
  parts = split_dots(name)

  // Any run of the path will do, since a package may pass its modules' names on as it runs.
  for start in 0..module.size {
    for end in start + 1..=module.size {
      @imported.get_or_insert(module[start..end] + parts[..], []).push(Definition { file, id })
    }
  }
}

pub fn Directory.add_member(edit self, file: Size, name: Str, id: Size) {
  @members.get_or_insert(name, []).push(Definition { file, id })
}

// Turns a relative import into one that starts with the source folder's name.
fn Directory.absolute(self, name: Str, importer: Size) -> List<Text> {
  dots = name.skip(0, ".")
  parts = split_dots(name[dots..])
  if dots == 0 { return parts }
  path = [@package] + @files[importer].path_parts()
  path[..max(path.size - dots, 0)] + parts
}

// Prefers the module that the import names over one inside it, and then the importer's neighbor.
// As in Python, a.py comes before a.pyw.
fn Directory.fitness(self, file: Size, name: [Text], importer: Size) -> (Bool, Int, Int, Bool) {
  module = @files[file].module()
  nearby = @files[importer].path_parts()
  var shared = 0
  while module.get(shared) is some(part) and nearby.get(shared) == part { shared += 1 }
  is_named = name[..name.size - 1].has(module.last() else @package)
  (is_named, shared, -module.size, @files[file].path.ends_with(".py"))
}

// The aliases that one search has followed, each with its file and the name that came after it.
// They may well go round in a circle.
type Followed = Set<(Size, Text, Text)>

fn joined(name: Str, rest: [Text]) -> Text {
  if rest.is_empty() or name.ends_with(".") {
    name + rest.join(".")
  } else {
    "{name}.{rest.join(".")}"
  }
}

// Finds what a file defines, or has imported, or what one of its classes inherits, depth first.
fn Directory.find_own(self, name: Str, file: Size, edit followed: Followed) -> Size? {
  if @own.get((file, name)) is some(id) { return id }
  parts = split_dots(name)
  for size in reverse 0..parts.size + 1 {
    (alias, rest) = (parts[..size].join("."), parts[size..])
    targets = @aliases.get((file, alias)) else continue
    step: (Size, Text, Text) = (file, alias, rest.first() else "")
    if followed.has(step) { return none }
    followed.add(step)
    return @find_first(targets, rest, file, edit followed)
  }

  none
}

// Returns the file of the innermost module that a name begins with, and how many parts that takes.
fn Directory.find_module(self, name: [Text], importer: Size) -> (Size, Size)? {
  for size in reverse 1..name.size {
    files = @modules.get(name[..size]) else continue
    return (try files.max_by(each => (@fitness(each, name, importer), each)), size)
  }

  none
}

fn Directory.find_imported(self, name: Str, importer: Size, edit followed: Followed) -> Size? {
  parts = @absolute(name, importer)

  // The source may be one package of a larger tree, whose name begins each import.
  for start in 0..parts.size - 1 {
    module = @find_module(parts[start..], importer)
    if module is some((file, size))
        and @find_own(parts[start + size..].join("."), file, edit followed) is some(id) {
      return id
    }

    if @imported.get(parts[start..]) is some(found) {
      return found.max_by(each => (@fitness(each.file, parts, importer), each.id))?.id
    }

    // Without its package's name, the import would only match another package's module.
    if module is some((_, size)) and size > 1 { return none }
  }

  none
}

// A guess among several classes would make up a link, so the name has to settle it.
fn Directory.find_member(self, name: Str, file: Size) -> Size? {
  found = try @members.get(name)
  if found is [only] { return only.id }
  [only] = found.filter(each => each.file == file) else return none
  only.id
}

// Looks below each target in turn for the names in `rest`.
fn Directory.find_first(
  self,
  targets: [Target],
  rest: [Text],
  file: Size,
  edit followed: Followed,
) -> Size? {
  for target in targets {
    found = match target {
      :own(name) => @find_own(joined(name, rest), file, edit followed)
      :imported(name) => @find_imported(joined(name, rest), file, edit followed)
      :member(name) => @find_member(name, file)
    }

    if found is some(id) { return id }
  }

  none
}

// Returns the id of what's used in the file, unless it's outside the source or can't be told.
// `rest` has any names that follow it.
pub fn Directory.find(self, use: Use, file: Size, rest: [Text] = []) -> Size? {
  for target in use.targets {
    var followed = Followed()
    if @find_first([target], rest, file, edit followed) is some(id) { return id }
  }

  none
}
