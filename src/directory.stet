// Finds the definition that a name refers to. The code isn't run, and the folder that its imports
// start from isn't known, so an import matches any module whose path ends the same way.
import ./codebase { File }
import ./outline { Target, Use }

type Definition { file: Size, id: Size }

pub type Directory {
  files: [File],
  own: Map<(Size, Text), Size> = Map(),
  imported: Map<List<Text>, List<Definition>> = Map(),
  members: Map<Text, List<Definition>> = Map(),
}

pub fn Directory.new(files: [File]) -> Directory { Directory { files } }

fn split_dots(name: Str) -> List<Text> { name.split('.').map(part => copy part) }

// `name` is the full name within the file. As in Python, a later definition replaces an earlier
// one.
pub fn Directory.add(edit self, file: Size, name: Str, id: Size) {
  @own[(file, name)] = id
  module = @files[file].module()
  parts = split_dots(name)

  // Any run of the path will do, since a package often passes on the names in its modules.
  for start in 0..max(module.size, 1) {
    for end in min(start + 1, module.size)..=module.size {
      @imported.get_or_insert(module[start..end] + parts[..], []).push(Definition { file, id })
    }
  }
}

pub fn Directory.add_member(edit self, file: Size, name: Str, id: Size) {
  @members.get_or_insert(name, []).push(Definition { file, id })
}

// Turns a relative import into one that starts at the top of the source.
fn absolute(name: Str, importer: File) -> List<Text> {
  dots = name.skip(0, ".")
  parts = split_dots(name[dots..])
  if dots == 0 { return parts }
  path = importer.path_parts()
  path[..max(path.size - dots, 0)] + parts
}

// Prefers the module that the import names over one inside it, and then the importer's neighbor.
fn Directory.fitness(
  self,
  definition: Definition,
  name: [Text],
  importer: File,
) -> (Bool, Int, Int) {
  module = @files[definition.file].module()
  nearby = importer.path_parts()
  var shared = 0
  while module.get(shared) is some(part) and nearby.get(shared) == part { shared += 1 }
  is_named = module.last() is some(last) and name[..name.size - 1].has(last)
  (is_named, shared, -module.size)
}

fn Directory.find_imported(self, name: Str, importer: File) -> Size? {
  parts = absolute(name, importer)

  // The source may be one package of a larger tree, whose name begins each import.
  for start in 0..max(parts.size - 1, 1) {
    found = @imported.get(parts[start..]) else continue
    return found.max_by(each => (@fitness(each, parts, importer), each.id))?.id
  }

  none
}

// A guess among several classes would make up a link, so the name has to settle it.
fn Directory.find_member(self, name: Str, file: Size) -> Size? {
  found = try @members.get(name)
  if found is [only] { return only.id }
  [only] = found.filter(each => each.file == file) else return none
  only.id
}

fn Directory.find_target(self, target: Target, file: Size) -> Size? {
  match target {
    :own(name) => @own.get((file, name))
    :imported(name) => @find_imported(name, @files[file])
    :member(name) => @find_member(name, file)
  }
}

// Returns the id of what's used in the file, unless it's outside the source or can't be told.
pub fn Directory.find(self, use: Use, file: Size) -> Size? {
  for target in use.targets {
    if @find_target(target, file) is some(id) { return id }
  }

  none
}
