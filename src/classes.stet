// Works out which classes derive from which.
import ./codebase { File }
import ./directory { Directory }

// A class's file, and its full name there.
pub type ClassId = (Size, Text)

pub type Classes { children: Map<ClassId, List<ClassId>> }

pub fn Classes.new(files: [File], package: Str) -> Classes {
  var directory = Directory(files, package), ids = List<ClassId>()
  for at, file in files {
    for class in file.classes {
      directory.add(at, class.name, ids.size)
      ids.push((at, class.name))
    }
  }

  var children = Map<ClassId, List<ClassId>>()
  for at, file in files {
    for class in file.classes {
      for base in class.bases.filter_map(use => directory.find(use, at)) {
        children.get_or_insert(ids[base], []).push((at, class.name))
      }
    }
  }

  Classes { children }
}

// Returns the class's subclasses, at any depth.
pub fn Classes.below(self, class: ClassId) -> Set<ClassId> {
  var found = Set<ClassId>(), pending: List<ClassId> = [class]
  while pending.pop() is some(parent) {
    children = @children.get(parent) else continue
    for child in children {
      if not found.has(child) { pending.push(child) }
      found.add(child)
    }
  }

  found
}
