// Works out which classes derive from which, and what an exception inherits.
//
// Inheritance is worked out in two ways. All that an exception has comes from its `lineage`, in
// Python's order. A single name, as in self.message, is found by `Directory`, depth first. They
// differ if two bases share a parent. Say that Logged and Card derive from Shop, and Card replaces
// Shop's message. For `class Pay(Logged, Card)`, `raise Pay()` then has Card's message, and
// `Pay.message` has Shop's. README.md gives that as a limit.
import ./codebase { File }
import ./directory { Directory }
import ./outline { Class, Use }

// A class's file, and its full name there.
pub type ClassId = (Size, Text)

pub type Classes {
  directory: Directory,
  ids: List<ClassId> = [],
  definitions: Map<ClassId, List<read Class>> = Map(),  // an `if` may choose between several
  bases: Map<ClassId, List<ClassId>> = Map(),
  children: Map<ClassId, List<ClassId>> = Map(),
  lineages: Map<ClassId, List<ClassId>> = Map(),
}

pub fn Classes.new(files: [File], package: Str) -> Classes {
  var classes = Classes { directory: Directory(files, package) }
  for at, file in files {
    classes.directory.add_aliases(at, file.context.second_names)
    for class in file.context.classes {
      classes.directory.add(at, class.name, classes.ids.size)
      classes.ids.push((at, class.name))
      classes.definitions.get_or_insert((at, class.name), []).push(class)
    }
  }

  for at, file in files {
    for class in file.context.classes {
      for base in class.bases.filter_map(use => classes.find(use, at)) {
        classes.bases.get_or_insert((at, class.name), []).push(base)
        classes.children.get_or_insert(base, []).push((at, class.name))
      }
    }
  }

  classes
}

pub fn Classes.find(self, use: Use, file: Size, rest: [Text] = []) -> ClassId? {
  @ids[try @directory.find(use, file, rest)]
}

// Returns the classes' subclasses, at any depth.
pub fn Classes.below(self, classes: [ClassId]) -> Set<ClassId> {
  var found = Set<ClassId>(), pending = copy classes
  while pending.pop() is some(parent) {
    children = @children.get(parent) else continue
    for child in children {
      if not found.has(child) { pending.push(child) }
      found.add(child)
    }
  }

  found
}

// A library's class may have any name, so one that derives from it may only be known by its raise.
pub fn Classes.exceptions(self, files: [File]) -> Set<ClassId> {
  var known = List<ClassId>()
  for at, file in files {
    known += file.context.classes
      .filter(it => it.looks_like_exception)
      .map(it => (at, copy it.name))
    known += file.context.raised.filter_map(use => @find(use, at))
  }

  Set.of(known).union(@below(known))
}

// Puts the classes in one order that keeps the order of each list, as Python's C3 does. Python
// refuses lists that disagree, and here the first of them wins.
fn merged(take lists: List<List<ClassId>>) -> List<ClassId> {
  var order = List<ClassId>()
  loop {
    heads = lists.filter_map(list => copy list.first())
    first = heads.first() else return order
    next = heads.first_where(head => lists.all(list => (list.find(head) else 0) == 0)) else first
    for edit list in lists { list.retain(each => each != next) }
    order.push(next)
  }
}

// Returns the class and its ancestors, in the order that Python looks for an attribute in them.
fn Classes.lineage(edit self, class: ClassId) -> List<ClassId> {
  if not @lineages.has(class) {
    @lineages[class] = []  // The bases may go round in a circle.
    bases = copy (@bases.get(class) else [])
    lines = bases.map(base => @lineage(base))
    @lineages[class] = [class] + if lines is [only] { only } else { merged(lines + [bases]) }
  }

  @lineages[class]
}

// A variable of a class. `constant` is its position among those of the owner's file.
pub data Variable { owner: ClassId, constant: Size }

// Returns the class's own variables, and those that it inherits and doesn't replace.
pub fn Classes.variables(edit self, class: ClassId) -> List<Variable> {
  var found = List<Variable>(), replaced = Set<Text>()
  for owner in @lineage(class) {
    var names = List<Text>()
    for definition in @definitions[owner] {
      names += definition.methods
      for part in definition.constant.parts {
        name = part.key.text() else panic("a class's variable has a name")
        if not replaced.has(name) { found.push(Variable { owner, constant: part.constant }) }
        names.push(name)
      }
    }

    replaced.extend(names)
  }

  found
}
