// The outlines of all of a tool's files. Elsewhere, a function is known by its position in here.
import ./constants { Constants }
import ./outline { Context, Function, Outline }

// `path` starts at the top of the source folder, as in billing/tax.py.
pub data File { path: Text, context: Context }

pub data Entry { file: Size, function: Function }

pub type Codebase {
  pub readonly package: Text,  // the source folder's name, which its own imports may begin with
  pub readonly files: List<File>,
  pub readonly entries: List<Entry>,
}

// It's the same function, perhaps with more messages.
pub spec fn extends(function: Function, found: Function) -> Bool {
  function.name == found.name
    and function.line == found.line
    and found.body.messages.is_prefix_of(function.body.messages)
}

// Takes each file's path and outline.
pub fn Codebase.new(take outlines: List<(Text, Outline)>, package: Str = "") -> Codebase {
  claim result.files.size == (old outlines).size
  claim every at, file in result.files { file.path == (old outlines)[at].0 }

  // No function that Python found is lost, and nor is any of its messages.
  claim every at, (_, outline) in old outlines {
    every function in outline.functions {
      any entry in result.entries { entry.file == at and extends(entry.function, function) }
    }
  }

  var files = List<File>(), entries = List<Entry>()
  for (path, outline) in take outlines {
    Outline { functions, context } = take outline

    for function in take functions { entries.push(Entry { file: files.size, function }) }
    files.push(File { path, context })
  }

  add_constant_messages(edit entries, files, package)
  Codebase { package, files, entries }
}

// A message that's kept in a constant counts as part of each function that uses the constant.
fn add_constant_messages(edit entries: [Entry], files: [File], package: Str) {
  claim every at, entry in entries {
    entry.file == (old entries)[at].file and extends(entry.function, (old entries)[at].function)
  }

  var known = Constants(files, package)
  for edit entry in entries {
    entry.function.body.messages += known.messages_for(entry.function.reads, entry.file)
  }
}

pub fn File.path_parts(self) -> List<Text> {
  (@path.strip_suffix(".pyw") else @path.trim_suffix(".py")).split('/').map(part => copy part)
}

// Returns the parts of the name that the file is imported by, such as billing and tax.
pub fn File.module(self) -> List<Text> {
  var parts = @path_parts()
  if parts.last() == "__init__" { _ = parts.pop() }
  parts
}
