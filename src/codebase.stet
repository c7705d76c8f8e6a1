// The outlines of all of a tool's files. Elsewhere, a function is known by its position in here.
import ./outline { Body, Function, Outline }

pub data File { path: Text, outside: Body }
pub data Entry { file: Size, function: Function }

pub type Codebase { pub readonly files: List<File> = [], pub readonly entries: List<Entry> = [] }

pub fn Codebase.new() -> Codebase { Codebase {} }

// `path` starts at the top of the source folder, as in billing/tax.py.
pub fn Codebase.add(edit self, path: Str, take outline: Outline) {
  Outline { functions, outside } = take outline
  for function in take functions { @entries.push(Entry { file: @files.size, function }) }
  @files.push(File { path, outside })
}

pub fn File.path_parts(self) -> List<Text> {
  @path.trim_suffix(".py").split('/').map(part => copy part)
}

// Returns the parts of the name that the file is imported by, such as billing and tax.
pub fn File.module(self) -> List<Text> {
  var parts = @path_parts()
  if parts.last() == "__init__" { _ = parts.pop() }
  parts
}
