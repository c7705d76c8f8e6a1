// Helpers for the other tests.
import ./codebase { Codebase }
import ./outline { Python }

pub fn codebase_of(files: [(Str, Str)]) -> Codebase {
  var codebase = Codebase.new()
  for (path, source) in files { codebase.add(path, Python.outline(source)) }
  codebase
}

pub fn one_file(source: Str) -> Codebase { codebase_of([("app.py", source)]) }
