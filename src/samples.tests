// Helpers for the other tests.
import ./codebase { Codebase }
import ./outline { Python }

pub fn codebase_of(files: [(Str, Str)]) -> Codebase {
  Codebase(files.map(((path, source)) => (copy path, Python.outline(source))))
}

pub fn one_file(source: Str) -> Codebase { codebase_of([("app.py", source)]) }

// The ways to begin and end a quote.
pub const quotation_marks: List<(Text, Text)> = [
  ("\"", "\""),
  ("“", "”"),
  ("”", "”"),
  ("„", "“"),
  ("“", "\""),
  ("«", "»"),
  ("»", "«"),
  ("「", "」"),
  ("『", "』"),
  ("'", "'"),
  ("‘", "’"),
  ("‚", "‘"),
  ("‹", "›"),
  ("`", "`"),
  ("```", "```"),
]
