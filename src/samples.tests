// Helpers for the other tests.
import ./codebase { Codebase }
import ./outline { Python }

pub fn codebase_of(files: [(Str, Str)]) -> Codebase {
  Codebase(files.map(((path, source)) => (copy path, Python.outline(source))))
}

pub fn one_file(source: Str) -> Codebase { codebase_of([("app.py", source)]) }

// The ways to begin and end a quote.
pub const quotation_marks: List<(Text, Text)> = [
  ("\"", "\""),
  ("“", "”"),
  ("”", "”"),
  ("„", "“"),
  ("“", "\""),
  ("«", "»"),
  ("»", "«"),
  ("「", "」"),
  ("『", "』"),
  ("'", "'"),
  ("‘", "’"),
  ("‚", "‘"),
  ("‹", "›"),
  ("`", "`"),
  ("```", "```"),
]

// A shop counter's tool, whose messages a signature or a colored log may repeat.
pub const counter = """
  def print_label(parcel):
      pass
  def refund(order):
      print("Please contact customer service for a refund")
  def weigh(parcel):
      print("\\x1b[31mScale is not ready\\x1b[0m")
  def scale_ready():
      pass

  """
