// Helpers for the other tests.
import ./codebase { Codebase }
import ./outline { Message, Python }

pub fn codebase_of(files: [(Text, Text)]) -> Codebase {
  Codebase(files.map(((path, source)) => (copy path, Python.outline(source))))
}

pub fn one_file(source: Str) -> Codebase { codebase_of([("app.py", source)]) }

// Returns the messages of the last function in the first file.
fn last_messages(files: [(Text, Text)]) -> List<Message> {
  last = codebase_of(files).entries.last_where(entry => entry.file == 0) else panic("it has none")
  last.function.body.messages
}

// Shows all of them, in their order.
pub fn messages_in(files: [(Text, Text)]) -> Text {
  last_messages(files).map(message => message.text()).join("; ")
}

// Shows those that are from a constant, each with its origin.
pub fn origins_in(files: [(Text, Text)]) -> List<Text> {
  last_messages(files).filter_map(it => "{it.text()} from {try it.constant}").sorted()
}

// The ways to begin and end a quote.
pub const quotation_marks: List<(Text, Text)> = [
  ("\"", "\""),
  ("“", "”"),
  ("”", "”"),
  ("„", "“"),
  ("“", "\""),
  ("«", "»"),
  ("»", "«"),
  ("「", "」"),
  ("『", "』"),
  ("'", "'"),
  ("‘", "’"),
  ("‚", "‘"),
  ("‹", "›"),
  ("`", "`"),
  ("```", "```"),
]

// A shop counter's tool, whose messages a signature or a colored log may repeat.
pub const counter = """
  def print_label(parcel):
      pass
  def refund(order):
      print("Please contact customer service for a refund")
  def weigh(parcel):
      print("\\x1b[31mScale is not ready\\x1b[0m")
  def scale_ready():
      pass

  """
