// What Python's ast and tokenize find in one source file. outline.py answers the port. It gets the
// file's bytes, has no access to any files, and never runs the code.

pub type Line = Int where it >= 1

// An identifier, or a string that's used as a key.
pub data Name { text: Text, line: Line }

// A comment or a docstring. One that introduces a function reaches as far as its `def` line.
pub data Comment { text: Text, line: Line, last_line: Line }

// A string that a person might see. A value is filled in between each piece and the next, so
// f"Order {id} is late" has the pieces "Order " and " is late".
pub data Message {
  pieces: List<Text>,
  line: Line,
  constant: Text? = none,  // the constant that's used on that line, if the message is kept in one
}

// What's written in a function, leaving out the functions and classes inside it.
pub data Body { names: List<Name> = [], comments: List<Comment> = [], messages: List<Message> = [] }

// Where a name that's used may be defined.
pub type Target =
  | own(Text)       // in this file, as in Cart.total
  | imported(Text)  // as the import has it, as in shop.cart.Cart.total or ..cart.Cart.total
  | member(Text)    // in the class of an object whose type isn't known

// `targets` has the likeliest first.
pub data Use { targets: List<Target>, line: Line }

// What picks out a part of a value.
pub type Key =
  | literal(Text)  // as in ERRORS["late"] or ERRORS[404]
  | named(Text)    // a key in capitals such as Code.LATE, whose value isn't known
  | attribute(Text)
  | position  // that of any item in a list
  | unknown

// A name that may be a constant or lead to one, and the keys that follow it.
pub data Read {
  use: Use,
  keys: List<Key>,
  of_self: Attribute?,
  is_called: Bool,  // the keys follow a call of the name, as in Texts().LATE
}

// The `text` of self.text or cls.text, which a subclass of the method's class may set.
pub data Attribute { owner: Text, name: Text }

pub data Function {
  name: Text,
  owners: List<Text> = [],  // the classes and functions around it, outermost first
  line: Line,
  last_line: Line,
  is_method: Bool,
  body: Body,
  calls: List<Use>,
  reads: List<Read>,
}

// A variable of a module or a class, with the messages that it holds. Each entry of a dict is also
// one, with a name such as ERRORS.late. One with no messages is still listed, so that it isn't
// taken for the dict that it's in, or for a namesake.
pub data Constant {
  name: Text,
  is_named: Bool,           // false at or below a key with no text, which `name` leaves out
  messages: List<Message>,  // including those of its parts
  parts: List<Part>,
  sources: List<Source>,
}

// Another constant whose value this one has, apart from any entries that are `replaced`, as they
// are in {**DEFAULTS, "late": text}.
pub data Source { read: Read, replaced: List<Key> }

// `constant` is a position among the same file's constants.
pub data Part { key: Key, constant: Size }

// A name that leads elsewhere. The name "" has the file's `import *` lines, whose targets end in a
// dot.
pub data Alias { name: Text, targets: List<Target> }

pub data Class {
  name: Text,
  bases: List<Use>,            // for finding its subclasses and its lineage
  looks_like_exception: Bool,  // by its name or a base's
  constant: Constant,          // which has the class's variables as its parts, and no messages
  methods: List<Text>,
}

// All that a file has besides its functions.
pub data Context {
  constants: List<Constant>,
  imports: List<Alias>,
  bases: List<Alias>,         // from each class to its bases, for finding a name that it inherits
  second_names: List<Alias>,  // as in `Base = faults.Refusal`
  classes: List<Class>,
  raised: List<Use>,
  fields: List<Text>,  // attributes that are assigned, annotated in a class, or passed by keyword
  outside: Body,       // what isn't in any function
}

// `functions` are in the order that they start.
pub data Outline { functions: List<Function>, context: Context }

pub data Unparsable { why: Text }

pub port Python {
  outline(source: [u8]) readonly -> Outline fails Unparsable
}

pub fn Key.text(self) -> Str? {
  if self is :literal(text) | :named(text) | :attribute(text) { text } else { none }
}

pub fn Function.full_name(self) -> Text { (@owners + [@name]).join(".") }

pub fn Function.spans(self, line: Int) -> Bool { @line <= line <= @last_line }

pub fn Message.text(self) -> Text { @pieces.join("\{…}") }
