// The rules for what one key of a read, such as the "late" of TEXTS[language]["late"], may find.
import ./holders { Holder }
import ./outline { Key }
import ./words

// A rule `narrows` the read if it leaves some messages out. It `is_guess` if it leaves the read
// with several values, of which it's really just one.
pub table KeyRule | narrows: Bool | is_guess: Bool {
  // ERRORS["late"] has just the entry that's written with that key.
  entry           | true          | false

  // In TEXTS[language]["late"], each language has its "late", or else any entry that may equal it.
  after_guess     | true          | true

  // Page(title="Orders").title has the object's arguments, as well as its class's title.
  argument        | true          | true

  // ERRORS[code] may be any of the table's entries.
  any_entry       | false         | true

  // Code.LATE.value may be the whole of an Enum's member, or any part of it.
  member_value    | false         | true

  // The `Labels` of texts.Labels.PAY holds nothing itself, and only leads to the name after it.
  namespace       | false         | false
}

// Whether a key that's read may be one that's written differently.
fn may_equal(key: Key, written: Key) -> Bool {
  match (key, written) {
    (:literal(_), :literal(_)) | (:named(_), :named(_)) | (_, :attribute(_)) => false
    (:literal(text), :position) => words.is_number(text)
    else => true
  }
}

// Returns what the key may find in the holders, besides the entries that are written with it.
pub fn KeyRule.fallback(self, key: Key, holders: [Holder]) -> List<Size> {
  match self {
    :entry | :namespace => []
    :after_guess | :argument => holders.flat_map(holder => {
      if not holder.parts_named(key).is_empty() { return [] }
      holder.parts_where(written => may_equal(key, written))
    })
    :any_entry => holders.flat_map(holder => holder.all_parts())
    :member_value =>
      holders.flat_map(holder => holder.all_parts()) + holders.map(holder => holder.id)
  }
}
