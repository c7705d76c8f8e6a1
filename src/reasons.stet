// The reasons that a function can be listed for. Points are whole numbers, so that the printed ones
// add up exactly.
import ./outline { Line, Message }

pub type Points = Int where it >= 1

pub data Reason { points: Points, why: Why }

pub type Why =
  | word(SharedWord)
  | quote(Message)
  | crash(line: Int)
  | led_to_crash(line: Int)
  | link(Link)
  | quote_lead  // the best score among the functions with neither a quote nor a crash
  | crash_lead  // the best score among the functions that didn't crash

pub data SharedWord {
  word: Text,  // as the ticket has it
  sighting: Sighting,
  function_count: Size,  // how many functions have the word
}

// A call between the function and another that matches the ticket.
pub data Link {
  direction: Direction,
  other: Size,
  caller_count: Size,  // how many functions call the one that's called
}

pub table Direction | label: Str {
  calls             | "calls"
  called_by         | "called by"
}

// Where a function has a word.
pub data Sighting {
  written: Text,
  place: Place,
  line: Line,
  short_for: Meaning? = none,  // if what's written is an abbreviation
}

// What an abbreviation stands for, and the comment that it was learned from.
pub data Meaning { long: Text, file: Size, line: Line }

// A word says more about a function in some places than in others. The places inside the body count
// for less in a long function, which has many words by chance.
pub table Place | weight: F64 | is_in_body: Bool | label: Str {
  name          | 3.0         | false            | "its name"
  message       | 2.0         | true             | "a message"
  comment       | 1.8         | true             | "a comment"
  owner         | 1.5         | false            | "the name of what it's part of"
  code          | 1.2         | true             | "its code"
  file          | 0.8         | false            | "its file's name"
}

pub spec fn points_in(reasons: [Reason]) -> Int { reasons.sum(reason => reason.points) }

pub fn total(reasons: [Reason]) -> Int { reasons.sum(reason => reason.points) }

pub fn has_quote(reasons: [Reason]) -> Bool { reasons.any(reason => reason.why is :quote(_)) }

pub fn has_crash(reasons: [Reason]) -> Bool { reasons.any(reason => reason.why is :crash(_)) }
