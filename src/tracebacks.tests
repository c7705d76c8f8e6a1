import json
import ./line_kinds { heading }
import ./words

// Returns the names in each traceback.
fn names(ticket: Str) -> List<Text> {
  sift(ticket).tracebacks.map(frames => frames.map(frame => frame.name).join(" "))
}

fn words_left(ticket: Str) -> Text { words.split(sift(ticket).text).join(" ") }

fn frame(name: Str) -> Text { "  File \"a.py\", line 1, in {name}\n" }

test "a frame has a path, a line and a name" {
  path = each(
    "a.py",
    `C:\tool\bill.py`,
    `C:\new\File one\a.py`,
    "/srv/x, line 2, in y/a.py",
    "<frozen runpy>",
  )
  name = each("pay", "_größe2", "<lambda>", "<generic parameters of pay>", "lib.Index.get")
  (start, end) = each((`"`, `"`), ("“", "”"), ("„", "“"))
  expect sift("File {start}{path}{end}, line 12, in {name}").tracebacks
    == [[Frame { path, line: 12, name }]]
}

test "a ticket with no frame and no error line is left as it is" {
  ticket = each(
    `File "a.py", line 3`,
    `File "a.py", line three, in pay`,
    `File "a.py", line 3, in `,
    `File "a.py", line 3, in <lambda`,
    `File a.py, line 3, in pay`,
    `File "a.csv", line 3, in column B`,
    "{heading}\r\n  [Previous line repeated 2 more times]",
    "bank.Refusal: Declined",
    "",
  )
  expect sift(ticket) == Sifted { text: ticket }
}

test "a traceback runs until its error line or the next heading" {
  (between, is_end) = each(
    ("ValueError: no", true),
    ("  bank.Refusal: no", true),
    ("pay.<locals>.Refusal: no", true),
    ("Refusal: ", true),
    ("    code\n\nsome prose\nNote: no", true),
    (heading, true),
    ("    {heading}", true),
    ("12:00 ERROR {heading}", true),
    ("   total: int = 0", false),
    ("\n   Note: no", false),
    ("    print('{heading}')", false),
    ("KeyboardInterrupt", true),
    ("  bank.Refusal \u{a0}", true),
    ("pay.<locals>.Échec", true),
    ("   Refusal", false),
    ("\n   Refusal", false),
    ("Bank.refusal", false),
    ("bank._Refusal", false),
    ("Refusal.", false),
    ("2.Refusal", false),
    ("Card Refusal", false),
    ("Refusal:no", false),
    ("It says: no", false),
    ("12: no", false),
    (": no", false),
    ("", false),
  )
  expect names("{frame("a")}{between}\n{frame("b")}") == if is_end { ["a", "b"] } else { ["a b"] }
}

test "text may come before a frame or a heading, and is kept" {
  ticket = "Saving gives \"{heading}\n12:00 web {frame("a")}and File \"a.py\", line 2, in b\"."
  expect names(ticket) == ["a b"]
  expect words_left(ticket) == "saving gives 12 00 web and"
  expect sift(ticket).text.count(`"`) == 2
}

test "a frame that's mentioned by code or an error is no frame" {
  expect names("{frame("a")}    print(x)  #{frame("b")}Refusal: at{frame("c")}") == ["a"]
}

test "a frame may be deeper than the one before" {
  expect names(frame("a").trim_start() + frame("b")) == ["a b"]
}

test "only the deeper lines straight under a frame are code" {
  expect words_left("{frame("a")}    if (one\n    > two):\n\tthree\n  four\n    five")
    == "four five"
  expect words_left("{frame("a")}    one\n    \n    two") == "two"
  expect words_left("{frame("a")}Refusal: one\n    two") == "refusal one two"
}

// A traceback's frames, by how many lines of code each has, and what comes before it.
data Sketch { code_sizes: (Few, List<Few>), has_heading: Bool, joint: Joint }

type Few = Int where 0 <= it <= 3

table Joint | text: Str {
  blank     | ""
  during    | "During handling of the above exception, another exception occurred:"
  cause     | "The above exception was the direct cause of the following exception:"
  once      | "  [Previous line repeated 1 more time]"
  often     | "  [Previous line repeated 996 more times]"
}

// Returns the lines, with < and > for their quotation marks, and the tracebacks in them.
fn written(sketches: [Sketch]) -> (List<Text>, List<Traceback>) {
  var lines = List<Text>(), expected = List<Traceback>()
  for sketch in sketches {
    lines.push(sketch.joint.text)
    if sketch.has_heading { lines.push(heading) }
    var frames = Traceback()
    for at, size in [sketch.code_sizes.0] + sketch.code_sizes.1 {
      frames.push(Frame { path: `C:\new\a.py`, line: at, name: "step{at}" })
      lines.push("  File <{frames[at].path}>, line {at}, in step{at}")
      lines.grow_by(size, "    total: int = ask('Amount')")
    }

    lines.push("bank.Refusal: no")
    expected.push(frames)
  }

  (lines, expected)
}

test "a mail's marks, curly marks and CRLF make no difference" (sketches: List<Sketch>) {
  (lines, expected) = written(sketches)
  margin = each("", "> ", ">", "> > ", ">> ", "  > ", "\t")
  (start, end, space, line_end) = each((`"`, `"`, "  ", "\n"), ("“", "”", "\u{a0}\u{a0}", "\r\n"))
  marked = lines.map(line => line.replace("<", start).replace(">", end).replace("  ", space))
  ticket = marked.map(line => margin + line + line_end).join("")
  expect sift(ticket).tracebacks == expected
  expect words_left(ticket) == sketches.map(_ => "bank refusal no").join(" ")
}

test "a byte-order mark doesn't hide a frame's indent" {
  expect words_left("\u{feff}{frame("a")}  Refusal: no") == "refusal no"
}

test "an error line needs no frame for its heading to be taken out" {
  expect words_left("{heading}\nValueError: no") == "value error no"
}

test "a traceback in a JSON string is read with its escapes undone" (sketches: List<Sketch>) {
  (lines, expected) = written(sketches)
  (mark, line_end) = each((`"`, "\n"), ("”", "\r\n"))
  string = json.encode(lines.map(line => line.replace("<", mark).replace(">", mark)).join(line_end))
  ticket = each(
    string,
    `{"": STRING, "": []}`.replace("STRING", string),
    `> " {"":STRING}`.replace("STRING", string),
    string.trim_chars(`"`),
    string.replace(`"`, "”"),
  )
  expect sift(ticket).tracebacks == expected
  expect words_left(ticket) == sketches.map(_ => "bank refusal no").join(" ")
}

test "a traceback may be spread over JSON strings, and a line may have several" {
  parts: List<Text> = [frame("a"), frame("b"), "{heading}\n", frame("c") + frame("d").trim_end()]
  expect names(json.encode(parts)) == ["a b", "c d"]
  expect names(parts.map(part => json.encode(part)).join("\n")) == ["a b", "c d"]
  expect names(json.encode(parts[3].replace(`"`, "”"))) == ["c d"]
}

test "a mark before a stock line doesn't hide it" {
  expect words_left("”{Joint.cause.text}\\r\\n  File ”a.py”, line 0, in a”") == ""
}

test "what's around a JSON string is kept as it's written" {
  ticket = `{"at": "C:\new", "exc": STRING,   "by": "Ann"}`.replace(
    "STRING",
    json.encode(frame("a").trim()),
  )
  expect words_left(ticket) == "at c new exc by ann"
}

test "a word before or after a JSON string isn't a line, and so isn't an error" {
  line = each("ERROR STRING", "STRING ERROR")
  expect names(["a", "b"].map(name => line.replace("STRING", json.encode(frame(name)))).join("\n"))
    == ["a b"]
}
