// Tries the rules on generated tools, all the way from Python source to the printed answer.
import json
import ./report
import ./samples { codebase_of, one_file, quotation_marks }

type Word = invoice | printer | refund | total | offline | stock
type Callee = Int where 0 <= it < 6

// A function's message has one word, so that only the planted one can be quoted.
data Sketch { name: List<Word>, comment: List<Word>, message: Word, calls: List<Callee> }

fn spelled(list: [Word], between: Str) -> Text { list.map(word => word.name).join(between) }

fn source_of(sketches: [Sketch]) -> Text {
  names = List.filled_by(sketches.size, at => "f{at}_{spelled(sketches[at].name, "_")}")
  var source = ""
  for at, sketch in sketches {
    source += "def {names[at]}():\n  log('{sketch.message.name}')  # {spelled(sketch.comment, " ")}\n"
    for callee in sketch.calls { source += "  {names[callee % names.size]}()\n" }
  }

  source
}

fn answer(source: Str, ticket: Str, limit: Limit) -> Text {
  codebase = one_file(source)
  report.answer(codebase, search(codebase, Ticket(ticket), limit), 0)
}

test "the function with the quote is first, whatever the others share" (
  sketches: List<Sketch>,
  prose: List<Word>,
  quote: (Word, Word),
  limit: Limit,
) {
  message = spelled([quote.0, quote.1], " ")
  source = source_of(sketches) + "def planted(): raise Exception('{message}')"
  expect answer(source, "{spelled(prose, " ")} \"{message}\"", limit).starts_with("1. planted ")
}

// The ways for a function to have a message, which is HEAD, a value and TAIL.
table Form | outside: Str                    | statement: Str {
  plain    | ""                              | `raise Exception("HEAD VALUE TAIL")`
  f_string | ""                              | `log(f"HEAD {x!r} TAIL.")`
  percent  | ""                              | `log("HEAD %s TAIL", x)`
  format   | ""                              | `return "HEAD {0} TAIL".format(x)`
  added    | ""                              | `log("HEAD " + str(x) + " TAIL")`
  printed  | ""                              | `print("HEAD", x, "TAIL")`
  lambda   | ""                              | `return lambda: f"HEAD {x} TAIL"`
  constant | `TEXT = "HEAD {} TAIL"`         | `log(texts.TEXT.format(x))`
  entry    | `TEXTS = {"k": "HEAD %s TAIL"}` | `log(texts.TEXTS["k"] % x)`
}

type Few = Int where 0 <= it <= 12
type Sketches = List<Sketch> where it.size <= 6
type Files = List<Sketches> where it.size <= 4

// Where something is among others of its kind.
data Among { before: Few, after: Few }

fn Among.place(self, item: Str, other: fn(Int) -> Text) -> Text {
  List
    .filled_by(@before + 1 + @after, at => if at == @before { copy item } else { other(at) })
    .join("")
}

test "a quoted message is first, wherever it is in the source and the ticket, and however it's written" (
  files: Files,
  file: Few,
  form: Form,
  message: (Word, List<Word>, Word),
  messages: Among,
  quotes: Among,
  marks: u8,
  prose: List<Word>,
  limit: Limit,
) {
  (head, value, tail) = (message.0.name, spelled(message.1, " "), message.2.name)
  statements = messages.place("  {form.statement}\n", at => "  log('Step {at} is done')\n")
  var sources = files.map(sketches => source_of(sketches))
  sources.insert(file % (sources.size + 1), "import texts\ndef planted(x):\n{statements}")
  sources.push("def HEAD_TAIL_{spelled(prose, "_")}(): pass")
  var named = List.filled_by(sources.size, at => ("part{at}.py", copy sources[at]))
  named.push(("texts.py", form.outside))
  for edit each in named {
    each.1 = each.1.replace("HEAD", head).replace("VALUE", value).replace("TAIL", tail)
  }

  (start, end) = quotation_marks[marks % quotation_marks.size]
  quote = " {start}{head.upper_ascii()} {value} {tail}{end},"
  ticket = spelled(prose, " ") + quotes.place(quote, at => " \"Button {at}\",")
  codebase = codebase_of(named)
  printed = report.answer(codebase, search(codebase, Ticket(ticket), limit), 0)
  expect printed.starts_with("1. planted ")
  expect printed.lines()[1].contains("quoted message") and printed.count("quoted message") == 1
}

test "hundreds of quoted messages all come before a function that has all their words" {
  names = List.filled_by(300, at => "{1000 + at}")
  source = "def fault_{names.join("_")}(): pass\n"
    + names.map(name => "def f{name}(): log('Fault {name}')\n").join("")
  ticket = names.map(name => "\"Fault {name}\"").join(", ")
  listed =
    search(one_file(source), Ticket(ticket), 999).findings.map(finding => Int(finding.function))
  expect listed == List.filled_by(300, at => at + 1) + [0]
}

test "each printed score is the sum of the printed reasons" (
  sketches: List<Sketch>,
  prose: List<Word>,
  quote: Word,
) {
  printed = answer(source_of(sketches), "{spelled(prose, " ")} '{quote.name}'", 99)
  for block in printed.split_text("\n\n") {
    if block.contains("Searched ") { continue }
    lines = block.lines()
    score = lines[0].cut_text("  score ").1 else panic("it has no score")
    points = lines[1..].map(line => line.words().first()?.to_int() else panic("it has no points"))
    expect score.to_int() == points.sum()
  }
}

// Returns what a function matches by itself.
fn own_score(findings: [Finding], function: Int) -> Int {
  finding = findings.first_where(each => each.function == function) else return 0
  finding.reasons.filter(reason => reason.why is :word(_) | :quote(_)).sum(reason => reason.points)
}

fn is_calling(sketches: [Sketch], caller: Int, callee: Int) -> Bool {
  caller != callee and sketches[caller].calls.any(call => call % sketches.size == callee)
}

test "links are worth what README.md says, for quotes as well as words" (
  sketches: Sketches,
  prose: List<Word>,
  quote: Word,
) {
  findings = search(
    one_file(source_of(sketches)),
    Ticket("{spelled(prose, " ")} '{quote.name}'"),
    99,
  ).findings
  functions = List.filled_by(sketches.size, at => at)
  for function in functions {
    var shares = List.filled(sketches.size, 0)
    for other in functions {
      for (caller, callee) in [(function, other), (other, function)] {
        if not is_calling(sketches, caller, callee) { continue }
        caller_count = functions.count(each => is_calling(sketches, each, callee))
        shares[other] = max(shares[other], own_score(findings, other) * 3 / 10 / caller_count)
      }
    }

    listed = findings.filter(each => each.function == function).flat_map(each => each.reasons)
    expect listed.filter(reason => reason.why is :link(_)).map(reason => Int(reason.points))
      == shares.filter(points => points > 0).sorted().reversed().first_items(3)
  }
}

test "a helper that everything uses isn't listed for its callers' words, nor they for its" {
  source = "def audit(): pass  # Leaves a trail.\n"
    + List.filled_by(40, at => "def refund{at}(): audit()\n").join("")
  expect not answer(source, "refund", 99).contains("audit")
  expect not answer(source, "trail", 99).contains("refund")
}

test "the answer is empty exactly when no word is shared" (
  sketches: List<Sketch>,
  prose: List<Word>,
) {
  is_shared = sketches.any(sketch => {
    prose.any(word => sketch.name.has(word) or sketch.comment.has(word) or sketch.message == word)
  })

  printed = answer(source_of(sketches), "The coffee is not \"hot\" {spelled(prose, " ")}", 5)
  expect printed.starts_with("No function matches") == not is_shared
}

// Returns fifty copies of the text, in which NUMBER counts up from 100.
fn fifty(text: Str) -> Text {
  List.filled_by(50, at => text.replace("NUMBER", "{100 + at}")).join("")
}

test "every shared word is found, however long the function and the ticket are" {
  statement = each("log('NUMBER')", "pass  # NUMBER", "x_NUMBER()", "row['x_NUMBER']")
  printed = answer("def f():\n" + fifty("  {statement}\n"), fifty("NUMBER "), 1)
  expect printed.count("  word ") == 50
}

test "every function with the word is listed, while there's room" {
  expect answer(fifty("def refund_NUMBER(): pass\n"), "refund", 99).count("  score ") == 50
}

test "every call is followed, however many a function makes" {
  source = fifty("def step_NUMBER(): pass\n") + "def refund():\n" + fifty("  step_NUMBER()\n")
  expect answer(source, "refund", 99).count("called by refund") == 50
}

test "every constant's message is found, however many a function uses" {
  source = fifty("CODE_NUMBER = 'NUMBER'\n") + "def f():\n" + fifty("  log(CODE_NUMBER)\n")
  expect answer(source, fifty("then it says 'NUMBER', "), 1).count("quoted message") == 50
}

test "every quote inside another finds its function" {
  source = fifty("def step_NUMBER(): log('NUMBER')\n")
  complaint = fifty("then it says 'NUMBER', ")
  expect answer(source, "Ann wrote: \"{complaint}and stops\"", 99).count("quoted message") == 50
}

test "any ticket gets an answer" (ticket: Text) {
  expect answer("def pay(e): log(f'Payment \{e}s failed')", ticket, 5)
    .contains("Searched 1 function")
}

test "a traceback's paths and code give no words and no quotes" {
  source = "def recent_call(): log('site-packages'); log('Amount')"
  ticket = """
    Traceback (most recent call last):
      File "/env/site-packages/b.py", line 3, in call
        ask("Amount")
    """
  expect answer(source, ticket, 5).starts_with("No function matches")
}

test "every frame is counted, even a repeated one" {
  ticket = (`File "app.py", line 1, in pay` + "\n").repeat(1000) + `File "b.py", line 1, in pay`
  expect answer("def pay(): pass", ticket, 1)
    .ends_with("Matched 1,000 of 1,001 traceback frames.\nSearched 1 function in 1 file.\n")
}

test "a frame's reason is listed first, and its points cross calls" {
  source = "def pay(): log('No card')\ndef start(): pay()"
  printed = answer(source, `"No card"` + "\n" + `File "app.py", line 7, in pay`, 5).lines()
  expect printed[1] == "   +200  crashed here (traceback, line 7)"
  expect printed[2].contains("+50  quoted message") and printed[3].contains("+22  word")
  expect printed.has("    +81  calls pay (app.py:1)")
}

test "the function that crashed is first, whatever the others share or quote" (
  sketches: List<Sketch>,
  prose: List<Word>,
  quotes: List<Word>,
  limit: Limit,
) {
  ticket = spelled(prose, " ")
    + quotes.map(word => " '{word.name}'").join("")
    + "\n"
    + `File "app.py", line 1, in planted`
  expect answer(source_of(sketches) + "def planted(): pass", ticket, limit)
    .starts_with("1. planted ")
}

test "a mail gets the answer that it would if its signature were trimmed by hand" (
  sketches: Sketches,
  prose: List<Word>,
  quote: Word,
  has_frame: Bool,
  signature: List<Word>,
  limit: Limit,
) {
  source = source_of(sketches) + "def planted(): pass"
  frame = if has_frame { `File "app.py", line 1, in planted` } else { "" }
  complaint = "{frame}\n{spelled(prose, " ")} '{quote.name}'\n"
  expect answer(source, "{complaint}Regards,\n{spelled(signature, "\n")}", limit)
    == answer(source, complaint, limit) + "Left out the signature, from line 3.\n"
}

// How a traceback's last frame is followed.
table Ending | text: Str               | is_error: Bool {
  cut_short  | ""                      | false
  at_code    | "    refund(total)\n"   | false
  bare       | "AssertionError\n"      | true
  dotted     | "    go()\nbank.Stop\n" | true
  with_text  | "bank.Stop: no\n"       | true
}

// A line that quotes nothing, unless it's taken for an error line.
table Remark | text: Str {
  plain      | "WORD"
  name       | "Dana"
  labeled    | "Team: WORD"
  dotted     | "dana.example: WORD"
  indented   | "  Team: WORD"
}

type Remarks = List<(Remark, Word)> where it.size <= 5

fn lines_of(remarks: Remarks) -> Text {
  remarks.map(((remark, word)) => remark.text.replace("WORD", word.name) + "\n").join("")
}

test "a signature adds nothing, however the traceback above it ends" (
  sketches: Sketches,
  ending: Ending,
  signature: Remarks,
) {
  source = source_of(sketches) + "def planted(): pass"
  complaint = "  File \"app.py\", line 1, in planted\n{ending.text}"
  line = complaint.count("\n") + 1
  expect answer(source, "{complaint}{each("Regards,", "--", "Thanks")}\n{lines_of(signature)}", 9)
    == answer(source, complaint, 9) + "Left out the signature, from line {line}.\n"
}

test "nothing below a traceback's error is taken for a quote" (
  sketches: Sketches,
  remarks: Remarks,
) {
  ending = each(Ending.all.filter(ending => ending.is_error))
  traceback = "  File \"b.py\", line 1, in go\n{ending.text}"
  pasted = each(traceback, json.encode(traceback))
  expect not answer(source_of(sketches), "{pasted}\n{lines_of(remarks)}", 9).contains("quoted")
}

test "an error with no text gives words and no quote" {
  traceback = "  File \"b.py\", line 1, in go\nDeclined"
  printed = answer("def pay(): log('Declined')", each(traceback, json.encode(traceback)), 5)
  expect printed.contains(`word "declined"`) and not printed.contains("quoted")
}

test "the sign-off's own words match nothing, and join no word above them" {
  source = "def kind_regards(): pass\ndef mankind(): pass"
  expect answer(source, "Ask the man\nKind regards", 5).starts_with("No function matches")
}

test "a quote or a traceback with a sign-off inside it is still read whole" {
  source = "def pay(): log('Paid.\\nThank you!\\nCome again')\ndef start(): pass"
  ticket = each(
    "It won't start after \"Paid.\nThank you!\nCome again\"",
    "File \"app.py\", line 2, in start\n  thanks\nFile \"app.py\", line 1, in pay",
  )
  printed = answer(source, ticket, 1)
  expect printed.starts_with("1. pay ") and printed.ends_with("from line 2.\n")
}

test "a sign-off in a JSON string isn't a line of the ticket" {
  ticket = `{"log": "File \"b.py\", line 1, in go\nThanks\nrefund"}` + "\n".repeat(1200) + "--"
  printed = answer("def refund(): pass", ticket, 5)
  expect printed.starts_with("1. refund ") and printed.ends_with("from line 1201.\n")
}
