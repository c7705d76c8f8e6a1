// Tries the rules on generated tools, all the way from Python source to the printed answer.
import ./report
import ./samples { one_file }

type Word = invoice | printer | refund | total | offline | stock
type Callee = Int where 0 <= it < 6

// A function's message has one word, so that only the planted one can be quoted.
data Sketch { name: List<Word>, comment: List<Word>, message: Word, calls: List<Callee> }

fn spelled(list: [Word], between: Str) -> Text { list.map(word => word.name).join(between) }

fn source_of(sketches: [Sketch]) -> Text {
  names = List.filled_by(sketches.size, at => "f{at}_{spelled(sketches[at].name, "_")}")
  var source = ""
  for at, sketch in sketches {
    source += "def {names[at]}():\n  log('{sketch.message.name}')  # {spelled(sketch.comment, " ")}\n"
    for callee in sketch.calls { source += "  {names[callee % names.size]}()\n" }
  }

  source
}

fn answer(source: Str, ticket: Str, limit: Limit) -> Text {
  codebase = one_file(source)
  report.answer(codebase, search(codebase, ticket, limit), 0)
}

test "the function with the quote is first, whatever the others share" (
  sketches: List<Sketch>,
  prose: List<Word>,
  quote: (Word, Word),
  limit: Limit,
) {
  message = spelled([quote.0, quote.1], " ")
  source = source_of(sketches) + "def planted(): raise Exception('{message}')"
  expect answer(source, "{spelled(prose, " ")} \"{message}\"", limit).starts_with("1. planted ")
}

test "each printed score is the sum of the printed reasons" (
  sketches: List<Sketch>,
  prose: List<Word>,
  quote: Word,
) {
  printed = answer(source_of(sketches), "{spelled(prose, " ")} '{quote.name}'", 99)
  for block in printed.split_text("\n\n") {
    lines = block.lines()
    score = lines[0].cut_text("  score ").1 else continue
    points = lines[1..].map(line => line.words().first()?.to_int() else panic("it has no points"))
    expect score.to_int() == points.sum()
  }
}

test "the answer is empty exactly when no word is shared" (
  sketches: List<Sketch>,
  prose: List<Word>,
) {
  is_shared = sketches.any(sketch => {
    prose.any(word => sketch.name.has(word) or sketch.comment.has(word) or sketch.message == word)
  })

  printed = answer(source_of(sketches), "The coffee is not \"hot\" {spelled(prose, " ")}", 5)
  expect printed.starts_with("No function matches") == not is_shared
}

test "any ticket gets an answer" (ticket: Text) {
  expect answer("def pay(e): log(f'Payment \{e}s failed')", ticket, 5)
    .contains("Searched 1 function")
}
