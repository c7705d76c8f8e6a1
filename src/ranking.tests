import ./outline { Message }
import ./reasons { SharedWord, Sighting }

fn word(points: Int) -> Reason {
  sighting = Sighting { written: "tax", place: :name, line: 1 }
  Reason { points, why: :word(SharedWord { word: "tax", sighting, function_count: 1 }) }
}

fn quote(points: Int) -> Reason {
  Reason { points, why: :quote(Message { pieces: ["No tax rate"], line: 1 }) }
}

fn scores(findings: [Finding]) -> List<(Int, Int)> {
  findings.map(finding => (finding.function, finding.score))
}

test "the highest totals come first, and ties keep their order" {
  evidence: List<List<Reason>> = [[word(5)], [], [word(4), word(3)], [word(5)], [word(1)]]
  expect scores(rank(evidence, 3)) == [(2, 7), (0, 5), (3, 5)]
}

test "a function with no reasons is never listed" { expect rank([[], []], 5).is_empty() }

test "the weakest quote beats the most words" {
  evidence: List<List<Reason>> = [[word(900), word(100)], [quote(1)], [quote(2), word(3)]]
  expect scores(rank(evidence, 3)) == [(2, 1005), (1, 1001), (0, 1000)]
  expect scores(rank(evidence, 2)) == [(2, 1005), (1, 1001)]
  expect scores(rank(evidence[1..], 2)) == [(1, 5), (0, 1)]
}

fn crash() -> Reason { Reason { points: 200, why: :crash(1) } }

test "a crash beats the best quote, and has one lead" {
  evidence: List<List<Reason>> = [[word(900)], [quote(50)], [crash()], [crash(), quote(25)]]
  expect scores(rank(evidence, 4)) == [(3, 1175), (2, 1150), (1, 950), (0, 900)]
  expect scores(rank(evidence, 2)) == [(3, 1175), (2, 1150)]
  expect rank(evidence, 1)[0].reasons
    == [crash(), quote(25), Reason { points: 950, why: :crash_lead }]
  expect rank(evidence[2..], 2).map(finding => finding.reasons) == [evidence[3], evidence[2]]
}

test "a quote's lead passes a function that led to a crash, and not the crash" {
  evidence: List<List<Reason>> = [
    [Reason { points: 100, why: :led_to_crash(1) }],
    [quote(1)],
    [crash()],
  ]
  expect scores(rank(evidence, 3)) == [(2, 301), (1, 101), (0, 100)]
}
