import ./outline { Message }
import ./reasons { SharedWord, Sighting }

fn word(points: Int) -> Reason {
  sighting = Sighting { written: "tax", place: :name, line: 1 }
  Reason { points, why: :word(SharedWord { word: "tax", sighting, function_count: 1 }) }
}

fn quote(points: Int) -> Reason {
  Reason { points, why: :quote(Message { pieces: ["No tax rate"], line: 1 }) }
}

fn scores(findings: [Finding]) -> List<(Int, Int)> {
  findings.map(finding => (finding.function, finding.score))
}

test "the highest totals come first, and ties keep their order" {
  evidence: List<List<Reason>> = [[word(5)], [], [word(4), word(3)], [word(5)], [word(1)]]
  expect scores(rank(evidence, 3)) == [(2, 7), (0, 5), (3, 5)]
}

test "a function with no reasons is never listed" { expect rank([[], []], 5).is_empty() }

test "the weakest quote beats the most words" {
  evidence: List<List<Reason>> = [[word(900), word(100)], [quote(1)], [quote(2), word(3)]]
  expect scores(rank(evidence, 3)) == [(2, 1005), (1, 1001), (0, 1000)]
  expect scores(rank(evidence, 2)) == [(2, 1005), (1, 1001)]
  expect scores(rank(evidence[1..], 2)) == [(1, 5), (0, 1)]
}
