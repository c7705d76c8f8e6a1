// Turns each function's reasons into a score, and picks the best functions.
import ./reasons { Reason, total }

pub type Limit = Int where it >= 1

pub type Finding {
  pub readonly function: Size,
  pub readonly score: Int,
  pub readonly reasons: List<Reason>,
}
  claim @score == @reasons.sum(reason => reason.points)
  claim @reasons.size > 0

// `evidence` has the reasons for each function. Of two with the same score, the earlier comes
// first.
pub fn rank(evidence: [List<Reason>], limit: Limit) -> List<Finding> {
  var findings = List<Finding>()
  for function, reasons in evidence {
    if not reasons.is_empty() {
      findings.push(Finding { function, score: total(reasons), reasons })
    }
  }

  findings.sort_with((a, b) => a.score > b.score)
  findings.truncate(limit)
  findings
}
