// Turns each function's reasons into a score, and picks the best functions.
import ./reasons { Reason, has_quote, total }

pub type Limit = Int where it >= 1

pub type Finding {
  pub readonly function: Size,
  pub readonly score: Int,
  pub readonly reasons: List<Reason>,
}
  claim @score == @reasons.sum(reason => reason.points)
  claim @reasons.size > 0

// Returns the best score among the functions that have no quote.
fn best_unquoted(evidence: [List<Reason>]) -> Int {
  var best = 0
  for reasons in evidence {
    if not has_quote(reasons) { best = max(best, total(reasons)) }
  }

  best
}

// No fixed bonus could beat every number of shared words. So a function with a quote is given the
// best score of those without, as a reason of its own, and its other reasons put it ahead.
fn finding_for(function: Size, take reasons: List<Reason>, lead: Int) -> Finding {
  if has_quote(reasons) and lead > 0 { reasons.push(Reason { points: lead, why: :lead }) }
  Finding { function, score: total(reasons), reasons }
}

// `evidence` has the reasons for each function. Of two with the same score, the earlier comes
// first.
pub fn rank(evidence: [List<Reason>], limit: Limit) -> List<Finding> {
  lead = best_unquoted(evidence)
  var findings = List<Finding>()
  for function, reasons in evidence {
    if not reasons.is_empty() { findings.push(finding_for(function, reasons, lead)) }
  }

  findings.sort_with((a, b) => a.score > b.score)
  findings.truncate(limit)
  findings
}
