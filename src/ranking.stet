// Turns each function's reasons into a score, and picks the best functions.
import ./reasons { Reason, has_crash, has_quote, points_in, total }

pub type Limit = Int where it >= 1

pub type Finding {
  pub readonly function: Size,
  pub readonly score: Int,
  pub readonly reasons: List<Reason>,
}
  claim @score == @reasons.sum(reason => reason.points)
  claim @reasons.size > 0

pub spec fn is_quoted(reasons: [Reason]) -> Bool {
  any reason in reasons { reason.why is :quote(_) }
}

pub spec fn is_crash(reasons: [Reason]) -> Bool {
  any reason in reasons { reason.why is :crash(_) }
}

// Each finding that crashed comes before each one that didn't, and has a higher score.
pub spec fn crashes_come_first(findings: [Finding]) -> Bool {
  every i in 0..findings.size {
    every j in 0..findings.size {
      if is_crash(findings[i].reasons) and not is_crash(findings[j].reasons) {
        i < j and findings[i].score > findings[j].score
      }
    }
  }
}

// The function is listed as a crash, or else the list is full of others that crashed.
pub spec fn keeps_crash(function: Int, findings: [Finding], limit: Int) -> Bool {
  (any finding in findings { finding.function == function and is_crash(finding.reasons) })
    or (findings.size == limit and every finding in findings { is_crash(finding.reasons) })
}

// Each finding with a quote comes before each one with neither a quote nor a crash, and has a
// higher score.
pub spec fn quotes_come_first(findings: [Finding]) -> Bool {
  every i in 0..findings.size {
    every j in 0..findings.size {
      if is_quoted(findings[i].reasons)
          and not is_quoted(findings[j].reasons)
          and not is_crash(findings[j].reasons) {
        i < j and findings[i].score > findings[j].score
      }
    }
  }
}

// The function is listed, or else the list is full of others that have quotes or crashed.
pub spec fn is_not_crowded_out(function: Int, findings: [Finding], limit: Int) -> Bool {
  (any finding in findings { finding.function == function and is_quoted(finding.reasons) })
    or (findings.size == limit
      and every finding in findings { is_quoted(finding.reasons) or is_crash(finding.reasons) })
}

pub spec fn has_no_repeats(findings: [Finding]) -> Bool {
  every finding in findings {
    findings.count(each => each.function == finding.function) <= 1
  }
}

// The function is listed, or else the list is full of others that score at least this much.
pub spec fn has_its_place(function: Int, score: Int, findings: [Finding], limit: Int) -> Bool {
  (any finding in findings { finding.function == function })
    or (findings.size == limit and every finding in findings { finding.score >= score })
}

// The finding has these reasons, and perhaps a lead after them.
pub spec fn Finding.is_made_of(self, reasons: [Reason]) -> Bool {
  reasons.is_prefix_of(@reasons)
    and @reasons.size <= reasons.size + 1
    and every at in reasons.size..@reasons.size { @reasons[at].why is :quote_lead | :crash_lead }
}

// No fixed bonus could beat every number of shared words. So a function with a quote or a crash is
// given the best score of those below it, as a reason of its own, and its other reasons put it
// ahead.
type Leads { quote: Int, crash: Int } where 0 <= quote <= crash

// The function scores no more than the leads of those that belong above it.
spec fn Leads.cover(self, reasons: [Reason]) -> Bool {
  is_crash(reasons)
    or if is_quoted(reasons) {
      points_in(reasons) + @quote <= @crash
    } else {
      points_in(reasons) <= @quote
    }
}

fn leads_for(evidence: [List<Reason>]) -> Leads {
  claim every reasons in evidence { result.cover(reasons) }

  var best_unquoted = 0, best_quoted = 0
  for reasons in evidence {
    if has_crash(reasons) { continue }
    if has_quote(reasons) {
      best_quoted = max(best_quoted, total(reasons))
    } else {
      best_unquoted = max(best_unquoted, total(reasons))
    }
  }

  Leads { quote: best_unquoted, crash: best_quoted + best_unquoted }
}

// A finding's score says whether it has a crash, a quote or neither.
spec fn Leads.place(self, finding: Finding) -> Bool {
  is_crash(finding.reasons) == (finding.score > @crash)
    and (is_crash(finding.reasons) or is_quoted(finding.reasons)) == (finding.score > @quote)
}

fn finding_for(function: Size, take reasons: List<Reason>, leads: Leads) -> Finding {
  require not reasons.is_empty()
  claim result.function == function and is_quoted(result.reasons) == is_quoted(old reasons)
  claim is_crash(result.reasons) == is_crash(old reasons)
  claim result.is_made_of(old reasons) and result.score >= points_in(old reasons)
  claim if leads.cover(old reasons) { leads.place(result) }
  claim is_crash(old reasons) or is_quoted(old reasons) or result.score == points_in(old reasons)

  if has_crash(reasons) {
    if leads.crash > 0 {
      reasons.push(Reason { points: leads.crash, why: :crash_lead })
    }
  } else if has_quote(reasons) and leads.quote > 0 {
    reasons.push(Reason { points: leads.quote, why: :quote_lead })
  }

  Finding { function, score: total(reasons), reasons }
}

fn findings_for(evidence: [List<Reason>], leads: Leads) -> List<Finding> {
  proved require every reasons in evidence { leads.cover(reasons) }
  claim every finding in result { leads.place(finding) }
  claim every finding in result {
    finding.function < evidence.size and finding.is_made_of(evidence[finding.function])
  }

  claim result.is_empty() == every reasons in evidence { reasons.is_empty() }
  claim has_no_repeats(result)
  claim every function, reasons in evidence {
    if not reasons.is_empty() {
      any finding in result {
        finding.function == function and finding.score >= points_in(reasons)
      }
    }
  }

  claim every function, reasons in evidence {
    if is_quoted(reasons) {
      any finding in result { finding.function == function and is_quoted(finding.reasons) }
    }
  }

  claim every function, reasons in evidence {
    if is_crash(reasons) {
      any finding in result { finding.function == function and is_crash(finding.reasons) }
    }
  }

  var findings = List<Finding>()
  for function, reasons in evidence {
    if not reasons.is_empty() { findings.push(finding_for(function, reasons, leads)) }
  }

  findings
}

fn highest(take findings: List<Finding>, limit: Limit) -> List<Finding> {
  claim result.size == min(limit, (old findings).size)
  claim if has_no_repeats(old findings) { has_no_repeats(result) }
  claim every kept in result {
    any finding in old findings { identical(finding, kept) }
  }

  claim every i in 0..result.size {
    every j in i..result.size { result[i].score >= result[j].score }
  }

  // Nothing is left out while there's room, or for something with a lower score.
  claim every finding in old findings {
    (any kept in result { identical(finding, kept) })
      or (result.size == limit and every kept in result { kept.score >= finding.score })
  }

  findings.sort_with((a, b) => a.score > b.score)
  findings.truncate(limit)
  findings
}

// `evidence` has the reasons for each function. Of two with the same score, the earlier comes
// first.
pub fn rank(evidence: [List<Reason>], limit: Limit) -> List<Finding> {
  claim result.is_empty() == every reasons in evidence { reasons.is_empty() }
  claim result.size <= limit
    and every i in 1..result.size { result[i - 1].score >= result[i].score }
  claim every finding in result {
    finding.function < evidence.size and finding.is_made_of(evidence[finding.function])
  }

  claim has_no_repeats(result)
  claim every function, reasons in evidence {
    if not reasons.is_empty() { has_its_place(function, points_in(reasons), result, limit) }
  }

  claim quotes_come_first(result)
  claim every function, reasons in evidence {
    if is_quoted(reasons) { is_not_crowded_out(function, result, limit) }
  }

  claim crashes_come_first(result)
  claim every function, reasons in evidence {
    if is_crash(reasons) { keeps_crash(function, result, limit) }
  }

  highest(findings_for(evidence, leads_for(evidence)), limit)
}
