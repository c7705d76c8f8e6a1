// Puts the evidence for a ticket together.
import ./calls
import ./codebase { Codebase }
import ./frames { FrameCount }
import ./index { Index }
import ./links
import ./pages
import ./quote_points
import ./quotes
import ./ranking { Finding, Limit }
import ./reasons { Reason, points_in }
import ./terms
import ./tickets { Ticket }
import ./wording { Pattern, is_exact }

// Returns each function's reasons from both lists.
fn merged(first: [List<Reason>], second: [List<Reason>]) -> List<List<Reason>> {
  require first.size == second.size

  List.filled_by(first.size, function => first[function] + second[function])
}

fn weigh(
  traced: [List<Reason>],
  quoted: [List<Reason>],
  shared: [List<Reason>],
  callers: [List<Size>],
  limit: Limit,
) -> List<Finding> {
  require traced.size == quoted.size, quoted.size == shared.size
  proved require every reasons in traced {
    every reason in reasons { reason.why is :crash(_) | :led_to_crash(_) }
  }

  proved require every reasons in quoted {
    every reason in reasons { reason.why is :quote(_) }
  }

  proved require every reasons in shared {
    every reason in reasons { reason.why is :word(_) }
  }

  claim result.is_empty() == every function in 0..quoted.size {
    traced[function].is_empty() and quoted[function].is_empty() and shared[function].is_empty()
  }

  claim ranking.quotes_come_first(result) and ranking.has_no_repeats(result)
  claim every function, reasons in quoted {
    if ranking.is_quoted(reasons) { ranking.is_not_crowded_out(function, result, limit) }
  }

  claim ranking.crashes_come_first(result)
  claim every function, reasons in traced {
    if ranking.is_crash(reasons) { ranking.keeps_crash(function, result, limit) }
  }

  claim every finding in result {
    finding.function < traced.size
      and ranking.is_crash(finding.reasons) == ranking.is_crash(traced[finding.function])
  }

  // A listed function keeps all of its reasons.
  claim if links.spread(merged(merged(traced, quoted), shared), callers) returns linked {
    every each in result {
      each.is_made_of(
        traced[each.function]
          + quoted[each.function]
          + shared[each.function]
          + linked[each.function]
      )
    }
  }

  // No function that matches is left out while there's room, or for one with a lower score.
  claim if links.spread(merged(merged(traced, quoted), shared), callers) returns linked {
    every function in 0..quoted.size {
      if traced[function].size
            + quoted[function].size
            + shared[function].size
            + linked[function].size
          > 0 {
        ranking.has_its_place(
          function,
          points_in(traced[function] + quoted[function] + shared[function] + linked[function]),
          result,
          limit,
        )
      }
    }
  }

  // A link is a share of the other function's frames, quotes and words, so it shrinks as a helper's
  // callers grow.
  claim every finding in result {
    every reason in finding.reasons {
      if reason.why is :link(link) {
        links.is_call(finding.function, link, callers)
          and link.other < quoted.size
          and reason.points == links.due(
            points_in(traced[link.other] + quoted[link.other] + shared[link.other]),
            link.caller_count,
          )
      }
    }
  }

  direct = merged(merged(traced, quoted), shared)
  ranking.rank(merged(direct, links.spread(direct, callers)), limit)
}

pub data Results {
  findings: List<Finding>,
  frames: FrameCount,
  signature_line: Int?,  // that of the sign-off, counting from 1
}

pub fn search(codebase: Codebase, ticket: Ticket, limit: Limit) -> Results {
  claim ranking.quotes_come_first(result.findings) and ranking.has_no_repeats(result.findings)
  claim ranking.crashes_come_first(result.findings)

  // The last function that a traceback names is listed as a crash, unless other crashes fill the
  // list.
  claim if frames.follow(codebase, ticket.whole.tracebacks) returns trails {
    every function in 0..codebase.entries.size {
      if frames.has_crashed(function, trails) {
        ranking.keeps_crash(function, result.findings, limit)
      }
    }
  }

  // No other function is, so nothing else can come before a quote.
  claim if frames.follow(codebase, ticket.whole.tracebacks) returns trails {
    every finding in result.findings {
      if ranking.is_crash(finding.reasons) { frames.has_crashed(finding.function, trails) }
    }
  }

  // A function with an exactly quoted message is listed for it, unless others with quotes or
  // crashes fill the list.
  claim every quote in quotes.quotes_in(ticket) {
    every function, entry in codebase.entries {
      every message in entry.function.body.messages {
        if is_exact(quote.phrase.words, Pattern(message)) {
          ranking.is_not_crowded_out(function, result.findings, limit)
        }
      }
    }
  }

  // So is one whose message is quoted exactly as it looks on a web page.
  claim every quote in quotes.quotes_in(ticket) {
    every function, entry in codebase.entries {
      every message in entry.function.body.messages {
        every seen in pages.appearances(message) {
          if is_exact(quote.phrase.words, Pattern(seen)) {
            ranking.is_not_crowded_out(function, result.findings, limit)
          }
        }
      }
    }
  }

  claim result.signature_line == ticket.signature_line

  // No function is listed with a word that's only in the signature.
  claim every finding in result.findings {
    every reason in finding.reasons {
      if reason.why is :word(shared) { terms.says(ticket.complaint, shared.word) }
    }
  }

  // Quotes and frames are all that a signature can add to the evidence.
  claim if frames.follow(codebase, ticket.whole.tracebacks) returns trails {
    identical(
      result.findings,
      weigh(
        frames.credit(trails, codebase.entries.size),
        quote_points.quoted_messages(codebase, ticket),
        Index(codebase).shared_words(ticket.complaint),
        calls.callers(codebase),
        limit,
      ),
    )
  }

  quoted = quote_points.quoted_messages(codebase, ticket)
  shared = Index(codebase).shared_words(ticket.complaint)
  trails = frames.follow(codebase, ticket.whole.tracebacks)
  traced = frames.credit(trails, codebase.entries.size)
  Results {
    findings: weigh(traced, quoted, shared, calls.callers(codebase), limit),
    frames: FrameCount {
      matched: trails.sum(trail => trail.size),
      total: ticket.whole.tracebacks.sum(traceback => traceback.size),
    },
    signature_line: ticket.signature_line,
  }
}
