// Awards points to the functions whose messages a ticket quotes.
import ./candidates { Candidate, candidates_in }
import ./codebase { Codebase }
import ./errors { Excerpt }
import ./matching { Match, has_match, pasted_in, quoted_by, readings_of }
import ./pages
import ./quotes { Quote, distinct, quotes_in }
import ./ranking { is_quoted }
import ./reasons { Reason }
import ./tickets { Ticket }
import ./wording { Pattern, is_exact }

const points_per_word = 25

spec fn has_only_quotes(evidence: [List<Reason>]) -> Bool {
  every reasons in evidence {
    every reason in reasons { reason.why is :quote(_) }
  }
}

// A message is one reason however often it's quoted, and is worth its fullest quote.
fn add_quote(edit reasons: List<Reason>, found: Match) {
  claim is_quoted(reasons)
  claim if every reason in old reasons { reason.why is :quote(_) } {
    every reason in reasons { reason.why is :quote(_) }
  }

  reason = Reason { points: points_per_word * found.fit.supplied.size, why: :quote(found.message) }
  if reasons.find_where(each => each.why == reason.why) is some(at) {
    if reasons[at].points < reason.points { reasons[at] = reason }
  } else {
    reasons.push(reason)
  }
}

// Gives each function one reason, from the first of its matches.
fn credit(edit evidence: [List<Reason>], found: [Match]) {
  claim every function, reasons in evidence {
    is_quoted(reasons) == (is_quoted((old evidence)[function]) or has_match(found, function))
  }

  claim if has_only_quotes(old evidence) { has_only_quotes(evidence) }

  var credited = Set<Size>()
  for at, each in found {
    invariant every function in credited { has_match(found[..at], function) }

    if credited.has(each.function) { continue }
    credited.add(each.function)
    add_quote(edit evidence[each.function], each)
  }
}

spec fn credits_all(evidence: [List<Reason>], quotes: [Quote], candidates: [Candidate]) -> Bool {
  every quote in quotes {
    every each in candidates {
      if is_exact(quote.phrase.words, each.pattern) and each.function < evidence.size {
        is_quoted(evidence[each.function])
      }
    }
  }
}

// Returns the messages of each function that the ticket quotes.
pub fn quoted_messages(codebase: Codebase, ticket: Ticket) -> List<List<Reason>> {
  claim has_only_quotes(result)

  // No quote and no message is passed over.
  claim result.size == codebase.entries.size
  claim every quote in quotes_in(ticket) {
    every function, entry in codebase.entries {
      every message in entry.function.body.messages {
        if is_exact(quote.phrase.words, Pattern(message)) { is_quoted(result[function]) }
      }
    }
  }

  // Nor is any way that a message may look on a web page.
  claim every quote in quotes_in(ticket) {
    every function, entry in codebase.entries {
      every message in entry.function.body.messages {
        every seen in pages.appearances(message) {
          if is_exact(quote.phrase.words, Pattern(seen)) { is_quoted(result[function]) }
        }
      }
    }
  }

  candidates = candidates_in(codebase)
  var evidence = List.filled(codebase.entries.size, List<Reason>()), unexplained = Set<Text>()
  quotes = distinct(quotes_in(ticket))
  for at, quote in quotes {
    invariant credits_all(evidence, quotes[..at], candidates) and has_only_quotes(evidence)

    readings = readings_of(quote, candidates)
    credit(edit evidence, quoted_by(readings, candidates))
    unexplained.extend(readings.flat_map(reading => reading.unexplained()))
  }

  credit(edit evidence, pasted_in(ticket.whole.text, candidates))

  // A ticket may quote a customer, who quotes the message.
  for text in unexplained {
    invariant credits_all(evidence, quotes, candidates) and has_only_quotes(evidence)

    found = quoted_by(readings_of(Quote(Excerpt(text)), candidates), candidates)
    credit(edit evidence, found.filter(each => evidence[each.function].is_empty()))
  }

  evidence
}
