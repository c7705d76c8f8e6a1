// Lists the source's messages in the form that a quote is compared with.
import ./codebase { Codebase }
import ./outline { Message }
import ./pages
import ./wording { Pattern }

// A message with markup is a candidate as it's written, and again for each way that it may look.
pub data Candidate { function: Size, message: read Message, pattern: Pattern, is_as_written: Bool }

pub spec fn has_candidate(candidates: [Candidate], function: Int, pattern: Pattern) -> Bool {
  any each in candidates { each.function == function and each.pattern == pattern }
}

pub fn candidates_in(codebase: Codebase) -> List<Candidate> {
  claim every function, entry in codebase.entries {
    every message in entry.function.body.messages {
      has_candidate(result, function, Pattern(message))
        and every seen in pages.appearances(message) {
          has_candidate(result, function, Pattern(seen))
        }
    }
  }

  var candidates = List<Candidate>()
  for function, entry in codebase.entries {
    for message in entry.function.body.messages {
      candidates.push(Candidate {
        function,
        message,
        pattern: Pattern(message),
        is_as_written: true,
      })

      for seen in pages.appearances(message) {
        candidates.push(Candidate {
          function,
          message,
          pattern: Pattern(seen),
          is_as_written: false,
        })
      }
    }
  }

  candidates
}
