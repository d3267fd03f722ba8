// The library's entry point: where every couple stands, and what to ask of the diocese.
import ./assessment { Assessment, Finding }
import ./register { Couple, Register }
import ./rules { Rules }

// Something that a couple is still waiting for. The finding's remedy says whether that's a paper, a
// permission or the diocese's judgment.
pub data Request { couple: Couple, finding: Finding }

// Both lists have the earliest visit first.
pub data Plan { couples: List<Assessment>, requests: List<Request> }

// The requests are just the findings that are still open, each with its own couple.
spec fn lists_what_is_open(requests: [Request], couples: [Assessment]) -> Bool {
  (every assessed in couples {
    every finding in assessed.findings {
      finding.cleared_by is not none or any request in requests {
        request.couple == assessed.couple and identical(request.finding, finding)
      }
    }
  }) and every request in requests { request.finding.cleared_by is none }
}

fn requests_for(couples: [Assessment]) -> List<Request> {
  claim lists_what_is_open(result, couples)

  couples.flat_map(assessed => {
    assessed.findings
      .filter(finding => finding.is_open())
      .map(finding => Request { couple: assessed.couple, finding })
  })
}

pub fn Plan.new(rules: Rules, register: Register) -> Plan {
  claim every couple in register.couples {
    any assessed in result.couples { assessed.couple == couple }
  }

  claim lists_what_is_open(result.requests, result.couples)

  couples = register.couples
    .sorted_by(couple => (couple.wedding.day, couple.village[..]))
    .map(couple => assessment.assess(rules, register, couple))
  Plan { requests: requests_for(couples), couples }
}
