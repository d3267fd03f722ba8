// Where every couple stands, and what to ask of the diocese. With Schedule and Relationship, it's
// one of the library's entry points.
import ./assessment { Assessment }
import ./death_papers
import ./findings { Finding }
import ./register { Couple, Register }
import ./rules { Rules }
import ./safeguards

// Something that a couple is still waiting for. The finding's remedy says whether that's a paper, a
// permission or the diocese's judgment.
pub data Request { couple: Couple, finding: Finding }

// Both lists have the earliest visit first.
pub data Plan { couples: List<Assessment>, requests: List<Request> }

// The requests are just the findings that are still open, each with its own couple.
spec fn lists_what_is_open(requests: [Request], couples: [Assessment]) -> Bool {
  (every assessed in couples {
    every finding in assessed.findings {
      finding.cleared_by is not none or any request in requests {
        request.couple == assessed.couple and identical(request.finding, finding)
      }
    }
  })
    and every request in requests {
      request.finding.cleared_by is none and any assessed in couples {
        request.couple == assessed.couple
          and any finding in assessed.findings { identical(request.finding, finding) }
      }
    }
}

spec fn has_no_repeats(requests: [Request]) -> Bool {
  requests.all_distinct(request => (request.couple.wedding.partners, request.finding.names.full))
}

spec fn are_in_visit_order(couples: [Couple]) -> Bool {
  every later in 0..couples.size {
    every earlier in 0..later { couples[earlier].wedding.day <= couples[later].wedding.day }
  }
}

fn requests_of(assessed: Assessment) -> List<Request> {
  claim if assessed.has_distinct_names() { has_no_repeats(result) }

  assessed.findings
    .filter(finding => finding.is_open())
    .map(finding => Request { couple: assessed.couple, finding })
}

fn requests_for(couples: [Assessment]) -> List<Request> {
  proved require couples.all_distinct(assessed => assessed.couple.wedding.partners)
  proved require every assessed in couples { assessed.has_distinct_names() }

  claim lists_what_is_open(result, couples)
  claim has_no_repeats(result)

  couples.flat_map(requests_of)
}

pub spec fn Plan.is_right(self, rules: Rules, register: Register) -> Bool {
  // Each couple in the register is assessed once, and nobody else is.
  is_permutation(@couples.map(assessed => assessed.couple), register.couples)
    and are_in_visit_order(@couples.map(assessed => assessed.couple))
    and (every assessed in @couples {
      assessed.is_right(rules, register) and assessed.has_distinct_names()
    })
    and lists_what_is_open(@requests, @couples)
    and has_no_repeats(@requests)
}

pub fn Plan.new(rules: Rules, register: Register) -> Plan {
  claim succeeds == death_papers.are_believable(rules, register)
  claim if succeeds { result.is_right(rules, register) }
  claim if succeeds {
    every assessed in result.couples { safeguards.are_kept(assessed, rules, register) }
  } by {
    safeguards.right_means_kept(rules, register, assessed)
  }

  death_papers.check(rules, register)
  in_order = register.couples.sorted_by(couple => (couple.wedding.day, couple.village[..]))
  couples = in_order.map(couple => assessment.assess(rules, register, couple))
  prove couples.map(assessed => assessed.couple) == in_order
  Plan { requests: requests_for(couples), couples }
}
