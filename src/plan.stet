// The library's entry point: where every couple stands, and what to ask of the diocese.
import ./assessment { Assessment, Finding }
import ./register { Couple, Register }
import ./rules { Rules }

// Something that a couple is still waiting for. The finding's remedy says whether that's a paper, a
// permission or the diocese's judgment.
pub data Request { couple: Couple, finding: Finding }

// Both lists have the earliest visit first.
pub data Plan { couples: List<Assessment>, requests: List<Request> }

fn requests_for(couples: [Assessment]) -> List<Request> {
  couples.flat_map(assessed => {
    assessed.findings
      .filter(finding => finding.is_open())
      .map(finding => Request { couple: assessed.couple, finding })
  })
}

pub fn Plan.new(rules: Rules, register: Register) -> Plan {
  couples = register.couples
    .sorted_by(couple => (couple.wedding.day, couple.village[..]))
    .map(couple => assessment.assess(rules, register, couple))
  Plan { requests: requests_for(couples), couples }
}
