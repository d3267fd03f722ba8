// Decides whether a couple is ready, needs papers or needs referral.
import ./facts { Facts }
import ./findings { Finding, unused_permissions }
import ./names { EnteredName }
import ./naming
import ./obstacles
import ./permissions { Permission }
import ./register { Couple, Register }
import ./rules { Rules }

pub type Status = ready | needs_papers | needs_referral

pub data Assessment {
  couple: Couple,
  status: Status,
  facts: Facts,
  findings: List<Finding>,
  // The couple's permissions that clear nothing, which may have been entered wrongly.
  unused_permissions: List<Permission>,
}

fn status_of(findings: [Finding]) -> Status {
  if findings.any(finding => finding.is_open() and finding.obstacle.remedy != :paper) {
    :needs_referral
  } else if findings.any(finding => finding.is_open()) {
    :needs_papers
  } else {
    :ready
  }
}

pub spec fn Assessment.is_right(self, rules: Rules, register: Register) -> Bool {
  opaque

  // The facts have the couple's ties, their ancestry, their earlier marriages and their papers.
  @facts.are_complete(rules, register, @couple)
    // The findings are all that the rules object to in the facts, and nothing else.
    and obstacles.covers(@findings.map(finding => finding.obstacle), rules, @facts)
    and (every finding in @findings {
      finding.obstacle.is_warranted(rules, @facts)
        and naming.are_names_of(
          finding.names, finding.obstacle.cause, register.people, @facts.kinship.ties,
          rules.counting,
        )
        and finding.is_cleared_rightly(register, @couple)
    })
    // A couple is ready just when all is cleared, and is referred just when papers alone won't do.
    and (@status == :ready) == (every finding in @findings { finding.cleared_by is not none })
    and (@status == :needs_referral) == any finding in @findings {
      finding.cleared_by is none and finding.obstacle.remedy != :paper
    }
}

// No two obstacles share a name, in either form, so no permission can clear two.
pub spec fn Assessment.has_distinct_names(self) -> Bool {
  @findings.all_distinct(finding => finding.names.full) and every entered: EnteredName {
    every one in @findings {
      every other in @findings {
        if entered.is_one_of(one.names) and entered.is_one_of(other.names) {
          one.names.full == other.names.full
        }
      }
    }
  }
}

pub fn assess(rules: Rules, register: Register, couple: Couple) -> Assessment {
  claim result.couple == couple and result.is_right(rules, register)
  claim if couple.first != couple.second { result.has_distinct_names() }

  // Whatever permissions they hold, a couple with a forbidden tie is referred, and so is a partner
  // whose earlier marriage hasn't ended.
  claim every tie in result.facts.kinship.ties {
    if rules.says(:forbidden, tie.kind, tie.distance) { result.status == :needs_referral }
  }

  claim every marriage in result.facts.earlier_marriages {
    if marriage.ending is none { result.status == :needs_referral }
  }

  facts = Facts(rules, register, couple)
  findings = obstacles.find(rules, facts)
    .map(obstacle => Finding(rules, register, couple, facts.kinship.ties, obstacle))
  prove every one in findings {
    every other in findings {
      if one.names.full == other.names.full {
        one.obstacle.cause.key() == other.obstacle.cause.key()
      }
    }
  }

  unused = unused_permissions(register, couple, findings)
  Assessment { couple, status: status_of(findings), facts, findings, unused_permissions: unused }
}
