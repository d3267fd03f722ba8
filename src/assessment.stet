// Decides whether a couple is ready, needs papers or needs referral.
import ./obstacles { Cause, Facts, Obstacle }
import ./people { People }
import ./permissions { GapName, MarriageName, ObstacleName, Permission, TieName }
import ./register { Couple, Register }
import ./rules { Rules }

pub type Status = ready | needs_papers | needs_referral

pub data Finding { obstacle: Obstacle, name: ObstacleName, cleared_by: Permission? }

pub fn Finding.is_open(self) -> Bool { @cleared_by is none }

pub data Assessment {
  couple: Couple,
  status: Status,
  facts: Facts,
  findings: List<Finding>,
  // The couple's permissions that clear nothing, which may have been entered wrongly.
  unused_permissions: List<Permission>,
}

fn name_of(people: People, cause: Cause) -> ObstacleName {
  match cause {
    :tie(tie) => :tie(TieName {
      kind: tie.kind,
      marriage: tie.marriage?.id,
      through: Set.of(tie.meetings.map(meeting => meeting.ancestor))
        .map(person => people.id(person))
        .sorted(),
      generations: [tie.distance.nearer, tie.distance.farther],
    })
    :unknown_parents(person, unknown) =>
      :unknown_parents(GapName { person: people.id(person), unknown })
    :earlier_marriage(marriage) => :earlier_marriage(MarriageName { id: marriage.id })
    :paper(review) => :paper(review.paper)
  }
}

fn finding_for(register: Register, couple: Couple, obstacle: Obstacle) -> Finding {
  name = name_of(register.people, obstacle.cause)
  if obstacle.remedy == :nothing { return Finding { obstacle, name, cleared_by: none } }
  Finding {
    obstacle,
    cleared_by: permissions.find(register.permissions, name, couple.wedding),
    name,
  }
}

fn status_of(findings: [Finding]) -> Status {
  if findings.any(finding => finding.is_open() and finding.obstacle.remedy != :paper) {
    :needs_referral
  } else if findings.any(finding => finding.is_open()) {
    :needs_papers
  } else {
    :ready
  }
}

pub fn assess(rules: Rules, register: Register, couple: Couple) -> Assessment {
  facts = obstacles.facts_about(rules, register, couple)
  findings = obstacles.find(rules, facts).map(obstacle => finding_for(register, couple, obstacle))
  unused_permissions = register.permissions.filter(permission => {
    permission.is_for(couple.wedding)
      and not findings.any(finding => finding.cleared_by == permission)
  })

  Assessment { couple, status: status_of(findings), facts, findings, unused_permissions }
}
