// Compares the papers that say someone has died with the entries that show them alive. Which papers
// say so depends on the rules, so a register can't check this alone.
import time { Date }
import ./entries { Label, Mistake }
import ./papers { Certificate, Paper, Statement }
import ./register { Register }
import ./rules { Rules }

// A kind that each partner needs is issued for the living too, so it says nothing of a death.
spec fn is_for_the_dead(rules: Rules, kind: Str) -> Bool {
  not rules.required_papers.has(kind) and any accepted in rules.accepted_endings {
    accepted.ending == :death and accepted.paper == kind
  }
}

spec fn is_partner(register: Register, id: Str) -> Bool {
  any couple in register.couples {
    any partner in couple.wedding.partners { partner == id }
  }
}

// Whether the rules take this certificate in place of a partner's required record that's lost. A
// schedule may ask for one, and its date has to be kept once that has come.
spec fn is_partners_substitute(rules: Rules, register: Register, certificate: Certificate) -> Bool {
  is_partner(register, certificate.about) and any kind in rules.required_papers {
    register.archive.lost.has(Paper { kind, about: certificate.about })
      and rules.papers.get(kind) is some(rule)
      and any substitute in rule.substitutes { substitute.certificates.has(certificate.kind) }
  }
}

spec fn is_alive_after(register: Register, id: Str, day: Date) -> Bool {
  is_partner(register, id) or any statement in register.archive.statements {
    statement.witness == id and statement.given > day
  }
}

// Whether nobody with a death paper is engaged, or is a witness afterwards.
pub spec fn are_believable(rules: Rules, register: Register) -> Bool {
  opaque

  (every certificate in register.archive.certificates {
    if is_for_the_dead(rules, certificate.kind)
        and not is_partners_substitute(rules, register, certificate) {
      not is_alive_after(register, certificate.about, certificate.issued)
    }
  })
    and every statement in register.archive.statements {
      if is_for_the_dead(rules, statement.kind) {
        not is_alive_after(register, statement.about, statement.given)
      }
    }
}

fn partner_ids(register: Register) -> Set<Text> {
  claim every id: Text { result.has(id) == is_partner(register, id) }

  var ids = Set<Text>()
  for couple in register.couples {
    for partner in couple.wedding.partners { ids.add(partner) }
  }

  ids
}

// The last day on which each witness gave a statement.
fn last_heard(statements: [Statement]) -> Map<Text, Date> {
  claim every statement in statements {
    result.get(statement.witness) is some(day) and statement.given <= day
  }

  claim every witness, day in result {
    any statement in statements { statement.witness == witness and statement.given == day }
  }

  var days = Map<Text, Date>()
  for statement in statements {
    if days.get(statement.witness) is some(day) and day > statement.given { continue }
    days[statement.witness] = statement.given
  }

  days
}

// The kind of paper that says someone has died, if the rules have one.
fn death_kind(rules: Rules) -> Label? {
  claim every kind: Label { (result == kind) == is_for_the_dead(rules, kind) }

  accepted = try rules.accepted_endings.first_where(accepted => accepted.ending == :death)
  if rules.required_papers.has(accepted.paper) { none } else { accepted.paper }
}

fn replaces_lost_record(rules: Rules, register: Register, certificate: Certificate) -> Bool {
  claim is_partners_substitute(rules, register, certificate)
    == (result and is_partner(register, certificate.about))

  rules.required_papers.any(kind => {
    rules.papers[kind].substitutes.any(substitute => substitute.certificates.has(certificate.kind))
      and register.archive.lost.has(Paper { kind, about: certificate.about })
  })
}

// Every statement of the death kind is a death paper, but a certificate may be a partner's
// substitute instead.
fn is_death_certificate(
  certificate: Certificate,
  kind: Str,
  rules: Rules,
  register: Register,
  engaged: Set<Text>,
) -> Bool {
  certificate.kind == kind
    and not (engaged.has(certificate.about) and replaces_lost_record(rules, register, certificate))
}

fn check_paper(about: Str, dated: Date, engaged: Set<Text>, heard: Map<Text, Date>) {
  if engaged.has(about) { fail Mistake.engaged_after_death(about, dated) }
  if heard.get(about) is some(given) and given > dated {
    fail Mistake.witness_after_death(about, dated, given)
  }
}

pub fn check(rules: Rules, register: Register) {
  claim succeeds == are_believable(rules, register)

  kind = death_kind(rules) else return
  engaged = partner_ids(register)
  heard = last_heard(register.archive.statements)
  prove every id: Text, dated: Date {
    is_alive_after(register, id, dated)
      == (engaged.has(id) or (heard.get(id) is some(given) and given > dated))
  }

  for at, certificate in register.archive.certificates {
    invariant every done in register.archive.certificates[..at] {
      if done.kind == kind and not is_partners_substitute(rules, register, done) {
        not is_alive_after(register, done.about, done.issued)
      }
    }

    if is_death_certificate(certificate, kind, rules, register, engaged) {
      check_paper(certificate.about, certificate.issued, engaged, heard)
    }
  }

  for at, statement in register.archive.statements {
    invariant every done in register.archive.statements[..at] {
      if done.kind == kind { not is_alive_after(register, done.about, done.given) }
    }

    if statement.kind == kind {
      check_paper(statement.about, statement.given, engaged, heard)
    }
  }
}
