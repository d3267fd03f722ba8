// Compares the papers that say someone has died with the entries that show them alive.
import time { Date }
import ./register { Register }
import ./rules { Rules }

// A kind that each partner needs is issued for the living too, so it says nothing of a death.
spec fn is_for_the_dead(rules: Rules, kind: Str) -> Bool {
  not rules.required_papers.has(kind) and any accepted in rules.accepted_endings {
    accepted.ending == :death and accepted.paper == kind
  }
}

spec fn is_alive_after(register: Register, id: Str, day: Date) -> Bool {
  (any couple in register.couples {
    any partner in couple.wedding.partners { partner == id }
  })
    or any statement in register.archive.statements {
      statement.witness == id and statement.given > day
    }
}

// Whether nobody with a death paper is engaged, or is a witness afterwards.
pub spec fn are_believable(rules: Rules, register: Register) -> Bool {
  (every certificate in register.archive.certificates {
    if is_for_the_dead(rules, certificate.kind) {
      not is_alive_after(register, certificate.about, certificate.issued)
    }
  })
    and every statement in register.archive.statements {
      if is_for_the_dead(rules, statement.kind) {
        not is_alive_after(register, statement.about, statement.given)
      }
    }
}
