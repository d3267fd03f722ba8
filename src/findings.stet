// Decides which of a couple's permissions clears each obstacle, and which clear nothing.
import ./kinship { Tie }
import ./names { Names }
import ./naming
import ./obstacles { Obstacle }
import ./permissions { Permission }
import ./register { Couple, Register }
import ./rules { Rules }

pub data Finding { obstacle: Obstacle, names: Names, cleared_by: Permission? }

pub fn Finding.is_open(self) -> Bool { @cleared_by is none }

// A finding is cleared if, and only if, it can be and the couple holds a permission that names it.
pub spec fn Finding.is_cleared_rightly(self, register: Register, couple: Couple) -> Bool {
  if @cleared_by is some(permission) {
    @obstacle.remedy != :nothing
      and register.permissions.has(permission)
      and permission.grants(@names, couple.wedding)
  } else {
    @obstacle.remedy == :nothing
      or every permission in register.permissions { not permission.grants(@names, couple.wedding) }
  }
}

pub fn Finding.new(
  rules: Rules,
  register: Register,
  couple: Couple,
  ties: [Tie],
  obstacle: Obstacle,
) -> Finding {
  claim identical(result.obstacle, obstacle) and result.is_cleared_rightly(register, couple)
  claim naming.are_names_of(result.names, obstacle.cause, register.people, ties, rules.counting)

  names = naming.names_of(obstacle.cause, register.people, ties, rules.counting)
  if obstacle.remedy == :nothing { return Finding { obstacle, names, cleared_by: none } }
  Finding {
    obstacle,
    cleared_by: permissions.find(register.permissions, names, couple.wedding),
    names,
  }
}

// A permission that was entered twice is still one permission, whichever form each entry has.
fn Finding.is_cleared_by(self, permission: Permission) -> Bool {
  @cleared_by is some(used)
    and @names.has(permission.obstacle)
    and Permission { ..used, obstacle: permission.obstacle } == permission
}

pub fn unused_permissions(
  register: Register,
  couple: Couple,
  found: [Finding],
) -> List<Permission> {
  register.permissions.filter(permission => {
    permission.is_for(couple.wedding)
      and not found.any(finding => finding.is_cleared_by(permission))
  })
}
