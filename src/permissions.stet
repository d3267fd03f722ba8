// Permissions that the diocese has granted, and requests that were sent to it.
import json { Json }
import time { Date }
import ./entries { Id, Label }
import ./names { EnteredName, Names }
import ./papers { Wedding }

pub data Permission {
  reference: Label,
  partners: [Id; 2],
  obstacle: EnteredName,
  granted: Date,
  expires: Date? = none,
}

pub Permission is Json

// A request that has gone to the diocese. It clears nothing.
pub data SentRequest { partners: [Id; 2], obstacle: EnteredName, date: Date }

pub SentRequest is Json

pub spec fn Permission.is_as_entered(self, entry: Permission) -> Bool {
  Permission { ..self, obstacle: entry.obstacle } == entry
    and @obstacle.is_as_entered(entry.obstacle)
}

pub spec fn SentRequest.is_as_entered(self, entry: SentRequest) -> Bool {
  @partners == entry.partners and @date == entry.date and @obstacle.is_as_entered(entry.obstacle)
}

pub fn Permission.is_for(self, wedding: Wedding) -> Bool { wedding.is_of(@partners) }

pub fn Permission.is_in_force(self, day: Date) -> Bool {
  if @expires is some(last_day) and day > last_day { return false }
  @granted <= day
}

// Whether a permission was granted to this couple, and is in force on their day.
pub spec fn Permission.holds_at(self, wedding: Wedding) -> Bool {
  ((@partners[0] == wedding.partners[0] and @partners[1] == wedding.partners[1])
      or (@partners[0] == wedding.partners[1] and @partners[1] == wedding.partners[0]))
    and @granted <= wedding.day
    and (if @expires is some(last_day) { wedding.day <= last_day })
}

// Whether it holds, and is for this very obstacle.
pub spec fn Permission.grants(self, names: Names, wedding: Wedding) -> Bool {
  @holds_at(wedding) and @obstacle.is_one_of(names)
}

pub fn find(permissions: [Permission], names: Names, wedding: Wedding) -> Permission? {
  claim if result is some(found) { permissions.has(found) and found.grants(names, wedding) }
  claim if result is none {
    every permission in permissions { not permission.grants(names, wedding) }
  }

  permissions.first_where(permission => {
    permission.is_for(wedding)
      and names.has(permission.obstacle)
      and permission.is_in_force(wedding.day)
  })
}
