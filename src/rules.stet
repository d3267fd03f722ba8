// The diocese's marriage rules, as it supplies them. None are built in.
import json { Json }
import ./degrees { Distance, Line, Method }
import ./entries { Label }
import ./kinship { Kind }

// No permission can clear what's `forbidden`.
pub type Ruling = allowed | permission | forbidden

pub type Degree = Int where it >= 1

// Without `up_to`, the rule is for every degree.
pub data KinshipRule { kind: Kind, line: Line, up_to: Degree? = none, ruling: Ruling }

// A rule that was forgotten would let siblings through, so even "allowed" has to be said.
pub type KinshipRules = List<KinshipRule>
  where covers_every_tie(it), "needs a rule for each kind of tie in each line"

fn covers_every_tie(rules: [KinshipRule]) -> Bool {
  Kind.all.all(
    kind => Line.all.all(line => rules.any(rule => rule.kind == kind and rule.line == line))
  )
}

pub data Rules { diocese: Label, counting: Method, kinship: KinshipRules }

pub Rules is Json

// A misspelled name is refused, since skipping it could drop a rule.
pub fn read(source: [u8]) -> Rules { json.decode_strict<Rules>(source) }

fn KinshipRule.applies(self, kind: Kind, distance: Distance, method: Method) -> Bool {
  if @up_to is some(limit) and distance.degree(method) > limit { return false }
  @kind == kind and @line == distance.line()
}

// Whether the diocese has a rule that gives this ruling for such a tie.
pub spec fn Rules.says(self, ruling: Ruling, kind: Kind, distance: Distance) -> Bool {
  any rule in @kinship {
    rule.ruling == ruling
      and rule.kind == kind
      and rule.line == distance.line()
      and (if rule.up_to is some(limit) { distance.degree(@counting) <= limit })
  }
}

pub fn Rules.ruling_on(self, kind: Kind, distance: Distance) -> Ruling {
  // The strictest rule that reaches a tie decides it, whatever order the rules are in.
  claim (result == :forbidden) == @says(:forbidden, kind, distance)
  claim (result == :allowed)
    == not (@says(:forbidden, kind, distance) or @says(:permission, kind, distance))

  says = @kinship.filter(rule => rule.applies(kind, distance, @counting))
  if says.any(rule => rule.ruling == :forbidden) {
    :forbidden
  } else if says.any(rule => rule.ruling == :permission) {
    :permission
  } else {
    :allowed
  }
}

// Whatever the rules, closer kin are never treated more leniently than distant kin in the same
// line.
pub proof fn closer_is_never_easier(rules: Rules, kind: Kind, close: Distance, far: Distance) {
  require close.line() == far.line(), close.nearer <= far.nearer, close.farther <= far.farther

  claim Int(rules.ruling_on(kind, close)) >= Int(rules.ruling_on(kind, far))
}
