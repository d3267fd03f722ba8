// The diocese's marriage rules, as it supplies them. None are built in.
import json { Json }
import ./degrees { Distance, Line, Method }
import ./entries { Label }
import ./kinship { Kind }
import ./marriages { Ending }
import ./papers { PaperRules }

// No permission can clear what's `forbidden`.
pub type Ruling = allowed | permission | forbidden

pub type Degree = Int where it >= 1

// Without `up_to`, the rule is for every degree.
pub data KinshipRule { kind: Kind, line: Line, up_to: Degree? = none, ruling: Ruling }

// A rule that was forgotten would let siblings through, so even "allowed" has to be said.
pub type KinshipRules = List<KinshipRule>
  where covers_every_tie(it), "needs a rule for each kind of tie in each line"

fn covers_every_tie(rules: [KinshipRule]) -> Bool {
  Kind.all.all(
    kind => Line.all.all(line => rules.any(rule => rule.kind == kind and rule.line == line))
  )
}

// How many generations above each partner have to be known, and what follows if they aren't.
pub data AncestryRule { generations: Size, if_unknown: Ruling }

// A way for a marriage to end that leaves a spouse free, and the kind of paper that shows it.
pub data AcceptedEnding { ending: Ending, paper: Label }

pub type Days = Int where 0 <= it <= 1000

// How long the diocese takes over a request.
pub data DaysToAnswer { paper: Days, permission: Days }

pub data Rules {
  diocese: Label,
  counting: Method,
  kinship: KinshipRules,
  ancestry: AncestryRule,
  papers: PaperRules,
  required_papers: List<Label>,  // Each partner needs each of these.
  accepted_endings: List<AcceptedEnding>,
  days_to_answer: DaysToAnswer? = none,  // Only a schedule needs these.
}
  where defines_all(papers, required_papers, accepted_endings),
    "names a kind of paper that isn't in \"papers\"",
    has_no_repeats(accepted_endings), "has the same ending twice in \"accepted_endings\""

// A misspelled kind would otherwise have no rule, and so never go out of date.
fn defines_all(papers: PaperRules, required: [Label], endings: [AcceptedEnding]) -> Bool {
  required.all(kind => papers.has(kind))
    and endings.all(accepted => papers.has(accepted.paper))
    and papers.all((_, rule) => rule.substitutes.all(substitute => {
      substitute.certificates.all(kind => papers.has(kind))
    }))
}

fn has_no_repeats(endings: [AcceptedEnding]) -> Bool {
  Ending.all.all(ending => endings.count(accepted => accepted.ending == ending) <= 1)
}

pub Rules is Json

// A misspelled name is refused, since skipping it could drop a rule.
pub fn read(source: [u8]) -> Rules { json.decode_strict<Rules>(source) }

fn KinshipRule.applies(self, kind: Kind, distance: Distance, method: Method) -> Bool {
  if @up_to is some(limit) and distance.degree(method) > limit { return false }
  @kind == kind and @line == distance.line()
}

// Whether the diocese has a rule that gives this ruling for such a tie.
pub spec fn Rules.says(self, ruling: Ruling, kind: Kind, distance: Distance) -> Bool {
  any rule in @kinship {
    rule.ruling == ruling
      and rule.kind == kind
      and rule.line == distance.line()
      and (if rule.up_to is some(limit) { distance.degree(@counting) <= limit })
  }
}

pub fn Rules.ruling_on(self, kind: Kind, distance: Distance) -> Ruling {
  // The strictest rule that reaches a tie decides it, whatever order the rules are in.
  claim (result == :forbidden) == @says(:forbidden, kind, distance)
  claim (result == :allowed)
    == not (@says(:forbidden, kind, distance) or @says(:permission, kind, distance))

  says = @kinship.filter(rule => rule.applies(kind, distance, @counting))
  if says.any(rule => rule.ruling == :forbidden) {
    :forbidden
  } else if says.any(rule => rule.ruling == :permission) {
    :permission
  } else {
    :allowed
  }
}

// Whatever the rules, closer kin are never treated more leniently than distant kin in the same
// line.
pub proof fn closer_is_never_easier(rules: Rules, kind: Kind, close: Distance, far: Distance) {
  require close.line() == far.line(), close.nearer <= far.nearer, close.farther <= far.farther

  claim Int(rules.ruling_on(kind, close)) >= Int(rules.ruling_on(kind, far))
}
