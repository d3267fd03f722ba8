// Checks whether a record is in hand, or an accepted substitute for it.
import json { Json }
import time { Date }
import ./entries { Id, Label }
import ./marriages { MarriageEntry }

// A record of some kind, such as "baptism", about a person or a marriage.
pub data Paper { kind: Label, about: Id }

pub data Certificate { kind: Label, about: Id, issued: Date }

// A witness's word for what a record of this kind would show.
pub data Statement { kind: Label, about: Id, witness: Id, given: Date }

pub data Archive {
  certificates: List<Certificate>,
  statements: List<Statement>,
  lost: List<Paper>,
  // These say whose marriage a record is about, since neither spouse can be its witness.
  marriages: List<MarriageEntry>,
}

pub type Months = Int where it >= 1

// What the diocese takes in place of a record. It needs all of the certificates and witnesses.
pub data Substitute {
  certificates: List<Label> = [],
  witnesses: Size = 0,
  statements_valid_months: Months? = none,
  only_if_lost: Bool = true,
} where witnesses > 0 or certificates.size > 0, "needs a certificate or a witness"

// Without `valid_months`, a certificate never goes out of date.
pub data PaperRule { valid_months: Months? = none, substitutes: List<Substitute> = [] }

// The rule for each kind of paper.
pub type PaperRules = Map<Text, PaperRule>

pub Paper is Json
pub Certificate is Json
pub Statement is Json
pub PaperRule is Json

// Months are counted in twelves from the year 0, so that they can be compared across years.
spec fn month_number(date: Date) -> Int { date.year * 12 + date.month }

pub fn is_in_date(dated: Date, valid_months: Months?, day: Date) -> Bool {
  // A paper counts from its date until the same day of the month in which it runs out.
  claim if valid_months is none { result == (dated <= day) }
  claim if valid_months is some(months) {
    result
      == (dated <= day
        and (month_number(day) < month_number(dated) + months
          or (month_number(day) == month_number(dated) + months and day.day <= dated.day)))
  }

  if dated > day { return false }
  months = valid_months else return true
  last_day = dated.plus_months(months) else return true  // That's after the calendar's last year.
  day <= last_day
}

pub spec fn has_lapsed(dated: Date, valid_months: Months?, day: Date) -> Bool {
  dated <= day and not is_in_date(dated, valid_months, day)
}

// The earliest date that a paper can have and still count on this day. Returns none if even one
// from the calendar's first day would.
pub fn earliest_in_date(months: Months, day: Date) -> Date? {
  claim every dated: Date {
    has_lapsed(dated, months, day) == (result is some(earliest) and dated < earliest)
  }

  earlier = try day.plus_months(-months)

  // That month may be too short: six months from February 28 don't reach August 31.
  if earlier.day == day.day { earlier } else { earlier.with_day(1).plus_months(1) }
}

// The day on which papers have to be in date, and the couple, who can't be their own witnesses.
pub data Wedding { day: Date, partners: [Id; 2] }

pub fn Wedding.is_of(self, partners: [Id; 2]) -> Bool {
  @partners == partners or @partners == [partners[1], partners[0]]
}

// How far one substitute has got.
pub data Attempt {
  substitute: Substitute,
  missing_certificates: List<Label>,
  // Those of the missing certificates that can't be had, since their records are lost.
  lost_certificates: List<Label>,
  witnesses: Set<Text>,
}

pub fn Attempt.is_complete(self) -> Bool {
  @missing_certificates.is_empty() and @witnesses.size >= @substitute.witnesses
}

pub data Review {
  paper: Paper,
  has_certificate: Bool,
  // The dates of the certificates that are on file but aren't in date.
  out_of_date: List<Date>,
  is_lost: Bool,
  // There's one for each substitute that's open to this record.
  attempts: List<Attempt>,
}

pub fn Review.is_met(self) -> Bool {
  // A substitute counts only with all of its certificates and enough different witnesses.
  claim result
    == (@has_certificate or any attempt in @attempts {
      attempt.missing_certificates.size == 0
        and attempt.witnesses.size >= attempt.substitute.witnesses
    })

  @has_certificate or @attempts.any(attempt => attempt.is_complete())
}

// Whether the record can still be had, or all that some substitute lacks can.
pub fn Review.can_be_met(self) -> Bool {
  not @is_lost or @attempts.any(attempt => attempt.lost_certificates.is_empty())
}

// Whether a certificate of this kind, about this person or marriage, is on file and in date.
pub spec fn Archive.certifies(self, rules: PaperRules, kind: Str, about: Str, day: Date) -> Bool {
  rules.get(kind) is some(rule) and any certificate in @certificates {
    certificate.kind == kind
      and certificate.about == about
      and is_in_date(certificate.issued, rule.valid_months, day)
  }
}

fn Archive.has_certificate(self, rules: PaperRules, kind: Str, about: Str, day: Date) -> Bool {
  claim result == @certifies(rules, kind, about, day)

  months = rules[kind].valid_months
  @certificates.any(certificate => {
    certificate.about == about
      and certificate.kind == kind
      and is_in_date(certificate.issued, months, day)
  })
}

// Whether someone has given a statement for this very record, that's in date, and it isn't for
// their own wedding, their own record or their own marriage.
pub spec fn Archive.attests(
  self,
  witness: Str,
  paper: Paper,
  months: Months?,
  wedding: Wedding,
) -> Bool {
  witness != wedding.partners[0]
    and witness != wedding.partners[1]
    and witness != paper.about
    and (every marriage in @marriages {
      if marriage.id == paper.about {
        witness != marriage.spouses[0] and witness != marriage.spouses[1]
      }
    })
    and any statement in @statements {
      statement.witness == witness
        and statement.kind == paper.kind
        and statement.about == paper.about
        and is_in_date(statement.given, months, wedding.day)
    }
}

fn Archive.witnesses(self, paper: Paper, months: Months?, wedding: Wedding) -> Set<Text> {
  claim every witness: Text {
    result.has(witness) == @attests(witness, paper, months, wedding)
  }

  var witnesses = Set<Text>()
  for statement in @statements {
    if statement.about != paper.about or statement.kind != paper.kind { continue }
    if wedding.partners.has(statement.witness) or statement.witness == paper.about { continue }
    if @marriages.any(wed => wed.id == paper.about and wed.spouses.has(statement.witness)) {
      continue
    }

    if is_in_date(statement.given, months, wedding.day) { witnesses.add(statement.witness) }
  }

  witnesses
}

// Whether an attempt lists just the certificates that are missing, just those of them that are
// lost, and just the witnesses who count.
pub spec fn Archive.bears_out(
  self,
  attempt: Attempt,
  rules: PaperRules,
  paper: Paper,
  wedding: Wedding,
) -> Bool {
  (every kind: Label {
    attempt.missing_certificates.has(kind)
      == (attempt.substitute.certificates.has(kind)
        and not @certifies(rules, kind, paper.about, wedding.day))
  })
    and (every kind: Label {
      attempt.lost_certificates.has(kind)
        == (attempt.missing_certificates.has(kind)
          and @lost.has(Paper { kind, about: paper.about }))
    })
    and attempt.missing_certificates.is_empty() == (every kind in attempt.substitute.certificates {
      @certifies(rules, kind, paper.about, wedding.day)
    })
    and attempt.lost_certificates.is_empty()
      == @could_complete(attempt.substitute, rules, paper.about, wedding.day)
    and every witness: Text {
      attempt.witnesses.has(witness)
        == @attests(witness, paper, attempt.substitute.statements_valid_months, wedding)
    }
}

// A substitute's certificates have to be in hand themselves, and can't have substitutes in turn.
fn Archive.attempt(
  self,
  substitute: Substitute,
  rules: PaperRules,
  paper: Paper,
  wedding: Wedding,
) -> Attempt {
  claim result.substitute == substitute and @bears_out(result, rules, paper, wedding)

  missing_certificates = substitute.certificates.filter(kind => {
    not @has_certificate(rules, kind, paper.about, wedding.day)
  })

  Attempt {
    substitute,
    lost_certificates: missing_certificates.filter(kind => @lost.has(Paper {
      kind,
      about: paper.about,
    })),
    missing_certificates,
    witnesses: @witnesses(paper, substitute.statements_valid_months, wedding),
  }
}

// Whether a review says what's on file. It tries all of the diocese's substitutes that are open to
// the record, and no others. Those for a lost record are open only if it's lost.
pub spec fn Archive.supports(self, review: Review, rules: PaperRules, wedding: Wedding) -> Bool {
  rule = rules.get(review.paper.kind) else return false
  review.has_certificate == @certifies(rules, review.paper.kind, review.paper.about, wedding.day)
    and review.is_lost == @lost.has(review.paper)
    and (every attempt in review.attempts {
      rule.substitutes.has(attempt.substitute)
        and (@lost.has(review.paper) or not attempt.substitute.only_if_lost)
        and @bears_out(attempt, rules, review.paper, wedding)
    })
    and every substitute in rule.substitutes {
      if @lost.has(review.paper) or not substitute.only_if_lost {
        any attempt in review.attempts { attempt.substitute == substitute }
      }
    }
}

// Whether the certificate is on file, or all of a substitute that's open to the record is.
pub spec fn Archive.shows(self, paper: Paper, rules: PaperRules, wedding: Wedding) -> Bool {
  opaque

  @certifies(rules, paper.kind, paper.about, wedding.day)
    or (rules.get(paper.kind) is some(rule) and any substitute in rule.substitutes {
      (@lost.has(paper) or not substitute.only_if_lost)
        and (every kind in substitute.certificates {
          @certifies(rules, kind, paper.about, wedding.day)
        })
        and any witnesses: Set<Text> {
          witnesses.size >= substitute.witnesses and every witness in witnesses {
            @attests(witness, paper, substitute.statements_valid_months, wedding)
          }
        }
    })
}

// New witnesses can always be sought, but no new certificate can be had of a record that's lost.
pub spec fn Archive.could_complete(
  self,
  substitute: Substitute,
  rules: PaperRules,
  about: Id,
  day: Date,
) -> Bool {
  every kind in substitute.certificates {
    @certifies(rules, kind, about, day) or not @lost.has(Paper { kind, about })
  }
}

// Whether gathering more papers could show this record.
pub spec fn Archive.could_show(self, paper: Paper, rules: PaperRules, day: Date) -> Bool {
  not @lost.has(paper)
    or (rules.get(paper.kind) is some(rule) and any substitute in rule.substitutes {
      @could_complete(substitute, rules, paper.about, day)
    })
}

pub proof fn met_just_when_shown(
  archive: Archive,
  review: Review,
  rules: PaperRules,
  wedding: Wedding,
) {
  require archive.supports(review, rules, wedding)

  claim review.is_met() == archive.shows(review.paper, rules, wedding)

  // An attempt has every witness who counts, so no set of them is larger.
  prove every attempt in review.attempts {
    every witnesses: Set<Text> {
      if every witness in witnesses {
        archive.attests(witness, review.paper, attempt.substitute.statements_valid_months, wedding)
      } {
        witnesses.size <= attempt.witnesses.size
      }
    }
  } by {
    pigeonhole(witnesses.keys(), witness => witness, attempt.witnesses.keys())
  }
}

// `rules` has to have the paper's kind, and each kind that its substitutes name.
pub fn Archive.review(self, rules: PaperRules, paper: Paper, wedding: Wedding) -> Review {
  require rules.has(paper.kind)

  claim result.paper == paper and @supports(result, rules, wedding)

  rule = rules[paper.kind]
  is_lost = @lost.has(paper)
  Review {
    paper,
    has_certificate: @has_certificate(rules, paper.kind, paper.about, wedding.day),
    out_of_date: @certificates
      .filter(certificate => certificate.about == paper.about and certificate.kind == paper.kind)
      .map(certificate => certificate.issued)
      .filter(issued => not is_in_date(issued, rule.valid_months, wedding.day)),
    is_lost,
    attempts: rule.substitutes
      .filter(substitute => is_lost or not substitute.only_if_lost)
      .map(substitute => @attempt(substitute, rules, paper, wedding)),
  }
}
