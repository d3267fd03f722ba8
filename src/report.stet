// Puts what the library found into words. Each public function prints the command of the same name.
import time { Date }
import ./assessment { Assessment, Status }
import ./degrees { Method }
import ./entries { Id, Label }
import ./family { Meeting, Person, Unknown }
import ./findings { Finding }
import ./kinship { Kind, Kinship, Tie }
import ./marriages { Earlier }
import ./obstacles { Cause, Obstacle, Remedy }
import ./papers { Archive, Attempt, Paper, Review, Substitute }
import ./people { People }
import ./permissions { Permission }
import ./plan { Plan }
import ./register { Couple, Register }
import ./relationship { Relationship }
import ./rules { Days, Rules, Ruling }
import ./schedule { Schedule }
import ./steps { Step, Task }

table method_words(method: Method) -> Str {
  :roman    => "Roman"
  :germanic => "Germanic"
}

table kind_words(kind: Kind) -> Str {
  :blood    => "related by blood"
  :adoption => "related by adoption"
  :in_law   => "related by an earlier marriage"
}

table ruling_words(ruling: Ruling) -> Str {
  :allowed    => "no obstacle"
  :permission => "needs permission"
  :forbidden  => "forbidden by the rules"
}

table unknown_words(unknown: Unknown) -> Str {
  :father => "the father of"
  :mother => "the mother of"
  :both   => "both parents of"
}

fn indented(lines: [Text], width: Size) -> Text {
  lines.map(line => "{" ".repeat(width)}{line}\n").join("")
}

fn names(people: People, persons: [Person]) -> List<Text> {
  persons.map(person => "{people.name(person)}")
}

fn tie_words(tie: Tie, method: Method) -> Text {
  "{kind_words(tie.kind)} in degree {tie.distance.degree(method)} of the {tie.distance.line().name} line"
}

// Two people may have married twice, as in a civil and a church wedding, and then the id tells
// which.
fn which_marriage(register: Register, id: Id, one: Person, other: Person) -> Text {
  times = register.marriages.count(marriage => {
    (marriage.first, marriage.second) == (one, other)
      or (marriage.second, marriage.first) == (one, other)
  })

  if times > 1 { " (marriage {id})" } else { "" }
}

// The people on each side of the common ancestor.
fn sides(meeting: Meeting) -> (List<Person>, List<Person>) {
  at = meeting.first_generations
  (copy meeting.path[..at], copy meeting.path[at + 1..])
}

// Draws each path with its arrows pointing from child to parent. Ancestors who are reached through
// the same children share a line.
fn path_lines(register: Register, tie: Tie) -> List<Text> {
  people = register.people
  paths = tie.meetings.group_by(sides).map(((up, down), meetings) => {
    var line = ""
    for person in up { line.add("{people.name(person)} -> ") }
    line.add(names(people, meetings.map(meeting => meeting.ancestor)).sorted().join(" and "))
    for person in down { line.add(" <- {people.name(person)}") }
    line
  })

  marriage = tie.marriage else return paths
  which = which_marriage(register, marriage.id, marriage.partner, marriage.spouse)
  wed: List<Text> = [
    "{people.name(marriage.partner)} married {people.name(marriage.spouse)}{which}",
  ]
  wed + paths
}

fn gap_words(people: People, person: Person, unknown: Unknown) -> Text {
  "{unknown_words(unknown)} {people.name(person)}"
}

fn ancestry_lines(people: People, kinship: Kinship) -> List<Text> {
  kinship.ancestries().map(ancestry => {
    places = ancestry.gaps.map(gap => gap_words(people, gap.person, gap.unknown)).join("; ")
    "Unknown in the ancestry of {people.name(ancestry.person)}: {places}."
  })
}

// The records can't show that two people are unrelated, so no report says that they are.
const no_tie = "No tie is recorded, but unknown ancestry may hide one."

// Describes every tie between two people, and where their ancestry is unknown.
pub fn kinship(rules: Rules, register: Register, relationship: Relationship) -> Text {
  var text = ""
  found = relationship.kinship
  if found.ties.is_empty() { text.add("{no_tie}\n") }
  for tie in found.ties_by_degree(rules.counting) {
    ruling = ruling_words(rules.ruling_on(tie.kind, tie.distance))
    text.add("They are {tie_words(tie, rules.counting)}: {ruling}.\n")
    text.add(indented(path_lines(register, tie), 2))
  }

  text + indented(ancestry_lines(register.people, found), 0)
}

fn couple_words(people: People, couple: Couple, date: Date?) -> Text {
  partners = "{people.name(couple.first)} and {people.name(couple.second)}"
  when = if date is some(day) { "{day}" } else { "no date" }
  "{partners} ({couple.village}, {when})"
}

fn marriage_words(register: Register, marriage: Earlier) -> Text {
  people = register.people
  which = which_marriage(register, marriage.id, marriage.partner, marriage.spouse)
  ending = if marriage.ending is some(how) { "ended by {how.name}" } else { "with no recorded end" }
  "marriage of {people.name(marriage.partner)} to {people.name(marriage.spouse)}{which}, {ending}"
}

fn paper_words(register: Register, paper: Paper) -> Text {
  people = register.people
  if register.marriages.first_where(marriage => marriage.id == paper.about) is some(marriage) {
    spouses = "{people.name(marriage.first)} and {people.name(marriage.second)}"
    which = which_marriage(register, marriage.id, marriage.first, marriage.second)
    return "{paper.kind} record for the marriage of {spouses}{which}"
  }

  person = people.find(paper.about) catch _ { panic("a paper is about a person or a marriage") }
  "{paper.kind} record for {people.name(person)}"
}

fn substitute_words(substitute: Substitute) -> Text {
  var parts = substitute.certificates.map(kind => "the {kind} certificate")
  if substitute.witnesses > 0 {
    witnesses = substitute.witnesses.with_noun("witness", "witnesses")
    recent = if substitute.statements_valid_months is some(months) {
      " heard within {months.with_noun("month", "months")}"
    } else {
      ""
    }

    parts.push("{witnesses}{recent}")
  }

  parts.join(" and ")
}

fn attempt_line(attempt: Attempt) -> Text {
  line = "The rules would take {substitute_words(attempt.substitute)}"
  if not attempt.lost_certificates.is_empty() {
    lost = attempt.lost_certificates.map(kind => "the {kind} record is lost")
    return "{line}, but {lost.join(" and ")}."
  }

  if attempt.missing_certificates == attempt.substitute.certificates
      and attempt.witnesses.is_empty() {
    return "{line}."
  }

  lacking = Substitute {
    certificates: attempt.missing_certificates,
    witnesses: max(attempt.substitute.witnesses - attempt.witnesses.size, 0),
  }

  "{line}. Still needed: {substitute_words(lacking)}."
}

// Says why a paper isn't met, and what else would do.
fn shortfall_lines(review: Review) -> List<Text> {
  var lines =
    review.out_of_date.map(issued => "The certificate dated {issued} isn't in date at the visit.")
  if review.is_lost { lines.push("The record is lost.") }
  if review.is_lost and review.attempts.is_empty() {
    lines.push("The rules have no substitute for it.")
  }

  lines + review.attempts.map(attempt_line)
}

fn cause_words(rules: Rules, register: Register, cause: Cause) -> Text {
  match cause {
    :tie(tie) => tie_words(tie, rules.counting)
    :unknown_parents(person, unknown) =>
      "unknown ancestry, {gap_words(register.people, person, unknown)}"
    :earlier_marriage(marriage) => marriage_words(register, marriage)
    :paper(review) => paper_words(register, review.paper)
  }
}

fn cause_details(register: Register, cause: Cause) -> List<Text> {
  match cause {
    :tie(tie) => path_lines(register, tie)
    :paper(review) => shortfall_lines(review)
    :unknown_parents(_, _) | :earlier_marriage(_) => []
  }
}

table remedy_words(remedy: Remedy) -> Str {
  :paper      => "Paper needed"
  :permission => "Permission needed"
  :nothing    => "For judgment, as no permission can clear it"
}

fn obstacle_words(rules: Rules, register: Register, obstacle: Obstacle) -> Text {
  "{remedy_words(obstacle.remedy)}: {cause_words(rules, register, obstacle.cause)}"
}

// One couple's part of a request list.
data Section { heading: Text, kinship: read Kinship, obstacles: List<Obstacle> }

fn request_list(rules: Rules, register: Register, sections: [Section]) -> Text {
  var text = "REQUESTS TO {rules.diocese} ({sections.sum(section => section.obstacles.size)})\n"
  text.add("Degrees are counted by the {method_words(rules.counting)} method.\n")
  var number = 0
  for Section { heading, kinship, obstacles } in sections {
    if obstacles.is_empty() { continue }
    text.add("\n{heading}\n")
    for obstacle in obstacles {
      number += 1
      text.add("  {number}. {obstacle_words(rules, register, obstacle)}.\n")
      text.add(indented(cause_details(register, obstacle.cause), 6))
    }

    // Whoever rules on a tie should see where another could be hidden.
    if obstacles.any(obstacle => obstacle.cause is :tie(_)) {
      text.add(indented(ancestry_lines(register.people, kinship), 2))
    }
  }

  text
}

// The one list of everything that's asked of the diocese.
pub fn requests(rules: Rules, register: Register, plan: Plan) -> Text {
  request_list(rules, register, plan.couples.map(assessed => Section {
    heading: couple_words(register.people, assessed.couple, assessed.couple.wedding.day),
    kinship: assessed.facts.kinship,
    obstacles: plan.requests
      .filter(request => request.couple == assessed.couple)
      .map(request => copy request.finding.obstacle),
  }))
}

table status_words(status: Status) -> Str {
  :ready          => "READY"
  :needs_papers   => "NEEDING PAPERS"
  :needs_referral => "NEEDING REFERRAL"
}

fn finding_words(rules: Rules, register: Register, finding: Finding) -> Text {
  cause = finding.obstacle.cause
  var details = cause_details(register, cause)
  heading = if finding.cleared_by is some(permission) {
    "Cleared by permission {permission.reference}: {cause_words(rules, register, cause)}"
  } else {
    obstacle_words(rules, register, finding.obstacle)
  }

  if finding.is_open() and finding.obstacle.remedy == :permission {
    details.push("Once it's granted, enter its obstacle as {finding.names.full.to_json()}")
  }

  if finding.is_open()
      and cause is :paper(review)
      and not review.is_lost
      and rules.papers[review.paper.kind].substitutes.any(substitute => substitute.only_if_lost) {
    details.push("If the record is lost, enter that, since the rules then take a substitute.")
  }

  "  {heading}.\n{indented(details, 6)}"
}

// Where cousins have married for generations there are hundreds of these, so most are only counted.
fn allowed_tie_lines(rules: Rules, register: Register, kinship: Kinship) -> List<Text> {
  ties = kinship.ties_by_degree(rules.counting)
  if ties.is_empty() { return [no_tie] }
  allowed = ties.filter(tie => rules.ruling_on(tie.kind, tie.distance) == :allowed)
  closest = allowed.first() else return []
  var lines: List<Text> = ["No obstacle: {tie_words(closest, rules.counting)}."]
  for line in path_lines(register, closest) { lines.push("    {line}") }
  if allowed.size > 1 {
    others = (allowed.size - 1).with_noun("other tie", "other ties")
    lines.push("No obstacle: {others}, which the kinship command shows.")
  }

  lines
}

// Returns none if the paper isn't met.
fn paper_in_hand_line(register: Register, review: Review) -> Text? {
  paper = paper_words(register, review.paper)
  if review.has_certificate { return "In hand: {paper}." }
  attempt = try review.attempts.first_where(attempt => attempt.is_complete())
  "Accepted in place of the {paper}: {substitute_words(attempt.substitute)}."
}

fn unused_permission_line(permission: Permission, assessed: Assessment) -> Text {
  named = assessed.findings.first_where(finding => finding.names.has(permission.obstacle))
  would_full_name_help = assessed.findings.any(finding => {
    finding.obstacle.remedy == :permission and finding.names.is_ambiguous(permission.obstacle)
  })

  reason = if not permission.is_in_force(assessed.couple.wedding.day) {
    "it isn't in force at the visit"
  } else if named?.cleared_by is some(other) {
    "permission {other.reference} clears the same obstacle"
  } else if would_full_name_help {
    "it fits more than one tie, and needs the full name of the one that it's for"
  } else {
    "it names no obstacle that it could clear"
  }

  "Permission {permission.reference} isn't used, as {reason}."
}

fn assessment_words(rules: Rules, register: Register, assessed: Assessment) -> Text {
  facts = assessed.facts
  findings = assessed.findings.map(finding => finding_words(rules, register, finding))
  lines = assessed.unused_permissions.map(unused => unused_permission_line(unused, assessed))
    + facts.reviews.filter_map(review => paper_in_hand_line(register, review))
    + allowed_tie_lines(rules, register, facts.kinship)
    + ancestry_lines(register.people, facts.kinship)
  heading = couple_words(register.people, assessed.couple, assessed.couple.wedding.day)
  "{heading}\n{findings.join("")}{indented(lines, 2)}"
}

// These may be misspelled, and would then have the priest ask for a paper that he already has.
fn unmentioned_kinds(rules: Rules, archive: Archive) -> List<Label> {
  kinds = archive.certificates.map(certificate => copy certificate.kind)
    + archive.statements.map(statement => copy statement.kind)
    + archive.lost.map(paper => copy paper.kind)
  Set.of(kinds).keys().filter(kind => not rules.papers.has(kind))
}

// Such a village may be misspelled, and its couples would then miss that visit.
fn village_warnings(register: Register) -> Text {
  Set.of(register.visits.map(visit => copy visit.village))
    .keys()
    .filter(village => not register.couples.any(couple => couple.village == village))
    .map(village => "No couple is entered for \"{village}\", which has a visit.\n\n")
    .join("")
}

// Every couple under their status, and then the request list.
pub fn check(rules: Rules, register: Register, plan: Plan) -> Text {
  var text = village_warnings(register)
  for kind in unmentioned_kinds(rules, register.archive) {
    text.add("The rules don't mention \"{kind}\" papers, so those count for nothing.\n\n")
  }

  for status in Status.all {
    couples = plan.couples.filter(assessed => assessed.status == status)
    text.add("{status_words(status)} ({couples.size})\n\n")
    for assessed in couples { text.add("{assessment_words(rules, register, assessed)}\n") }
  }

  text + requests(rules, register, plan)
}

// The calendar repeats itself every 400 years.
const days_in_400_years = 146_097

// An answer may be due after the year 9999, where Dates end.
fn due_words(sent: Date, days: Days) -> Text {
  if sent.plus_days(days) is some(due) { return "{due}" }
  earlier = Date.from_day_number(sent.day_number() + days - days_in_400_years)
  "{earlier.year + 400}-{earlier.month.zero_pad(2)}-{earlier.day.zero_pad(2)}"
}

fn step_line(step: Step) -> Text {
  match step {
    :hear_witnesses => "Hear the witnesses at the visit."
    :wait(sent, days) => "Sent on {sent}, and due by {due_words(sent, days)}."
    :send(first, last) => "Send from {first} to {last}."
    :send_now => "Send now."
  }
}

fn task_words(rules: Rules, register: Register, task: Task) -> Text {
  obstacle = task.finding.obstacle
  var details = cause_details(register, obstacle.cause)
  details.push(step_line(task.step))
  if task.step is :send(_, _) | :send_now {
    if task.last_sent is some(sent) { details.push("Last sent on {sent}.") }
    details.push("Once it's sent, enter its obstacle as {task.finding.names.full.to_json()}")
  }

  "  {obstacle_words(rules, register, obstacle)}.\n{indented(details, 6)}"
}

// Every couple with their date and their steps, and then today's letter.
pub fn schedule(rules: Rules, register: Register, schedule: Schedule) -> Text {
  today = schedule.timing.today
  var text = "{village_warnings(register)}SCHEDULE FROM {today}\n\n", letter = List<Section>()
  for outlook in schedule.couples {
    heading = couple_words(register.people, outlook.assessed.couple, outlook.date())
    text.add("{heading}\n")
    if outlook.tasks.is_empty() { text.add("  Ready.\n") }
    for task in outlook.tasks { text.add(task_words(rules, register, task)) }
    text.add("\n")
    letter.push(Section {
      heading,
      kinship: outlook.assessed.facts.kinship,
      obstacles: outlook.tasks
        .filter(task => task.goes_out(today))
        .map(task => copy task.finding.obstacle),
    })
  }

  text + request_list(rules, register, letter)
}
