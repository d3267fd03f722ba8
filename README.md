# Marriage papers for the visit

This is a library, with a small command, for a priest who reaches each village only a few times a year, so that one missing paper can delay a wedding for months. It checks couples' family ties and documents against the rules that his diocese supplies. It says which couples are ready, makes one request list for the diocese, and works out when each couple could marry and what he should send when.

## A first example
The program reads two files: the diocese's rules and the priest's register. In this register, [example/cousins.json](example/cousins.json), Ana and João are first cousins who hope to marry at the next visit to Boa Vista.

```json
{
  "visits": [{"village": "Boa Vista", "date": "2027-03-20"}],
  "couples": [{"partners": ["ana", "joao"], "village": "Boa Vista"}],
  "people": [
    {"id": "ana", "name": "Ana", "father": "raul", "mother": "maria"},
    {"id": "joao", "name": "João", "father": "pedro", "mother": "ines"},
    {"id": "maria", "name": "Maria", "father": "jose", "mother": "rosa"},
    {"id": "pedro", "name": "Pedro", "father": "jose", "mother": "rosa"},
    {"id": "raul", "name": "Raul", "father": "bento", "mother": "clara"},
    {"id": "ines", "name": "Inês", "father": "hugo", "mother": "dora"},
    {"id": "jose", "name": "José"}, {"id": "rosa", "name": "Rosa"},
    {"id": "bento", "name": "Bento"}, {"id": "clara", "name": "Clara"},
    {"id": "hugo", "name": "Hugo"}, {"id": "dora", "name": "Dora"}
  ],
  "certificates": [
    {"kind": "baptism", "about": "ana", "issued": "2026-12-02"},
    {"kind": "baptism", "about": "joao", "issued": "2026-12-02"}
  ]
}
```

Build the program, and ask for the schedule under the [example's rules](example/rules.json):

    stet build
    tmp/main --rules example/rules.json --register example/cousins.json --today 2027-01-09 schedule

They can marry on March 20, if the priest asks for one permission by January 19. The second half of the report is the letter that he would send today.

```text
SCHEDULE FROM 2027-01-09

Ana and João (Boa Vista, 2027-03-20)
  Permission needed: related by blood in degree 4 of the collateral line.
      Ana -> Maria -> José and Rosa <- Pedro <- João
      Send from 2027-01-09 to 2027-01-19.
      Once it's sent, enter its obstacle as {"type":"tie","kind":"blood","through":["jose","rosa"],"generations":[2,2]}

REQUESTS TO Prelature of the Upper River (1)
Degrees are counted by the Roman method.

Ana and João (Boa Vista, 2027-03-20)
  1. Permission needed: related by blood in degree 4 of the collateral line.
      Ana -> Maria -> José and Rosa <- Pedro <- João
  Unknown in the ancestry of Ana: both parents of Bento; both parents of Clara; both parents of José; both parents of Rosa.
  Unknown in the ancestry of João: both parents of José; both parents of Rosa; both parents of Hugo; both parents of Dora.
```

## From the first entry to the wedding
The priest goes through these four steps until a couple is ready. The program changes no file, so he makes each entry in the register himself.

1. **Enter** the couple, their families, their earlier marriages, the papers in hand and the visits to come.
2. **Check** them, with `check` to see what stands in their way, and with `schedule` to see what to send when.
3. **Send** the letter that ends the schedule, and enter each of its requests under `sent`, with the obstacle that the schedule printed. The schedule then says when the answer is due, and leaves that request out of the next letter.

   ```json
   "sent": [{
     "partners": ["ana", "joao"], "date": "2027-01-09",
     "obstacle": {"type": "tie", "kind": "blood", "through": ["jose", "rosa"], "generations": [2, 2]}
   }],
   ```
4. **Enter the answer** when it comes. A paper goes under `certificates`, a witness's word under `statements`, and a record that can't be found under `lost_records`. A permission goes under `permissions`, and may name a tie as the diocese does, by its line and degree. With this one entered, `check` lists Ana and João as ready.

   ```json
   "permissions": [{
     "reference": "3/2027", "partners": ["ana", "joao"], "granted": "2027-02-20",
     "obstacle": {"type": "tie", "kind": "blood", "line": "collateral", "degree": 4}
   }],
   ```

A refusal, a lost record and a paper that's out of date each need more from him, as [Limits](#limits) says.

## The commands
    tmp/main --rules FILE --register FILE [--today DATE] COMMAND

| Command | What it prints |
|-|-|
| `check` | It lists every couple as ready, needing papers or needing referral, and then prints the request list. |
| `requests` | It prints just the request list, which has everything that's needed, whether or not it has been sent. |
| `schedule` | It gives each couple a date and each request a step, and ends with today's letter. |
| `kinship ID ID` | It shows every tie between any two people, and where their ancestry is unknown. |

A couple *needs papers* if documents alone will make them ready. They *need referral* if they lack a permission, since the diocese may say no, or if something has to go to it for judgment. For a larger register, [example/register.json](example/register.json), you can read the output of `check` in [example/check.txt](example/check.txt) and of `schedule` in [example/schedule.txt](example/schedule.txt).

In a tie's path, the arrows point from child to parent. Where several lines reach one ancestor in the same number of generations, only one is drawn.

With `--today`, visits before that date count as not entered, and the register is refused if a certificate, a statement or a permission is dated after it. A permission may expire later, and a later `sent` entry is ignored.

The command exits with 0 when it has printed its report, whatever the couples need, with 2 for a mistake in the command line or a file, and with 3 if the report couldn't be written.

## The schedule
`schedule` needs `--today`, and `days_to_answer` in the rules. Each request has the first of these steps that fits:

| Step | When |
|-|-|
| `Hear the witnesses at the visit.` | A substitute that's open to the record lacks only witnesses. |
| `Sent on S, and due by D.` | Its latest sending, up to today, isn't overdue and wasn't too early, and no permission for it has been granted on or after that day. |
| `Send from F to L.` | It isn't for judgment, and on those days it's neither too early nor too late for an answer by the visit. |
| `Send now.` | It's for judgment, or no day would do for that visit. |

A day is too early for a paper if a certificate issued then would have lapsed by the visit. For a lost record, that goes by every certificate that's lacking from its first substitute that lacks nothing lost. A lost record's substitute may need witnesses as well, whatever the step, and the request says how many.

A couple's date is their village's first visit at which nothing is for judgment, at `Send now.` or due after the visit. If there's none, they have `no date`, and are shown with the last visit's requests.

Today's letter has just what's to be sent now, or from today.

## The diocese's rules
[example/rules.json](example/rules.json) is an illustration, and isn't any diocese's law. Every member but `days_to_answer` is required.

| Member | What it says |
|-|-|
| `diocese` | Whom the requests are for. |
| `counting` | `roman` adds up the generations on both sides of the common ancestor, so first cousins are in degree 4. `germanic` counts the longer side, so they're in degree 2. |
| `kinship` | Rules with a `kind` (`blood`, `adoption` or `in_law`), a `line` (`direct` or `collateral`), a `ruling` (`allowed`, `permission` or `forbidden`) and perhaps `up_to`, the last degree that they reach. The strictest that reaches a tie decides it, and a tie that none reaches is allowed. Each kind needs a rule for each line. |
| `ancestry` | How many `generations` above each partner have to be known, where 2 means all four grandparents, and the ruling `if_unknown`. |
| `required_papers` | The kinds of paper that each partner needs. |
| `accepted_endings` | Each `ending` of an earlier marriage that leaves a spouse free, and the kind of `paper` that shows it. |
| `papers` | Each kind of paper, perhaps with `valid_months` and `substitutes`. A substitute asks for other `certificates`, a number of `witnesses`, or both. It may set `statements_valid_months`, and `"only_if_lost": false` if it will do for a record that isn't lost. |
| `days_to_answer` | How many days the diocese takes over a `paper` and over a `permission`, each from 0 to 1000. A judgment takes a permission's days. |

## The priest's register
See [example/register.json](example/register.json). Only `people` is required, and entries may be in any order.

| Member | Each entry has |
|-|-|
| `people` | An `id` and a `name`, and the ids of the `father`, the `mother` and those they were `adopted_by`. Leave out a parent who is unknown. Their own father or mother counts only as a birth parent, even if they're in `adopted_by` too. |
| `marriages` | An `id`, two `spouses`, and any `ending`: `death`, `annulment`, `dissolution` or `divorce`. |
| `visits` | A `village`, and the `date` of a visit. A village may have several, on different dates, and `check` and `requests` use its earliest. Papers and permissions have to be in date on that day. |
| `couples` | Two `partners` and their `village`. |
| `certificates` | A `kind`, whom or what it's `about`, and the date it was `issued`. A death's paper is about the spouse who died, and any other ending's is about the marriage. |
| `lost_records` | A `kind`, and whom or what it's `about`. |
| `statements` | The `kind` of record that it vouches for, whom or what that's `about`, the `witness` (one of the people) and the date it was `given`. |
| `permissions` | A `reference`, the two `partners`, the `obstacle`, the date it was `granted`, and perhaps `expires`, the last day on which it holds. |
| `sent` | The two `partners`, the `obstacle` and the `date` of a request that has gone to the diocese. It clears nothing. |

### Former spouses
When a former spouse has died, enter the paper for their death. If the rules accept death as an ending, and there's a certificate that's in date or a complete substitute, every earlier marriage to that spouse is checked and reported as if it had been entered as ended by death. In-law ties remain, and a waiver doesn't show a death. A marriage keeps the ending that was entered if that's accepted and its own paper is met, or if the spouse is in one of the `couples`, and so is alive.

If two people married more than once, and the rules accept death, entering one of their marriages as ended by death is enough. Their others are checked and reported as if they had been entered so too, so the one paper, or a waiver of it, covers them all. Here too, a marriage keeps its own ending if that's accepted and its own paper is met.

Nobody can be both dead and alive. A *death paper* is a certificate or a statement about a person, of the kind that the rules accept for a death, unless that kind is in `required_papers`. It needn't be in date, or be enough. Every command refuses the register, and gives the person's id, if someone with a death paper is in a couple, or gave any statement on a later day than that paper's. A partner's certificate isn't a death paper if the rules take it in place of a required record of theirs that's lost.

### Naming an obstacle
`check` prints the `obstacle` to enter for each permission that's needed. If the diocese waives a paper, its obstacle is as in `{"type": "paper", "kind": "baptism", "about": "caio"}`.

A tie can be entered as the diocese's letter gives it, in `permissions` or in `sent`. For "blood, collateral line, fourth degree", the short form is:

    {"type": "tie", "kind": "blood", "line": "collateral", "degree": 4}

It stands for that couple's tie of that kind, line and degree, whoever the common ancestors are. The `line` is `direct` or `collateral`, and the `degree` is a whole number from 1, counted by the rules' method, as the reports print it. It needs both, and can't have `through`, `generations` or `marriage`, even for in-laws. It works as the full name that `check` and `schedule` print does, so a permission in one form answers a request that was sent in the other.

If a couple has two ties of the same kind, line and degree, enter their full names. They may be in-laws alike through two marriages, for example. Each tie needs its own permission, and the short form doesn't say which is meant, so it counts for neither, even if one has its own permission. `check` says so of such a permission, and the schedule goes on asking you to send such a request.

## Limits
**What "ready" leaves out**
- It covers family ties, earlier marriages and papers. It says nothing about age, religion, vows or consent.
- An earlier spouse's unknown ancestry is shown but stops nothing, even under rules that restrict in-laws.

**Running the command**
- The program never reads the clock, so always give `--today`. Without it, a visit whose date has passed is checked like any other, and a couple may be called ready on papers that have since run out, or can't have been issued yet. Each couple's heading shows the date that was used.
- `schedule` doesn't warn of unused permissions or unknown kinds of paper, so run `check` too.
- If `--register` is repeated, only the last file is read. Keep all of the villages in one.

**Making entries**
- A village's name has to match exactly in `visits` and `couples`. In case one is misspelled, `check` and `schedule` begin by naming each village that has a visit and no couple, once, in the order of `visits`. Visits before `--today` don't count.
- A substitute's certificate has to be about the same person or marriage as the lost record. So a spouse's baptism certificate can stand in for a marriage's record only if it's entered as about that marriage.
- The register has no day of death, so only death papers and their dates are compared with the statements. Someone who was a witness after dying, but no later than their first death paper, isn't noticed. Nor is a witness whose death is only entered as a marriage's `ending`, as a lost record or as a waiver.

**Waiting for the diocese**
- A refusal can't be recorded, so remove that couple and their `sent` entry. While the entry stays, the schedule goes on waiting for an answer. While the couple stays, it asks again, and gives a date that can't be kept.
- Remove a paper's `sent` entry if the certificate that comes is out of date, or if the answer is that the record is lost. Otherwise the schedule goes on waiting for it, and the couple may miss their date.
- Remove a lost record's `sent` entry once it's answered, whatever the answer. The entry doesn't say which certificates were asked for, so it covers all that the substitute lacks. If the date slips and another of them lapses, that one isn't asked for until the entry is removed or overdue.
- A couple who await a judgment have no date, so their papers are timed for their village's last visit. If the judgment comes soon, it may be too late to send for those papers for an earlier one.

## Using the library
Only src/main.stet reads or prints anything. A program beside it can do the same job, and use the results as data:

```stet
import io
import ./plan { Plan }
import ./register
import ./rules

fn main() {
  diocese = rules.read(io.read("example/rules.json"))
  records = register.read(io.read("example/register.json"))
  for assessed in Plan(diocese, records).couples {
    Console.print("{assessed.couple.wedding.partners.join(" and ")}: {assessed.status.name}")
  }
}
```

The library has three entry points. `Plan(rules, register)` has the couples and the `requests`, `Schedule(rules, register)` has the dates and the steps, and `Relationship(rules, register, one, other)` has the kinship of any two people. Each fails with a `Mistake` if someone is both dead and alive, since that depends on the rules, and src/report.stet puts each into words. `Register(entries)` takes entries that were built in code. Both it and `register.read` may be given `today`, which a `Schedule` needs.

To assess a couple, the code gathers their facts (src/facts.stet and src/endings.stet), finds their obstacles (src/obstacles.stet), names them (src/naming.stet), clears those that have a permission (src/findings.stet) and decides their status (src/assessment.stet). The harms that must never happen are stated in src/readiness.stet, src/safeguards.stet and src/promises.stet, and the longer proofs are in src/proofs/.

## What's proved
`stet prove --thorough` checks the proofs. The following hold for every input on which the library returns an answer. That it does return one, and doesn't refuse a sound register, is only tested.

**The register,** from `Register(entries)`
- Everyone in the family tree has just the parents that their entry names, and no birth parent is an adoptive one too.
- The marriages, couples, papers, permissions and sent requests are those that were entered. So are the visits, but for those before today, and each couple is given their village's earliest.
- A register is refused if a marriage ended by death and both of its spouses are about to marry.
- A register that's given today's date has no certificate, statement or permission that's dated after it, so none can make a couple ready.

**The dead and the living**
- No `Plan`, `Schedule` or `Relationship` is made if someone with a death paper is in a couple, or gave a statement on a later day. A `Plan` or a `Relationship` is refused for no other reason.

**The kinship of any two people,** from a `Relationship`, which `kinship` prints
- They're given every tie that the records make, by blood, by adoption or as in-laws, and no other. They're kin just when two recorded lines of descent end at one ancestor and share nobody below. Names play no part.
- That meaning of "kin" is checked against a plainer one. Kin share a recorded ancestor, and two people who share one are kin at least that closely, and by blood if both descend from that ancestor by birth.
- Degrees follow the supplied method, and the kinship is the same whichever of the two is named first.
- Every unknown parent in their ancestry, or in an earlier spouse's, is listed, and no recorded parent is.

**Who is ready,** from `Plan(rules, register)`, which `check` and `requests` print
- **Nothing stands in a ready couple's way.** src/readiness.stet says this from the register and the rules alone:
  - Each of their ties is allowed, or needs a permission and has one. A short form counts only if it can mean no other tie of theirs.
  - Each unknown parent, within the generations that the rules ask for, is allowed, or needs a permission and has one. This covers the partners' ancestry, and not an earlier spouse's.
  - Each earlier marriage ended in a way that the diocese accepts.
  - Each paper that they need is met or was waived.
- Each couple is assessed once, with the earliest visit first, on the kinship above and all of their earlier marriages to other people.
- Their obstacles are all that the rules object to and nothing else. Each asks for a paper, a permission or a judgment, as the rules say.
- The strictest rule that reaches a tie decides it, so closer kin in a line are never treated more leniently.
- A couple is ready just when every obstacle is cleared. They're referred just when one that's left needs a permission or a judgment.
- The request list has each open obstacle once, with its own couple, and nothing else.

**Papers,** in a `Plan`
- A couple needs each partner's required papers, and the diocese's paper for each marriage that ended in an accepted way, and no others. A death's paper is about the spouse.
- A paper is met just when there's a certificate that's in date, or a complete substitute that the diocese accepts.
- A substitute's witnesses are different people. None is one of the couple, the person whom the record is about, or a spouse in the marriage that it's about.
- Each substitute that's open to a record lists just the certificates that it lacks, and which of those are lost.
- A missing paper needs a permission just when its record is lost, and no substitute could be completed without another lost record. It's assumed that witnesses can be found.

**A former spouse's death,** in a `Plan`
- A death is *shown* when the rules accept death as an ending and its paper is met. A waiver doesn't show it.
- Once it's shown, no marriage to that spouse is an obstacle or needs another paper, though the in-law ties remain. Each counts as ended by death, unless it has another accepted ending whose paper is met.
- If the rules accept death, and one marriage of two people is entered as ended by it, none of their marriages is for judgment or needs any paper but the death's. Each counts as ended by death, with the same exception.
- With no death shown or entered, each marriage goes by the ending that was entered for it. So a couple may be referred, and have no date, though a death certificate alone would make them ready.
- A former spouse who is about to marry never counts as dead, whatever paper is on file.

**Permissions,** in a `Plan`
- A permission clears an obstacle just when it names it, is for that couple and is in force at the visit. But none clears what's forbidden, or a marriage that hasn't ended in an accepted way.
- No name, full or short, fits two of a couple's obstacles, so no permission clears two.
- A short form names a tie just when it has that tie's kind, line and degree, and no other tie of the couple's does.

**The schedule,** from `Schedule(rules, register)`, which `schedule` prints
- **A date can be kept.** Nothing stands in a couple's way on their date, in the sense above, if all of these hold (src/promises.stet):
  - Each request is sent when its step says, and the witnesses are heard.
  - Each is granted in full, and the answer is dated within its days. That means a permission that doesn't expire before the visit, or every certificate that the request now lacks.
  - Nothing is entered meanwhile but certificates, statements and permissions.
- **A `sent` entry is taken on trust,** as having asked for all that the request now needs. For a lost record it may have asked for less, and then the date isn't assured, even if the diocese grants all that it was asked.
- Each couple is there once, at their village's first visit that gives them a date, or at its last if none does.
- They have each obstacle that's open at that visit, and no other, with the first step that fits it and the last day on which it was sent. A tie's sendings and answers count in either form. Sending a request never clears it.
- A schedule is refused just when there's no `today` or no `days_to_answer`, or someone is both dead and alive.

## What's only tested
The proofs begin with entries and rules that have been read, and end with the `Plan`, the `Schedule` or the `Relationship`. So the following are only tested, by `stet test --thorough --scripts`:
- Reading the two files, which mistakes are refused, and that someone whom no other entry names is in the tree too.
- That a permission or a sent request may list a tie's ancestors in any order, and which permissions are called unused.
- That the reports read the same for a tie's short form as for its full name.
- That `check` does call a couple ready once their schedule has been followed, unless a death record came that's dated before that person's own statement, and that sending a request changes nothing that `check` or `requests` prints.
- Which villages are named as having no couple.
- What goes in today's letter, and that a lost record's substitutes are tried in the rules' order.
- The order of the schedule's couples, and of the requests, ties and gaps, which tie is shown as the closest, and the paths that are drawn.
- The reports, and so that each status, tie, gap, request, date and step reaches the page, with its degree and what a substitute still needs, and that no two of a couple's requests read alike.
- The command, and the first example on this page.

A rule's tests are in the file that's named for its subject, such as src/endings.tests or src/short_forms.tests, and each report's are in src/reports/. src/samples.tests builds their entries.

src/model.tests is a plain model that calls none of the library's code. The statuses, the requests, the schedule and the printed reports are compared with it on drawn registers, under drawn rules, with both methods, papers and permissions, and ties in both forms. What a request says of a substitute with three certificates is checked with every mix of those on file and those lost. The paths are compared with another model on generated families. test/large.py checks 300 couples among 19,200 people in six intermarried villages, with and without permissions in the short form, and schedules them over twelve visits to each, with and without death papers for 16,800 people. Each takes about a second or less.

## What's checked as it runs
Rules that are built in code are held to the same conditions as a rules file, and the program panics if they break one. It also panics if it's given a person's position that's past the end of the family tree.
