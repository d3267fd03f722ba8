# Marriage papers for the visit

A library, with a small command, for a priest who reaches each village only a few times a year. It checks couples' family ties and documents against the rules that his diocese supplies. It lists each couple as ready, needing papers or needing referral, and makes one request list for the diocese.

"Ready" covers family ties, earlier marriages and papers. It says nothing about age, religion or consent.

## Running it
    stet build
    tmp/main --rules example/rules.json --register example/register.json check
    tmp/main --rules example/rules.json --register example/register.json requests
    tmp/main --rules example/rules.json --register example/register.json kinship ana joao

`check` prints every couple and then the request list, as in [example/check.txt](example/check.txt). `requests` prints just the list, to send. `kinship` prints every tie between any two people, with arrows that point from child to parent:

    They are related by blood in degree 4 of the collateral line: needs permission.
      Ana Souza -> Maria Lima -> José Lima and Rosa Lima <- Pedro Lima <- João Lima

The command exits with 0 when it has printed its report, whatever the couples need, with 2 for a mistake in the command line or a file, and with 3 if the report couldn't be written. It changes no file.

## The diocese's rules
[example/rules.json](example/rules.json) is an illustration, and isn't any diocese's law. Every member is required.

| Member | What it says |
|-|-|
| `diocese` | Whom the requests are for. |
| `counting` | `roman` adds up the generations on both sides of the common ancestor, so first cousins are in degree 4. `germanic` counts the longer side, so they're in degree 2. |
| `kinship` | Rules with a `kind` (`blood`, `adoption` or `in_law`), a `line` (`direct` or `collateral`), a `ruling` (`allowed`, `permission` or `forbidden`) and perhaps `up_to`, the last degree that they reach. The strictest that reaches a tie decides it, and a tie that none reaches is allowed. Each kind needs a rule for each line. |
| `ancestry` | How many `generations` above each partner have to be known, where 2 means all four grandparents, and the ruling `if_unknown`. |
| `required_papers` | The kinds of paper that each partner needs. |
| `accepted_endings` | Each `ending` of an earlier marriage that leaves a spouse free, and the kind of `paper` that shows it. |
| `papers` | Each kind of paper, perhaps with `valid_months` and `substitutes`. A substitute asks for other `certificates`, a number of `witnesses`, or both. It may set `statements_valid_months`, and `"only_if_lost": false` if it will do for a record that isn't lost. |

## The priest's register
See [example/register.json](example/register.json). Only `people` is required, and entries may be in any order.

| Member | Each entry has |
|-|-|
| `people` | An `id` and a `name`, and the ids of the `father`, the `mother` and those they were `adopted_by`. Leave out a parent who is unknown. |
| `marriages` | An `id`, two `spouses`, and any `ending`: `death`, `annulment`, `dissolution` or `divorce`. |
| `visits` | A `village`, and the `date` of the next visit. Papers and permissions have to be in date on that day. |
| `couples` | Two `partners` and their `village`. |
| `certificates` | A `kind`, whom or what it's `about`, and the date it was `issued`. A death's paper is about the spouse who died, and any other ending's is about the marriage. |
| `lost_records` | A `kind`, and whom or what it's `about`. |
| `statements` | The `kind` of record that it vouches for, whom or what that's `about`, the `witness` (one of the people) and the date it was `given`. |
| `permissions` | A `reference`, the two `partners`, the `obstacle`, the date it was `granted`, and perhaps `expires`, the last day on which it holds. |

`check` prints the `obstacle` to enter for each permission that's needed. If the diocese waives a paper, its obstacle is as in `{"type": "paper", "kind": "baptism", "about": "caio"}`.

## Using the library
Only src/main.stet reads or prints anything. A program beside it can do the same job, and use the results as data:

```stet
import io
import ./plan { Plan }
import ./register
import ./rules

fn main() {
  diocese = rules.read(io.read("example/rules.json"))
  records = register.read(io.read("example/register.json"))
  for assessed in Plan(diocese, records).couples {
    Console.print("{assessed.couple.wedding.partners.join(" and ")}: {assessed.status.name}")
  }
}
```

A `Plan` also has the `requests`. `Register(entries)` takes entries that were built in code, `records.kinship(one, other)` relates any two people, and src/report.stet puts results into words.

## What's proved
These hold for every input on which the library returns an answer.
- Degrees follow the supplied method, and two people's kinship is the same whichever is named first.
- Every common ancestor that the search reports is reached from both people by recorded links, in the generations that it gives. The search is never given a name.
- If a couple share a recorded ancestor, they're found to have a tie at least that close. That every further tie is found too, and that in-laws are, is only tested.
- The search for gaps in a person's ancestry leaves out no unknown parent. That the gaps reach the report is only tested.
- The strictest rule that reaches a tie decides it, so closer kin in a line are never treated more leniently.
- A paper is met only by a certificate that's in date, or by a complete substitute that the diocese accepts. Its witnesses are different people, and neither is one of the couple.
- Each partner's required papers and earlier marriages are all looked at. Which paper an ended marriage needs is only tested.
- A couple is ready only when every obstacle in those facts is cleared. One with a forbidden tie, or an earlier marriage that hasn't ended, is referred whatever permissions they hold. That nothing else is made an obstacle is only tested.
- An obstacle is cleared only by a permission that has its name, is for that couple and is in force at the visit. Giving each obstacle its name is only tested.
- Every couple is assessed, and the request list has every obstacle that's still open and none that's cleared.

## What's only tested
Besides the above: reading and checking the two files, the paths that are drawn, the wording of the reports, and the command. The searches and the requests are compared with plain models on generated families. test/large.py checks 300 couples among 19,200 people in six intermarried villages, which takes less than a second.
