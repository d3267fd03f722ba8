# Reviews

A later ticket settled cases 1, 3, 6, 10 and 17 below, and made the open question that case 4 mentions a rule. The other cases stay as they are.

## 2027-01-09, after the short form
**No bug was found.** These were tried on the built program:
- **Files:** cut short, doubled, empty, swapped, in other encodings, with a byte order mark or a repeated member, through a link or a pipe, and a full disk. Odd names and ids, extreme numbers, and the years 0 and 9999. Each member of the two example files was dropped or given other values, in 2,619 runs with no panic, and an extra member was refused wherever it was put.
- **Ties:** the short form under both methods, for double cousins and in-laws, and its refusals. A printed full name with odd ids was entered again.
- **The schedule:** 396 drawn couples followed theirs as the days passed, sending on the first or last day of each window. Each became ready, and no date slipped.
- **Size:** 300 couples among 18,000 people, in ten overlapping generations, with eight visits to each village. `check` took 0.7 s and `schedule` 2.8 s.

### For the owner to decide
Each of these was seen, and is as a ticket, NOTES.md or README.md has it, or isn't covered by them. But each could hurt a user. The worst are first. The rules are the example's unless it says otherwise.

1. **A couple is referred, with no date, when one death certificate would make them ready.** A married T twice: the civil marriage is entered as ended by divorce, and the church one by death. The diocese is asked both for T's death record and for a judgment on the divorce, and the schedule says `no date`. With the certificate alone, they're ready. That follows the earlier ticket's "until the death is shown, nothing changes", but README.md called the opposite proved. Likewise, with just the divorce, T's death record lost and one of two witnesses heard, nothing says that one more witness would do. Should a death that's entered, or partly shown, make it a request for that paper?
2. **A lost record's `sent` entry can hide something that was never asked for, while the couple keeps a date.** Say that the substitute for a baptism is the birth and confirmation certificates, and the latter, of 2026-10-01, lasts six months. He sends for the birth certificate on 2027-01-25, and the visit moves from 03-20 to 04-10. The confirmation certificate is now needed too, but is shown as sent, and is in no letter until 02-25. A paper that he sent for, and then enters as lost with no substitute, is likewise shown as a waiver that's been sent for. README.md's cure is for him to remove the entry.
3. **A misspelled village in `visits` is dropped without a word.** With a visit on 03-20 to "São Tomé" typed with combining accents, and one on 07-20 typed as the couple's is, they're given 07-20, and today's letter has nothing for them. The two spellings look the same. Should `check` name a village that has a visit and no couple, as it names an unknown kind of paper?
4. **The short form clears nothing for someone who married one spouse twice.** A had a civil and a church marriage to T, who has died, and is to marry T's child. The diocese is asked twice about one relationship, and its "in-law, direct line, first degree" isn't used until it's entered under both full names. This is NOTES.md's open question, though here nothing else could be meant.
5. **A short form outlives a correction that changes the relationship.** Under the Germanic method, with a rule that gives permission in degree 2, first cousins have one in the short form. If the records are corrected to make them uncle and niece, they're still ready, with no warning. The full name would have lapsed.
6. **Entries that can't be true yet, or at all, leave a couple ready.** With `--today 2027-01-09`, certificates and a permission dated 2027-03-01 count for a visit on 03-20, though a sending of that date is ignored. A death certificate for one of the partners isn't mentioned either. Both are likely to be slips in typing.
7. **One village with no visit to come stops every report.** On the example, `--today 2027-03-11` refuses the register, even for `kinship`, until he removes Boa Vista's couple or enters another visit.
8. **Learning more can undo a permission.** A couple has one for "both parents of A". Once A's father is entered, they're referred again for the mother.
9. **A paper can be at `Send now.` for good.** If it lasts one month and the diocese takes 45 days, the couple has no date at any visit, and the report doesn't say why.

## 2027-01-09, a second look
**No bug was found.** This review went where the one above didn't, on the built program:
- **Whole parishes:** 3,000 drawn registers with 30,210 couples were compared with a model that was written for this review. Each had up to 25 couples in three villages, drawn rules, and many dates at a month's end, leap days among them. The statuses, dates, steps, names to enter, order of the couples and today's letter all agreed. So did the degree of every path that was printed, whose links were all in the records.
- **Deep records:** small communities that intermarried for centuries. With 3,750 people in 15 overlapping generations, 30 couples took 6 s and 170 MB. With 12 generations or fewer it was about a second at most. One line of 20,000 generations worked too.
- **Families and papers:** adoption by grandparents or a stepfather, entries that contradict each other, papers entered about the wrong subject, and answers from the diocese that don't help.
- **The command and the library:** ids that look like options or commands, malformed dates, repeated options, and README.md's library example.

### For the owner to decide
These are besides the nine above, and on the same terms. The worst are first. Each starts on 2027-01-09, with visits on 03-20, 07-20 and 11-20, and under rules that allow unknown ancestry.

10. **Someone is freed by the death of a spouse who has since been a witness.** A's marriage to T has no ending. T's death record is lost, and two witnesses vouched for it in 2020. On 2026-12-01, T is one of the two witnesses for A's lost baptism record. The couple is ready, with no warning, because T counts both as dead and as a witness. Likewise, a statement of 2026 counts from someone whose death certificate is of 2010. One of the entries has to be wrong. Should the report say so?
11. **A couple who were refused are given a date again.** First cousins sent for permission on 01-09, and the answer on 02-20 is no. The priest removes the `sent` entry, as README.md says. The schedule then gives them 07-20, and the refused request is in today's letter. Nothing can record a refusal, so that goes on until he removes the couple, which README.md doesn't tell him to do.
12. **Waiting for a judgment can cost a couple a visit that they could have made.** A is divorced, so the couple has no date, and their baptism records are timed for the last visit: `Send from 2027-05-20`. The annulment and its paper come on 03-10, within the 60 days. It's then too late for the baptism records, and they get 07-20. Had those gone in the first letter, they'd be ready on 03-20.
13. **An answer that's out of date is still awaited.** He sends for a baptism record on 01-25, and on 02-01 gets and enters a certificate dated 2026-08-01. The schedule says that it isn't in date, but keeps 03-20 and `due by 2027-02-24`, and has nothing to send. On 02-25 the date slips to 07-20. He could have asked again until 02-18, but README.md doesn't list this among the times to remove a `sent` entry.
14. **Some slips in entering a paper or a permission get no warning.** Each makes him ask for what he already has, and can cost a visit.
    - `schedule` has none of `check`'s warnings. On 02-01, cousins whose permission was typed with degree 3 for 4 are just given 07-20.
    - No report mentions a permission whose partners aren't a couple, as when one id is a namesake's.
    - Nor does any mention a death certificate that's entered as about the marriage, or an annulment's as about the partner.
15. **With `--register` twice, the first file is ignored without a word.** A priest who keeps a file for each village would get a request list for just the last one.
16. **A substitute for a marriage's record can't use a person's certificate.** Say that the rules take the baptism certificate for a lost nullity record, since an annulment is noted on it. `check` asks for "the baptism certificate" though both spouses' are on file. It counts only if it's entered as about the marriage, and neither the report nor README.md says so.
17. **A birth parent who is also in `adopted_by` doubles a tie.** A is adopted by her stepfather and her mother together. She and her first cousin are then shown as related by adoption as well as by blood, along the same path. If an earlier spouse T was adopted by their own mother B, the in-law path in the letter reads `T -> B and B`.
