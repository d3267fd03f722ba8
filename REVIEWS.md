# Reviews

## 2027-01-09, after the short form
**No bug was found.** These were tried on the built program:
- **Files:** cut short, doubled, empty, swapped, in other encodings, with a byte order mark or a repeated member, through a link or a pipe, and a full disk. Odd names and ids, extreme numbers, and the years 0 and 9999. Each member of the two example files was dropped or given other values, in 2,619 runs with no panic, and an extra member was refused wherever it was put.
- **Ties:** the short form under both methods, for double cousins and in-laws, and its refusals. A printed full name with odd ids was entered again.
- **The schedule:** 396 drawn couples followed theirs as the days passed, sending on the first or last day of each window. Each became ready, and no date slipped.
- **Size:** 300 couples among 18,000 people, in ten overlapping generations, with eight visits to each village. `check` took 0.7 s and `schedule` 2.8 s.

### For the owner to decide
Each of these was seen, and is as a ticket, NOTES.md or README.md has it, or isn't covered by them. But each could hurt a user. The worst are first. The rules are the example's unless it says otherwise.

1. **A couple is referred, with no date, when one death certificate would make them ready.** A married T twice: the civil marriage is entered as ended by divorce, and the church one by death. The diocese is asked both for T's death record and for a judgment on the divorce, and the schedule says `no date`. With the certificate alone, they're ready. That follows the earlier ticket's "until the death is shown, nothing changes", but README.md called the opposite proved. Likewise, with just the divorce, T's death record lost and one of two witnesses heard, nothing says that one more witness would do. Should a death that's entered, or partly shown, make it a request for that paper?
2. **A lost record's `sent` entry can hide something that was never asked for, while the couple keeps a date.** Say that the substitute for a baptism is the birth and confirmation certificates, and the latter, of 2026-10-01, lasts six months. He sends for the birth certificate on 2027-01-25, and the visit moves from 03-20 to 04-10. The confirmation certificate is now needed too, but is shown as sent, and is in no letter until 02-25. A paper that he sent for, and then enters as lost with no substitute, is likewise shown as a waiver that's been sent for. README.md's cure is for him to remove the entry.
3. **A misspelled village in `visits` is dropped without a word.** With a visit on 03-20 to "São Tomé" typed with combining accents, and one on 07-20 typed as the couple's is, they're given 07-20, and today's letter has nothing for them. The two spellings look the same. Should `check` name a village that has a visit and no couple, as it names an unknown kind of paper?
4. **The short form clears nothing for someone who married one spouse twice.** A had a civil and a church marriage to T, who has died, and is to marry T's child. The diocese is asked twice about one relationship, and its "in-law, direct line, first degree" isn't used until it's entered under both full names. This is NOTES.md's open question, though here nothing else could be meant.
5. **A short form outlives a correction that changes the relationship.** Under the Germanic method, with a rule that gives permission in degree 2, first cousins have one in the short form. If the records are corrected to make them uncle and niece, they're still ready, with no warning. The full name would have lapsed.
6. **Entries that can't be true yet, or at all, leave a couple ready.** With `--today 2027-01-09`, certificates and a permission dated 2027-03-01 count for a visit on 03-20, though a sending of that date is ignored. A death certificate for one of the partners isn't mentioned either. Both are likely to be slips in typing.
7. **One village with no visit to come stops every report.** On the example, `--today 2027-03-11` refuses the register, even for `kinship`, until he removes Boa Vista's couple or enters another visit.
8. **Learning more can undo a permission.** A couple has one for "both parents of A". Once A's father is entered, they're referred again for the mother.
9. **A paper can be at `Send now.` for good.** If it lasts one month and the diocese takes 45 days, the couple has no date at any visit, and the report doesn't say why.
