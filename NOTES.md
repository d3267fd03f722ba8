# Notes

## Open questions about the spec
There are none.

## Rules that must always hold
1. No couple is called ready while a family tie, an earlier marriage or a missing paper still stands in their way.
2. Kinship is counted in whole degrees by the diocese's method, and comes out the same from either partner.
3. Only recorded links make two people kin, and no kinship in the records is missed. A shared surname never establishes a relationship, and a birth link never counts as an adoption.
4. Unknown ancestry is always shown as unknown.
5. A permission clears only the obstacle that it names, for the couple that it names.
6. A tie's short form, in `permissions` or in `sent`, gives the same reports as its full name. But one that fits two of the couple's ties names neither, even if one has its own permission.
7. A substitute stands in for a record only if the diocese accepts it and it's complete. Nobody counts as a witness for their own wedding, their own record or their own marriage.
8. An earlier marriage stops holding a couple up only when it ended in a way that the diocese accepts, and the paper for that is met or, for an ending that was entered, waived. A death that's entered for one marriage of two people counts as entered for their others.
9. Nobody is both dead and alive. Nobody is freed by the death of someone who is about to marry, and no report is made from a register in which someone with a death paper is engaged, or is a witness afterwards. A partner's certificate that the rules take in place of their lost required record isn't a death paper.
10. No paper or permission dated after `--today` makes a couple ready.
11. Everything that holds up a wedding is on the one request list, so nothing waits for another visit. Everything that holds a couple up at the visit in their schedule is there too, with a step.
12. If each request is sent when the schedule says and granted within its days, and the witnesses are heard, the couple is ready on the date that it gives, unless rule 9 then refuses the register because a former spouse was a witness after the date of the death record that came.
13. Sending a request clears nothing, and changes nothing that `check` or `requests` prints.

## Other rules that a user would notice
**Ties**
- A couple has one tie for each kind and distance, with all of its common ancestors and every line to them. So double first cousins need one permission, which names all four grandparents or is in the short form.
- A tie is by adoption if any link in it is. An adoptive parent leaves the birth parents unknown, and their own ancestry has to be known as a birth parent's does.
- An earlier spouse's relatives, by blood or adoption, are in-laws however the marriage ended. A parent's marriage makes no tie, so stepsiblings have none.

**Earlier marriages**
- A couple's own earlier marriage to each other, such as a civil one, isn't an obstacle.
- A former spouse's death record is asked for only if one of that partner's marriages to them was entered as ended by death. Otherwise one that's out of date, or an incomplete substitute, isn't mentioned.
- When a death replaces an entered ending whose paper was only waived, the report calls that waiver unused.

**Papers**
- A paper that's valid for six months counts through the same day of the sixth month, or that month's last day. One that's dated after the visit doesn't count.
- A substitute's certificates have to be in date, and can't have substitutes of their own.
- A death record is about a person, so that person's former spouses count as witnesses for it, unless they're one of the couple.
- A statement of the kind that shows a death is a death paper even where a certificate of that kind would stand in for a partner's lost record.
- A kind of paper that the rules don't mention counts for nothing.

**Permissions**
- A tie's full name has its ancestors and generations, and the name of unknown ancestry says which parents are unknown. If new records change any of these, a permission with that name no longer applies, and `check` says that it's unused.
- A permission in the short form applies for as long as the couple has just one tie of that kind, line and degree, by the method that's now in the rules.
- If two permissions are in force for one obstacle, the one that was entered first clears it, and `check` says so of the other.

**The schedule**
- A sent request that names no request of a couple is ignored without a word.
- Any permission for an obstacle that's dated on or after its last sending answers that sending, even if it has expired or can't clear the obstacle.
- A paper stays at `Send now.` even while today is too early for it, as when the diocese takes longer to answer than the certificate lasts. The couple then has no date, and the paper is in every letter, even once it's sent, until a sending is no longer too early.

**The reports**
- `check` shows every tie that's an obstacle, but only the closest of those that are allowed, by the diocese's method, and counts the rest.
- The request list has every missing paper, including those that the priest may gather himself, and has the earliest visit first.
- The request list shows a couple's whole unknown ancestry only if it asks about a tie of theirs. `check` and `kinship` always show it.
- People who have the same name are shown with their ids, and so are two marriages of the same two people.

**Refusals**
- A register is refused whole, at its first mistake: an unknown or repeated id, someone who is their own ancestor, one person as both parents, a person in two couples, a marriage that ended by death though both spouses are in couples, a village with two visits on one date, or a couple's village with none. So is either file if it has a misspelled member.
- A visit before `--today` may be there twice, since it counts as not entered. A couple whose village has no other visit is refused, even by `kinship`.
- A sent request's partners are checked whatever its date.
- A tie's `line` or `degree` that's `null` is a bad value, and a short form can't have a `marriage` even if that's `null`.
