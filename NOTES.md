# Notes

## Open questions about the spec
1. Is a partner's certificate a death paper if the rules also take its kind in place of a required record of theirs that's lost? One kind, such as a civil extract, could both show a death and stand in for a baptism. The schedule then asks for it, and refusing the register once it came would break rule 11. So for now that certificate isn't a death paper, though the ticket excepts only the kinds in `required_papers`. A statement of that kind still is one, and so is the certificate if no such record is lost.

## Rules that must always hold
1. No couple is called ready while a family tie, an earlier marriage or a missing paper still stands in their way.
2. Kinship is counted in whole degrees by the diocese's method, and comes out the same from either partner.
3. Only recorded links make two people kin, and no kinship in the records is missed. A shared surname never establishes a relationship.
4. A permission clears only the obstacle that it names, for the couple that it names.
5. Unknown ancestry is always shown as unknown.
6. A substitute stands in for a record only if the diocese accepts it and it's complete.
7. Everything that holds up a wedding is on the one request list, so nothing waits for another visit.
8. An earlier marriage stops holding a couple up only when it ended in a way that the diocese accepts, and the paper for that is met or, for an ending that was entered, waived. A death that's entered for one marriage of two people counts as entered for their others.
9. Nobody is freed by the death of someone who is about to marry.
10. Nobody counts as a witness for their own wedding, their own record or their own marriage.
11. If each request is sent when the schedule says and granted within its days, and the witnesses are heard, the couple is ready on the date that it gives, unless rule 16 then refuses the register because a former spouse was a witness after the date of the death record that came.
12. Everything that holds a couple up at that visit is in their schedule, with a step.
13. Sending a request clears nothing, and changes nothing that `check` or `requests` prints.
14. Entering a tie in the short form gives the same reports as entering its full name, unless it fits another of the couple's ties too.
15. A short form that fits two of a couple's ties names neither, in `permissions` or in `sent`, even if one has its own permission.
16. No report is made from a register in which someone with a death paper is engaged, or is a witness afterwards.
17. No paper or permission dated after `--today` makes a couple ready.
18. A birth link never counts as an adoption.

## Other rules that a user would notice
- "Ready" covers family ties, earlier marriages and papers, and not age, religion, vows or consent.
- A couple who lack only a permission need referral, since the diocese may say no. "Needing papers" means that documents alone will make them ready.
- No permission clears what the diocese's rules forbid, or an earlier marriage that hasn't ended in a way that they accept.
- Unknown ancestry stops a wedding only within the generations that the rules ask for.
- An earlier spouse's unknown ancestry is only shown, even under rules that restrict in-laws.
- The clock is never read, so without `--today` a visit whose date has passed is checked like any other.
- A visit before `--today` counts as not entered, so it may be there twice, and a couple whose village has no other is refused, even by `kinship`.
- A sent request's partners are checked whatever its date. One that names no request of a couple is ignored without a word.
- Any permission for an obstacle that's dated on or after its last sending answers that sending, even if it has expired or can't clear the obstacle.
- A paper stays at `Send now.` even while today is too early for it, as when the diocese takes longer to answer than the certificate lasts. The couple then has no date, and the paper is in every letter, even once it's sent, until a sending is no longer too early.
- A sent entry for a lost record covers all that its substitute lacks at the visit in question, whichever certificates were asked for.
- A couple has one tie for each kind and distance, with all of its common ancestors. So double first cousins need one permission, which names all four grandparents or is in the short form.
- A second line to the same ancestors, at the same distance, is part of the same tie. It needs no permission of its own, and the request draws only one of the lines.
- A tie's full name has its ancestors and generations. If new records change either, a permission in that form no longer applies, and the report says that it's unused. One in the short form applies for as long as the couple has just one tie of that kind, line and degree, by the method that's now in the rules.
- A tie's `line` or `degree` that's `null` is a bad value, and a short form can't have a `marriage` even if that's `null`.
- If two permissions are in force for one obstacle, the one that was entered first clears it, and the report says so of the other.
- A tie is by adoption if any link in it is. An adoptive parent leaves the birth parents unknown, and their own ancestry has to be known as a birth parent's does.
- An earlier spouse's relatives, by blood or adoption, are in-laws however the marriage ended. A parent's marriage makes no tie, so stepsiblings have none.
- A former spouse's death record is asked for only if one of that partner's marriages to them was entered as ended by death. Otherwise one that's out of date, or an incomplete substitute, isn't mentioned.
- A death that's shown, or entered for another marriage of the same two people, replaces an entered ending whose paper was only waived, and the report then calls that waiver unused.
- A couple's own earlier marriage to each other, such as a civil one, isn't an obstacle.
- `check` shows every tie that's an obstacle, but only the closest of those that are allowed, by the diocese's method, and counts the rest.
- The request list shows a couple's whole unknown ancestry only if it asks about a tie of theirs. `check` and `kinship` always show it.
- The request list has every missing paper, including those that the priest may gather himself, and has the earliest visit first.
- A paper that's valid for six months counts through the same day of the sixth month, or that month's last day. One that's dated after the visit doesn't count.
- A witness counts once. Neither partner counts as one, nor the person whom the record is about, nor either spouse of the marriage that it's about. A death record is about a person, so their other former spouses do count.
- A substitute's certificates have to be in date, and can't have substitutes of their own.
- A lost record needs the diocese's permission if it has no substitute in the rules, or if each one lacks a certificate whose record is lost too.
- A register is refused whole, at its first mistake: an unknown or repeated id, someone who is their own ancestor, one person as both parents, a person in two couples, a marriage that ended by death though both spouses are in couples, a village with two visits on one date, or a couple's village with none. So is either file if it has a misspelled member.
- A kind of paper that the rules don't mention counts for nothing, and `check` says so.
- People who have the same name are shown with their ids, and so are two marriages of the same two people.
