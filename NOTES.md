# Notes

## Open questions about the spec
- **Is a couple who only lack a permission "needing papers" or "needing referral"?** Here they need referral, since the diocese has to decide and may say no. "Needing papers" means that documents alone will make them ready.
- **Does unknown ancestry stop a wedding?** Every family tree ends somewhere, so it can't always. It's always shown, and the diocese's rules say how many generations have to be known, and what follows if they aren't.
- **Should "ready" cover age, religion, vows or consent?** The spec gives no such input, so it doesn't. It covers family ties, earlier marriages and papers.
- **Can a permission clear anything that it names?** Here it can't clear what the diocese's own rules forbid, or an earlier marriage that hasn't ended in a way that they accept. That's the safer reading.

## Rules that must always hold
1. No couple is called ready while a family tie, an earlier marriage or a missing paper still stands in their way.
2. Kinship is counted in whole degrees by the diocese's method, and comes out the same from either partner.
3. Only recorded links make two people kin, and no kinship in the records is missed. A shared surname never establishes a relationship.
4. A permission clears only the obstacle that it names, for the couple that it names.
5. Unknown ancestry is always shown as unknown.
6. A substitute stands in for a record only if the diocese accepts it and it's complete.
7. Everything that holds up a wedding is on the one request list, so nothing waits for another visit.
