# Notes

## Open questions for the owner
- **How many points does a derived claim give?** The spec doesn't say. It gives 10, as US federal derived preference does.
- **What shows that a veteran "cannot use preference"?** The adjudicator judges that from the documents, and names the dates to grant. The service only refuses dates on which the veteran holds a five-point or disability grant. A veteran's own pending claim blocks nothing, and nor does preference that the veteran derives from someone else.
- **What are "the dates" that a document covers?** They're taken as the dates for which it supports preference, so a grant has to stay inside them. A discharge paper would be entered as covering the day of discharge onward, and not the years of service.
- **How does a grant end when a veteran dies, or was granted in error?** The spec gives no way, and without one an open-ended grant would shut out the spouse for good. So an adjudicator may suspend any grant for dates that they name.
- **May a spouse and a parent both hold preference from one veteran on one date?** The spec doesn't forbid it, so they may.
- **Should the service keep the documents' files?** It keeps each one's title, where it's filed, and its dates.
- **What happens when someone forgets a password?** The service sends no mail, and a supervisor who could reset a password could decide claims under that name. So there's no reset. A new account counts as another person, and could decide the old account's claims.

## Rules that must always hold
1. A claimant holds 0, 5 or 10 points on any date, never more.
2. A spouse or parent never holds derived preference on a date when their veteran holds preference of their own. A veteran's new grant suspends the derived claims for those dates.
3. Nobody decides a claim that they entered.
4. Every grant, denial and suspension records who made it and when.
5. A claim's history is never rewritten. It only grows.
6. Only a signed-in adjudicator or supervisor sees or changes claims, and revoking someone's role ends their open sessions.
