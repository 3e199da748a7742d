# Notes
README.md explains the words that these rules use.

## Rules that must always hold
1. A claimant holds 0, 5 or 10 points on any date, never more.
2. A spouse or parent never holds derived preference on a date when their veteran holds preference of their own. A veteran's new grant, revision or lift suspends the derived claims for those dates.
3. Nobody decides a claim that they entered, or rules on one that they entered, appealed, decided, revised or suspended by hand.
4. Every grant, denial, suspension, lift, appeal, ruling and restoration records who made it and when.
5. A claim's history is never rewritten. It only grows, so after a correction it still shows what was first decided, and by whom.
6. A claim's status, which the queues go by, is the one that its history gives.
7. Only the person who made a suspension lifts it, and a lift gives its claim no date that the suspension didn't take.
8. A restoration gives back exactly the dates that the claim could still get back and the veteran no longer holds. So it only gives dates that the claim was granted and lost to its veteran, and never one that an unlifted suspension forfeited.
9. No revision undoes a suspension by hand made during its appeal, unless the supervisor says to.
10. Only a signed-in adjudicator or supervisor sees or changes claims. Someone whose role is taken away keeps no open session and no working code.
11. It takes two supervisors, or the administrator, to bring in a new account and give it a role.
12. A query is answered as it was asked, or it's refused.
13. A file within the limits can always be read, however the service is started, and still takes every change that the rules allow.

## Other rules that a user would notice

### People and claims
- A person's reference is unique, has 1 to 64 letters, digits and hyphens, and is kept in capitals. People can't be edited or removed.
- Names, titles and locations are up to 200 characters, and reasons up to 2,000. A claim has 1 to 20 documents, a grant 1 to 10 periods, and a revision up to 10.
- If a file is at both its limit of 100 claims and that of 50 derived claims, a refusal names the limit of 100.
- A document's dates are those for which it supports preference. So a discharge paper is entered as covering the day of discharge onward, and not the years of service.
- Every adjudicator sees every claim and person.
- A claim's age is the number of whole 24-hour days since it was entered.
- Only `GET /people`, `/people/:id/points`, `/claims` and `/staff` take a query. The other routes don't look at one.
- The periods of `in_force` are listed as they were granted, until a restoration or a lift joins those that touch.

### Veterans and their families
- The adjudicator judges from the documents when a veteran "cannot use preference", and names the dates to grant. The service only refuses dates on which the veteran holds a five-point or disability grant. A veteran's own pending claim blocks nothing, and nor does preference that the veteran derives from someone else.
- A spouse and a parent may both hold preference from one veteran on one date.
- A veteran's grant leaves pending derived claims pending, and leaves alone those that share no date with it. It reaches back to past dates if it covers them.
- The suspensions and restorations that a veteran's grant, revision or lift causes are recorded in its maker's name, even on a derived claim that they entered, and with set words as their reasons. They're its effects, and not decisions, so they bar nobody from ruling.

### Suspensions, forfeits and lifts
- Every suspension by hand counts toward its claim's limit of 10, and bars its maker from ruling, even if it only forfeited dates, was lifted, or came before a revision.
- A lift gives back all of its suspension's `periods`, or is refused. It neither checks nor lists the forfeited dates. Once a suspension is lifted, the one before it can't be.
- A derived claim needs its own appeal for any date that it can no longer get back. Its revision can give it that date afresh, even a forfeited one, and it can then lose and regain it like any other.

### Appeals
- Any adjudicator may appeal, even the one who entered or decided the claim. An appeal uses no place in the file, and changes neither the claim's age nor its own documents.
- While an appeal is open, the claim can still lose and regain dates, as by a suspension or its lift. Only a ruling closes the appeal.
- Upholding an appeal doesn't bar a supervisor from ruling on the next.
- `overrule` only skips the check for `suspended_during_appeal`, and isn't shown in the history. In that check, a suspension from before there were forfeits counts for the dates that it took.

### Accounts
- An invitation lasts a week. Inviting someone again before they've joined replaces their code, and revoking their role cancels it. If their account already has a role, joining is refused with 409 `has_role` until that's revoked.
- A supervisor can only change the role of someone below them, and the administrator is above supervisors. An appointment is refused for `not_joined`, then `own_invitation`, and last `outranked`.
- `own_invitation` doesn't stop a supervisor from revoking a role. It does apply to a former administrator who is made a supervisor, even for the accounts that they invited as administrator.
- If an account's inviter wasn't recorded, any supervisor may appoint it, and its unused code is canceled when anyone stops being a supervisor or administrator, since it may be theirs.
- A supervisor who is made an adjudicator stays signed in, as an adjudicator.
- Someone with no role can sign in, but can only change their password and sign out. A session lasts 12 hours.
- A forgotten password can't be reset. A new account counts as another person, and may decide the old account's claims.
