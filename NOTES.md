# Notes

## Open questions
None.

## Rules that must always hold
1. A claimant holds 0, 5 or 10 points on any date, never more.
2. A spouse or parent never holds derived preference on a date when their veteran holds preference of their own. A veteran's new grant, revision or lift suspends the derived claims for those dates.
3. Nobody decides a claim that they entered.
4. Every grant, denial, suspension, lift, appeal, ruling and restoration records who made it and when.
5. A claim's history is never rewritten. It only grows, so after a correction it still shows what was first decided, and by whom.
6. Only a signed-in adjudicator or supervisor sees or changes claims, and revoking someone's role ends their open sessions.
7. A claim's status, which the queues go by, is the one that its history gives.
8. It takes two supervisors, or the administrator, to bring in a new account and give it a role.
9. A query is answered as it was asked, or it's refused.
10. Someone whose role is taken away keeps no open session and no working code.
11. Nobody rules on a claim that they entered, appealed, decided, revised or suspended by hand.
12. A restoration gives back exactly the dates that the claim could still get back and the veteran no longer holds. So it only gives dates that the claim was granted and lost to its veteran, and never one that an unlifted suspension forfeited.
13. A file within the limits can always be read, however the service is started, and still takes every change that the rules allow.
14. Only the person who made a suspension lifts it.
15. A lift gives its claim no date that the suspension didn't take.
16. No revision undoes a suspension by hand made during its appeal, unless the supervisor says to.

## Other rules that a user would notice
- A derived claim gives 10 points.
- The adjudicator judges from the documents when a veteran "cannot use preference", and names the dates to grant. The service only refuses dates on which the veteran holds a five-point or disability grant. A veteran's own pending claim blocks nothing, and nor does preference that the veteran derives from someone else.
- A spouse and a parent may both hold preference from one veteran on one date.
- A document's dates are those for which it supports preference, so a grant has to stay inside them. A discharge paper is entered as covering the day of discharge onward, and not the years of service.
- The service keeps each document's title, where it's filed and its dates, and not its file.
- An adjudicator may suspend any grant for dates that they name. That's how one ends when a veteran dies, or was granted in error.
- A suspension by hand can be lifted while it's the last entry in its claim's history, even if it's from before there were lifts. So once one is lifted, the one before it can't be. A lift puts the claim back in force on the dates that the suspension took, lists them as the suspension did, and leaves an open appeal open.
- A lift gives back all of its suspension's `periods`, or is refused. It neither checks nor lists the forfeited dates. Those can come back at the veteran's next revision, and not before, even if the veteran no longer holds them.
- A lift is refused for `nothing_to_lift`, then `not_your_suspension`, then `too_many_lifts`, and last `veteran_holds_preference`.
- A lifted suspension still counts toward the limit of 10, and still bars its maker from ruling. So does one that only forfeited dates.
- A claim is decided once, and only a revision on appeal corrects that. Any adjudicator may appeal, even the one who entered or decided it. An appeal changes no dates, uses no place in the file, and leaves the claim's age and its own documents as they were.
- A supervisor or the administrator closes an appeal. Upholding it changes no dates on any claim, and doesn't bar them from ruling on the next appeal.
- A revision puts the claim in force on exactly its dates, whatever was decided or suspended before. They're checked as a grant's are, against the documents of the claim and of all its appeals.
- Last, a revision is refused if it would give a date that an unlifted suspension by hand of the same claim took or forfeited since the open appeal was made. One from before there were forfeits counts for the dates that it took. `overrule` skips only this check, and isn't shown in the history.
- Revising a veteran's own claim suspends the derived claims as a grant does. It then gives each one back the dates that it lost to any of the veteran's grants, revisions or lifts and could still get back, and on which the veteran now holds no preference. Suspending the veteran's claim by hand gives nothing back, until one of their own claims is next revised.
- A suspension by hand forfeits the dates in its period that the claim lost to its veteran and could still get back. Lost dates outside its period can still come back.
- Dates that a derived claim lost before its latest revision don't come back. Nor do those that it lost before a suspension by hand that was made before there were forfeits, lifted or not. That claim needs its own appeal.
- Revising a derived claim can give it a forfeited date afresh. It can then lose and regain that date like any other.
- A claim's status is `appealed` while an appeal is open, and it can still lose or regain dates then. Otherwise a decided claim is `denied` if its latest decision or revision gave no dates, `granted` if all of those are in force, and else `suspended`.
- A restoration or a lift joins the periods of `in_force` that touch. Otherwise they're listed as they were granted.
- A veteran's grant leaves pending derived claims pending, and leaves alone those that share no date with it. It reaches back to past dates if it covers them.
- The suspensions and restorations that a veteran's grant, revision or lift causes are recorded in its maker's name, even on a derived claim that they entered, and with set words as their reasons. They're its effects, and not decisions, so they bar nobody from ruling.
- Only `GET /people`, `/people/:id/points`, `/claims` and `/staff` take a query. The other routes don't look at one.
- A claim's age is the number of whole 24-hour days since it was entered.
- Every adjudicator sees every claim and person. A supervisor may also do all that an adjudicator does.
- A person's reference is unique, and is kept in capitals. People can't be edited, merged or removed, and one who's registered under two references counts as two.
- An invitation lasts a week and gives no role. Whoever holds its code can use it, so a role can't be given before they've joined, and should wait until the person says that they're in.
- Inviting someone again before they've joined replaces their code, and revoking their role cancels it. If their account already has a role, joining is refused with 409 `has_role` until that's revoked.
- The supervisor whose code an account joined with may never give it a role, but may revoke one. They get `not_joined` before `own_invitation`, and that before `outranked`. Any supervisor may appoint an account whose inviter wasn't recorded.
- A supervisor who is made an adjudicator loses their unused codes, but stays signed in, as an adjudicator.
- A code whose maker wasn't recorded is canceled when anyone stops being a supervisor or administrator, since it may be theirs.
- A forgotten password can't be reset. A new account counts as another person, and may decide the old account's claims.
- Someone with no role can sign in, but can only change their password and sign out. A session lasts 12 hours.
- A supervisor can only change the role of someone below them. The account from ADMIN_NAME is an administrator, who is above supervisors.
- A former administrator who is made a supervisor isn't exempt from `own_invitation`, even for the accounts that they invited as administrator.
- A veteran's file holds 100 claims, of which at most 50 may be derived, whatever their status. One that already had more keeps them. A refusal names the limit of 100 if both are met.
- A claim has 1 to 20 documents, and a grant 1 to 10 periods. An appeal has up to 5 late documents, and a revision up to 10 periods. A claim takes two appeals, one at a time, and two lifts. It takes 10 suspensions by hand, counting those from before a revision, and after that only one that leaves no date in force or able to come back.
- Names, titles and locations are up to 200 characters, and reasons up to 2,000.
