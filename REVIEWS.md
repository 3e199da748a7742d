# Reviews

## 2027-01-07, at b054354
**No bug found.**

### What I tried
- 36,000 random commands on 400 families, against a separate model written from NOTES.md. Every refusal, status, history, date in force and answer about points agreed.
- 15,000 commands from 16 callers on two copies, with one copy killed eight times and the cut requests retried under their keys. Each success was recorded once, nothing else was, and no veteran and spouse shared a date.
- Odd text (NUL, half a surrogate pair, invisible blanks), dates from 0000-01-01 to 9999-12-31, mistyped or repeated fields, cursors from another list, and reused keys.
- A stranger, an account with no role, a revoked and reappointed one, a code used twice, and a supervisor appointing their own invitee.
- 300,000 claims with 64 callers at once. No request failed, and the slowest change took 0.5 s.
- slow/fullest_appeals.py with one derived claim, and a file that's more broken up than that script's: 50 derived claims of 1,896 periods each. Every change was taken, in at most 3.1 s, and grants in other files took at most 0.3 s meanwhile.

Under `stet run`, two reads of those last files usually got 500 for the CPU limit of 250 ms: `GET /claims/:id` on the script's derived claim, and the spouse's points in the more broken-up file. The programs from `stet build` and `stet release` answered both every time on the same data, so I don't count it as a bug.

### For the owner to decide
Each of these follows README.md or NOTES.md, but could hurt someone. I saw each one happen. The worst is first.

1. **A divorce often can't be recorded correctly.** A spouse is granted from 2020, and then the veteran is too. They divorce at the start of 2024, and the veteran's claim is later revised to a denial. The spouse should then have 10 points for 2020 to 2023, and none after.
   - Revising the spouse's claim to 2020 through 2023, which is README.md's way, gets 409 `veteran_holds_preference` while the veteran holds those years. Revising it to no dates is taken, but then the spouse has 0 points in 2021 after the veteran's denial, and needs another appeal.
   - If the spouse's claim has had its two appeals, both the suspension and the appeal are refused. The veteran's denial then gives the former spouse 10 points in 2026, until someone notices and suspends the claim.
   - It isn't only a claim with no dates in force. If the veteran is granted from 2023, the spouse keeps 2020 to 2022, but suspending from 2024 still gets 409 `not_in_force`, and the denial gives 10 points in 2026.
2. **A lifted slip can still cost a spouse years.** A spouse is granted from 2020, and the veteran for 2021 and 2022. Someone suspends the spouse's claim from 2025 by mistake, and lifts that at once. When the veteran's claim is revised to a denial, 2021 and 2022 don't come back, and both have 0 points then. The ticket asks for this, but the slip still costs an appeal, and no reply says so.
3. **One day of the veteran's can block a whole lift.** A spouse's claim from 2020 is suspended from 2020 by mistake, and the veteran is then granted 2021-01-01 alone. The lift gets 409 `veteran_holds_preference`, and the spouse has 0 points in 2026. This is the open question in NOTES.md. If the mistake was from 2023, the veteran's grant becomes the claim's last entry, and the lift gets 409 `nothing_to_lift`.
4. **Suspending a veteran's mistaken grant gives the spouse nothing back.** Both are granted from 2020, the spouse first, and the veteran's claim is then suspended from 2020. Both have 0 points, until a revision or a new claim.
5. **One veteran under two references defeats the rule on derived claims.** `B-7` and `B7` are both registered. With the spouse's claim under one and the veteran's under the other, they have 10 and 5 points on the same date. People can't be merged.
6. **Denied claims can fill a file for good.** After 100 of the veteran's own are denied, a disability claim gets 409 `file_full`.
7. **An appeal can have nobody to rule on it.** With two supervisors and the administrator, one enters the claim, one denies it and one appeals. All three get 403, until another supervisor is appointed.
8. **A second account gets round the rule on one's own entries.** The administrator can make one alone, and grant their own entry with it. A supervisor who gets a colleague to make their second account a supervisor can then bring in more without help.

## 2027-01-07, a second review, at f184685
**One small bug found,** in the staff list. I found none in claims, points or roles.

### The bug
**`GET /staff` answers an `after` that it never gave, and may say that there's no staff.**
- Input: in an office of `admin`, `sam` and `tia`, admin sends `GET /staff?after=null`, as a client might that has no cursor yet.
- Right answer: 400, as `/people` and `/claims` give for the same value. README.md says that `after` is a list's `next`, and rule 9 in NOTES.md is that a query is answered as it was asked, or refused.
- What it did: 200 `{"items": []}`, with no `next`. `after=undefined` and `after=sam` get the same. `after=None`, or a `next` from `/people`, gets 200 and the first page. Paging by the list's own `next` works.

### What I tried
I used the program from `stet build`, and looked where the review above didn't.
- **Upgrades.** One database went through the builds at 1b53b78, e002fd1, 57328fe and this one, with starts killed partway through the migrations. Claims, points, sessions and 756 retried replies stayed the same, and the older builds then refused to start. With 500,000 claims, going from the first build to this one took 8 s.
- **A failing database.** 6,500 commands from eight callers, while its connections were cut 1,858 times, 136 of them at the reply to a commit. With retries, each success was recorded once and nothing else was. None of 13,790 reads of a claim showed half a change. I also tried an outage, a file locked for 45 s, `truncate`, and a dump and restore.
- **Queues.** 1,500 random searches, paged to the end, agreed with a plain filter over 900 claims with tied times and ages on both sides of a day's edge. I also tried about 80 odd queries and paths, paged 250,000 claims and 272 staff, and saved text that looks like JSON or SQL.
- **Accounts.** A revocation that races a login, a new password, a promotion, a waiting grant or a half-sent request. Retries after a new session or role. Odd names, and changing one's own role.
- **Size.** slow/fullest_appeals.py passes with 33 and 50 derived claims, and no request took over 0.7 s. Points took 1 s for one person with 1,200 badly broken-up claims in 24 files.

### For the owner to decide
These are besides the eight above. Each follows README.md or NOTES.md, but could hurt someone. I saw each one happen. The worst is first.

1. **An adjudicator can undo both appeals, and nobody can overrule that.** bo denies a disability claim. sam revises it to a grant from 2020, and bo suspends it from 2020. On the second appeal tia grants it again, and bo suspends it again. The claimant has 0 points. Another appeal gets 409 `too_many_appeals`, and the administrator's lift gets 403 `not_your_suspension`. Unless bo lifts it, they need a new claim, at the back of the queue.
2. **A revision silently undoes a suspension made while the appeal was open.** A veteran granted from 2018 appeals for an earlier start, and dies. The claim is suspended from 2024, and the widow is granted from 2024. A supervisor who read the claim before that revises it to "from 2015", and gets 200. In 2026 the dead veteran has 5 points and the widow 0, and suspending the veteran's claim again gives her nothing back. A divorce recorded during a spouse's appeal is undone in the same way.
3. **A death or a divorce ends only one claim.** If a spouse's claim was entered and granted twice, suspending one from 2024 leaves 10 points in 2026. If a dead veteran's pending disability claim is granted from 2018 with no end, the widow drops to 0. Two people can also hold points as one veteran's spouse on the same date. No reply warns of any of these.
4. **A supervisor can take over a colleague's invitation.** tia invites `val`. sam invites `val` again, and joins with his own code. The account keeps its id, so tia's appointment of the id that she was given gets 204, and sam grants his own entry as `val`. To notice, tia has to check `invited_by`, or wait to hear from val, whose code gets 403 `bad_code`.
5. **Restoring a backup brings back a revoked session.** A supervisor who was revoked after the dump had the role again after the restore, and their old token read claims. Marking the copy, as `stet doc SQL-OPERATIONS.backups` says, ends the session, but the role still has to be revoked again. README.md says nothing of either step.
6. **Replacing the administrator can fail with only a warning in the log.** With a new ADMIN_NAME and a short or empty ADMIN_PASSWORD, the server starts, and the old administrator keeps their role and session. README.md doesn't list that cause. A name also counts as taken once any supervisor has invited it.
7. **After ten suspensions, a death can't be recorded by suspending.** A veteran is granted from 2000, and suspended for each year from 2001 to 2010. Suspending from 2026 gets 409 `too_many_suspensions`, so the widow's grant from 2026 gets 409 `veteran_holds_preference`. The one suspension that's still allowed takes the veteran's past years too, so keeping those costs an appeal.
