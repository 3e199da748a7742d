# Reviews

## 2027-01-07, at b054354
**No bug found.**

### What I tried
- 36,000 random commands on 400 families, against a separate model written from NOTES.md. Every refusal, status, history, date in force and answer about points agreed.
- 15,000 commands from 16 callers on two copies, with one copy killed eight times and the cut requests retried under their keys. Each success was recorded once, nothing else was, and no veteran and spouse shared a date.
- Odd text (NUL, half a surrogate pair, invisible blanks), dates from 0000-01-01 to 9999-12-31, mistyped or repeated fields, cursors from another list, and reused keys.
- A stranger, an account with no role, a revoked and reappointed one, a code used twice, and a supervisor appointing their own invitee.
- 300,000 claims with 64 callers at once. No request failed, and the slowest change took 0.5 s.
- slow/fullest_appeals.py with one derived claim, and a file that's more broken up than that script's: 50 derived claims of 1,896 periods each. Every change was taken, in at most 3.1 s, and grants in other files took at most 0.3 s meanwhile.

Under `stet run`, two reads of those last files usually got 500 for the CPU limit of 250 ms: `GET /claims/:id` on the script's derived claim, and the spouse's points in the more broken-up file. The programs from `stet build` and `stet release` answered both every time on the same data, so I don't count it as a bug.

### For the owner to decide
Each of these follows README.md or NOTES.md, but could hurt someone. I saw each one happen. The worst is first.

1. **A divorce often can't be recorded correctly.** A spouse is granted from 2020, and then the veteran is too. They divorce at the start of 2024, and the veteran's claim is later revised to a denial. The spouse should then have 10 points for 2020 to 2023, and none after.
   - Revising the spouse's claim to 2020 through 2023, which is README.md's way, gets 409 `veteran_holds_preference` while the veteran holds those years. Revising it to no dates is taken, but then the spouse has 0 points in 2021 after the veteran's denial, and needs another appeal.
   - If the spouse's claim has had its two appeals, both the suspension and the appeal are refused. The veteran's denial then gives the former spouse 10 points in 2026, until someone notices and suspends the claim.
   - It isn't only a claim with no dates in force. If the veteran is granted from 2023, the spouse keeps 2020 to 2022, but suspending from 2024 still gets 409 `not_in_force`, and the denial gives 10 points in 2026.
2. **A lifted slip can still cost a spouse years.** A spouse is granted from 2020, and the veteran for 2021 and 2022. Someone suspends the spouse's claim from 2025 by mistake, and lifts that at once. When the veteran's claim is revised to a denial, 2021 and 2022 don't come back, and both have 0 points then. The ticket asks for this, but the slip still costs an appeal, and no reply says so.
3. **One day of the veteran's can block a whole lift.** A spouse's claim from 2020 is suspended from 2020 by mistake, and the veteran is then granted 2021-01-01 alone. The lift gets 409 `veteran_holds_preference`, and the spouse has 0 points in 2026. This is the open question in NOTES.md. If the mistake was from 2023, the veteran's grant becomes the claim's last entry, and the lift gets 409 `nothing_to_lift`.
4. **Suspending a veteran's mistaken grant gives the spouse nothing back.** Both are granted from 2020, the spouse first, and the veteran's claim is then suspended from 2020. Both have 0 points, until a revision or a new claim.
5. **One veteran under two references defeats the rule on derived claims.** `B-7` and `B7` are both registered. With the spouse's claim under one and the veteran's under the other, they have 10 and 5 points on the same date. People can't be merged.
6. **Denied claims can fill a file for good.** After 100 of the veteran's own are denied, a disability claim gets 409 `file_full`.
7. **An appeal can have nobody to rule on it.** With two supervisors and the administrator, one enters the claim, one denies it and one appeals. All three get 403, until another supervisor is appointed.
8. **A second account gets round the rule on one's own entries.** The administrator can make one alone, and grant their own entry with it. A supervisor who gets a colleague to make their second account a supervisor can then bring in more without help.
