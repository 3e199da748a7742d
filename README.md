# Preference Claim Adjudication

Before a civil-service hiring office ranks its applicants, it has to decide who gets extra points for veterans' preference. This HTTP service keeps those claims in Postgres, lets the office's adjudicators decide them, and says how many points a person holds on any date.

## How it works
A veteran can make a *five-point* claim for qualifying service, or a *disability* claim, which gives 10 points. A veteran's spouse or parent can make a *derived* claim, which also gives 10, but only on dates when the veteran holds no preference of their own. Points never add up, so a person always has 0, 5 or 10.

One adjudicator enters a claim with its documents. Another then denies it, or grants it for dates that the documents cover. A claim is *in force* on the dates when it gives points. Everything that happens to it is added to its *history*, with who did it and when.

A veteran's *file* is their own claims and those derived from them. A claim is only decided once, but its dates can still change in these ways:
- **The veteran is granted preference.** That *suspends* the derived claims in the file for the same dates. Those claims have then *lost* the dates to the veteran.
- **The claim is appealed.** A supervisor then *rules* on the appeal, by *upholding* the claim as it stands, or *revising* its dates.
- **The veteran's claim is revised.** That *restores* to the derived claims any lost dates that the veteran no longer holds.
- **An adjudicator suspends the claim *by hand*,** for a period that they name. That's how a death, a divorce or a mistaken grant is recorded. It also *forfeits* any lost dates in that period, so that they aren't restored.
- **The adjudicator *lifts* their suspension,** which takes it back.

NOTES.md has the rules that must always hold, and the finer ones that aren't given here.

## Trying it
You need Stet and Postgres 14 or later, and the example also uses Bash, curl and Python. This serves http://127.0.0.1:8080 on a development database, with one account, the administrator's:

    ADMIN_NAME=admin ADMIN_PASSWORD='only for trying it' stet run

Run the rest in a second shell, while the database is still new. First, the administrator invites Ann, who joins with the invitation's code, and is then made an adjudicator:

    api() { curl -s -X "$2" "127.0.0.1:8080$3" ${1:+-H "Authorization: Bearer $1"} ${4:+--json "$4"}; echo; }
    field() { python3 -c "import json, sys; print(json.load(sys.stdin)['$1'])"; }

    admin=$(api "" POST /login '{"name": "admin", "password": "only for trying it"}' | field token)
    invited=$(api $admin POST /staff '{"name": "ann"}')
    api "" POST /join '{"code": "'$(echo $invited | field code)'", "password": "known only to ann"}'
    api $admin PUT /staff/$(echo $invited | field id)/role '{"role": "adjudicator"}'
    ann=$(api "" POST /login '{"name": "ann", "password": "known only to ann"}' | field token)

The administrator registers Vera, a veteran, and enters her claim. Ann finds it in the queue, grants it, and asks for Vera's points:

    api $admin POST /people '{"reference": "A-1001", "name": "Vera Cruz"}'
    api $admin POST /claims '{"kind": "five_point", "claimant_id": 1, "documents":
      [{"title": "DD-214", "location": "box 7", "covers": {"from": "2020-01-01"}}]}'
    api $ann GET '/claims?status=pending&kind=five_point'
    api $ann POST /claims/1/grant '{"periods": [{"from": "2020-01-01"}], "reasons": "Qualifying service."}'
    api $ann GET '/people/1/points?on=2027-01-07'

The last line prints `{"person_id":1,"on":"2027-01-07","points":5}`.

## Running it for an office
`stet release` builds the service into out/. That runs on the Postgres that DATABASE_URL names, and also reads HOST, PORT and HOSTS (its host names). Several copies can share a database.

**Upgrading.** The service brings the database up to date when it starts. First stop any build from before there were forfeits, since it would misread them or fail on them. It won't start again on that database.

**Replacing the administrator.** Start the service with an ADMIN_NAME that has never been used, and an ADMIN_PASSWORD. In the change that adds the new administrator, every earlier one loses their role and their sessions, and is left with an ordinary account. A start that adds nobody, as when the name is unset, changes no role or password.

## Routes
A period is written as `{"from": "2020-01-01", "through": "2020-12-31"}`. It includes both dates, and has no end if `through` is left out. A document has a `title`, a `location` where the office keeps it, and the period that it `covers`. The service doesn't store the document itself.

A supervisor or the administrator may also use all of an adjudicator's routes.

| An adjudicator's route | What it takes or does |
|-|-|
| `POST /people` | `reference`, the office's own number for them, and `name` |
| `GET /people`, `GET /people/:id` | The list takes `?reference=` |
| `GET /people/:id/points` | Their points on the date `?on=`, or today in UTC |
| `POST /claims` | `kind` (`five_point`, `disability` or `derived`), `claimant_id` and `documents`. A derived claim also has `veteran_id` and `relationship` (`spouse` or `parent`) |
| `GET /claims` | The queue, oldest first or `?order=newest`. Search by `kind` and `status` (`pending`, `granted`, `denied`, `suspended` or `appealed`), which may be repeated, and by `min_age_days`, `max_age_days`, `claimant_id`, `veteran_id` and `entered_by_me` |
| `GET /claims/:id` | Its documents, its `history`, and the periods in which it's `in_force` |
| `POST /claims/:id/grant` | `periods` and `reasons` |
| `POST /claims/:id/deny` | `reasons` |
| `POST /claims/:id/suspend` | `period` and `reasons`. It takes the period's dates that are in force, and forfeits those that the claim lost to its veteran and could still get back |
| `POST /claims/:id/lift` | `reasons`. It takes back the caller's suspension by hand, if that's the last entry in the history. Its `periods` are in force again, and its forfeited dates can come back at the veteran's next revision. A claim takes two lifts. As with a grant, a veteran's suspends the derived claims on those `periods`, and a derived claim's is refused if the veteran holds any of them |
| `POST /claims/:id/appeal` | `reasons`, and optionally up to 5 late `documents` |
| `POST /claims/:id/uphold` | For supervisors. `reasons`. It closes the appeal, and changes no dates |
| `POST /claims/:id/revise` | For supervisors. `periods`, which may be empty to deny the claim, and `reasons`. It closes the appeal, and puts the claim in force on just those dates. To give a date that an unlifted suspension by hand took or forfeited during that appeal, it also needs `"overrule": true` |

Each entry of a `history` has its `event`, `by`, `by_name` and `at`, and all but `entered` have `reasons`. `granted`, `suspended`, `lifted`, `revised` and `restored` have `periods`, and `appealed` has any late `documents`. A suspension by hand also has `forfeited`, if it forfeited any dates. Its `periods` may then be empty, and so may its lift's. A suspension or a restoration that a veteran's claim brought about names it in `caused_by`.

| A route for accounts | What it takes or does |
|-|-|
| `POST /join` | An invitation's `code`, and a new `password` |
| `POST /login`, `POST /logout` | Logging in takes `name` and `password`, and gives the bearer `token` |
| `POST /password` | `old_password` and `password`. It ends the caller's sessions, and gives a new `token` |
| `GET /staff`, `POST /staff` | For supervisors. Posting a `name` invites someone, and gives the `code` to hand to them. The list has `invited_by`, the id of whoever made an account's latest invitation, and `appointed_by`, of whoever last gave it the role that it has. Each is left out if there's nobody, or it wasn't recorded |
| `PUT /staff/:id/role` | For supervisors. `role` is `adjudicator` or `supervisor`. It's refused with 409 `not_joined` until they've joined, and with 403 `own_invitation` if they joined with the caller's code, unless the caller is the administrator |
| `DELETE /staff/:id/role` | For supervisors. It revokes the role, and ends that person's sessions |

When someone stops being a supervisor or administrator, their unused codes get 403 `bad_code` for good. Those names can be invited again.

A list has up to 100 `items`, and a `next` to pass as `?after=`. For fewer people or claims, pass `?limit=`. On the lists and on points, a query field that the route doesn't take gets 400 `unknown_name`, and an empty one gets 400, each with its name in `field`. Only `after` may be empty, for the first page, and one that the list couldn't have given gets 400.

A write to people, claims or roles is safe to retry for a day, under the same `idempotency-key` header. A retry gets the first reply, or 409 `already_done` if that was over 1 MiB. `GET /healthz` says whether this copy is taking requests, and doesn't ask the database.

A refusal is `{"error": …}`, and may have a `code`. A claim's are `own_entry`, `own_decision` and `not_your_suspension` with 403, and with 409 `already_decided`, `not_documented`, `veteran_holds_preference`, `not_in_force`, `too_many_suspensions`, `file_full`, `not_decided`, `appeal_open`, `too_many_appeals`, `no_appeal`, `suspended_during_appeal`, `nothing_to_lift` and `too_many_lifts`.

## What the rules don't stop
**Claims**
- A veteran who is registered under two references counts as two people, so they and their spouse can hold points on the same date. People can't be merged.
- Recording a death or a divorce only ends the claim that's suspended. Nothing warns of the person's other claims, of a later grant to a dead veteran, or of two people holding points as one veteran's spouse.
- Suspending a veteran's mistaken grant gives the family nothing back, until one of the veteran's claims is revised.
- After ten suspensions by hand, the only one left takes all of the claim's dates. To record a death and keep the earlier years then takes an appeal.
- If the veteran is granted even one day of a derived claim's mistaken suspension, none of it can be lifted while they hold that day. If their grant takes any of the claim's other dates, it can never be lifted.
- If a forfeit is lifted after the veteran's claim was revised away, nobody has those dates until the veteran's next revision, or the derived claim's own.
- Denied claims count toward a file's limits, and no claim is ever removed, so a file can fill up. Derived claims may take 50 of its 100 places, and the veteran's own may take any that's free. A file that had more than 50 derived claims before that limit keeps them, and has less room, or none.

**Appeals**
- A revision only stops at suspensions made during its own appeal. It undoes an earlier one with no warning, even one for a death or a divorce.
- An adjudicator can suspend whatever a revision gave. After the claim's second appeal nobody else can undo that, and the claimant needs a new claim.
- An appeal can't be withdrawn. If every supervisor and the administrator is barred from ruling on it, it stays open until another supervisor is appointed.

**Accounts**
- The rule against deciding one's own entry goes by account. One supervisor can't both bring in a second account and give it a role, but that doesn't stop the administrator, or a second supervisor who agrees or is fooled. Nor does it cover an account whose inviter wasn't recorded.
- Whoever holds an invitation's code can use it, and a supervisor can take over a colleague's invitation by inviting the same name again. So before you give a role, check `invited_by`, and wait until the person says that they're in.
- Replacing the administrator can fail with only a warning in the log, and the old one then keeps their role and sessions. That happens if the new password is empty, under 8 characters or well known, or if the name was used before or is taken, even by an invitation.
- Restoring a backup brings back the sessions, codes and roles that have ended since. Before you start the service on it, mark it as a copy, as `stet doc SQL-OPERATIONS.backups` says. That ends the sessions and codes, but you have to revoke the roles again yourself.

## What's proved
These rules are proved for every command and date, on any file that kept them before. The proofs are of the code that changes a file (src/case_file.stet and src/case_file/), lists a history (src/claim_view.stet) and works out points (src/points.stet). `stet prove --thorough` checks them.

**Points and dates**
- Someone has 10 points if a disability or derived claim of theirs is in force, or else 5 if a five-point claim is, or else 0.
- A derived claim and one of its veteran's own are never in force on the same date.
- A grant or a revision puts its claim in force on exactly its dates.
- A suspension by hand takes exactly its dates from its claim, and forfeits exactly those of its dates that the claim could still get back. A lift puts exactly the taken dates back in force, and lets the forfeited ones come back.
- A veteran's grant, revision or lift takes exactly its dates from the derived claims.
- A veteran's revision also gives each derived claim back exactly the dates that it could still get back, and that the veteran no longer holds. They're always dates that its latest decision or revision gave it.
- A claim can get back a date that the veteran took until it's restored or forfeited, or the claim itself is revised. A suspension by hand from before there were forfeits counts as ending all earlier losses, lifted or not.
- A date that a suspension by hand took or forfeited is neither in force nor able to come back, until that suspension is lifted or the claim itself is revised.
- A revision without `overrule` gives its claim no date that an unlifted suspension by hand took or forfeited during the appeal.
- Nothing else gives or takes a date, so appealing and upholding don't.

**Who may do what**
- No account grants, denies or suspends by hand a claim that it entered.
- No account rules on a claim that it entered, appealed, decided, revised or suspended by hand.
- Only the account that made a suspension by hand lifts it, and only while it's the last entry in the claim's history.

**History and status**
- A change records the application, dates, documents and reasons that it was given, with the account and the time. It adds no other claim, decision, lift, appeal or ruling.
- A suspension's `periods` are just the dates that it took, and a lift's are its suspension's. A suspension's `forfeited` are just the dates that it forfeited, and a restoration lists just those that came back, each merged and in order.
- A suspension or a restoration names the veteran's claim that brought it about. A suspension by hand names none.
- A change adds at most one entry to each claim's history, or else a suspension and then a restoration.
- A history lists all that was recorded, in order, and a change only adds to its end. Nothing else that's recorded of a claim changes, apart from its status.
- A claim is `pending` until it's decided, and `appealed` while an appeal is open. Otherwise it's `denied` if its latest decision or revision gave no dates, `granted` if all of those are in force, and else `suspended`.

**Limits and refusals**
- No derived claim is added to a file that has 50 or more derived claims. While it has at most 50, a veteran with fewer than 50 claims of their own can always enter another.
- A command is refused exactly when one of the causes in this table applies, and then it changes nothing. The refusal names a cause that applies, which for a lift, an appeal or a ruling is the first one listed.

| Command | Causes for refusing it |
|-|-|
| Enter | The file has 100 claims; or the claim is derived, and the file has 50 or more derived claims |
| Deny | The claim is unknown, was entered by the same person, or is already decided |
| Grant | Those of a denial; a date has no document; or the claim is derived, and the veteran holds preference on one of the dates |
| Suspend | The claim is unknown, was entered by the same person, or neither has nor could get back any of the dates; or it has 10 suspensions by hand, lifted or not, and this one would leave a date in force or able to come back |
| Lift | The claim is unknown; its last entry isn't a suspension by hand; someone else made that; it has had two lifts; or it's derived, and the veteran holds preference on one of the dates |
| Appeal | The claim is unknown, isn't decided, has an open appeal, or has had two |
| Uphold | The claim is unknown; the same person entered or appealed it; they granted, denied, revised or suspended it by hand; or it has no open appeal |
| Revise | Those of upholding; a date has no document, in the claim or its appeals; the claim is derived, and the veteran holds preference on one of the dates; or there's no `overrule`, and an unlifted suspension by hand took or forfeited one of them since the appeal |

**Saving.** It's proved that src/case_store.stet runs a command once on the file that it loaded, and hands just the result over to be saved. It uses the id of the caller that it was given, and a time that it reads after asking for the file's lock. The compiler checks that no other code writes to the app's tables, apart from registering a person and src/roles.stet.

**Where the proofs stop.** They start from a valid command and a file that's already loaded, and say nothing of a call that panics. They don't see what a SQL statement does, or how the libraries lock, load and save. They go by accounts and registered people, so someone with two accounts or two references counts as two.

### Checked at run time
At each commit, whichever program is writing, the database refuses:
- an update or a deletion of history, apart from a claim's status;
- a status that the claim's history doesn't give;
- a grant, a denial or a suspension by hand from whoever entered the claim;
- a ruling from whoever entered, appealed, decided, revised or suspended the claim by hand;
- a lift that doesn't come straight after a suspension by hand, or has another maker or other dates;
- a decision, a revision, a restoration or a lift that leaves a derived claim and one of its veteran's own in force on the same date.

Those catch mistakes, and not forgery. The database takes a writer's word for who acted, when, whether a grant caused a suspension, what a suspension forfeited, and what a restoration left in force, and it doesn't protect the names of people or staff.

### Only tested
`stet test --thorough --scripts` runs the tests. They check the following, which no proof covers.
- A route turns its request into the right command, for the right file and the real caller, and sends the right reply, with its names and its error code.
- A file is loaded and appended to in order, each entry reads back as it was saved, and changes to one file take turns, even on two servers.
- No answer depends on what a change, or a question about points, leaves unloaded. That's whatever the veteran's claims did to a claim before its latest revision or restoration.
- Only a supervisor or the administrator rules, retries repeat nothing, and an older build's claims read as before, with its suspensions known to be from before forfeits.
- All of a person's claims are found for their points, dates are read and written correctly, and the limits on texts, documents and periods are kept.
- A restoration or a lift joins the periods of `in_force` that touch.
- The fullest file can be read and changed within a request's limits, which are 10 s of CPU time and 1 GiB. Points load each of the person's files, so someone with claims in dozens of the fullest could still pass those.
- A search of the queue finds the right claims, and a mistyped or empty query field, or an `after` that a list couldn't have given, is refused.
- Signing in, roles, ending sessions and replacing the administrator work as described, and someone without a role learns nothing about people or claims.
- An invitation's code gives no role, and stops working when its maker stops supervising. One supervisor can't both invite and appoint an account.
- The database's rules refuse what they should.

slow/fullest_file.py fills one file to every limit without appeals or lifts. slow/fullest_appeals.py does it with them, in the way that makes the longest histories, and takes about 30 minutes. To run either one on an empty database:

    stet build
    DATA=$(mktemp -d) PORT=8081 PROGRAM=tmp/main kit/bin/with-database slow/fullest_file.py
