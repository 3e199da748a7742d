// The rules that the database keeps today. It checks them at each commit, whichever program is
// writing. Each is a step that has run, so never edit one. To change it, add steps that make a rule
// with another name and drop this one, and move this one to dropped_rules.stet.
//
// Postgres has no year 0, so a rule that reads a period puts a '1' before each date. That moves it
// on by 10,000 years, which keeps the leap days where they are.
import server/db
import server/db_rules

// ## History is never rewritten

// This lists every other column of a claim, so a new column needs a new rule.
pub const only_status_changes: db.Step = db_rules.on_update(
  "only_status_changes",
  "claim",
  """
    new.id = old.id and new.veteran_id = old.veteran_id and new.claimant_id = old.claimant_id
    and new.kind = old.kind and new.relationship is not distinct from old.relationship
    and new.documents = old.documents and new.made_by = old.made_by and new.made_at = old.made_at
    """,
)

// The rest of a history can't be updated at all.
pub const decision_is_final: db.Step = db_rules.on_update("decision_is_final", "decision", "false")

pub const suspension_is_final: db.Step =
  db_rules.on_update("suspension_is_final", "suspension", "false")

pub const correction_is_final: db.Step =
  db_rules.on_update("correction_is_final", "correction", "false")

// No part of a history can be deleted.
pub const claim_is_kept: db.Step = db_rules.on_delete("claim_is_kept", "claim", "false")
pub const decision_is_kept: db.Step = db_rules.on_delete("decision_is_kept", "decision", "false")

pub const suspension_is_kept: db.Step =
  db_rules.on_delete("suspension_is_kept", "suspension", "false")

pub const correction_is_kept: db.Step =
  db_rules.on_delete("correction_is_kept", "correction", "false")

// ## Who may do what

// Nobody grants or denies a claim that they entered.
pub const decided_by_another: db.Step = db_rules.on_insert(
  "decided_by_another",
  "decision",
  "new.made_by <> (select made_by from claim where id = new.claim_id)",
)

// Nobody suspends by hand a claim that they entered. A suspension for the veteran has a cause, and
// may be in anyone's name.
pub const suspended_by_another: db.Step = db_rules.on_insert(
  "suspended_by_another",
  "suspension",
  """
    new.caused_by is not null
    or new.made_by <> (select made_by from claim where id = new.claim_id)
    """,
)

// Nobody rules on a claim that they entered, decided, suspended by hand, appealed or revised.
pub const ruled_by_another: db.Step = db_rules.on_insert(
  "ruled_by_another",
  "correction",
  """
    new.kind not in ('upheld', 'revised') or not (
      exists (select 1 from claim where id = new.claim_id and made_by = new.made_by)
      or exists (select 1 from decision where claim_id = new.claim_id and made_by = new.made_by)
      or exists (select 1 from suspension where claim_id = new.claim_id and id < new.id
        and caused_by is null and made_by = new.made_by)
      or exists (select 1 from correction where claim_id = new.claim_id and id < new.id
        and kind in ('appealed', 'revised') and made_by = new.made_by))
    """,
)

// A lift comes straight after a suspension by hand, and has the same maker and the same dates.
pub const lift_matches_suspension: db.Step = db_rules.on_insert(
  "lift_matches_suspension",
  "correction",
  """
    new.kind <> 'lifted' or exists (
      select 1 from suspension
      where claim_id = new.claim_id and caused_by is null
        and made_by = new.made_by and periods = new.periods
        and id = (select max(id) from suspension where claim_id = new.claim_id and id < new.id)
        and id > (select coalesce(max(id), 0) from correction
          where claim_id = new.claim_id and id < new.id))
    """,
)

// ## A claim's status is the one that its history gives

// Despite its name, this covers the whole history. The first of these that applies is the status:
// - `appealed`, if the claim has more appeals than rulings.
// - `suspended`, if it has more suspensions than lifts since its latest revision or restoration.
//   Each lift cancels one suspension, and any that stands keeps at least a day out of force.
// - `pending` if it has no decision, and `denied` if its latest decision or revision gave no days.
// - `suspended` if the latest restoration since then left any of those days out of force.
// - `granted`.
pub const status_follows_lifts: db.Step = db_rules.always(
  "status_follows_lifts",
  "claim",
  """
    status = case
      when (select count(*) filter (where kind = 'appealed')
          > count(*) filter (where kind in ('upheld', 'revised'))
        from correction where claim_id = claim.id) then 'appealed'
      when (select count(*) from suspension where claim_id = claim.id and id > (
          select coalesce(max(id), 0) from correction
          where claim_id = claim.id and kind in ('revised', 'restored')))
        > (select count(*) from correction where claim_id = claim.id and kind = 'lifted' and id > (
          select coalesce(max(id), 0) from correction
          where claim_id = claim.id and kind in ('revised', 'restored'))) then 'suspended'
      else coalesce(
        (select case
            when latest.periods = '[]' then 'denied'
            when latest.in_force is null then 'granted'
            when (select range_agg(daterange(
                  ('1' || (period.value ->> 'from'))::date,
                  ('1' || coalesce(period.value ->> 'through', '9999-12-31'))::date, '[]'))
                from jsonb_array_elements(latest.periods) period)
              <@ (select range_agg(daterange(
                  ('1' || (period.value ->> 'from'))::date,
                  ('1' || coalesce(period.value ->> 'through', '9999-12-31'))::date, '[]'))
                from jsonb_array_elements(latest.in_force) period) then 'granted'
            else 'suspended' end
          from (
            select
              coalesce(
                (select periods from correction where claim_id = claim.id and kind = 'revised'
                  order by id desc limit 1),
                decision.periods) as periods,
              (select case when kind = 'restored' then in_force end from correction
                where claim_id = claim.id and kind in ('revised', 'restored')
                order by id desc limit 1) as in_force
            from decision where claim_id = claim.id) latest),
        'pending') end
    """,
)

// ## A spouse or parent never holds preference on a day when the veteran does

// History only grows, so only a new row in one of these tables can put a day in force.
pub const decision_keeps_family_apart: db.Step =
  db_rules.on_insert("decision_keeps_family_apart", "decision", new_row_is_apart)

pub const correction_keeps_family_apart: db.Step =
  db_rules.on_insert("correction_keeps_family_apart", "correction", new_row_is_apart)

// A row only puts its own claim in force, so that's compared with the claims on the other side of
// the family. A claim starts from the days that its latest revision or restoration left in force,
// or else from its decision's. It loses those of each later suspension, apart from any that comes
// just before a lift.
const new_row_is_apart: Literal = """
  (select (range_agg(in_force.days) filter (where in_force.kind = 'derived')
      && range_agg(in_force.days) filter (where in_force.kind <> 'derived')) is not true
    from (
      select claim.kind, unnest(
        (select range_agg(daterange(
            ('1' || (period.value ->> 'from'))::date,
            ('1' || coalesce(period.value ->> 'through', '9999-12-31'))::date, '[]'))
          from jsonb_array_elements(coalesce(
            (select case when kind = 'revised' then periods else in_force end from correction
              where correction.veteran_id = new.veteran_id and correction.claim_id = claim.id
                and kind in ('revised', 'restored')
              order by id desc limit 1),
            decision.periods)) period)
        - coalesce(
          (select range_agg(daterange(
              ('1' || (period.value ->> 'from'))::date,
              ('1' || coalesce(period.value ->> 'through', '9999-12-31'))::date, '[]'))
            from suspension, jsonb_array_elements(suspension.periods) period
            where suspension.veteran_id = new.veteran_id and suspension.claim_id = claim.id
              and suspension.id > (select coalesce(max(id), 0) from correction
                where correction.veteran_id = new.veteran_id and correction.claim_id = claim.id
                  and kind in ('revised', 'restored'))
              and suspension.id not in (
                select max(earlier.id) from correction lift, suspension earlier
                where lift.veteran_id = new.veteran_id and lift.claim_id = claim.id
                  and earlier.veteran_id = new.veteran_id and earlier.claim_id = claim.id
                  and lift.kind = 'lifted' and earlier.id < lift.id
                group by lift.id)),
          datemultirange())) as days
      from claim join decision on decision.claim_id = claim.id
      where claim.veteran_id = new.veteran_id and decision.veteran_id = new.veteran_id
        and (claim.id = new.claim_id or (claim.kind = 'derived')
          <> (select kind = 'derived' from claim changed where changed.id = new.claim_id))
    ) in_force)
  """
