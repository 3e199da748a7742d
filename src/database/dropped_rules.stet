// None of these rules holds any more, since a later step drops each one. They're only here because
// a step that has run can't be edited or removed. Today's are in rules.stet.
import server/db
import server/db_rules

// From before appeals. status_follows_corrections took its place.
pub const status_follows_history: db.Step = db_rules.always(
  "status_follows_history",
  "claim",
  """
    status = case
      when exists (select 1 from suspension where claim_id = claim.id) then 'suspended'
      when exists (select 1 from decision where claim_id = claim.id and periods = '[]') then 'denied'
      when exists (select 1 from decision where claim_id = claim.id) then 'granted'
      else 'pending' end
    """,
)

// From before lifts. status_follows_lifts took its place.
pub const status_follows_corrections: db.Step = db_rules.always(
  "status_follows_corrections",
  "claim",
  """
    status = case
      when (select count(*) filter (where kind = 'appealed')
          > count(*) filter (where kind in ('upheld', 'revised'))
        from correction where claim_id = claim.id) then 'appealed'
      when exists (select 1 from suspension where claim_id = claim.id and id > (
        select coalesce(max(id), 0) from correction
        where claim_id = claim.id and kind in ('revised', 'restored'))) then 'suspended'
      else coalesce(
        (select case
            when latest.periods = '[]' then 'denied'
            when latest.in_force is null then 'granted'
            when (select range_agg(daterange(
                  ('1' || (period.value ->> 'from'))::date,
                  ('1' || coalesce(period.value ->> 'through', '9999-12-31'))::date, '[]'))
                from jsonb_array_elements(latest.periods) period)
              <@ (select range_agg(daterange(
                  ('1' || (period.value ->> 'from'))::date,
                  ('1' || coalesce(period.value ->> 'through', '9999-12-31'))::date, '[]'))
                from jsonb_array_elements(latest.in_force) period) then 'granted'
            else 'suspended' end
          from (
            select
              coalesce(
                (select periods from correction where claim_id = claim.id and kind = 'revised'
                  order by id desc limit 1),
                decision.periods) as periods,
              (select case when kind = 'restored' then in_force end from correction
                where claim_id = claim.id and kind in ('revised', 'restored')
                order by id desc limit 1) as in_force
            from decision where claim_id = claim.id) latest),
        'pending') end
    """,
)

// From before appeals. The next two took its place.
pub const derived_is_exclusive: db.Step = db_rules.on_insert(
  "derived_is_exclusive",
  "decision",
  """
    (select (range_agg(in_force.days) filter (where in_force.kind = 'derived')
        && range_agg(in_force.days) filter (where in_force.kind <> 'derived')) is not true
      from (
        select claim.kind, unnest(
          (select range_agg(daterange(
              ('1' || (period.value ->> 'from'))::date,
              ('1' || coalesce(period.value ->> 'through', '9999-12-31'))::date, '[]'))
            from jsonb_array_elements(decision.periods) period)
          - coalesce(
            (select range_agg(daterange(
                ('1' || (period.value ->> 'from'))::date,
                ('1' || coalesce(period.value ->> 'through', '9999-12-31'))::date, '[]'))
              from suspension, jsonb_array_elements(suspension.periods) period
              where suspension.veteran_id = new.veteran_id and suspension.claim_id = claim.id),
            datemultirange())) as days
        from claim join decision on decision.claim_id = claim.id
        where claim.veteran_id = new.veteran_id and decision.veteran_id = new.veteran_id
      ) in_force)
    """,
)

// From before lifts. decision_keeps_family_apart and correction_keeps_family_apart took their
// place.
pub const decision_is_exclusive: db.Step =
  db_rules.on_insert("decision_is_exclusive", "decision", new_row_is_exclusive)

pub const correction_is_exclusive: db.Step =
  db_rules.on_insert("correction_is_exclusive", "correction", new_row_is_exclusive)

const new_row_is_exclusive: Literal = """
  (select (range_agg(in_force.days) filter (where in_force.kind = 'derived')
      && range_agg(in_force.days) filter (where in_force.kind <> 'derived')) is not true
    from (
      select claim.kind, unnest(
        (select range_agg(daterange(
            ('1' || (period.value ->> 'from'))::date,
            ('1' || coalesce(period.value ->> 'through', '9999-12-31'))::date, '[]'))
          from jsonb_array_elements(coalesce(
            (select case when kind = 'revised' then periods else in_force end from correction
              where correction.veteran_id = new.veteran_id and correction.claim_id = claim.id
                and kind in ('revised', 'restored')
              order by id desc limit 1),
            decision.periods)) period)
        - coalesce(
          (select range_agg(daterange(
              ('1' || (period.value ->> 'from'))::date,
              ('1' || coalesce(period.value ->> 'through', '9999-12-31'))::date, '[]'))
            from suspension, jsonb_array_elements(suspension.periods) period
            where suspension.veteran_id = new.veteran_id and suspension.claim_id = claim.id
              and suspension.id > (select coalesce(max(id), 0) from correction
                where correction.veteran_id = new.veteran_id and correction.claim_id = claim.id
                  and kind in ('revised', 'restored'))),
          datemultirange())) as days
      from claim join decision on decision.claim_id = claim.id
      where claim.veteran_id = new.veteran_id and decision.veteran_id = new.veteran_id
        and (claim.id = new.claim_id or (claim.kind = 'derived')
          <> (select kind = 'derived' from claim changed where changed.id = new.claim_id))
    ) in_force)
  """
