// The tables.
import server/db
import server/db_group
import server/db_rules
import server/idempotency_sql
import server/jobs_sql
import server/members_sql
import server/session_sql

pub type Migrations {}

// At startup the server runs any of these that it hasn't run before. To change a table, add a step
// at the end, and never edit one that has run.
pub Migrations is db.Schema {
  steps = [
    db.app_id("53286462ea257eea"),
    members_sql.create_table,
    session_sql.create_table,
    idempotency_sql.create_table,
    db.step(
      "create_person",
      """
        create table person (
          id bigserial primary key,
          reference text not null unique,
          name text not null)
        """,
    ),
    jobs_sql.create_calls_table,
    members_sql.create_reset_table,
    db_group.create_table,
    db.step(
      "create_claim",
      """
        create table claim (
          id bigserial primary key,
          veteran_id bigint not null references person,
          claimant_id bigint not null references person,
          kind text not null check (kind in ('five_point', 'disability', 'derived')),
          relationship text check (relationship in ('spouse', 'parent')),
          documents jsonb not null,
          made_by text not null references st_member,
          made_at timestamptz not null,
          status text not null check (status in ('pending', 'granted', 'denied', 'suspended')),
          constraint derived_from_another check ((kind = 'derived') = (claimant_id <> veteran_id)),
          constraint derived_by_relationship check ((kind = 'derived') = (relationship is not null)),
          unique (veteran_id, id));
        create index claim_by_claimant on claim (claimant_id)
        """,
    ),
    db.step(
      "create_decision",
      """
        create table decision (
          claim_id bigint primary key,
          veteran_id bigint not null,
          periods jsonb not null,
          reasons text not null,
          made_by text not null references st_member,
          made_at timestamptz not null,
          foreign key (veteran_id, claim_id) references claim (veteran_id, id));
        create index decision_by_veteran on decision (veteran_id, claim_id)
        """,
    ),
    db.step(
      "create_suspension",
      """
        create table suspension (
          id bigserial primary key,
          veteran_id bigint not null,
          claim_id bigint not null references decision,
          periods jsonb not null,
          reasons text not null,
          caused_by bigint references decision,
          made_by text not null references st_member,
          made_at timestamptz not null,
          foreign key (veteran_id, claim_id) references claim (veteran_id, id));
        create index suspension_by_veteran on suspension (veteran_id, id);
        create index suspension_by_claim on suspension (claim_id, id)
        """,
    ),
    db.step(
      "index_queues",
      """
        create index claim_by_age on claim (made_at, id);
        create index claim_by_status on claim (status, made_at, id)
        """,
    ),
    // These hold for any program that writes to the database, and not only for this one.
    db_rules.on_update(
      "only_status_changes",
      "claim",
      """
        new.id = old.id and new.veteran_id = old.veteran_id and new.claimant_id = old.claimant_id
        and new.kind = old.kind and new.relationship is not distinct from old.relationship
        and new.documents = old.documents and new.made_by = old.made_by and new.made_at = old.made_at
        """,
    ),
    db_rules.on_update("decision_is_final", "decision", "false"),
    db_rules.on_update("suspension_is_final", "suspension", "false"),
    db_rules.on_delete("claim_is_kept", "claim", "false"),
    db_rules.on_delete("decision_is_kept", "decision", "false"),
    db_rules.on_delete("suspension_is_kept", "suspension", "false"),
    db_rules.on_insert(
      "decided_by_another",
      "decision",
      "new.made_by <> (select made_by from claim where id = new.claim_id)",
    ),
    db_rules.always(
      "status_follows_history",
      "claim",
      """
        status = case
          when exists (select 1 from suspension where claim_id = claim.id) then 'suspended'
          when exists (select 1 from decision where claim_id = claim.id and periods = '[]') then 'denied'
          when exists (select 1 from decision where claim_id = claim.id) then 'granted'
          else 'pending' end
        """,
    ),
    db_rules.on_insert(
      "suspended_by_another",
      "suspension",
      """
        new.caused_by is not null
        or new.made_by <> (select made_by from claim where id = new.claim_id)
        """,
    ),
    // A spouse or parent never holds preference on a day when the veteran does. History only grows,
    // so only a new decision can put a day in force. Postgres has no year 0, so a 1 goes before
    // each date. That moves it on by 10,000 years, which keeps the leap days where they are.
    db_rules.on_insert(
      "derived_is_exclusive",
      "decision",
      """
        (select (range_agg(in_force.days) filter (where in_force.kind = 'derived')
            && range_agg(in_force.days) filter (where in_force.kind <> 'derived')) is not true
          from (
            select claim.kind, unnest(
              (select range_agg(daterange(
                  ('1' || (period.value ->> 'from'))::date,
                  ('1' || coalesce(period.value ->> 'through', '9999-12-31'))::date, '[]'))
                from jsonb_array_elements(decision.periods) period)
              - coalesce(
                (select range_agg(daterange(
                    ('1' || (period.value ->> 'from'))::date,
                    ('1' || coalesce(period.value ->> 'through', '9999-12-31'))::date, '[]'))
                  from suspension, jsonb_array_elements(suspension.periods) period
                  where suspension.veteran_id = new.veteran_id and suspension.claim_id = claim.id),
                datemultirange())) as days
            from claim join decision on decision.claim_id = claim.id
            where claim.veteran_id = new.veteran_id and decision.veteran_id = new.veteran_id
          ) in_force)
        """,
    ),
    db.step(
      "create_sponsors",
      """
        create table sponsors (
          member_id text primary key references st_member,
          invited_by text references st_member,
          appointed_by text references st_member)
        """,
    ),
    // Appeals, rulings and restorations. Their ids are drawn with those of suspensions, so that the
    // two tables have one order. An older build would give points for dates that were revised away.
    db.step(
      "create_correction",
      """
        create table correction (
          id bigint primary key default nextval('suspension_id_seq'),
          veteran_id bigint not null,
          claim_id bigint not null references decision,
          kind text not null check (kind in ('appealed', 'upheld', 'revised', 'restored')),
          periods jsonb not null default '[]',
          documents jsonb not null default '[]',
          in_force jsonb not null default '[]',
          still_lost jsonb not null default '[]',
          reasons text not null,
          caused_by bigint references decision,
          made_by text not null references st_member,
          made_at timestamptz not null,
          constraint restored_by_revision check ((kind = 'restored') = (caused_by is not null)),
          foreign key (veteran_id, claim_id) references claim (veteran_id, id));
        create index correction_by_veteran on correction (veteran_id, id);
        create index correction_by_claim on correction (claim_id, id)
        """,
    ).block_rollback(),
    db.step(
      "allow_appealed",
      """
        alter table claim drop constraint claim_status_check, add constraint claim_status_check
          check (status in ('pending', 'granted', 'denied', 'suspended', 'appealed')) not valid
        """,
    ),
    db.step("check_statuses", "alter table claim validate constraint claim_status_check"),
    db_rules.on_update("correction_is_final", "correction", "false"),
    db_rules.on_delete("correction_is_kept", "correction", "false"),
    db_rules.on_insert(
      "ruled_by_another",
      "correction",
      """
        new.kind not in ('upheld', 'revised') or not (
          exists (select 1 from claim where id = new.claim_id and made_by = new.made_by)
          or exists (select 1 from decision where claim_id = new.claim_id and made_by = new.made_by)
          or exists (select 1 from suspension where claim_id = new.claim_id and id < new.id
            and caused_by is null and made_by = new.made_by)
          or exists (select 1 from correction where claim_id = new.claim_id and id < new.id
            and kind in ('appealed', 'revised') and made_by = new.made_by))
        """,
    ),
    // A revision or a restoration says what's then in force, so only later suspensions count. Each
    // of those takes at least a day.
    db_rules.always(
      "status_follows_corrections",
      "claim",
      """
        status = case
          when (select count(*) filter (where kind = 'appealed')
              > count(*) filter (where kind in ('upheld', 'revised'))
            from correction where claim_id = claim.id) then 'appealed'
          when exists (select 1 from suspension where claim_id = claim.id and id > (
            select coalesce(max(id), 0) from correction
            where claim_id = claim.id and kind in ('revised', 'restored'))) then 'suspended'
          else coalesce(
            (select case
                when latest.periods = '[]' then 'denied'
                when latest.in_force is null then 'granted'
                when (select range_agg(daterange(
                      ('1' || (period.value ->> 'from'))::date,
                      ('1' || coalesce(period.value ->> 'through', '9999-12-31'))::date, '[]'))
                    from jsonb_array_elements(latest.periods) period)
                  <@ (select range_agg(daterange(
                      ('1' || (period.value ->> 'from'))::date,
                      ('1' || coalesce(period.value ->> 'through', '9999-12-31'))::date, '[]'))
                    from jsonb_array_elements(latest.in_force) period) then 'granted'
                else 'suspended' end
              from (
                select
                  coalesce(
                    (select periods from correction where claim_id = claim.id and kind = 'revised'
                      order by id desc limit 1),
                    decision.periods) as periods,
                  (select case when kind = 'restored' then in_force end from correction
                    where claim_id = claim.id and kind in ('revised', 'restored')
                    order by id desc limit 1) as in_force
                from decision where claim_id = claim.id) latest),
            'pending') end
        """,
    ),
    db_rules.drop("status_follows_history"),
    db_rules.on_insert("decision_is_exclusive", "decision", new_row_is_exclusive),
    db_rules.on_insert("correction_is_exclusive", "correction", new_row_is_exclusive),
    db_rules.drop("derived_is_exclusive"),
    // A lift is a correction too. An older build couldn't read a file that has one.
    db.step(
      "allow_lifted",
      """
        alter table correction drop constraint correction_kind_check,
          add constraint correction_kind_check
          check (kind in ('appealed', 'upheld', 'revised', 'restored', 'lifted')) not valid
        """,
    ).block_rollback(),
    db.step("check_kinds", "alter table correction validate constraint correction_kind_check"),
    // A lift comes straight after a suspension by hand, and has the same maker and the same dates.
    db_rules.on_insert(
      "lift_matches_suspension",
      "correction",
      """
        new.kind <> 'lifted' or exists (
          select 1 from suspension
          where claim_id = new.claim_id and caused_by is null
            and made_by = new.made_by and periods = new.periods
            and id = (select max(id) from suspension where claim_id = new.claim_id and id < new.id)
            and id > (select coalesce(max(id), 0) from correction
              where claim_id = new.claim_id and id < new.id))
        """,
    ),
    // Like status_follows_corrections, but each lift cancels one suspension.
    db_rules.always(
      "status_follows_lifts",
      "claim",
      """
        status = case
          when (select count(*) filter (where kind = 'appealed')
              > count(*) filter (where kind in ('upheld', 'revised'))
            from correction where claim_id = claim.id) then 'appealed'
          when (select count(*) from suspension where claim_id = claim.id and id > (
              select coalesce(max(id), 0) from correction
              where claim_id = claim.id and kind in ('revised', 'restored')))
            > (select count(*) from correction where claim_id = claim.id and kind = 'lifted' and id > (
              select coalesce(max(id), 0) from correction
              where claim_id = claim.id and kind in ('revised', 'restored'))) then 'suspended'
          else coalesce(
            (select case
                when latest.periods = '[]' then 'denied'
                when latest.in_force is null then 'granted'
                when (select range_agg(daterange(
                      ('1' || (period.value ->> 'from'))::date,
                      ('1' || coalesce(period.value ->> 'through', '9999-12-31'))::date, '[]'))
                    from jsonb_array_elements(latest.periods) period)
                  <@ (select range_agg(daterange(
                      ('1' || (period.value ->> 'from'))::date,
                      ('1' || coalesce(period.value ->> 'through', '9999-12-31'))::date, '[]'))
                    from jsonb_array_elements(latest.in_force) period) then 'granted'
                else 'suspended' end
              from (
                select
                  coalesce(
                    (select periods from correction where claim_id = claim.id and kind = 'revised'
                      order by id desc limit 1),
                    decision.periods) as periods,
                  (select case when kind = 'restored' then in_force end from correction
                    where claim_id = claim.id and kind in ('revised', 'restored')
                    order by id desc limit 1) as in_force
                from decision where claim_id = claim.id) latest),
            'pending') end
        """,
    ),
    db_rules.drop("status_follows_corrections"),
    db_rules.on_insert("decision_keeps_family_apart", "decision", new_row_is_apart),
    db_rules.on_insert("correction_keeps_family_apart", "correction", new_row_is_apart),
    db_rules.drop("decision_is_exclusive"),
    db_rules.drop("correction_is_exclusive"),
    // It stays null in the suspensions that are already there. An older build would misjudge which
    // dates can come back after a newer one.
    db.step("add_forfeited", "alter table suspension add column forfeited jsonb").block_rollback(),
  ]
}

// Like derived_is_exclusive, but a claim's days start from its latest revision or restoration. A
// row only puts its own claim in force, so that's compared with the claims on the other side. This
// is part of two steps that have run, so never edit it.
const new_row_is_exclusive: Literal = """
  (select (range_agg(in_force.days) filter (where in_force.kind = 'derived')
      && range_agg(in_force.days) filter (where in_force.kind <> 'derived')) is not true
    from (
      select claim.kind, unnest(
        (select range_agg(daterange(
            ('1' || (period.value ->> 'from'))::date,
            ('1' || coalesce(period.value ->> 'through', '9999-12-31'))::date, '[]'))
          from jsonb_array_elements(coalesce(
            (select case when kind = 'revised' then periods else in_force end from correction
              where correction.veteran_id = new.veteran_id and correction.claim_id = claim.id
                and kind in ('revised', 'restored')
              order by id desc limit 1),
            decision.periods)) period)
        - coalesce(
          (select range_agg(daterange(
              ('1' || (period.value ->> 'from'))::date,
              ('1' || coalesce(period.value ->> 'through', '9999-12-31'))::date, '[]'))
            from suspension, jsonb_array_elements(suspension.periods) period
            where suspension.veteran_id = new.veteran_id and suspension.claim_id = claim.id
              and suspension.id > (select coalesce(max(id), 0) from correction
                where correction.veteran_id = new.veteran_id and correction.claim_id = claim.id
                  and kind in ('revised', 'restored'))),
          datemultirange())) as days
      from claim join decision on decision.claim_id = claim.id
      where claim.veteran_id = new.veteran_id and decision.veteran_id = new.veteran_id
        and (claim.id = new.claim_id or (claim.kind = 'derived')
          <> (select kind = 'derived' from claim changed where changed.id = new.claim_id))
    ) in_force)
  """

// Like new_row_is_exclusive, but it leaves out the suspension that comes just before each lift.
// This too is part of two steps that have run.
const new_row_is_apart: Literal = """
  (select (range_agg(in_force.days) filter (where in_force.kind = 'derived')
      && range_agg(in_force.days) filter (where in_force.kind <> 'derived')) is not true
    from (
      select claim.kind, unnest(
        (select range_agg(daterange(
            ('1' || (period.value ->> 'from'))::date,
            ('1' || coalesce(period.value ->> 'through', '9999-12-31'))::date, '[]'))
          from jsonb_array_elements(coalesce(
            (select case when kind = 'revised' then periods else in_force end from correction
              where correction.veteran_id = new.veteran_id and correction.claim_id = claim.id
                and kind in ('revised', 'restored')
              order by id desc limit 1),
            decision.periods)) period)
        - coalesce(
          (select range_agg(daterange(
              ('1' || (period.value ->> 'from'))::date,
              ('1' || coalesce(period.value ->> 'through', '9999-12-31'))::date, '[]'))
            from suspension, jsonb_array_elements(suspension.periods) period
            where suspension.veteran_id = new.veteran_id and suspension.claim_id = claim.id
              and suspension.id > (select coalesce(max(id), 0) from correction
                where correction.veteran_id = new.veteran_id and correction.claim_id = claim.id
                  and kind in ('revised', 'restored'))
              and suspension.id not in (
                select max(earlier.id) from correction lift, suspension earlier
                where lift.veteran_id = new.veteran_id and lift.claim_id = claim.id
                  and earlier.veteran_id = new.veteran_id and earlier.claim_id = claim.id
                  and lift.kind = 'lifted' and earlier.id < lift.id
                group by lift.id)),
          datemultirange())) as days
      from claim join decision on decision.claim_id = claim.id
      where claim.veteran_id = new.veteran_id and decision.veteran_id = new.veteran_id
        and (claim.id = new.claim_id or (claim.kind = 'derived')
          <> (select kind = 'derived' from claim changed where changed.id = new.claim_id))
    ) in_force)
  """
