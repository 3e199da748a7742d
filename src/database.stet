// The tables.
import server/db
import server/db_group
import server/db_rules
import server/idempotency_sql
import server/jobs_sql
import server/members_sql
import server/session_sql

pub type Migrations {}

// At startup the server runs any of these that it hasn't run before. To change a table, add a step
// at the end, and never edit one that has run.
pub Migrations is db.Schema {
  steps = [
    db.app_id("53286462ea257eea"),
    members_sql.create_table,
    session_sql.create_table,
    idempotency_sql.create_table,
    db.step(
      "create_person",
      """
        create table person (
          id bigserial primary key,
          reference text not null unique,
          name text not null)
        """,
    ),
    jobs_sql.create_calls_table,
    members_sql.create_reset_table,
    db_group.create_table,
    db.step(
      "create_claim",
      """
        create table claim (
          id bigserial primary key,
          veteran_id bigint not null references person,
          claimant_id bigint not null references person,
          kind text not null check (kind in ('five_point', 'disability', 'derived')),
          relationship text check (relationship in ('spouse', 'parent')),
          documents jsonb not null,
          made_by text not null references st_member,
          made_at timestamptz not null,
          status text not null check (status in ('pending', 'granted', 'denied', 'suspended')),
          constraint derived_from_another check ((kind = 'derived') = (claimant_id <> veteran_id)),
          constraint derived_by_relationship check ((kind = 'derived') = (relationship is not null)),
          unique (veteran_id, id));
        create index claim_by_claimant on claim (claimant_id)
        """,
    ),
    db.step(
      "create_decision",
      """
        create table decision (
          claim_id bigint primary key,
          veteran_id bigint not null,
          periods jsonb not null,
          reasons text not null,
          made_by text not null references st_member,
          made_at timestamptz not null,
          foreign key (veteran_id, claim_id) references claim (veteran_id, id));
        create index decision_by_veteran on decision (veteran_id, claim_id)
        """,
    ),
    db.step(
      "create_suspension",
      """
        create table suspension (
          id bigserial primary key,
          veteran_id bigint not null,
          claim_id bigint not null references decision,
          periods jsonb not null,
          reasons text not null,
          caused_by bigint references decision,
          made_by text not null references st_member,
          made_at timestamptz not null,
          foreign key (veteran_id, claim_id) references claim (veteran_id, id));
        create index suspension_by_veteran on suspension (veteran_id, id);
        create index suspension_by_claim on suspension (claim_id, id)
        """,
    ),
    db.step(
      "index_queues",
      """
        create index claim_by_age on claim (made_at, id);
        create index claim_by_status on claim (status, made_at, id)
        """,
    ),
    // These hold for any program that writes to the database, and not only for this one.
    db_rules.on_update(
      "only_status_changes",
      "claim",
      """
        new.id = old.id and new.veteran_id = old.veteran_id and new.claimant_id = old.claimant_id
        and new.kind = old.kind and new.relationship is not distinct from old.relationship
        and new.documents = old.documents and new.made_by = old.made_by and new.made_at = old.made_at
        """,
    ),
    db_rules.on_update("decision_is_final", "decision", "false"),
    db_rules.on_update("suspension_is_final", "suspension", "false"),
    db_rules.on_delete("claim_is_kept", "claim", "false"),
    db_rules.on_delete("decision_is_kept", "decision", "false"),
    db_rules.on_delete("suspension_is_kept", "suspension", "false"),
    db_rules.on_insert(
      "decided_by_another",
      "decision",
      "new.made_by <> (select made_by from claim where id = new.claim_id)",
    ),
    db_rules.always(
      "status_follows_history",
      "claim",
      """
        status = case
          when exists (select 1 from suspension where claim_id = claim.id) then 'suspended'
          when exists (select 1 from decision where claim_id = claim.id and periods = '[]') then 'denied'
          when exists (select 1 from decision where claim_id = claim.id) then 'granted'
          else 'pending' end
        """,
    ),
    db_rules.on_insert(
      "suspended_by_another",
      "suspension",
      """
        new.caused_by is not null
        or new.made_by <> (select made_by from claim where id = new.claim_id)
        """,
    ),
    // A spouse or parent never holds preference on a day when the veteran does. History only grows,
    // so only a new decision can put a day in force. Postgres has no year 0, so a 1 goes before
    // each date. That moves it on by 10,000 years, which keeps the leap days where they are.
    db_rules.on_insert(
      "derived_is_exclusive",
      "decision",
      """
        (select (range_agg(in_force.days) filter (where in_force.kind = 'derived')
            && range_agg(in_force.days) filter (where in_force.kind <> 'derived')) is not true
          from (
            select claim.kind, unnest(
              (select range_agg(daterange(
                  ('1' || (period.value ->> 'from'))::date,
                  ('1' || coalesce(period.value ->> 'through', '9999-12-31'))::date, '[]'))
                from jsonb_array_elements(decision.periods) period)
              - coalesce(
                (select range_agg(daterange(
                    ('1' || (period.value ->> 'from'))::date,
                    ('1' || coalesce(period.value ->> 'through', '9999-12-31'))::date, '[]'))
                  from suspension, jsonb_array_elements(suspension.periods) period
                  where suspension.veteran_id = new.veteran_id and suspension.claim_id = claim.id),
                datemultirange())) as days
            from claim join decision on decision.claim_id = claim.id
            where claim.veteran_id = new.veteran_id and decision.veteran_id = new.veteran_id
          ) in_force)
        """,
    ),
    db.step(
      "create_sponsors",
      """
        create table sponsors (
          member_id text primary key references st_member,
          invited_by text references st_member,
          appointed_by text references st_member)
        """,
    ),
  ]
}
