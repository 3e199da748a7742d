// The steps that build the database, oldest first. database/rules.stet explains the rules that it
// keeps today.
import server/db
import server/db_group
import server/db_rules
import server/idempotency_sql
import server/jobs_sql
import server/members_sql
import server/session_sql
import ./database/dropped_rules
import ./database/rules

pub type Migrations {}

// At startup the server runs any of these that it hasn't run before. To change a table, add a step
// at the end, and never edit one that has run.
pub Migrations is db.Schema {
  steps = [
    db.app_id("53286462ea257eea"),
    members_sql.create_table,
    session_sql.create_table,
    idempotency_sql.create_table,
    db.step(
      "create_person",
      """
        create table person (
          id bigserial primary key,
          reference text not null unique,
          name text not null)
        """,
    ),
    jobs_sql.create_calls_table,
    members_sql.create_reset_table,
    db_group.create_table,
    db.step(
      "create_claim",
      """
        create table claim (
          id bigserial primary key,
          veteran_id bigint not null references person,
          claimant_id bigint not null references person,
          kind text not null check (kind in ('five_point', 'disability', 'derived')),
          relationship text check (relationship in ('spouse', 'parent')),
          documents jsonb not null,
          made_by text not null references st_member,
          made_at timestamptz not null,
          status text not null check (status in ('pending', 'granted', 'denied', 'suspended')),
          constraint derived_from_another check ((kind = 'derived') = (claimant_id <> veteran_id)),
          constraint derived_by_relationship check ((kind = 'derived') = (relationship is not null)),
          unique (veteran_id, id));
        create index claim_by_claimant on claim (claimant_id)
        """,
    ),
    db.step(
      "create_decision",
      """
        create table decision (
          claim_id bigint primary key,
          veteran_id bigint not null,
          periods jsonb not null,
          reasons text not null,
          made_by text not null references st_member,
          made_at timestamptz not null,
          foreign key (veteran_id, claim_id) references claim (veteran_id, id));
        create index decision_by_veteran on decision (veteran_id, claim_id)
        """,
    ),
    db.step(
      "create_suspension",
      """
        create table suspension (
          id bigserial primary key,
          veteran_id bigint not null,
          claim_id bigint not null references decision,
          periods jsonb not null,
          reasons text not null,
          caused_by bigint references decision,
          made_by text not null references st_member,
          made_at timestamptz not null,
          foreign key (veteran_id, claim_id) references claim (veteran_id, id));
        create index suspension_by_veteran on suspension (veteran_id, id);
        create index suspension_by_claim on suspension (claim_id, id)
        """,
    ),
    db.step(
      "index_queues",
      """
        create index claim_by_age on claim (made_at, id);
        create index claim_by_status on claim (status, made_at, id)
        """,
    ),
    rules.only_status_changes,
    rules.decision_is_final,
    rules.suspension_is_final,
    rules.claim_is_kept,
    rules.decision_is_kept,
    rules.suspension_is_kept,
    rules.decided_by_another,
    dropped_rules.status_follows_history,
    rules.suspended_by_another,
    dropped_rules.derived_is_exclusive,
    db.step(
      "create_sponsors",
      """
        create table sponsors (
          member_id text primary key references st_member,
          invited_by text references st_member,
          appointed_by text references st_member)
        """,
    ),
    // Appeals, rulings and restorations. Their ids are drawn with those of suspensions, so that the
    // two tables have one order. An older build would give points for dates that were revised away.
    db.step(
      "create_correction",
      """
        create table correction (
          id bigint primary key default nextval('suspension_id_seq'),
          veteran_id bigint not null,
          claim_id bigint not null references decision,
          kind text not null check (kind in ('appealed', 'upheld', 'revised', 'restored')),
          periods jsonb not null default '[]',
          documents jsonb not null default '[]',
          in_force jsonb not null default '[]',
          still_lost jsonb not null default '[]',
          reasons text not null,
          caused_by bigint references decision,
          made_by text not null references st_member,
          made_at timestamptz not null,
          constraint restored_by_revision check ((kind = 'restored') = (caused_by is not null)),
          foreign key (veteran_id, claim_id) references claim (veteran_id, id));
        create index correction_by_veteran on correction (veteran_id, id);
        create index correction_by_claim on correction (claim_id, id)
        """,
    ).block_rollback(),
    db.step(
      "allow_appealed",
      """
        alter table claim drop constraint claim_status_check, add constraint claim_status_check
          check (status in ('pending', 'granted', 'denied', 'suspended', 'appealed')) not valid
        """,
    ),
    db.step("check_statuses", "alter table claim validate constraint claim_status_check"),
    rules.correction_is_final,
    rules.correction_is_kept,
    rules.ruled_by_another,
    dropped_rules.status_follows_corrections,
    db_rules.drop("status_follows_history"),
    dropped_rules.decision_is_exclusive,
    dropped_rules.correction_is_exclusive,
    db_rules.drop("derived_is_exclusive"),
    // A lift is a correction too. An older build couldn't read a file that has one.
    db.step(
      "allow_lifted",
      """
        alter table correction drop constraint correction_kind_check,
          add constraint correction_kind_check
          check (kind in ('appealed', 'upheld', 'revised', 'restored', 'lifted')) not valid
        """,
    ).block_rollback(),
    db.step("check_kinds", "alter table correction validate constraint correction_kind_check"),
    rules.lift_matches_suspension,
    rules.status_follows_lifts,
    db_rules.drop("status_follows_corrections"),
    rules.decision_keeps_family_apart,
    rules.correction_keeps_family_apart,
    db_rules.drop("decision_is_exclusive"),
    db_rules.drop("correction_is_exclusive"),
    // It stays null in the suspensions that are already there. An older build would misjudge which
    // dates can come back after a newer one.
    db.step("add_forfeited", "alter table suspension add column forfeited jsonb").block_rollback(),
  ]
}
