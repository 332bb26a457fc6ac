// The tables. Every statement in the program is checked against them.
import server/db
import server/db_rules

pub type Migrations {}

// At startup the server runs any of these that it hasn't run before. To change a table, add a step
// at the end, and never edit one that has run.
pub Migrations is db.Schema {
  steps = [
    // Another app has another id, so neither starts on the other's database.
    db.app_id("3d8f24fd89ff24cc"),
    db.step(
      "create_account",
      """
        create table account (
          id bigserial primary key,
          name text not null,
          role text not null check (role in ('machine', 'maintainer')),
          token_hash bytea unique);
        insert into account (name, role) values ('admin', 'maintainer')
        """,
    ),
    db.step(
      "create_run",
      """
        create table test (
          id bigserial primary key,
          name text not null unique,
          run_count bigint not null default 0);
        create table run (
          test_id bigint not null references test,
          number bigint not null check (number >= 1),
          machine_id bigint not null references account,
          key text not null,
          outcome text not null check (outcome in ('pass', 'fail')),
          settings jsonb not null,
          received_at timestamptz not null default now(),
          primary key (test_id, number),
          constraint stored_once unique (machine_id, test_id, key))
        """,
    ),

    // A count can be listed later only because the runs behind it stay as they were.
    db_rules.on_update("run_is_never_changed", "run", "false"),
    db_rules.on_delete("run_is_never_deleted", "run", "false"),
    db.step(
      "add_capabilities",
      "alter table account add column capabilities jsonb not null default jsonb_build_object()",
    ),

    // A row for each time that a machine is retired or brought back, so that a link can keep to
    // those that were retired when it was made. A trigger also sees what an older copy does. Its
    // lock is held until the commit, so changes are committed in the order of their numbers.
    db.step(
      "create_retirement_change",
      """
        create table retirement_change (
          number bigint primary key,
          machine_id bigint not null references account,
          was_retired boolean not null);
        create index retirement_change_by_machine on retirement_change (machine_id, number);
        create function record_retirement_change() returns trigger language plpgsql as $$
          begin
            perform pg_advisory_xact_lock(hashtextextended('retirement_change', 0));
            insert into retirement_change (number, machine_id, was_retired)
            select coalesce(max(number), 0) + 1, old.id, old.token_hash is null
            from retirement_change;
            return null;
          end $$;
        create trigger record_retirement_change after update of token_hash on account for each row
          when (old.role = 'machine' and (old.token_hash is null) <> (new.token_hash is null))
          execute function record_retirement_change()
        """,
    ),
  ]
}
