// The tables. `stet test` checks every statement in the program against them.
//
// This is what guards each table today, whichever program writes to it. Each name is a step below,
// where the rule is written. When you add a step, bring this list up to date.
//
// account: someone who may call, with their role and their token's hash.
// - create_account: no two have the same token.
// - admin_has_no_stored_token: account 1 has none.
//
// log: a log's size, as its keeper last reported it.
// - create_log: its size isn't negative, and its keeper has no other log with its name.
// - log_has_a_keeper: its account's role is `keeper`, and stays so.
// - log_never_shrinks, log_keeps_its_id, log_is_kept: it's never made smaller, renumbered or
//   deleted.
//
// audit: a plan for sampling a log, and when it runs next.
// - create_audit: its log and its auditor exist.
// - plan_is_final: only `runs` and `next_run_at` change.
// - audit_stays_stopped, audit_is_kept: it's never restarted or deleted.
//
// sample: what one run drew. Only the first and the last of these cover a sample that was stored
// before its rule.
// - create_sample: a run or a due time has only one. Its positions are within its log size, and its
//   confidence is from 0 to 1.
// - positions_rise: so none is repeated.
// - sample_has_planned_size: it's as large as its audit asks, or as its log if that's smaller.
// - sample_is_within_log: its log has reached its log size.
// - confidence_fits_plan: that's 1 exactly if it can't miss, and 0 if it can't catch enough.
// - sample_is_final, sample_is_kept: it's never changed or deleted.
//
// tally: a sample's counts and outcome.
// - create_tally: each sample gets one, and its outcome is worked out from its counts.
// - tally_only_new_findings: each statement that adds findings moves the counts.
// - tally_is_derived: only those two triggers write it.
//
// finding: an auditor's answer for one position of a sample.
// - create_finding: a run has one finding for each number, which is at least 1.
// - tally_only_new_findings: it's for one of its sample's positions, its number follows on from its
//   run's last, and it doesn't clear a `no` where its own account has recorded one.
// - finding_is_final, finding_is_kept: it's never changed or deleted.
import server/db
import server/db_rules
import server/idempotency_sql
import server/jobs_sql

pub type Migrations {}

// At startup the server runs any of these that it hasn't run before. To change a table, add a step
// at the end, and never edit one that has run. For a rule that spans rows, such as a total, add a
// step from server/db_rules (`stet doc SQL-RULES.checked`).
pub Migrations is db.Schema {
  steps = [
    // Another app has another id, so neither starts on the other's database. Only change it if you
    // copy this project to begin a new app.
    db.app_id("0151fbdc0b00c570"),
    idempotency_sql.create_table,
    jobs_sql.create_calls_table,
    db.step(
      "create_account",
      """
        create table account (
          id bigserial primary key,
          name text not null,
          role text not null,
          token_hash bytea unique);
        insert into account (name, role) values ('admin', 'staff')
        """,
    ),
    db.step(
      "create_log",
      """
        create table log (
          id bigserial primary key,
          keeper_id bigint not null references account,
          name text not null,
          size bigint not null check (size >= 0),
          reported_at timestamptz not null,
          unique (keeper_id, name))
        """,
    ),
    db_rules.on_update("log_never_shrinks", "log", "new.size >= old.size"),
    db.step(
      "create_audit",
      """
        create table audit (
          id bigserial primary key,
          log_id bigint not null references log,
          auditor_id bigint not null references account,
          seed text not null,
          sample_size bigint not null,
          period_seconds bigint not null,
          tampered bigint not null,
          catch_at_least bigint not null,
          runs bigint not null default 0,
          next_run_at timestamptz);
        create index audit_by_next_run on audit (next_run_at, id) where next_run_at is not null
        """,
    ),
    db.step(
      "create_sample",
      """
        create table sample (
          audit_id bigint not null references audit,
          run bigint not null,
          due_at timestamptz not null,
          drawn_at timestamptz not null,
          log_size bigint not null,
          log_reported_at timestamptz not null,
          confidence numeric(10, 9) not null check (confidence between 0 and 1),
          positions bigint[] not null check (0 <= all (positions) and log_size > all (positions)),
          size bigint not null generated always as (cardinality(positions)) stored,
          primary key (audit_id, run),
          unique (audit_id, due_at))
        """,
    ),
    db_rules.on_update("sample_is_final", "sample", "false"),
    db_rules.on_delete("sample_is_kept", "sample", "false"),

    // An old sample is confirmed from its audit's plan, so only `runs` and `next_run_at` may
    // change.
    db_rules.on_update(
      "plan_is_final",
      "audit",
      """
        (new.id, new.log_id, new.auditor_id, new.seed, new.sample_size, new.period_seconds,
          new.tampered, new.catch_at_least)
        = (old.id, old.log_id, old.auditor_id, old.seed, old.sample_size, old.period_seconds,
          old.tampered, old.catch_at_least)
        """,
    ),
    db_rules.on_update(
      "audit_stays_stopped",
      "audit",
      "old.next_run_at is not null or new.next_run_at is null",
    ),

    // A foreign key doesn't stop these: one statement can delete a row, and put another there.
    db_rules.on_delete("audit_is_kept", "audit", "false"),
    db_rules.on_delete("log_is_kept", "log", "false"),

    // Samples and plans never change, so these only have to hold when a sample is added. They
    // leave older samples alone, since a bad one couldn't be repaired and would stop the startup.
    db.step(
      "positions_rise",
      """
        create function is_strictly_rising(list bigint[]) returns boolean language sql immutable
          return list = array(
            select distinct item from unnest(list) item where item is not null order by item);
        alter table sample
          add constraint positions_rise check (is_strictly_rising(positions)) not valid
        """,
    ),
    db_rules.on_insert(
      "sample_has_planned_size",
      "sample",
      "new.size = (select least(sample_size, new.log_size) from audit where id = new.audit_id)",
    ),

    // As a step of db_rules, this join would have all writers of audits and logs take turns. They
    // needn't, since a log only grows.
    db.step(
      "sample_is_within_log",
      """
        create function check_sample_is_within_log() returns trigger
        language plpgsql set search_path from current as $$
        begin
          if not exists (
            select from audit join log on log.id = audit.log_id
            where audit.id = new.audit_id and log.size >= new.log_size
          ) then
            raise check_violation using constraint = 'sample_is_within_log';
          end if;
          return null;
        end $$;
        create trigger sample_is_within_log after insert on sample
          for each row execute function check_sample_is_within_log()
        """,
    ),

    // It's 1 exactly if the sample can't miss, and 0 if it can't catch enough.
    db_rules.on_insert(
      "confidence_fits_plan",
      "sample",
      """
        exists (
          select from audit where id = new.audit_id
            and (new.confidence = 1)
              = (new.size - greatest(new.log_size - tampered, 0) >= catch_at_least)
            and (new.confidence = 0 or catch_at_least <= least(new.size, tampered)))
        """,
    ),

    // Any other role sees the seeds.
    db_rules.always(
      "log_has_a_keeper",
      "log",
      "(select role from account where id = log.keeper_id) = 'keeper'",
    ),

    // A stored token would outlast a change of ADMIN_TOKEN.
    db.step(
      "admin_has_no_stored_token",
      """
        alter table account
          add constraint admin_has_no_stored_token check (id <> 1 or token_hash is null) not valid;
        update account set token_hash = null where id = 1
        """,
    ),

    // A foreign key doesn't stop this: one statement can renumber a row, and give another its id.
    db_rules.on_update("log_keeps_its_id", "log", "new.id = old.id"),

    // A sample never changes, so how it came out is in a row beside it. The database adds that row,
    // even for a sample that an older build stores.
    db.step(
      "create_tally",
      """
        create table tally (
          audit_id bigint not null,
          run bigint not null,
          size bigint not null,
          findings bigint not null default 0,
          checked bigint not null default 0,
          not_intact bigint not null default 0,
          outcome text not null generated always as (
            case when not_intact > 0 then 'failed' when checked = size then 'passed' else 'open' end
          ) stored,
          primary key (audit_id, run));
        create index tally_by_outcome on tally (audit_id, outcome, run);
        create function begin_tally() returns trigger
        language plpgsql set search_path from current as $$
        begin
          insert into tally (audit_id, run, size) values (new.audit_id, new.run, new.size);
          return null;
        end $$;
        create trigger begin_tally after insert on sample
          for each row execute function begin_tally()
        """,
    ),
    db.step(
      "tally_old_samples",
      """
        insert into tally (audit_id, run, size) select audit_id, run, size from sample
        on conflict do nothing
        """,
    ),

    // Only a trigger may write a tally.
    db.step(
      "tally_is_derived",
      """
        create function refuse_tally() returns trigger language plpgsql as $$
        begin
          raise check_violation using constraint = 'tally_is_derived';
        end $$;
        create trigger tally_is_derived before insert or update or delete or truncate on tally
          for each statement when (pg_trigger_depth() = 0) execute function refuse_tally()
        """,
    ),

    // A run's findings are numbered from 1 with no gaps. So two writers that overlap want the same
    // number, and only one of them can commit.
    //
    // The trigger runs once for a statement, and not for each of its 100,000 rows. The body that
    // this step gives `tally_findings` is no longer used, so read tally_only_new_findings for that.
    //
    // `account_id` has no foreign key. That would lock the account for seconds, so a stream of
    // uploads could keep its token from being replaced.
    db.step(
      "create_finding",
      """
        create table finding (
          audit_id bigint not null,
          run bigint not null,
          number bigint not null check (number >= 1),
          position bigint not null,
          intact boolean not null,
          checked_by text not null,
          notes text not null,
          recorded_at timestamptz not null,
          account_id bigint not null,
          account_name text not null,
          primary key (audit_id, run, number));
        create index finding_by_position on finding (audit_id, run, position, number);
        create function tally_findings() returns trigger
        language plpgsql set search_path from current as $$
        declare
          this record;
          counted record;
        begin
          for this in select distinct audit_id, run from added loop
            if exists (
              select position from added where audit_id = this.audit_id and run = this.run
              except
              select unnest(positions) from sample where audit_id = this.audit_id and run = this.run
            ) then
              raise check_violation using constraint = 'finding_is_in_sample';
            end if;

            select count(*) as findings, max(number) as last_number,
              count(*) filter (where is_latest) as checked,
              count(*) filter (where is_latest and not intact) as not_intact,
              bool_or(intact and not was_intact and has_said_no) as clears_own_no
            into counted
            from (
              select number, intact,
                lead(number) over history is null as is_latest,
                lag(intact) over history as was_intact,
                bool_or(not intact) over own_history as has_said_no
              from finding where audit_id = this.audit_id and run = this.run
              window history as (partition by position order by number),
                own_history as (partition by position, account_id order by number)) findings;

            if counted.last_number <> counted.findings then
              raise check_violation using constraint = 'findings_have_no_gap';
            end if;
            if counted.clears_own_no then
              raise check_violation using constraint = 'nobody_clears_own_no';
            end if;

            update tally set findings = counted.findings, checked = counted.checked,
              not_intact = counted.not_intact
            where audit_id = this.audit_id and run = this.run;
          end loop;
          return null;
        end $$;
        create trigger tally_findings after insert on finding referencing new table as added
          for each statement execute function tally_findings()
        """,
    ),
    db_rules.on_update("finding_is_final", "finding", "false"),
    db_rules.on_delete("finding_is_kept", "finding", "false"),
    db.step(
      "index_audit_by_log",
      "create index concurrently if not exists audit_by_log on audit (log_id)",
    ),

    // This is the trigger that checks and counts findings. Each new one replaces the one before it
    // at its position, so the tally moves by the difference. That counts every finding just once,
    // since a statement's numbers have to follow on from those in the locked tally.
    //
    // With stale statistics, Postgres may read the whole run for each lookup. So each asks for an
    // order that only finding_by_position has, and sorting is off. With `position =`, the primary
    // key would have that order too. The JIT is off for the reason that uploads.stet gives.
    db.step(
      "tally_only_new_findings",
      """
        create or replace function tally_findings() returns trigger
        language plpgsql set search_path from current set enable_sort = off set jit = off as $$
        declare
          this record;
          tallied bigint;
          change record;
        begin
          for this in
            select audit_id, run, count(*) as findings, min(number) as low, max(number) as high
            from added group by audit_id, run
          loop
            if exists (
              select position from added where audit_id = this.audit_id and run = this.run
              except
              select unnest(positions) from sample where audit_id = this.audit_id and run = this.run
            ) then
              raise check_violation using constraint = 'finding_is_in_sample';
            end if;

            select findings into strict tallied from tally
            where audit_id = this.audit_id and run = this.run for update;
            if (this.low, this.high) <> (tallied + 1, tallied + this.findings) then
              raise check_violation using constraint = 'findings_have_no_gap';
            end if;

            select count(*) filter (where previous.intact is null) as checked,
              count(*) filter (where not added.intact)
                - count(*) filter (where not previous.intact) as not_intact,
              bool_or((
                select true from finding
                where audit_id = this.audit_id and run = this.run and position >= added.position
                  and (position, number) < (added.position, added.number)
                  and account_id = added.account_id and not intact
                order by position desc, number desc limit 1
              )) filter (where added.intact and not previous.intact) as clears_own_no
            into change
            from added left join lateral (
              select intact from finding
              where audit_id = this.audit_id and run = this.run and position >= added.position
                and (position, number) < (added.position, added.number)
              order by position desc, number desc limit 1) previous on true
            where added.audit_id = this.audit_id and added.run = this.run;

            if change.clears_own_no then
              raise check_violation using constraint = 'nobody_clears_own_no';
            end if;

            update tally set findings = this.high, checked = checked + change.checked,
              not_intact = not_intact + change.not_intact
            where audit_id = this.audit_id and run = this.run;
          end loop;
          return null;
        end $$
        """,
    ),
  ]
}
