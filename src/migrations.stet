// The history of the database. A step that a later one has undone is marked "Replaced", and
// database.stet lists the rules that are in force today.
part of database

pub type Migrations {}

// At startup the server runs any of these that it hasn't run before. To change a table, add a step
// at the end, and never edit one that has run.
pub Migrations is db.Schema {
  steps = [
    // Another app has another id, so neither starts on the other's database. Only change it if you
    // copy this project to begin a new app.
    db.app_id("3da31e0d3054ec98"),
    idempotency_sql.create_table,
    db.step(
      "create_account",
      """
        create table account (
          id bigserial primary key,
          name text not null,
          role text not null,
          token_hash bytea unique);
        insert into account (name, role) values ('admin', 'coordinator')
        """,
    ),
    db.step(
      "create_crew_and_site",
      """
        create table crew (id bigserial primary key, name text not null unique);
        create table site (
          id bigserial primary key,
          name text not null unique,
          travel_hours bigint not null check (travel_hours > 0));
        alter table account
          add column crew_id bigint references crew,
          add column site_id bigint references site,
          add check ((role = 'crew') = (crew_id is not null)),
          add check ((role = 'site') = (site_id is not null))
        """,
    ),
    db.step(
      "create_container",
      """
        create table container (
          id bigserial primary key,
          name text not null unique,
          kind text not null,
          crew_id bigint references crew,
          capacity_liters bigint not null,
          liters bigint not null default 0,
          oil_low numeric(18, 4) not null default 0,
          oil_high numeric(18, 4) not null default 0,
          is_retired boolean not null default false,
          constraint only_trucks_have_no_crew check ((kind = 'truck') = (crew_id is null)),
          constraint oil_within_contents
            check (0 <= oil_low and oil_low <= oil_high and oil_high <= liters),
          constraint contents_fit check (liters <= capacity_liters),
          constraint retired_is_empty check (liters = 0 or not is_retired));
        create index container_by_crew on container (crew_id, id)
        """,
    ),
    db.step(
      "create_entry",
      """
        create table entry (
          id bigserial primary key,
          kind text not null,
          ticket text,
          from_id bigint references container,
          to_id bigint references container,
          liters bigint not null check (liters >= 0),
          oil_low numeric(18, 4) not null,
          oil_high numeric(18, 4) not null,
          percent_low numeric(5, 2),
          percent_high numeric(5, 2),
          recorded_by bigint not null references account,
          recorded_at timestamptz not null default now());
        create unique index ticket_counts_once on entry (coalesce(from_id, to_id), lower(ticket));
        create index entry_by_source on entry (from_id, id);
        create index entry_by_target on entry (to_id, id);
        create index entry_by_kind on entry (kind, id)
        """,
    ),
    db_rules.on_delete("entry_is_kept", "entry", "false"),
    db.step(
      "create_load",
      """
        create table load (
          id bigserial primary key,
          truck_id bigint not null references container,
          site_id bigint not null references site,
          liters bigint not null,
          oil_low numeric(18, 4) not null,
          oil_high numeric(18, 4) not null,
          dispatched_at timestamptz not null,
          due_at timestamptz not null,
          received_liters bigint,
          received_oil_low numeric(18, 4),
          received_oil_high numeric(18, 4),
          constraint oil_within_load
            check (0 <= oil_low and oil_low <= oil_high and oil_high <= liters),
          constraint receipt_is_whole
            check (num_nulls(received_liters, received_oil_low, received_oil_high) in (0, 3)),
          constraint receipt_adds_no_oil
            check (received_oil_low <= oil_low and received_oil_high <= oil_high));
        create index load_by_site on load (site_id, id);
        alter table container add column load_id bigint references load;
        alter table entry add column load_id bigint references load
        """,
    ),
    db_rules.on_delete("load_is_kept", "load", "false"),
    // Replaced by load_is_only_extended.
    db_rules.on_update(
      "load_stays_as_sent",
      "load",
      """
        new.truck_id = old.truck_id and new.site_id = old.site_id and new.due_at = old.due_at
        and new.liters = old.liters and new.oil_low = old.oil_low and new.oil_high = old.oil_high
        """,
    ),
    db.step(
      "add_voiding",
      """
        alter table entry
          add column voided_by bigint references account,
          add column voided_at timestamptz,
          add column void_reason text,
          add constraint void_is_whole check (num_nulls(voided_by, voided_at, void_reason) in (0, 3));
        alter table load add column is_canceled boolean not null default false
        """,
    ),
    db_rules.on_update(
      "entry_is_only_voided",
      "entry",
      """
        old.voided_at is null and new.voided_at is not null and new.kind = old.kind
        and new.liters = old.liters and new.oil_low = old.oil_low and new.oil_high = old.oil_high
        """,
    ),
    db.step("index_entry_by_time", "create index entry_by_time on entry (recorded_at)"),
    // What each container's entries add up to. A trigger keeps it, apart from the code that saves
    // containers. Summing the entries at each write was 30 times slower for a tank with 20,000.
    db.step(
      "create_journal_total",
      """
        create table journal_total (
          container_id bigint primary key references container,
          liters bigint not null,
          oil_low numeric(18, 4) not null,
          oil_high numeric(18, 4) not null);

        create function add_to_journal_total() returns trigger language plpgsql as $$
        declare
          counted boolean := tg_op = 'UPDATE' and old.voided_at is null;
          counts boolean := new.voided_at is null;
          times int := counts::int - counted::int;
        begin
          insert into journal_total as total
          select id, sign * new.liters, sign * new.oil_low, sign * new.oil_high
          from (values (new.from_id, -times), (new.to_id, times)) side (id, sign)
          where id is not null
          on conflict (container_id) do update set
            liters = total.liters + excluded.liters,
            oil_low = total.oil_low + excluded.oil_low,
            oil_high = total.oil_high + excluded.oil_high;
          return null;
        end $$;

        create trigger add_to_journal_total after insert or update of voided_at on entry
        for each row execute function add_to_journal_total();

        insert into journal_total
        select side.id, sum(sign * liters), sum(sign * oil_low), sum(sign * oil_high)
        from entry, lateral (values (from_id, -1), (to_id, 1)) side (id, sign)
        where side.id is not null and voided_at is null
        group by side.id
        """,
    ),
    // This rule and the loads' are plain triggers, which run at the commit. As steps from db_rules,
    // they slowed all writes twice as much. Writes to one container or load lock its row, so they
    // already take turns. A scan of a small table would conflict with every write to it, so scans
    // are off. Each step's last statement checks the rows that are already stored.
    db.step(
      "add_container_matches_journal",
      """
        create function check_container(checked bigint) returns void language plpgsql
        set enable_seqscan = off as $$
        begin
          if exists (
            select 1 from container
            left join journal_total total on total.container_id = container.id
            where container.id = checked
              and (container.liters, container.oil_low, container.oil_high) <> (
                coalesce(total.liters, 0), coalesce(total.oil_low, 0), coalesce(total.oil_high, 0)))
          then
            raise check_violation using constraint = 'container_matches_journal';
          end if;
        end $$;

        create function check_changed_container() returns trigger language plpgsql as $$
        begin
          if tg_table_name = 'container' then
            perform check_container(new.id);
          else
            perform check_container(coalesce(old.container_id, new.container_id));
          end if;
          return null;
        end $$;

        create constraint trigger container_matches_journal after insert or update on container
        initially deferred for each row execute function check_changed_container();
        create constraint trigger container_matches_journal
        after insert or update or delete on journal_total
        initially deferred for each row execute function check_changed_container();

        select count(check_container(id)) from container
        """,
    ),
    // Replaced by the entry_fits_its_kind in add_skims_and_decants.
    db.step(
      "add_entry_fits_its_kind",
      """
        alter table entry add constraint entry_fits_its_kind check (
          (from_id is not null) = (kind in ('transfer', 'drain', 'loss', 'dispatch'))
          and (to_id is not null)
            = (kind in ('collection', 'transfer', 'sample', 'disputed_sample', 'reassessment'))
          and (load_id is not null) = (kind in ('dispatch', 'receipt'))
          and (ticket is null) = (kind = 'receipt')
          and case kind
            when 'sample' then liters = 0 and oil_low >= 0 and oil_high <= 0
            when 'disputed_sample' then liters = 0 and oil_low <= 0 and oil_high = 0
            when 'reassessment' then liters = 0
            when 'drain' then oil_low = 0 and oil_high between 0 and liters
            else 0 <= oil_low and oil_low <= oil_high and oil_high <= liters
          end) not valid
        """,
    ),
    db.step(
      "validate_entry_fits_its_kind",
      "alter table entry validate constraint entry_fits_its_kind",
    ),
    db.step(
      "index_entry_by_load",
      """
        create index concurrently if not exists entry_by_load on entry (load_id)
        where load_id is not null
        """,
    ),
    db.step(
      "add_load_matches_journal",
      """
        create function check_load(checked bigint) returns void language plpgsql
        set enable_seqscan = off as $$
        declare
          sent load := (select load from load where id = checked);
        begin
          if not (
            select count(*) = 1 and bool_and(
              (from_id, liters, oil_low, oil_high, voided_at is not null)
              = (sent.truck_id, sent.liters, sent.oil_low, sent.oil_high, sent.is_canceled))
            from entry where load_id = checked and kind = 'dispatch')
          then
            raise check_violation using constraint = 'load_matches_dispatch';
          end if;

          if not (
            select case when sent.received_liters is null then count(*) = 0
              else count(*) = 1 and bool_and(
                (liters, oil_low, oil_high)
                = (sent.received_liters, sent.received_oil_low, sent.received_oil_high)) end
            from entry where load_id = checked and kind = 'receipt' and voided_at is null)
          then
            raise check_violation using constraint = 'load_matches_receipt';
          end if;
        end $$;

        create function check_changed_load() returns trigger language plpgsql as $$
        begin
          if tg_table_name = 'load' then
            perform check_load(new.id);
          else
            perform check_load(new.load_id);
          end if;
          return null;
        end $$;

        create constraint trigger load_matches_journal after insert or update on load
        initially deferred for each row execute function check_changed_load();
        create constraint trigger load_matches_journal after insert or update on entry
        initially deferred for each row when (new.load_id is not null)
        execute function check_changed_load();

        select count(check_load(id)) from load
        """,
    ),
    db.step(
      "add_canceled_has_no_receipt",
      """
        alter table load add constraint canceled_has_no_receipt
          check (received_liters is null or not is_canceled)
        """,
    ),
    // Replaced by overdue_load_stays_in_view.
    db_rules.on_update(
      "overdue_load_is_not_canceled",
      "load",
      "old.is_canceled or not new.is_canceled or now() < old.due_at",
      message: "That load is overdue.",
    ),
    // These are the columns that entry_is_only_voided leaves out.
    db_rules.on_update(
      "void_changes_nothing_else",
      "entry",
      """
        (new.id, new.ticket, new.from_id, new.to_id, new.load_id,
          new.percent_low, new.percent_high, new.recorded_by, new.recorded_at)
        is not distinct from (old.id, old.ticket, old.from_id, old.to_id, old.load_id,
          old.percent_low, old.percent_high, old.recorded_by, old.recorded_at)
        """,
    ),
    // This is a plain trigger so that only receipts set it off. As a step from db_rules, it made
    // all entries wait their turn, and cut the rate of writes to a quarter.
    db.step(
      "add_receipt_is_its_sites",
      """
        create function receipt_is_its_sites() returns trigger language plpgsql as $$
        begin
          if not exists (
            select 1 from load join account on account.site_id = load.site_id
            where load.id = new.load_id and account.id = coalesce(new.voided_by, new.recorded_by))
          then
            raise check_violation using constraint = 'receipt_is_its_sites',
              message = 'the write breaks the rule receipt_is_its_sites';
          end if;
          return null;
        end $$;

        create trigger receipt_is_its_sites after insert or update on entry
        for each row when (new.kind = 'receipt') execute function receipt_is_its_sites()
        """,
    ),
    // The admin's token is a setting, and no route could revoke a second one.
    db.step(
      "add_admin_has_no_stored_token",
      """
        update account set token_hash = null where id = 1;
        alter table account add constraint admin_has_no_stored_token
          check (id <> 1 or token_hash is null)
        """,
    ),
    // Earlier releases saved disputed samples that lowered the low estimate, and a constraint would
    // stop those from being voided. This is a plain trigger so that no valid entry sets it off.
    db.step(
      "add_dispute_changes_nothing",
      """
        create function dispute_changes_nothing() returns trigger language plpgsql as $$
        begin
          raise check_violation using constraint = 'dispute_changes_nothing',
            message = 'the write breaks the rule dispute_changes_nothing';
        end $$;

        create trigger dispute_changes_nothing after insert on entry
        for each row when (new.kind = 'disputed_sample' and (new.oil_low, new.oil_high) <> (0, 0))
        execute function dispute_changes_nothing()
        """,
    ),
    // The totals go by an entry's kind, so a transfer with one end would make or lose oil unseen.
    // Skims and decants have both ends, as transfers do. The other kinds' rules are as they were.
    db.step(
      "add_skims_and_decants",
      """
        alter table entry drop constraint entry_fits_its_kind,
        add constraint entry_fits_its_kind check (
          (from_id is not null) = (kind in (
            'transfer', 'skim', 'disputed_skim', 'decant', 'disputed_decant',
            'drain', 'loss', 'dispatch'))
          and (to_id is not null) = (kind in (
            'transfer', 'skim', 'disputed_skim', 'decant', 'disputed_decant',
            'collection', 'sample', 'disputed_sample', 'reassessment'))
          and (load_id is not null) = (kind in ('dispatch', 'receipt'))
          and (ticket is null) = (kind = 'receipt')
          and case kind
            when 'sample' then liters = 0 and oil_low >= 0 and oil_high <= 0
            when 'disputed_sample' then liters = 0 and oil_low <= 0 and oil_high = 0
            when 'reassessment' then liters = 0
            when 'drain' then oil_low = 0 and oil_high between 0 and liters
            else 0 <= oil_low and oil_low <= oil_high and oil_high <= liters
          end) not valid
        """,
    ),
    db.step(
      "validate_skims_and_decants",
      "alter table entry validate constraint entry_fits_its_kind",
    ),
    // This replaces load_stays_as_sent, which let no due time change.
    db_rules.on_update(
      "load_is_only_extended",
      "load",
      """
        (new.truck_id, new.site_id, new.liters, new.oil_low, new.oil_high, new.dispatched_at)
          = (old.truck_id, old.site_id, old.liters, old.oil_low, old.oil_high, old.dispatched_at)
        and (new.due_at = old.due_at or (
          old.due_at < new.due_at and new.due_at <= old.dispatched_at + interval '720 hours'
          and old.received_liters is null and not old.is_canceled))
        """,
    ),
    // Replaced by overdue_load_stays_in_view.
    db_rules.on_update(
      "overdue_load_stays_overdue",
      "load",
      """
        new.due_at = old.due_at or clock_timestamp() < old.due_at or new.due_at <= clock_timestamp()
        """,
      message: "That load is overdue.",
    ),
    db_rules.drop("load_stays_as_sent"),
    db.step(
      "index_entry_by_target_ticket",
      """
        create index concurrently if not exists entry_by_target_ticket on entry (to_id, lower(ticket))
        """,
    ),
    // Earlier releases saved such pairs, and those stand, so this can't be a constraint. It's a
    // plain trigger because entries for one container already take turns, and the others needn't.
    db.step(
      "add_slip_counts_once",
      """
        create function slip_counts_once() returns trigger language plpgsql
        set enable_seqscan = off as $$
        begin
          if (
            select bool_or(kind = 'collection') and bool_or(from_id is not null) from entry
            where to_id = new.to_id and lower(ticket) = lower(new.ticket) and voided_at is null)
          then
            raise check_violation using constraint = 'slip_counts_once',
              message = 'the write breaks the rule slip_counts_once';
          end if;
          return null;
        end $$;

        create trigger slip_counts_once after insert on entry
        for each row when (new.kind = 'collection' or (new.from_id, new.to_id) is not null)
        execute function slip_counts_once()
        """,
    ),
    // A load can fall due while its void or its extension is being saved, so this goes by the time
    // of the commit. It's the subquery that makes the check wait until then. It has a message,
    // since an honest request can break it.
    db_rules.on_update(
      "overdue_load_stays_in_view",
      "load",
      """
        (select clock_timestamp()) < old.due_at
        or (new.due_at <= clock_timestamp() and (old.is_canceled or not new.is_canceled))
        """,
      message: "That load is overdue.",
    ),
    db_rules.drop("overdue_load_is_not_canceled"),
    db_rules.drop("overdue_load_stays_overdue"),
  ]
}
