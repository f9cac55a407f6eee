import error
import keys
import sql
import server/scenarios
import server/test_db
import ./main
import ./scene { with_server }

with scenarios
with Keys, keys.KeyChecks = scene.fake_keys()

// Returns why the statement was refused, or none if it was accepted.
fn refusal(statement: sql.Statement) -> Text? {
  with db.Pool = db.new_pool(), db.Db = test_db.of_scene() {
    db.transaction(tx => tx.execute(statement)) catch e { return "{e.detail()}" }
  }

  none
}

fn expect_stopped_by(rule: Str, statement: sql.Statement) {
  expect refusal(statement) is some(reason) and reason.contains(rule)
}

// A step from db_rules makes triggers with names like st_rule_entry_is_kept_1.
const rule_names: Sql = """
  with rule (name, table_id) as (
    select conname, conrelid from pg_constraint where contype in ('c', 'x')
    union select relname, indrelid from pg_index join pg_class on pg_class.oid = indexrelid
      where indisunique and not indisprimary
    union select tgname, tgrelid from pg_trigger where not tgisinternal)
  select distinct coalesce(substring(name from '^st_rule_(.*)_[0-9]+$'), name)
  from rule join pg_class on pg_class.oid = table_id
  where relnamespace = current_schema()::regnamespace
  """

test "the list of rules in force is just what the migrations leave" {
  with_server(() => {
    expect test_db.rows(rule_names).filter_map(row => row[0]).sorted() == rules_in_force.sorted()
  })
}

test "the database refuses a write that breaks a rule, whoever sends it" {
  with_server(() => {
    onne = scene.add_site("Onne")
    _ = scene.confirm(onne, scene.set_up_camp().haul(500, onne), 500)
    expect refusal("update container set name = 'Renamed' where id = 1") is none

    expect_stopped_by("oil_within_contents", "update container set oil_high = liters + 1")
    expect_stopped_by("oil_within_contents", "update container set oil_low = -1")
    expect_stopped_by("contents_fit", "update container set liters = capacity_liters + 1")
    expect_stopped_by("receipt_adds_no_oil", "update load set received_oil_high = oil_high + 1")
    expect_stopped_by("load_is_only_extended", "update load set due_at = due_at + interval '1 day'")
    expect_stopped_by("entry_is_only_voided", "update entry set liters = liters + 1")
    expect_stopped_by("entry_is_kept", "delete from entry")
  })
}

test "a container holds just what its entries add up to" {
  with_server(() => {
    _ = scene.set_up_camp()
    rule = "container_matches_journal"
    expect_stopped_by(rule, "update container set liters = liters + 1 where id = 1")
    expect_stopped_by(rule, "update container set oil_low = oil_low + 0.0001 where id = 1")
    expect_stopped_by(rule, "update container set oil_high = oil_high - 0.0001 where id = 1")
    expect_stopped_by(rule, "update container set liters = 1 where id = 2")  // It has no entries.
    expect_stopped_by(rule, "update journal_total set oil_high = 0")
    expect_stopped_by(rule, "delete from journal_total")
    expect_stopped_by(rule, """
      insert into container (name, kind, capacity_liters, liters) values ('Full', 'truck', 9, 9)
      """)
    expect_stopped_by(rule, "update entry set voided_by = 1, voided_at = now(), void_reason = 'No'")
    expect_stopped_by(rule, """
      insert into entry (kind, ticket, to_id, liters, oil_low, oil_high, recorded_by)
      values ('collection', 'A1', 2, 10, 0, 1, 1)
      """)

    // This transfer's oil reaches the truck, and stays in the tank too.
    expect_stopped_by(rule, """
      with poured as (update container set liters = 500 where id = 1),
        filled as (update container set liters = 500, oil_low = 25, oil_high = 50 where id = 2)
      insert into entry (kind, ticket, from_id, to_id, liters, oil_low, oil_high, recorded_by)
      values ('transfer', 'A1', 1, 2, 500, 25, 50, 1)
      """)
  })
}

test "an entry has the containers and the amount that its kind calls for" {
  with_server(() => {
    _ = scene.set_up_camp()
    rows: List<(Text, Int?, Int?, Int, Int, Int)> = [
      ("transfer", none, 1, 10, 0, 1),
      ("transfer", 1, none, 10, 0, 1),
      ("collection", 2, 1, 10, 0, 1),
      ("collection", none, 1, 10, 0, 11),
      ("sample", none, 1, 10, 0, 0),
      ("sample", none, 1, 0, 0, 1),
      ("disputed_sample", none, 1, 0, 1, 0),
      ("reassessment", none, 1, 10, 0, 0),
      ("drain", 1, none, 10, 1, 1),
      ("loss", 1, none, 10, -1, 0),
      ("dispatch", 1, none, 10, 0, 1),  // It has no load.
    ]
    for (kind, from, to, liters, low, high) in rows {
      expect_stopped_by(
        "entry_fits_its_kind",
        """
          insert into entry (kind, ticket, from_id, to_id, liters, oil_low, oil_high, recorded_by)
          values ({kind}, 'A1', {from}, {to}, {liters}, {low}, {high}, 1)
          """,
      )
    }
  })
}

// Saves an entry of 100 L with this much oil, and changes the containers that it names to match.
fn pumping(kind: Str, from: Int?, to: Int?, low: Int, high: Int) -> sql.Statement {
  """
    with poured as (
      update container
      set liters = liters - 100, oil_low = oil_low - {low}, oil_high = oil_high - {high}
      where id = {from}),
    filled as (
      update container set liters = 100, oil_low = {low}, oil_high = {high} where id = {to})
    insert into entry (kind, ticket, from_id, to_id, liters, oil_low, oil_high, recorded_by)
    values ({kind}, 'A1', {from}, {to}, 100, {low}, {high}, 1)
    """
}

test "a skim or a decant has both of its containers, so it can't change the totals" {
  kind = each("skim", "disputed_skim", "decant", "disputed_decant")
  with_server(() => {
    _ = scene.set_up_camp()
    expect_stopped_by("entry_fits_its_kind", pumping(kind, 1, none, 5, 10))
    expect_stopped_by("entry_fits_its_kind", pumping(kind, none, 2, 5, 10))
    expect_stopped_by("entry_fits_its_kind", pumping(kind, 1, 2, 10, 5))
    expect refusal(pumping(kind, 1, 2, 5, 10)) is none
    expect scene.recovered() == "50 to 100"
    expect scene.admin().get("/entries?kind={kind}").int_at("items.size") == 1
  })
}

test "no write counts a ticket both as a collection in a container and as liquid moved into it" {
  kind = each("transfer", "skim", "disputed_skim", "decant", "disputed_decant")
  is_collected_first = each(false, true)
  with_server(() => {
    _ = scene.set_up_camp()
    var (first, second) = (pumping(kind, 1, 2, 5, 10), pumping("collection", none, 2, 5, 10))
    if is_collected_first { swap(edit first, edit second) }
    expect refusal(first) is none
    expect_stopped_by("slip_counts_once", second)
  })
}

// Lowers the low estimate of a tank of 10,000 L from 800 L to 100, as earlier releases did.
const lowering_dispute: Sql = """
  with lowered as (update container set oil_low = 100 where id = 1)
  insert into entry (
    kind, ticket, to_id, liters, oil_low, oil_high, percent_low, percent_high, recorded_by)
  values ('disputed_sample', 'A2', 1, 0, -700, 0, 1, 2, 1)
  """

test "a disputed sample can't be saved with a change to the estimate" {
  with_server(() => {
    _ = scene.set_up_camp(scene.full_tank)
    expect_stopped_by("dispute_changes_nothing", "{lowering_dispute}")
  })
}

// Dispatches all 500 L in container 2, which has 25 to 50 L of oil, and saves this as its load.
fn dispatch_saving(truck: Int, liters: Int, low: Int, high: Int) -> sql.Statement {
  """
    with emptied as (update container set liters = 0, oil_low = 0, oil_high = 0 where id = 2),
      sent as (
        insert into load (truck_id, site_id, liters, oil_low, oil_high, dispatched_at, due_at)
        values ({truck}, 1, {liters}, {low}, {high}, now(), now() + interval '6 hours')
        returning id)
    insert into entry (kind, ticket, from_id, load_id, liters, oil_low, oil_high, recorded_by)
    select 'dispatch', 'A1', 2, id, 500, 25, 50, 1 from sent
    """
}

test "a load is just what its dispatch took from the truck" {
  with_server(() => {
    (camp, _) = (scene.set_up_camp(), scene.add_site("Onne"))
    _ = scene.transfer(camp.crew, camp.tank, camp.truck, 500)
    rule = "load_matches_dispatch"
    expect_stopped_by(rule, dispatch_saving(1, 500, 25, 50))
    expect_stopped_by(rule, dispatch_saving(2, 499, 25, 50))
    expect_stopped_by(rule, dispatch_saving(2, 500, 26, 50))
    expect_stopped_by(rule, dispatch_saving(2, 500, 25, 51))
    expect refusal(dispatch_saving(2, 500, 25, 50)) is none

    expect_stopped_by(rule, "update load set is_canceled = true")
    expect_stopped_by(rule, """
      insert into load (truck_id, site_id, liters, oil_low, oil_high, dispatched_at, due_at)
      select truck_id, site_id, liters, oil_low, oil_high, dispatched_at, due_at from load
      """)
  })
}

test "a load has arrived just as its one receipt says" {
  with_server(() => {
    onne = scene.add_site("Onne")
    load = scene.set_up_camp().haul(500, onne)
    rule = "load_matches_receipt"
    expect_stopped_by(rule, """
      update load set received_liters = 500, received_oil_low = 25, received_oil_high = 50
      """)

    _ = scene.confirm(onne, load, 400)
    expect_stopped_by(rule, "update load set received_liters = 500")
    expect_stopped_by(rule, "update load set received_oil_low = 25")
    expect_stopped_by(rule, "update load set received_oil_high = 50")
    expect_stopped_by(rule, """
      update load set received_liters = null, received_oil_low = null, received_oil_high = null
      """)
    expect_stopped_by(rule, """
      insert into entry (kind, load_id, liters, oil_low, oil_high, recorded_by)
      select kind, load_id, liters, oil_low, oil_high, recorded_by from entry where kind = 'receipt'
      """)
    expect_stopped_by(rule, """
      update entry set voided_by = recorded_by, voided_at = now(), void_reason = 'No'
      where kind = 'receipt'
      """)
  })
}

// Cancels the camp's one load, with every row changed to match.
fn cancellation() -> sql.Statement {
  """
    with canceled as (update load set is_canceled = true),
      refilled as (
        update container set liters = 500, oil_low = 25, oil_high = 50, load_id = null where id = 2)
    update entry set voided_by = 1, voided_at = now(), void_reason = 'No' where kind = 'dispatch'
    """
}

test "a load is canceled only before it's due, and while it has no receipt" {
  with_server(() => {
    onne = scene.add_site("Onne")
    load = scene.set_up_camp().haul(500, onne)
    receipt = scene.confirm(onne, load, 500).int_at("id")
    expect_stopped_by("canceled_has_no_receipt", cancellation())
    expect scene.void(onne.client, receipt).status() == 200

    is_overdue = each(false, true)
    scene.skip(if is_overdue { 6h } else { 6h - 1m })
    if is_overdue {
      expect_stopped_by("That load is overdue.", cancellation())
    } else {
      expect refusal(cancellation()) is none
      expect_stopped_by("load_matches_dispatch", "update load set is_canceled = false")
    }
  })
}

fn making_due_after(trip: Duration) -> sql.Statement {
  "update load set due_at = dispatched_at + {trip}"
}

test "a load's due time only moves later, up to 720 hours, and the rest stays as it was sent" {
  with_server(() => {
    _ = scene.set_up_camp().haul(500, scene.add_site("Onne"))
    _ = scene.add_site("Eleme")

    // These break two rules, and this one is checked first.
    expect_stopped_by("load_matches_dispatch", "update load set truck_id = 1")
    expect_stopped_by("load_matches_dispatch", "update load set liters = liters + 1")
    expect_stopped_by("load_matches_dispatch", "update load set oil_low = oil_low + 1")
    expect_stopped_by("load_matches_dispatch", "update load set oil_high = oil_high + 1")

    rule = "load_is_only_extended"
    expect_stopped_by(rule, "update load set site_id = 2")
    expect_stopped_by(rule, "update load set dispatched_at = dispatched_at + interval '1 hour'")
    expect_stopped_by(rule, making_due_after(6h - 1us))
    expect_stopped_by(rule, making_due_after(720h + 1us))
    expect refusal(making_due_after(720h)) is none
  })
}

test "a canceled load's due time can't be moved" {
  with_server(() => {
    _ = scene.set_up_camp().haul(500, scene.add_site("Onne"))
    expect refusal(cancellation()) is none
    expect_stopped_by("load_is_only_extended", making_due_after(10h))
  })
}

test "no write gives an overdue load a due time that's still to come" {
  with_server(() => {
    _ = scene.set_up_camp().haul(500, scene.add_site("Onne"))
    scene.skip(8h)
    expect_stopped_by("That load is overdue.", making_due_after(8h + 1m))
    expect refusal(making_due_after(8h)) is none
  })
}

test "no write that's made in time can hide a load, if that's overdue by the commit" {
  write = each(making_due_after(10h), cancellation())
  with_server(() => {
    _ = scene.set_up_camp().haul(500, scene.add_site("Onne"))
    scene.skip(6h - 5s)
    commit_at = Clock.now() + 6s

    // A transaction can't sleep, so it passes the time in slow statements.
    scenarios.set_peer("sql", :slow(100ms))
    with db.Pool = db.new_pool(), db.Db = test_db.of_scene() {
      expect db.transaction(tx => {
        tx.execute(write)
        while Clock.now() < commit_at { _ = tx.one<Int>("select 1") }
      }) fails error.Error { status: 409, .. }
    }

    expect scene.missing_list().int_at("items.size") == 1
  })
}

type EntryChange {}

// Voids a drain of 100 L, gives that back to a container, and changes something else about it too.
fn void_drain_and(change: sql.Fragment<EntryChange>, refilled: Int = 1) -> sql.Statement {
  """
    with refilled as (update container set liters = liters + 100 where id = {refilled})
    update entry set voided_by = 1, voided_at = now(), void_reason = 'No', {change}
    where kind = 'drain'
    """
}

test "a void changes nothing else about its entry" {
  with_server(() => {
    camp = scene.set_up_camp()
    _ = scene.drain(camp.crew, camp.tank, 100)
    rule = "void_changes_nothing_else"
    expect_stopped_by(rule, void_drain_and("ticket = 'Another'"))
    expect_stopped_by(rule, void_drain_and("from_id = 2", refilled: 2))
    expect_stopped_by(rule, void_drain_and("recorded_by = 1"))
    expect_stopped_by(rule, void_drain_and("recorded_at = recorded_at - interval '1 day'"))
    expect_stopped_by(rule, void_drain_and("percent_low = 1"))
    expect refusal(void_drain_and("ticket = ticket")) is none

    _ = scene.sample(camp.crew, camp.tank, 0, 100)
    expect_stopped_by(rule, """
      update entry set voided_by = 1, voided_at = now(), void_reason = 'No', to_id = 2
      where kind = 'sample'
      """)
  })
}

fn receipt_by(name: Str) -> sql.Statement {
  """
    with received as (
      update load set received_liters = 500, received_oil_low = 25, received_oil_high = 50)
    insert into entry (kind, load_id, liters, oil_low, oil_high, recorded_by)
    select 'receipt', 1, 500, 25, 50, id from account where name = {name}
    """
}

fn receipt_voided_by(name: Str) -> sql.Statement {
  """
    with withdrawn as (
      update load set received_liters = null, received_oil_low = null, received_oil_high = null)
    update entry
    set voided_by = (select id from account where name = {name}), voided_at = now(),
      void_reason = 'No'
    where kind = 'receipt'
    """
}

test "a receipt is saved or voided only in the name of its load's site" {
  with_server(() => {
    _ = scene.add_site("Eleme")
    _ = scene.set_up_camp().haul(500, scene.add_site("Onne"))
    others = ["admin", "Bodo", "Eleme"]
    for name in others { expect_stopped_by("receipt_is_its_sites", receipt_by(name)) }

    expect refusal(receipt_by("Onne")) is none

    for name in others {
      expect_stopped_by("receipt_is_its_sites", receipt_voided_by(name))
    }

    expect refusal(receipt_voided_by("Onne")) is none
  })
}

test "damage that gets past the rules shows in the public totals" {
  with_server(() => {
    _ = scene.set_up_camp()
    expect refusal("""
      with forged as (
        update journal_total set liters = liters - 3, oil_low = oil_low + 1, oil_high = oil_high + 2)
      update container set liters = liters - 3, oil_low = oil_low + 1, oil_high = oil_high + 2
      where id = 1
      """)
      is none

    totals = scenarios.anonymous().get("/public/totals")
    expect totals.int_at("unaccounted_liters") == 3
    expect scene.range_at(totals, "unaccounted_oil_liters") == "-1 to -2"
  })
}

// The first release had this many migrations.
const first_release_steps = 13

// A tank of which 400 L was hauled away and confirmed, after a first try that was canceled.
const first_release_rows: Sql = """
  insert into crew (name) values ('Bodo');
  insert into site (name, travel_hours) values ('Onne', 6);
  insert into account (name, role, site_id) values ('Clerk', 'site', 1);
  insert into container (name, kind, crew_id, capacity_liters, liters, oil_low, oil_high)
  values ('Tank', 'tank', 1, 2000, 600, 30, 60), ('Truck', 'truck', null, 800, 0, 0, 0);
  insert into load (
    truck_id, site_id, liters, oil_low, oil_high, dispatched_at, due_at,
    received_liters, received_oil_low, received_oil_high, is_canceled)
  values (2, 1, 400, 20, 40, now(), now() + interval '6 hours', null, null, null, true),
    (2, 1, 400, 20, 40, now(), now() + interval '6 hours', 300, 15, 30, false);
  insert into entry (
    kind, ticket, from_id, to_id, load_id, liters, oil_low, oil_high, recorded_by,
    voided_by, voided_at, void_reason)
  values ('collection', 'A1', null, 1, null, 1000, 50, 100, 1, null, null, null),
    ('transfer', 'A2', 1, 2, null, 400, 20, 40, 1, null, null, null),
    ('dispatch', 'A3', 2, null, 1, 400, 20, 40, 1, 1, now(), 'Too early'),
    ('dispatch', 'A4', 2, null, 2, 400, 20, 40, 1, null, null, null),
    ('receipt', null, null, null, 2, 30, 1.5, 3, 2, 2, now(), 'Typed wrongly'),
    ('receipt', null, null, null, 2, 300, 15, 30, 2, null, null, null)
  """

test "the first release's rows meet the later rules, and can still be built on" {
  old_steps = Migrations.steps[..first_release_steps]
  test_db.run(main.main, old_steps, inserts: [first_release_rows], () => {
    expect scene.recovered() == "45 to 90"
    expect scene.lose(scene.admin(), 1, 100).status() == 201
    expect scene.contents(1) == "500 L, 25 to 50 oil" and scene.recovered() == "40 to 80"
  })
}

test "a token that an earlier release stored for the admin is removed" {
  old_steps = Migrations.steps[..first_release_steps]
  test_db.run(main.main, old_steps, inserts: ["update account set token_hash = 'hash'"], () => {
    expect test_db.rows("select id from account where token_hash is not null").is_empty()
    expect_stopped_by("admin_has_no_stored_token", "update account set token_hash = 'hash'")
  })
}

const full_tank: Sql = """
  insert into crew (name) values ('Bodo');
  with tank as (
    insert into container (name, kind, crew_id, capacity_liters, liters, oil_low, oil_high)
    values ('Tank', 'tank', 1, 10000, 10000, 800, 1000))
  insert into entry (kind, ticket, to_id, liters, oil_low, oil_high, recorded_by)
  values ('collection', 'A1', 1, 10000, 800, 1000, 1)
  """

test "a disputed sample that an earlier release saved keeps its effect until it's voided" {
  old_steps = Migrations.steps[..first_release_steps]
  test_db.run(main.main, old_steps, inserts: [full_tank, lowering_dispute], () => {
    expect scene.recovered() == "100 to 1000"
    expect scene.void(scene.admin(), 2).status() == 200
    expect scene.recovered() == "800 to 1000"
  })
}

const raising_reassessment: Sql = """
  with raised as (update container set oil_low = 1200, oil_high = 1500 where id = 1)
  insert into entry (
    kind, ticket, to_id, liters, oil_low, oil_high, percent_low, percent_high, recorded_by)
  values ('reassessment', 'A2', 1, 0, 400, 500, 12, 15, 1)
  """

test "observers see a reassessment that an earlier release saved" {
  old_steps = Migrations.steps[..first_release_steps]
  test_db.run(main.main, old_steps, inserts: [full_tank, raising_reassessment], () => {
    expect scene.recovered() == "1200 to 1500"
    expect scene.reassessed() == "low +400 -0, high +500 -0"
  })
}

// The last release that had no skims or decants had this many migrations.
const steps_before_skims = 25

test "a tank that an earlier release filled can be skimmed" {
  old_steps = Migrations.steps[..steps_before_skims]
  test_db.run(main.main, old_steps, inserts: [full_tank], () => {
    truck = scene.add_truck("Truck", 1000)
    expect scene.skim(scene.admin(), 1, truck, 1000, (85, 90)).status() == 201
    expect scene.contents(truck) == "1000 L, 800 to 900 oil" and scene.recovered() == "800 to 1000"
  })
}

// The last release that had no extensions had this many migrations.
const steps_before_extensions = 27

const load_on_the_road: Sql = """
  insert into site (name, travel_hours) values ('Onne', 6);
  insert into container (name, kind, capacity_liters) values ('Truck', 'truck', 800);
  with sent as (
    insert into load (truck_id, site_id, liters, oil_low, oil_high, dispatched_at, due_at)
    values (1, 1, 400, 20, 40, now(), now() + interval '6 hours'))
  insert into entry (kind, ticket, from_id, to_id, load_id, liters, oil_low, oil_high, recorded_by)
  values ('collection', 'A1', null, 1, null, 400, 20, 40, 1),
    ('dispatch', 'A2', 1, null, 1, 400, 20, 40, 1)
  """

test "a load that an earlier release dispatched can be extended" {
  old_steps = Migrations.steps[..steps_before_extensions]
  test_db.run(main.main, old_steps, inserts: [load_on_the_road], () => {
    for hours in [6, 10] { expect scene.extend(scene.admin(), 1, hours).status() == 200 }
    scene.skip(6h)
    expect scene.recovered() == "20 to 40"
    scene.skip(4h)
    expect scene.recovered() == "0 to 0"
  })
}

// The last release that let both ends record a slip had this many migrations.
const steps_before_slip_counts_once = 30

const slip_counted_twice: Sql = """
  with poured as (update container set liters = 9000, oil_low = 720, oil_high = 900 where id = 1),
    truck as (
      insert into container (name, kind, capacity_liters, liters, oil_low, oil_high)
      values ('Truck', 'truck', 9000, 2000, 80, 1100))
  insert into entry (kind, ticket, from_id, to_id, liters, oil_low, oil_high, recorded_by)
  values ('transfer', 'W-1', 1, 2, 1000, 80, 100, 1), ('collection', 'W-1', null, 2, 1000, 0, 1000, 1)
  """

test "a slip that an earlier release counted twice stands, and each end's repeat is recorded" {
  old_steps = Migrations.steps[..steps_before_slip_counts_once]
  test_db.run(main.main, old_steps, inserts: [full_tank, slip_counted_twice], () => {
    for (path, body) in [
      ("/containers/1/transfers", `{"ticket":"W-1","liters":1000,"to_id":2}`),
      ("/containers/2/collections", `{"ticket":"W-1","liters":1000}`),
    ] {
      expect scene.admin().post(path, body).text_at("code") == "already_recorded"
    }

    expect scene.recovered() == "800 to 2000"
    expect scene.void(scene.admin(), 3).status() == 200
    expect scene.recovered() == "800 to 1000"
  })
}
