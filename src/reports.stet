// What community observers see. They need no account.
import json { Json }
import sql { Row }
import server/db { Page, Tx }
import server/http { Anyone }
import server/rate
import server/row
import server/row_ids { Id }
import server/verbs { Verbs }
import ./access { Loads }
import ./inputs { Paging }
import ./journal
import ./mixture { Amount, Oil }

pub fn add_routes(edit router: http.Router<access.Bearer>) {
  router.query("GET /public/totals", show_totals)
  router.read("GET /public/missing-loads", list_missing_loads)
}

type Observers {}
Observers is http.Limit { rate = rate.Rate { name: "observers", n: 120, per: 1m } }

data MissingLoad is Json, Row {
  id: Id<Loads>,
  truck: Text,
  site: Text,
  dispatched_at: Moment,
  due_at: Moment,
  sent_liters: Int,
  received_liters: Int?,
  missing: Amount,
}

// The loads that are overdue or arrived short. The list and the total both come from here.
fn missing_loads(now: Moment) -> sql.Rows<MissingLoad> {
  """
    select load.id, container.name as truck, site.name as site, load.dispatched_at, load.due_at,
      load.liters as sent_liters, load.received_liters,
      load.liters - coalesce(load.received_liters, 0) as liters,
      load.oil_low - coalesce(load.received_oil_low, 0) as oil_low,
      load.oil_high - coalesce(load.received_oil_high, 0) as oil_high
    from {access.loads()}
    join {access.containers()} on container.id = load.truck_id
    join {access.sites()} on site.id = load.site_id
    where load.received_liters < load.liters
      or (load.received_liters is null and load.due_at <= {now})
    """
}

fn list_missing_loads(_: Anyone<Observers>, paging: Paging) -> Page<MissingLoad> {
  db.page<MissingLoad>(missing_loads(Clock.now()), "id desc", paging.page())
}

// Where the liquid came from, and where it is now. Each is added up from its own rows.
data Balance is Json {
  collected_liters: Int,
  surplus_liters: Int,  // What sites measured beyond what was sent.
  drained_liters: Int,
  in_storage: Amount,
  on_the_road: Amount,
  delivered: Amount,
  missing: Amount,
  lost: Amount,
}

const sums: Sql = """
  coalesce(sum(liters), 0)::bigint as liters,
  coalesce(sum(oil_low), 0) as oil_low,
  coalesce(sum(oil_high), 0) as oil_high
  """

// How far reassessments have moved each end of an estimate. Rises and falls don't cancel.
data Reassessed is Json, Row {
  low_raised: Oil,
  low_lowered: Oil,
  high_raised: Oil,
  high_lowered: Oil,
}

fn Reassessed.net(self) -> Amount {
  Amount { liters: 0, oil_low: @low_raised - @low_lowered, oil_high: @high_raised - @high_lowered }
}

fn read_reassessed(edit tx: Tx) -> Reassessed {
  row.required(tx.one<Reassessed>("""
    select coalesce(sum(oil_low) filter (where oil_low > 0), 0) as low_raised,
      coalesce(-sum(oil_low) filter (where oil_low < 0), 0) as low_lowered,
      coalesce(sum(oil_high) filter (where oil_high > 0), 0) as high_raised,
      coalesce(-sum(oil_high) filter (where oil_high < 0), 0) as high_lowered
    from {access.entries()} where kind = 'reassessment'
    """))
}

// What the journal says has entered the cleanup or left it. Moving liquid changes none of these.
data Flows {
  collected: Amount,
  sampled: Amount,
  reassessed: Reassessed,
  drained: Amount,
  lost: Amount,
}

fn total_of(edit tx: Tx, kinds: [journal.Kind]) -> Amount {
  row.required(tx.one<Amount>("select {sums} from {access.entries()} where kind = any({kinds})"))
}

fn read_flows(edit tx: Tx) -> Flows {
  Flows {
    collected: total_of(edit tx, [:collection]),
    sampled: total_of(edit tx, [:sample, :disputed_sample]),
    reassessed: read_reassessed(edit tx),
    drained: total_of(edit tx, [:drain]),
    lost: total_of(edit tx, [:loss]),
  }
}

fn read_balance(edit tx: Tx, flows: Flows, now: Moment) -> Balance {
  Balance {
    collected_liters: flows.collected.liters,
    surplus_liters: row.required(tx.one<Int>("""
      select coalesce(sum(received_liters - liters), 0)::bigint from {access.loads()}
      where received_liters > liters
      """)),
    drained_liters: flows.drained.liters,
    in_storage: row.required(tx.one<Amount>("select {sums} from {access.containers()}")),
    on_the_road: row.required(tx.one<Amount>("""
      select {sums} from {access.loads()} where received_liters is null and due_at > {now}
      """)),
    delivered: row.required(tx.one<Amount>("""
      select {sums} from (
        select received_liters as liters, received_oil_low as oil_low, received_oil_high as oil_high
        from {access.loads()}) received
      """)),
    missing: row.required(tx.one<Amount>("select {sums} from {missing_loads(now)} missing")),
    lost: flows.lost,
  }
}

data OilRange is Json { low: Oil, high: Oil }

// Oil that's missing or lost isn't recovered.
fn Balance.recovered_oil(self) -> OilRange {
  held = [@in_storage, @on_the_road, @delivered]
  OilRange { low: held.sum(amount => amount.oil_low), high: held.sum(amount => amount.oil_high) }
}

fn Balance.places(self) -> [Amount; 5] { [@in_storage, @on_the_road, @delivered, @missing, @lost] }

fn Balance.unaccounted_liters(self) -> Int {
  @collected_liters + @surplus_liters - @drained_liters - @places().sum(amount => amount.liters)
}

// Oil that's counted twice makes this negative.
fn Balance.unaccounted_oil(self, flows: Flows) -> OilRange {
  sources = [flows.collected, flows.sampled, flows.reassessed.net(), flows.drained.negated()]
  OilRange {
    low: sources.sum(amount => amount.oil_low) - @places().sum(amount => amount.oil_low),
    high: sources.sum(amount => amount.oil_high) - @places().sum(amount => amount.oil_high),
  }
}

data Totals is Json {
  as_of: Moment,
  recovered_oil_liters: OilRange,
  reassessed_oil_liters: Reassessed,
  balance: Balance,
  // Anything but zero in these two means that the records are damaged.
  unaccounted_liters: Int,
  unaccounted_oil_liters: OilRange,
  canceled_loads: Int,  // Dispatches that were voided before they were due.
}

fn show_totals(_: Anyone<Observers>, edit tx: Tx) -> Totals {
  now = Clock.now()
  flows = read_flows(edit tx)
  balance = read_balance(edit tx, flows, now)
  Totals {
    as_of: now,
    recovered_oil_liters: balance.recovered_oil(),
    reassessed_oil_liters: flows.reassessed,
    balance,
    unaccounted_liters: balance.unaccounted_liters(),
    unaccounted_oil_liters: balance.unaccounted_oil(flows),
    canceled_loads: row.required(tx.one<Int>("select count(*) from {access.canceled_loads()}")),
  }
}
