// Runs generated steps on the server and on a plain model, which shares no code with it.
import keys
import server/scenarios
import ./mixture { Percent }
import ./scene { amount_at, with_server }

with scenarios
with Keys, keys.KeyChecks = scene.fake_keys()

table Place | capacity: Int {
  boat      | 500
  tank      | 900
  truck     | 400
}

type Volume = Int where 1 <= it <= 320
type Share = Int where 0 <= it <= 100

type Step =
  | collect(Place, Volume, Share, Share)
  | transfer(Place, Place, Volume)
  | drain(Place, Volume)
  | lose(Place, Volume)
  | sample(Place, Share, Share)
  | dispatch
  | confirm(Volume)
  | wait_until_due

type Steps = List<Step> where it.size <= 24

// The oil is in ten-thousandths of a liter.
data Lot { liters: Int = 0, low: Int = 0, high: Int = 0 }

fn lot_of(liters: Int, a: Share, b: Share) -> Lot {
  Lot { liters, low: liters * min(a, b) * 100, high: liters * max(a, b) * 100 }
}

fn Lot.add(edit self, other: Lot) {
  @liters += other.liters
  @low += other.low
  @high += other.high
}

fn Lot.pour_out(edit self, liters: Int) -> Lot {
  part = Lot { liters, low: @low * liters / @liters, high: @high * liters / @liters }
  @add(Lot { liters: -liters, low: -part.low, high: -part.high })
  part
}

type OilLiters = Decimal(4)

fn Lot.oil_text(self) -> Text {
  [@low, @high].map(oil => "{OilLiters.units(oil).text().without_trailing_zeros()}").join(" to ")
}

fn Lot.describe(self) -> Text { "{@liters} L, {@oil_text()} oil" }

data Model {
  held: List<Lot> = [Lot {}, Lot {}, Lot {}],
  load: Lot? = none,
  is_overdue: Bool = false,
  loads_sent: Int = 0,
  delivered: Lot = Lot {},
  short: Lot = Lot {},
}

fn Model.has_room(self, place: Place, liters: Int) -> Bool {
  not (place == :truck and @load is not none)
    and @held[Int(place)].liters + liters <= place.capacity
}

// Returns false if the step should be refused.
fn Model.apply(edit self, step: Step) -> Bool {
  match step {
    :collect(place, liters, a, b) => {
      if not @has_room(place, liters) { return false }
      @held[Int(place)].add(lot_of(liters, a, b))
    }
    :transfer(from, to, liters) => {
      if from == to or not @has_room(to, liters) or @held[Int(from)].liters < liters {
        return false
      }

      moved = @held[Int(from)].pour_out(liters)
      @held[Int(to)].add(moved)
    }
    :drain(place, liters) => {
      edit lot = @held[Int(place)]
      if (lot.liters - liters) * 10_000 < lot.low { return false }
      lot.liters -= liters
      lot.high = min(lot.high, lot.liters * 10_000)
    }
    :lose(place, liters) => {
      if @held[Int(place)].liters < liters { return false }
      _ = @held[Int(place)].pour_out(liters)
    }
    :sample(place, a, b) => {
      edit lot = @held[Int(place)]
      if lot.liters == 0 { return false }
      measured = lot_of(lot.liters, a, b)
      if measured.high < lot.low {
        lot.low = measured.low
      } else if measured.low <= lot.high {
        lot.low = max(lot.low, measured.low)
        lot.high = min(lot.high, measured.high)
      }
    }
    :dispatch => {
      if @held[Int(Place.truck)].liters == 0 { return false }
      @load = replace(edit @held[Int(Place.truck)], Lot {})
      @loads_sent += 1
      @is_overdue = false
    }
    :confirm(liters) => {
      var load = @load.take() else return false
      arrived = load.pour_out(min(liters, load.liters))
      @delivered.add(Lot { ..arrived, liters })
      @short.add(load)
    }
    :wait_until_due => @is_overdue = true
  }

  true
}

fn Model.expect_server_agrees(self) {
  var recovered = @delivered, missing = @short
  for at, lot in @held {
    expect scene.contents(at + 1) == lot.describe()
    recovered.add(lot)
  }

  if @load is some(load) {
    if @is_overdue { missing.add(load) } else { recovered.add(load) }
  }

  expect scene.recovered() == recovered.oil_text()
  expect amount_at(scene.totals(), "balance.missing") == missing.describe()
}

fn Place.id(self) -> Int { Int(self) + 1 }
fn percent(share: Share) -> Percent { Percent.units(share * 100) }

// Returns false if the server refuses the step.
fn send(step: Step, crew: scene.Party, site: scene.Party, last_load: Int) -> Bool {
  reply = match step {
    :collect(place, liters, a, b) =>
      scene.collect(crew, place.id(), liters, (percent(min(a, b)), percent(max(a, b))))
    :transfer(from, to, liters) => scene.transfer(crew, from.id(), to.id(), liters)
    :drain(place, liters) => scene.drain(crew, place.id(), liters)
    :lose(place, liters) => scene.lose(crew, place.id(), liters)
    :sample(place, a, b) => scene.sample(crew, place.id(), percent(min(a, b)), percent(max(a, b)))
    :dispatch => scene.dispatch(crew, Place.truck.id(), site)
    :confirm(liters) => scene.confirm(site, last_load, liters)
    :wait_until_due => {
      scene.skip(6h)
      return true
    }
  }

  expect reply.status() < 500
  reply.status() == 201
}

// Without something in each container, most steps would be refused.
const opening: List<Step> = [
  :collect(:boat, 307, 3, 41),
  :collect(:tank, 311, 17, 90),
  :collect(:truck, 101, 0, 7),
]

test "the server agrees with a plain model, and balances after every step" (steps: Steps) {
  set_time_limit(10m)
  with_server(() => {
    (crew, site) = (scene.add_crew("Bodo"), scene.add_site("Onne"))
    for place in [Place.boat, :tank] { _ = scene.add_tank(place.name, crew, place.capacity) }
    _ = scene.add_truck("truck", Place.truck.capacity)

    var model = Model {}
    for step in opening + steps {
      expect send(step, crew, site, model.loads_sent) == model.apply(step)
      model.expect_server_agrees()
    }
  })
}
