// Predicts when each crew's storage will be full, if nothing more is drained or hauled away.
import json { Json }
import sql { Row }
import server/db { Tx }
import server/http
import server/row_ids { Id }
import server/verbs { Verbs }
import ./access { Crews, Responder }
import ./inflow { Inflow }

pub fn add_routes(edit router: http.Router<access.Bearer>) {
  router.with(route_options, group => group.query("GET /forecast", show_forecast))
}

// For routes that call `outlooks`. That's the usual time limit, but unless a route sets its own,
// only two of its requests on a core may do a busy day's work at once, and the rest get 500.
pub const route_options = http.Options { time_limit: 30s }

// A crew's pace is taken from its last day of work. It's spread over an hour at least, so that one
// fresh entry doesn't look like a flood.
const longest_period = 24h
const shortest_period = 1h

// Some liters came in over some seconds.
data Pace { liters: Size, seconds: Int } where seconds > 0

spec fn is_at_least(pace: Pace, liters: Int, seconds: Int) -> Bool {
  pace.liters * seconds >= liters * pace.seconds
}

spec fn liters_in(inflows: [Inflow]) -> Int { inflows.sum(inflow => inflow.liters) }
spec fn period_of(first: Inflow, now: Moment) -> Int { max((now - first.at).seconds(), 3600) }

// Each inflow gives a pace, which is the liters from it on, over the time since it. This returns
// the highest.
fn pace_of(inflows: [Inflow], now: Moment) -> Pace {
  claim every i in 0..inflows.size {
    is_at_least(result, liters_in(inflows[i..]), period_of(inflows[i], now))
  }

  claim result.liters == 0 or any i in 0..inflows.size {
    result.liters == liters_in(inflows[i..]) and result.seconds == period_of(inflows[i], now)
  }

  var highest = Pace { liters: 0, seconds: shortest_period.seconds() }, liters: Size = 0
  for at, inflow in reverse inflows {
    invariant liters == liters_in(inflows[at..])
    invariant every i in at..inflows.size {
      is_at_least(highest, liters_in(inflows[i..]), period_of(inflows[i], now))
    }

    invariant highest.liters == 0 or any i in at..inflows.size {
      highest.liters == liters_in(inflows[i..]) and highest.seconds == period_of(inflows[i], now)
    }

    liters += inflow.liters
    seconds = max(now - inflow.at, shortest_period).seconds()
    if i128(liters) * highest.seconds > i128(highest.liters) * seconds {
      highest = Pace { liters, seconds }
    }
  }

  highest
}

pub proof fn older_inflows_never_lower_a_pace(inflows: [Inflow], older: Size, now: Moment) {
  require older <= inflows.size

  claim if pace_of(inflows, now) returns whole and pace_of(inflows[older..], now) returns later {
    is_at_least(whole, later.liters, later.seconds)
  }
}

// Returns none if it's never full at this pace.
fn seconds_until_full(room: Size, pace: Pace) -> Int? {
  claim (result is none) == (room > 0 and pace.liters == 0)

  // No crew overflows before the time that it's given, and each is full a second after.
  claim if result is some(seconds) {
    seconds * pace.liters <= room * pace.seconds <= (seconds + 1) * pace.liters
  }

  if room == 0 { return 0 }
  if pace.liters == 0 { return none }
  room * pace.seconds / pace.liters
}

// All of a crew's boats and tanks.
data Storage is Row { crew_id: Id<Crews>, crew: Text, stored_liters: Size, room_liters: Size }

fn read_storage(edit tx: Tx) -> List<Storage> {
  tx.all<Storage>("""
    select crew.id as crew_id, crew.name as crew, stored_liters, room_liters
    from {access.crews()}
    join (
      select crew_id, sum(liters)::bigint as stored_liters,
        sum(capacity_liters - liters)::bigint as room_liters
      from {access.containers()} where not is_retired group by crew_id
    ) storage on storage.crew_id = crew.id
    order by crew.id
    """)
}

pub data Outlook is Json {
  crew_id: Id<Crews>,
  crew: Text,
  stored_liters: Size,
  room_liters: Size,
  liters_per_hour: Int,
  seconds_until_full: Int?,
}

// Sorts those that fill soonest first, and those that aren't filling last.
pub fn Outlook.urgency_key(self) -> Int {
  claim if @seconds_until_full is some(seconds) {
    result == seconds
  } else {
    every key: Int { key <= result }
  }

  @seconds_until_full else Int.max_value()
}

fn Storage.outlook(self, inflows: [Inflow], now: Moment) -> Outlook {
  claim result.crew_id == @crew_id and result.crew == @crew
  claim result.stored_liters == @stored_liters and result.room_liters == @room_liters

  spec recent = pace_of(inflows, now)
  claim (result.seconds_until_full is none) == (@room_liters > 0 and recent.liters == 0)
  claim if @room_liters == 0 { result.seconds_until_full == 0 }
  claim if result.seconds_until_full is some(left) {
    left * recent.liters <= @room_liters * recent.seconds <= (left + 1) * recent.liters
  }

  pace = pace_of(inflows, now)
  Outlook {
    crew_id: @crew_id,
    crew: @crew,
    stored_liters: @stored_liters,
    room_liters: @room_liters,
    liters_per_hour: (pace.liters * 3600).ceil_div(pace.seconds),
    seconds_until_full: seconds_until_full(@room_liters, pace),
  }
}

// Has each crew that has any storage, in the order that they were added.
pub fn outlooks(edit tx: Tx) -> List<Outlook> {
  now = Clock.now()
  inflows = inflow.after(edit tx, now - longest_period)
  read_storage(edit tx)
    .map(storage => { storage.outlook(inflows.get(storage.crew_id) else [], now) })
}

type Hours = Int where 0 <= it <= 365 * 24
data Horizon is http.Query { hours: Hours = 24 }
data Forecast is Json { running_out: List<Outlook>, others: List<Outlook> }

fn Outlook.is_full_within(self, hours: Hours) -> Bool {
  @seconds_until_full is some(seconds) and seconds <= hours * 3600
}

fn show_forecast(_: Responder, edit tx: Tx, horizon: Horizon) -> Forecast {
  crews = outlooks(edit tx).sorted_by(crew => crew.urgency_key())
  Forecast {
    running_out: crews.filter(crew => crew.is_full_within(horizon.hours)),
    others: crews.filter(crew => not crew.is_full_within(horizon.hours)),
  }
}
