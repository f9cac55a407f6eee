// Predicts when each crew's storage will be full, if nothing more is drained or hauled away.
import json { Json }
import sql { Row }
import server/db { Tx }
import server/http
import server/row_ids { Id }
import server/verbs { Verbs }
import ./access { Crews, Responder }

pub fn add_routes(edit router: http.Router<Text>) { router.query("GET /forecast", show_forecast) }

// A crew's pace is taken from its last day of work. It's spread over an hour at least, so that one
// fresh entry doesn't look like a flood.
const longest_period = 24h
const shortest_period = 1h

// Some liters came in over some seconds.
data Pace { liters: Size, seconds: Int } where seconds > 0

// Returns none if it's never full at this pace.
fn seconds_until_full(room: Size, pace: Pace) -> Int? {
  claim (result is none) == (room > 0 and pace.liters == 0)

  // No crew overflows before the time that it's given, and each is full a second after.
  claim if result is some(seconds) {
    seconds * pace.liters <= room * pace.seconds <= (seconds + 1) * pace.liters
  }

  if room == 0 { return 0 }
  if pace.liters == 0 { return none }
  room * pace.seconds / pace.liters
}

// All of a crew's boats and tanks, and what has lately come into them from outside.
data Storage is Row {
  crew_id: Id<Crews>,
  crew: Text,
  stored_liters: Size,
  room_liters: Size,
  inflow_liters: Size,
  inflow_since: Moment?,
}

fn read_storage(edit tx: Tx, now: Moment) -> List<Storage> {
  tx.all<Storage>("""
    select crew.id as crew_id, crew.name as crew, stored_liters, room_liters,
      coalesce(inflow.liters, 0) as inflow_liters, inflow.since as inflow_since
    from {access.crews()}
    join (
      select crew_id, sum(liters)::bigint as stored_liters,
        sum(capacity_liters - liters)::bigint as room_liters
      from {access.containers()} where not is_retired group by crew_id
    ) storage on storage.crew_id = crew.id
    left join (
      select container.crew_id, sum(entry.liters)::bigint as liters, min(recorded_at) as since
      from {access.entries()}
      join {access.containers()} on container.id = entry.to_id
      left join (select id, crew_id from {access.containers()}) source on source.id = entry.from_id
      where recorded_at > {now - longest_period} and entry.liters > 0
        and source.crew_id is distinct from container.crew_id
      group by container.crew_id
    ) inflow on inflow.crew_id = crew.id
    order by crew.id
    """)
}

pub data Outlook is Json {
  crew_id: Id<Crews>,
  crew: Text,
  stored_liters: Size,
  room_liters: Size,
  liters_per_hour: Int,
  seconds_until_full: Int?,
}

// Sorts those that fill soonest first, and those that aren't filling last.
pub fn Outlook.urgency_key(self) -> Int { @seconds_until_full else Int.max_value() }

fn Storage.outlook(self, now: Moment) -> Outlook {
  claim result.crew_id == @crew_id and result.crew == @crew
  claim result.stored_liters == @stored_liters and result.room_liters == @room_liters

  // The pace is over the time since the first inflow, or an hour if that's longer.
  spec seconds = max((now - (@inflow_since else now)).seconds(), 3600)
  claim (result.seconds_until_full is none) == (@room_liters > 0 and @inflow_liters == 0)
  claim if @room_liters == 0 { result.seconds_until_full == 0 }
  claim if result.seconds_until_full is some(left) {
    left * @inflow_liters <= @room_liters * seconds <= (left + 1) * @inflow_liters
  }

  period = max(now - (@inflow_since else now), shortest_period)
  pace = Pace { liters: @inflow_liters, seconds: period.seconds() }
  Outlook {
    crew_id: @crew_id,
    crew: @crew,
    stored_liters: @stored_liters,
    room_liters: @room_liters,
    liters_per_hour: (pace.liters * 3600).ceil_div(pace.seconds),
    seconds_until_full: seconds_until_full(@room_liters, pace),
  }
}

// Has each crew that has any storage, in the order that they were added.
pub fn outlooks(edit tx: Tx) -> List<Outlook> {
  now = Clock.now()
  read_storage(edit tx, now).map(storage => storage.outlook(now))
}

type Hours = Int where 0 <= it <= 365 * 24
data Horizon is http.Query { hours: Hours = 24 }
data Forecast is Json { running_out: List<Outlook>, others: List<Outlook> }

fn Outlook.is_full_within(self, hours: Hours) -> Bool {
  @seconds_until_full is some(seconds) and seconds <= hours * 3600
}

fn show_forecast(_: Responder, edit tx: Tx, horizon: Horizon) -> Forecast {
  crews = outlooks(edit tx).sorted_by(crew => crew.urgency_key())
  Forecast {
    running_out: crews.filter(crew => crew.is_full_within(horizon.hours)),
    others: crews.filter(crew => not crew.is_full_within(horizon.hours)),
  }
}
