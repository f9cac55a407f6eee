// How much liquid has come into each crew's storage. A liter counts once for a crew, even if it
// leaves and comes back, as when a truck takes it from the crew's boat to its tank.
import error
import sorted { SortedMap }
import sql { Row }
import tasks
import server/db { Tx }
import server/row_ids { Id }
import ./access { Containers, Crews }

// The liters of one entry that were new to the crew that got them.
pub data Inflow { liters: Size, at: Moment }

// An entry that moved liquid, with the crews whose containers it names.
data Move is Row {
  id: Int,
  liters: Size,
  recorded_at: Moment,
  from_id: Id<Containers>?,
  from_crew: Id<Crews>?,
  to_id: Id<Containers>?,
  to_crew: Id<Crews>?,
}

// Some liters, and the crews that have stored them, in order of id.
data Parcel { crews: List<Id<Crews>>, liters: Int }

// Returns false if that crew had stored it already.
fn Parcel.store_with(edit self, crew: Id<Crews>) -> Bool {
  at = @crews.partition_point(other => other < crew)
  if @crews.get(at) == crew { return false }
  @crews.insert(at, crew)
  true
}

// A container's parcels. On a busy day a tank has thousands and a move takes a few, so they're kept
// in the order that they leave in, which is from the last.
type Parcels = SortedMap<List<Id<Crews>>, Int>

// Takes up to `most` of the liters that this crew has stored.
fn take_own(edit held: Parcels, crew: Id<Crews>, most: Int) -> List<Parcel> {
  var taken = List<Parcel>(), left = most
  for (crews, liters) in held.iter().descending().pairs() {
    if not crews.has(crew) { continue }
    taken.push(Parcel { crews, liters: min(liters, left) })
    left -= min(liters, left)
    if left == 0 { break }
  }

  for parcel in taken {
    liters = held.remove(parcel.crews) else panic("it's one of the keys")
    if liters > parcel.liters { _ = held.put(parcel.crews, liters - parcel.liters) }
  }

  taken
}

// Nobody knows which liters a pump takes, so a crew is taken to get its own back first. This leaves
// out any that were there before the first move.
fn take_out(edit held: Parcels, move: Move) -> List<Parcel> {
  var taken = List<Parcel>()
  if move.to_crew is some(crew) { taken = take_own(edit held, crew, move.liters) }

  var left = move.liters - taken.sum(parcel => parcel.liters)
  while left > 0 {
    sorted.Entry { key: crews, value: liters } = held.pop_last() else break
    if liters > left { _ = held.put(crews, liters - left) }
    taken.push(Parcel { crews, liters: min(liters, left) })
    left -= min(liters, left)
  }

  taken
}

type Tally {
  inflows: Map<Id<Crews>, List<Inflow>> = Map(),
  held: Map<Id<Containers>, Parcels> = Map(),
}

fn Tally.add(edit self, move: Move) {
  var parcels = List<Parcel>()
  if move.from_id is some(id) {
    parcels = take_out(edit @held.get_or_insert_by(id, SortedMap.new), move)
  }

  // The rest has just been collected, or was there before the first move.
  var rest = Parcel { crews: [], liters: move.liters - parcels.sum(parcel => parcel.liters) }
  if rest.liters > 0 {
    if move.from_crew is some(crew) { rest.crews.push(crew) }
    parcels.push(rest)
  }

  edit target = @held.get_or_insert_by(move.to_id else return, SortedMap.new)
  var new_liters = 0
  for moved in take parcels {
    var parcel = moved
    if move.to_crew is some(crew) and parcel.store_with(crew) { new_liters += parcel.liters }
    target.get_or_insert(parcel.crews, 0) += parcel.liters
  }

  if move.to_crew is some(crew) and new_liters > 0 {
    @inflows.get_or_insert(crew, []).push(Inflow { liters: new_liters, at: move.recorded_at })
  }
}

// Read all at once, a very busy day would take a request past its limit on CPU time.
const batch_size = 5000

// Returns each crew's inflows in the journal's order, and leaves out the crews that have had none.
pub fn after(edit tx: Tx, start: Moment) -> Map<Id<Crews>, List<Inflow>> {
  var tally = Tally {}, last_id = 0
  loop {
    moves = tx.all<Move>("""
      select entry.id, entry.liters, recorded_at, from_id, source.crew_id as from_crew,
        to_id, target.crew_id as to_crew
      from {access.entries()}
      left join (select id, crew_id from {access.containers()}) source on source.id = from_id
      left join (select id, crew_id from {access.containers()}) target on target.id = to_id
      where recorded_at > {start} and entry.liters > 0 and entry.id > {last_id}
      order by entry.id limit {batch_size}
      """)
    for move in moves {
      tally.add(move)
      last_id = move.id
      if not tasks.yield_now() { fail error.unavailable("The request was canceled.") }
    }

    if moves.size < batch_size { return tally.inflows }
  }
}
