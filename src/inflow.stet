// How much liquid has come into each crew's storage. A liter counts once for a crew, even if it
// leaves and comes back, as when a truck takes it from the crew's boat to its tank.
import sql { Row }
import server/db { Tx }
import server/row_ids { Id }
import ./access { Containers, Crews }

pub data Inflow { liters: Size, since: Moment }

// An entry that moved liquid, with the crews whose containers it names.
data Move is Row {
  id: Int,
  liters: Size,
  recorded_at: Moment,
  from_id: Id<Containers>?,
  from_crew: Id<Crews>?,
  to_id: Id<Containers>?,
  to_crew: Id<Crews>?,
}

// Liters, by the crews that have stored them, in order of id.
type Parcels = Map<List<Id<Crews>>, Int>

// Nobody knows which liters a pump takes, so a crew is taken to get its own back first.
fn take_out(edit held: Parcels, move: Move) -> Parcels {
  var taken: Parcels = Map(), left: Int = move.liters
  order = held.keys().sorted_by(crews => (crews.any(crew => crew == move.to_crew), copy crews))
  for _, crews in reverse order {
    if left == 0 { break }
    liters = held.swap_remove(crews) else panic("it's one of the keys")
    if liters > left { held[crews] = liters - left }
    taken[crews] = min(liters, left)
    left -= min(liters, left)
  }

  if left > 0 { taken.get_or_insert([], 0) += left }  // These were there before the first move.
  taken
}

type Tally { inflows: Map<Id<Crews>, Inflow> = Map(), held: Map<Id<Containers>, Parcels> = Map() }

fn Tally.add(edit self, move: Move) {
  parcels: Parcels = match move.from_id {
    some(id) => take_out(edit @held.get_or_insert(id, Map()), move)
    none => Map.of_pairs([(List<Id<Crews>>(), Int(move.liters))])
  }

  for stored_by, liters in parcels {
    var crews = copy stored_by
    if move.from_crew is some(crew) { crews.push_unique(crew) }
    if move.to_crew is some(crew) and not crews.has(crew) {
      @inflows.get_or_insert(crew, Inflow { liters: 0, since: move.recorded_at }).liters += liters
      crews.push(crew)
    }

    if move.to_id is some(id) {
      @held.get_or_insert(id, Map()).get_or_insert(crews.sorted(), 0) += liters
    }
  }
}

// Read all at once, a very busy day would take a request past its limit on CPU time.
const batch_size = 5000

// Leaves out the crews that have had none.
pub fn after(edit tx: Tx, start: Moment) -> Map<Id<Crews>, Inflow> {
  var tally = Tally {}, last_id = 0
  loop {
    moves = tx.all<Move>("""
      select entry.id, entry.liters, recorded_at, from_id, source.crew_id as from_crew,
        to_id, target.crew_id as to_crew
      from {access.entries()}
      left join (select id, crew_id from {access.containers()}) source on source.id = from_id
      left join (select id, crew_id from {access.containers()}) target on target.id = to_id
      where recorded_at > {start} and entry.liters > 0 and entry.id > {last_id}
      order by entry.id limit {batch_size}
      """)
    for move in moves {
      tally.add(move)
      last_id = move.id
    }

    if moves.size < batch_size { return tally.inflows }
  }
}
