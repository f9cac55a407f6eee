// Recommends which truck should go to which crew.
import json { Json }
import sql { Row }
import server/db { Tx }
import server/http
import server/row_ids { Id }
import server/verbs { Verbs }
import ./access { Containers, Responder }
import ./forecast { Outlook }

pub fn add_routes(edit router: http.Router<access.Bearer>) {
  router.with(
    forecast.route_options,
    group => group.query("GET /truck-recommendations", show_recommendations),
  )
}

data Truck is Json, Row { id: Id<Containers>, name: Text, room_liters: Int }

// A crew has no truck if they've all gone to crews ahead of it.
data Recommendation is Json { outlook: Outlook, truck: Truck? }

// Returns the crews whose storage is filling, soonest first.
fn queue(crews: [Outlook]) -> List<Outlook> {
  claim is_permutation(result, crews.filter(crew => crew.seconds_until_full is not none))
  claim every i in 0..result.size {
    every j in i..result.size { fills_no_later(result[i], result[j]) }
  }

  // Crews that tie stay in the order that they were given.
  claim keeps_ties(
    result,
    crews.filter(crew => crew.seconds_until_full is not none),
    (a, b) => a.urgency_key() < b.urgency_key(),
  )

  crews.filter(crew => crew.seconds_until_full is not none).sorted_by(crew => crew.urgency_key())
}

spec fn fills_no_later(first: Outlook, second: Outlook) -> Bool {
  first.seconds_until_full is some(a) and second.seconds_until_full is some(b) and a <= b
}

// Returns a truck for each crew in turn, until they run out. A crew gets the smallest that can take
// all it has, which saves the large ones for others, or else the largest that's left.
fn choose_trucks(waiting: [Outlook], trucks: [Truck]) -> List<Truck> {
  claim result.size == min(waiting.size, trucks.size)
  claim every truck: Truck { copies(result, truck) <= copies(trucks, truck) }
  claim every at, truck in result {
    every other in trucks {
      if not result[..at].has(other) { suits_as_well(truck, other, waiting[at].stored_liters) }
    }
  }

  var free = trucks.sorted_by(truck => truck.room_liters), chosen = List<Truck>()
  for at, crew in waiting {
    invariant chosen.size == at and is_permutation(chosen + free, trucks)
    invariant every i in 0..free.size {
      every j in i..free.size { free[i].room_liters <= free[j].room_liters }
    }

    if free.is_empty() { break }
    too_small = free.partition_point(truck => truck.room_liters < crew.stored_liters)
    chosen.push(free.remove(min(too_small, free.size - 1)))
  }

  chosen
}

spec fn suits_as_well(truck: Truck, other: Truck, liters: Int) -> Bool {
  if other.room_liters >= liters {
    liters <= truck.room_liters <= other.room_liters
  } else {
    truck.room_liters >= other.room_liters
  }
}

spec fn copies(trucks: [Truck], truck: Truck) -> Int { trucks.count(other => other == truck) }

fn recommend(crews: [Outlook], trucks: [Truck]) -> List<Recommendation> {
  claim result.map(each => each.outlook) == queue(crews)
  claim every at, each in result { (each.truck is not none) == (at < trucks.size) }
  claim every at, each in result { each.truck == choose_trucks(queue(crews), trucks).get(at) }

  // No crew goes without while a truck is sent to one that could have waited longer.
  claim every served in result {
    every unserved in result {
      if served.truck is not none and unserved.truck is none {
        fills_no_later(served.outlook, unserved.outlook)
      }
    }
  }

  waiting = queue(crews)
  chosen = choose_trucks(waiting, trucks)
  List.filled_by(waiting.size, at => Recommendation { outlook: waiting[at], truck: chosen.get(at) })
}

data Recommendations is Json { items: List<Recommendation> }

fn show_recommendations(_: Responder, edit tx: Tx) -> Recommendations {
  available = tx.all<Truck>("""
    select id, name, capacity_liters - liters as room_liters from {access.containers()}
    where kind = 'truck' and not is_retired and load_id is null and liters < capacity_liters
    order by id
    """)
  Recommendations { items: recommend(forecast.outlooks(edit tx), available) }
}
