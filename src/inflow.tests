type Crew = Int where 1 <= it <= 3
type Poured = Int where 1 <= it <= 100
type Pours = List<(Crew, Poured)> where it.size <= 6

// A crew stands for its tank, which has the same id, and none for the one truck.
fn transfer(from: Crew?, to: Crew?, liters: Size) -> Move {
  truck_id = 4
  Move {
    id: 1,
    liters,
    recorded_at: Moment.from_seconds(1_800_000_000),
    from_id: Id<Containers>(from else truck_id),
    from_crew: from.map(crew => Id<Crews>(crew)),
    to_id: Id<Containers>(to else truck_id),
    to_crew: to.map(crew => Id<Crews>(crew)),
  }
}

test "whoever filled a truck, only what a crew takes beyond its own is new to it" (
  pours: Pours,
  taker: Crew,
  liters: Poured,
) {
  var tally = Tally {}, own = 0
  for (crew, poured) in pours {
    tally.add(transfer(crew, none, poured))
    if crew == taker { own += poured }
  }

  tally.add(transfer(none, taker, liters))
  expect (tally.inflows.get(Id<Crews>(taker))?.sum(inflow => inflow.liters) else 0)
    == max(liters - own, 0)
}
