// The model's view of a crew's storage, and of what has come into it in the last 24 hours.
import ./rules { Entry, Model }
import ./steps { Person, Place, Record }

// The model follows each liter, and marks it with the crews that have stored it.
data Liter { bodo: Bool = false, goi: Bool = false }

fn Liter.was_with(self, crew: Person?) -> Bool {
  (crew == :bodo and @bodo) or (crew == :goi and @goi)
}

fn Liter.mark(edit self, crew: Person?) {
  if crew == :bodo { @bodo = true }
  if crew == :goi { @goi = true }
}

// After the receiving crew's own liters, those that rank highest leave a container first. A liter
// goes by the earliest of the crews that have stored it, and a later crew's leave sooner. Bodo was
// added before Goi, so a liter that both have stored goes with Bodo's, at the head of those.
table leaving_rank(was_with_bodo: Bool, was_with_goi: Bool) -> Int {
  false | true  => 3
  true  | true  => 2
  true  | false => 1
  false | false => 0
}

// Liquid that an entry moved. It has no `from` if it was collected, and no `to` if it's gone.
data Move { from: Place?, to: Place?, liters: Int, at: Moment }

fn Entry.as_move(self) -> Move? {
  :record(Record { place, act, .. }) = @sent else return none
  (from, to, liters): (Place?, Place?, Int) = match act {
    :collect(liters, _) => (none, place, liters)
    :transfer(to, liters) | :skim(to, liters, _) | :decant(to, liters, _) => (place, to, liters)
    :drain(liters) | :lose(liters) => (place, none, liters)
    :dispatch(_) => (place, none, @before[0].1.liters)
    :sample(_) | :reassess(_, _) => return none
  }

  Move { from, to, liters, at: @at }
}

// `held` has the liters that earlier moves put in each Place. Any others have just been collected,
// or were there before the first move, and have no marks yet.
fn take_liters(edit held: List<List<Liter>>, move: Move) -> List<Liter> {
  from = move.from else return List.filled(move.liters, Liter {})
  edit source = held[Int(from)]
  source.sort_by(liter => (liter.was_with(move.to?.crew), leaving_rank(liter.bodo, liter.goi)))
  List.filled_by(move.liters, _ => source.pop() else Liter {})
}

// The liters of one move that were new to the crew that got them.
data Inflow { liters: Int, at: Moment }

fn inflows_of(crew: Person, moves: [Move]) -> List<Inflow> {
  var held = Place.all.map(_ => List<Liter>()), inflows = List<Inflow>()
  for move in moves {
    var moved = take_liters(edit held, move), new_liters = 0
    for edit liter in moved {
      liter.mark(move.from?.crew)
      if move.to?.crew == crew and not liter.was_with(crew) { new_liters += 1 }
      liter.mark(move.to?.crew)
    }

    if move.to is some(target) { held[Int(target)].append(moved) }
    if new_liters > 0 { inflows.push(Inflow { liters: new_liters, at: move.at }) }
  }

  inflows
}

// An inflow's time, and the liters that came in from it on.
pub data Stretch { since: Moment, liters: Int }

fn stretches_of(inflows: [Inflow]) -> List<Stretch> {
  List.filled_by(inflows.size, first => {
    Stretch { since: inflows[first].at, liters: inflows[first..].sum(inflow => inflow.liters) }
  })
}

pub data Storage { stored: Int, room: Int, stretches: List<Stretch> }

pub fn storage_of(model: Model, crew: Person) -> Storage? {
  places =
    Place.all.filter(place => place.crew == crew and not model.vessels[Int(place)].is_retired)
  if places.is_empty() { return none }

  moves = model.live_entries()
    .filter_map(entry => entry.as_move())
    .filter(move => model.now - move.at < 24h)
  Storage {
    stored: places.sum(place => model.vessels[Int(place)].lot.liters),
    room: places.sum(place => model.room_in(place)),
    stretches: stretches_of(inflows_of(crew, moves)),
  }
}
