// Boats, tanks and trucks, and what each of them holds.
import error
import json { Json }
import sql { Row }
import server/db { Page, Tx }
import server/http { Created }
import server/row_ids { Id }
import server/verbs { Verbs }
import ./access { Containers, Coordinator, Crews, Loads, Responder }
import ./inputs { Name, Paging }
import ./mixture { Mixture, SomeLiters }
import ./parties

pub fn add_routes(edit router: http.Router<access.Bearer>) {
  router.query("GET /containers", list_containers)
  router.change("POST /containers", add_container)
  router.query("GET /containers/:id", show_container)
  router.change("PATCH /containers/:id", set_retired)
}

// Boats and tanks are one crew's storage. Trucks have no crew, and serve them all.
pub type Kind = boat | tank | truck
pub Kind is Json
pub Kind is Row

pub data Container is Json, Row {
  id: Id<Containers>,
  name: Text,
  kind: Kind,
  crew_id: Id<Crews>?,
  capacity_liters: SomeLiters,
  contents: Mixture,
  is_retired: Bool,
  load_id: Id<Loads>?,  // The load that a truck is away with.
}

pub fn Container.check_not_retired(self) {
  if @is_retired {
    fail error.conflict("That container is retired.", code: "retired")
  }
}

pub fn Container.check_in_use(self) {
  @check_not_retired()
  if @load_id is not none {
    fail error.conflict("That truck is away with a load.", code: "away")
  }
}

pub fn Container.check_not_empty(self) {
  if @contents.liters == 0 {
    fail error.conflict("That container is empty.", code: "empty")
  }
}

pub fn find(edit tx: Tx, id: Id<Containers>) -> Container {
  tx.find<Container>(access.containers(), id)
    else fail error.not_found("There's no such container.")
}

pub fn set_load(edit tx: Tx, truck_id: Id<Containers>, load_id: Id<Loads>?) {
  tx.must_change("update {access.trucks_for_trips()} set load_id = {load_id} where id = {truck_id}")
}

data Filter is http.Query { crew_id: Id<Crews>? = none }

fn list_containers(_: Responder, edit tx: Tx, filter: Filter, paging: Paging) -> Page<Container> {
  var rows = access.containers()
  if filter.crew_id is some(crew_id) { rows = rows.where("crew_id = {crew_id}") }
  tx.page<Container>(rows, "id", paging.page())
}

fn show_container(_: Responder, edit tx: Tx, id: Id<Containers>) -> Container { find(edit tx, id) }

data NewContainer is Json {
  name: Name,
  kind: Kind,
  crew_id: Id<Crews>?,
  capacity_liters: SomeLiters,
}

fn add_container(by: Coordinator, edit tx: Tx, new: NewContainer) -> Created<Container> {
  error.check(
    (new.kind == :truck) == (new.crew_id is none),
    "A boat or a tank has a crew_id, and a truck has none.",
  )
  if new.crew_id is some(id) { _ = parties.find_crew(edit tx, id) }

  added = tx.execute_one<Container>("""
    insert into {access.manage_containers(by)} (name, kind, crew_id, capacity_liters)
    values ({new.name}, {new.kind}, {new.crew_id}, {new.capacity_liters})
    on conflict (name) do nothing returning *
    """)
  Created(added else fail inputs.name_taken())
}

data Retirement is Json { is_retired: Bool }

// Takes a container out of use, as when it has broken down, or brings it back.
fn set_retired(by: Coordinator, edit tx: Tx, id: Id<Containers>, wanted: Retirement) -> Container {
  container = find(edit tx, id)
  if wanted.is_retired and container.contents.liters > 0 {
    fail error.conflict("Empty the container before you retire it.", code: "not_empty")
  }

  changed = Container { ..copy container, is_retired: wanted.is_retired }
  tx.save(access.manage_containers(by), container, changed)
  changed
}
