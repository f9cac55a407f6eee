// The crews that collect liquid, and the disposal sites that receive it.
import error
import json { Json }
import sql { Row }
import server/db { Page, Tx }
import server/http { Created }
import server/row_ids { Id }
import server/verbs { Verbs }
import ./access { Coordinator, Crews, Member, Sites }
import ./inputs { Name, Paging }

pub fn add_routes(edit router: http.Router<access.Bearer>) {
  router.read("GET /crews", list_crews)
  router.change("POST /crews", add_crew)
  router.read("GET /sites", list_sites)
  router.change("POST /sites", add_site)
}

pub data Crew is Json, Row { id: Id<Crews>, name: Text }
data NewCrew is Json { name: Name }

pub fn find_crew(edit tx: Tx, id: Id<Crews>) -> Crew {
  tx.find<Crew>(access.crews(), id) else fail error.not_found("There's no such crew.")
}

fn list_crews(_: Member, paging: Paging) -> Page<Crew> {
  db.page<Crew>(access.crews(), "id", paging.page())
}

fn add_crew(by: Coordinator, edit tx: Tx, new: NewCrew) -> Created<Crew> {
  added = tx.execute_one<Crew>("""
    insert into {access.manage_crews(by)} (name) values ({new.name})
    on conflict (name) do nothing returning *
    """)
  Created(added else fail inputs.name_taken())
}

// How long a load has to reach the site before it's reported as missing.
pub type TravelHours = Int where 1 <= it <= 30 * 24

pub data Site is Json, Row { id: Id<Sites>, name: Text, travel_hours: TravelHours }
data NewSite is Json { name: Name, travel_hours: TravelHours }

pub fn find_site(edit tx: Tx, id: Id<Sites>) -> Site {
  tx.find<Site>(access.sites(), id) else fail error.not_found("There's no such site.")
}

fn list_sites(_: Member, paging: Paging) -> Page<Site> {
  db.page<Site>(access.sites(), "id", paging.page())
}

fn add_site(by: Coordinator, edit tx: Tx, new: NewSite) -> Created<Site> {
  added = tx.execute_one<Site>("""
    insert into {access.manage_sites(by)} (name, travel_hours)
    values ({new.name}, {new.travel_hours})
    on conflict (name) do nothing returning *
    """)
  Created(added else fail inputs.name_taken())
}
