// What crews record as they handle the liquid.
import error
import json { Json }
import server/db { Tx }
import server/http { Created }
import server/row_ids { Id }
import server/verbs { Verbs }
import ./access { Containers, Responder }
import ./journal { Details, Entry, Movement, Ticket, Update }
import ./mixture { Mixture, OilContent, SomeLiters }

pub fn add_routes(edit router: http.Router<Text>) {
  router.change("POST /containers/:id/collections", record_collection)
}

data Collection is Json { ticket: Ticket, liters: SomeLiters, oil_percent: OilContent? }

fn record_collection(
  by: Responder,
  edit tx: Tx,
  id: Id<Containers>,
  new: Collection,
) -> Created<Entry> {
  container = journal.container_for(edit tx, by, id, new.ticket)
  collected = Mixture(new.liters, new.oil_percent else mixture.unknown_content)
  contents = container.contents.mixed_with(collected, container.capacity_liters) catch e {
    fail refused(e)
  }

  details = Details { kind: :collection, ticket: new.ticket, oil_percent: new.oil_percent }
  movement = Movement { amount: collected.amount(), to: Update { container, contents } }
  Created(journal.record(edit tx, by.account, details, movement))
}

fn refused(refusal: mixture.Refusal) -> error.Error {
  match refusal {
    :not_enough_liquid =>
      error.conflict("The container holds less than that.", code: "not_enough_liquid")
    :not_enough_room => error.conflict("That much doesn't fit.", code: "not_enough_room")
    :not_enough_water =>
      error.conflict("Some of that is known to be oil.", code: "not_enough_water")
  }
}
