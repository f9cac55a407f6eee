// Measurements of how much of a container's liquid is oil.
import error
import json { Json }
import server/db { Tx }
import server/http { Created }
import server/row_ids { Id }
import server/verbs { Verbs }
import ./access { Containers, Coordinator, Responder }
import ./journal { Details, Entry, Movement }
import ./mixture { Mixture, OilContent }
import ./tickets { Ticket }

pub fn add_routes(edit router: http.Router<access.Bearer>) {
  router.change("POST /containers/:id/samples", record_sample, key: :ignored)
  router.change("POST /containers/:id/reassessments", reassess, key: :ignored)
}

data Sample is Json { ticket: Ticket, oil_percent: OilContent }

fn record_sample(by: Responder, edit tx: Tx, id: Id<Containers>, new: Sample) -> Created<Entry> {
  container = tickets.admit_slip(edit tx, by, id, new.ticket, :sample(new.oil_percent))
  container.check_not_empty()

  contents = container.contents.sampled(new.oil_percent)
  details = Details {
    kind: if container.contents.agrees_with(new.oil_percent) { :sample } else { :disputed_sample },
    ticket: new.ticket,
    oil_percent: new.oil_percent,
  }

  Created(journal.record(edit tx, by.account, details, Movement.into(container, contents)))
}

data Reassessment is Json { ticket: Ticket, oil_percent: OilContent, is_new_oil: Bool = false }

// Settles a dispute by replacing the estimate. That can raise it, so it's for coordinators alone.
fn reassess(
  coordinator: Coordinator,
  edit tx: Tx,
  id: Id<Containers>,
  new: Reassessment,
) -> Created<Entry> {
  by = access.as_responder(coordinator)
  container = tickets.admit_slip(edit tx, by, id, new.ticket, :reassessment(new.oil_percent))
  container.check_not_empty()

  contents = Mixture(container.contents.liters, new.oil_percent)
  if contents.oil_high > container.contents.oil_high and not new.is_new_oil { fail raises_total() }

  details = Details {
    kind: :reassessment,
    ticket: new.ticket,
    oil_percent: new.oil_percent,
    is_new_oil: new.is_new_oil,
  }

  Created(journal.record(edit tx, by.account, details, Movement.into(container, contents)))
}

fn raises_total() -> error.Error {
  error.conflict(
    "That raises the high estimate, so oil that came from another container would count twice. If the extra oil is counted nowhere else, send is_new_oil as true.",
    code: "raises_total",
  )
}
