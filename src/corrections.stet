// A mistaken entry is voided, which undoes it and leaves it in the journal with the reason.
import error
import json { Json }
import server/db { Tx }
import server/http
import server/row_ids { Id }
import server/verbs { Verbs }
import ./access { Account, Entries, Member }
import ./journal { Entry }
import ./loads

pub fn add_routes(edit router: http.Router<access.Bearer>) {
  router.change("POST /entries/:id/void", void_entry)
}

fn may_void(account: Account, entry: Entry) -> Bool {
  // The team can't take back what a site said, and a site can't touch the team's records.
  claim if result { (account.role == :site) == (entry.kind == :receipt) }

  // A crew's member can't undo someone else's work, or call back a load that a site is waiting for.
  claim if result and account.role == :crew {
    entry.recorded_by == account.id and entry.kind != :dispatch
  }

  // No mistake of the team's is left with nobody who may void it.
  claim if account.role == :coordinator and entry.kind != :receipt { result }

  match account.role {
    :site => entry.kind == :receipt
    :crew => entry.recorded_by == account.id and entry.kind is not :dispatch | :receipt
    :coordinator => entry.kind != :receipt
  }
}

type Reason = Text where not it.is_blank() and it.char_count() <= 1000
data Correction is Json { reason: Reason }

fn void_entry(by: Member, edit tx: Tx, id: Id<Entries>, correction: Correction) -> Entry {
  entry = error.found(tx.find<Entry>(access.entries_for(by.account), id))
  if not may_void(by.account, entry) { fail error.forbidden("You may not void that entry.") }

  voided = journal.void(edit tx, by.account, entry, correction.reason)
  if entry.load_id is some(load_id) {
    if entry.kind == :receipt {
      loads.withdraw_receipt(edit tx, by.account, load_id)
    } else {
      loads.cancel(edit tx, by.account, load_id)
    }
  }

  voided
}
