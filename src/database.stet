// The rules that the database keeps about its rows today, whoever writes to it. migrations.stet has
// the history, with the tables and each rule's SQL.
import server/db
import server/db_rules
import server/idempotency_sql

part migrations

// Every check, unique index and trigger, by its name in Postgres. It leaves out primary and foreign
// keys. Only a test reads this, and that fails unless it's just what the migrations leave in force.
pub const rules_in_force: List<Text> = [
  // ## Accounts, crews and sites

  // An account has a crew just if its role is crew, and a site just if its role is site.
  "account_check",
  "account_check1",
  // A stored token is one account's, and never the admin's.
  "account_token_hash_key",
  "admin_has_no_stored_token",
  // No two crews have one name, and nor do two sites.
  "crew_name_key",
  "site_name_key",
  // A trip to a site is allowed at least an hour.
  "site_travel_hours_check",

  // ## Containers

  // No two have one name.
  "container_name_key",
  // A boat or a tank has a crew, and a truck has none.
  "only_trucks_have_no_crew",
  // The estimate is between zero and the liters, with its low no higher than its high.
  "oil_within_contents",
  // The liters fit, and a retired container has none.
  "contents_fit",
  "retired_is_empty",
  // The table journal_total adds up each container's unvoided entries. At the commit, the container
  // holds just that.
  "add_to_journal_total",
  "container_matches_journal",

  // ## Entries

  // An entry has the containers, load, ticket and sort of amount that its kind calls for, as the
  // step add_skims_and_decants gives them. Its liters are never negative.
  "entry_fits_its_kind",
  "entry_liters_check",
  // A ticket is used once on a container, whatever its case. A transfer's is used on its source.
  "ticket_counts_once",
  // No new entry leaves a container with both a collection and a move into it under one ticket,
  // unless one of them is voided.
  "slip_counts_once",
  // A new disputed sample changes neither end of the estimate.
  "dispute_changes_nothing",
  // A receipt is saved or voided only in the name of someone at its load's site.
  "receipt_is_its_sites",
  // An entry is never deleted. It's changed only by being voided, once.
  "entry_is_kept",
  "entry_is_only_voided",
  "void_changes_nothing_else",
  // A void says who made it, when and why.
  "void_is_whole",

  // ## Loads

  // The estimate is between zero and the liters, with its low no higher than its high.
  "oil_within_load",
  // What was received has liters, a low and a high, and no more oil than was sent.
  "receipt_is_whole",
  "receipt_adds_no_oil",
  // At the commit, a load has one dispatch, with the same truck, liters and oil, and is canceled
  // just if that's voided. It has arrived just as its one unvoided receipt says. A write that
  // breaks this is refused in the name of load_matches_dispatch or load_matches_receipt.
  "load_matches_journal",
  // A load isn't both canceled and received.
  "canceled_has_no_receipt",
  // A load is never deleted, and keeps its truck, site, liters, oil and time of dispatch. Its due
  // time only moves later, to at most 720 hours after the dispatch, and not while it has a receipt
  // or is canceled.
  "load_is_kept",
  "load_is_only_extended",
  // A load that's overdue by the commit can't be canceled, or get a due time that's still to come.
  "overdue_load_stays_in_view",
]
