import keys
import sql
import server/scenarios
import server/test_db
import ./scene { with_server }

with scenarios
with Keys, keys.KeyChecks = scene.fake_keys()

// Returns why the statement was refused, or none if it was accepted.
fn refusal(statement: sql.Statement) -> Text? {
  with db.Pool = db.new_pool(), db.Db = test_db.of_scene() {
    db.transaction(tx => tx.execute(statement)) catch e { return "{e.detail()}" }
  }

  none
}

fn expect_stopped_by(rule: Str, statement: sql.Statement) {
  expect refusal(statement) is some(reason) and reason.contains(rule)
}

test "the database refuses a write that breaks a rule, whoever sends it" {
  with_server(() => {
    onne = scene.add_site("Onne")
    _ = scene.confirm(onne, scene.set_up_camp().haul(500, onne), 500)
    expect refusal("update container set name = 'Renamed' where id = 1") is none

    expect_stopped_by("oil_within_contents", "update container set oil_high = liters + 1")
    expect_stopped_by("oil_within_contents", "update container set oil_low = -1")
    expect_stopped_by("contents_fit", "update container set liters = capacity_liters + 1")
    expect_stopped_by("receipt_adds_no_oil", "update load set received_oil_high = oil_high + 1")
    expect_stopped_by("load_stays_as_sent", "update load set due_at = due_at + interval '1 day'")
    expect_stopped_by("entry_is_only_voided", "update entry set liters = liters + 1")
    expect_stopped_by("entry_is_kept", "delete from entry")
  })
}
