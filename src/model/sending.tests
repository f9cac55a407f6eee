// Sends a run's requests to the real server.
import codec
import json
import server/scenarios { Reply, TestClient }
import ../scene { admin }
import ./steps { Outcome, Place, Receipt, Record, Request, Shares }

// Returns a client for each Person.
pub fn set_up_server() -> List<TestClient> {
  crews = [scene.add_crew("bodo"), scene.add_crew("goi")]
  sites = [scene.add_site("onne"), scene.add_site("eleme")]
  for place in Place.all {
    _ = match place.crew {
      some(crew) => scene.add_tank(place.name, crews[crew.party_id - 1], place.capacity)
      none => scene.add_truck(place.name, place.capacity)
    }
  }

  [admin(), crews[0].client, crews[1].client, sites[0].client, sites[1].client]
}

// Many clients give a write and its retries one idempotency key, which mustn't change any answer.
fn post_with_key(client: TestClient, path: Str, body: Str) -> Reply {
  client.with_header("idempotency-key", codec.base64("{path}{body}")).post(path, body)
}

fn send_record(client: TestClient, record: Record) -> Reply {
  body = json.object().put("ticket", "T{record.ticket}")
  (route, filled) = match record.act {
    :collect(liters, none) => ("collections", body.put("liters", liters))
    :collect(liters, some(shares)) =>
      ("collections", with_shares(body, shares).put("liters", liters))
    :transfer(to, liters) => ("transfers", body.put("to_id", to.id()).put("liters", liters))
    :skim(to, liters, reading) =>
      ("skims", with_shares(body, reading.shares()).put("to_id", to.id()).put("liters", liters))
    :decant(to, liters, reading) =>
      ("decants", with_shares(body, reading.shares()).put("to_id", to.id()).put("liters", liters))
    :drain(liters) => ("drains", body.put("liters", liters))
    :lose(liters) => ("losses", body.put("liters", liters))
    :sample(shares) => ("samples", with_shares(body, shares))
    :reassess(shares, none) => ("reassessments", with_shares(body, shares))
    :reassess(shares, some(is_new_oil)) =>
      ("reassessments", with_shares(body, shares).put("is_new_oil", is_new_oil))
    :dispatch(site) => ("dispatches", body.put("site_id", site.party_id))
  }

  post_with_key(client, "/containers/{record.place.id()}/{route}", filled.finish())
}

fn with_shares(take body: json.Writer, shares: Shares) -> json.Writer {
  body.object("oil_percent", json.object().put("low", shares.low).put("high", shares.high))
}

fn send_receipt(client: TestClient, receipt: Receipt) -> Reply {
  var body = json.object().put("liters", receipt.liters)
  if receipt.replaces_id is some(id) { body = body.put("replaces_id", id) }
  post_with_key(client, "/loads/{receipt.load_id}/receipt", body.finish())
}

pub fn send(clients: [TestClient], request: Request) -> Outcome {
  reply = match request {
    :record(record) => send_record(clients[Int(record.by)], record)
    :void(by, id) => scene.void(clients[Int(by)], id)
    :confirm(receipt) => send_receipt(clients[Int(receipt.by)], receipt)
    :extend(by, load_id, hours) => scene.extend(clients[Int(by)], load_id, hours)
    :return_truck(place) => admin().post("/containers/{place.id()}/return", "")
    :set_retired(place, is_retired) => scene.set_retired(place.id(), is_retired)
    :wait(hours) => {
      scene.skip(1h * hours)
      return :accepted
    }
  }

  expect reply.status() < 500
  if reply.status() < 300 { return :accepted }
  if reply.status() != 409 { return :refused }
  Outcome.from_name(reply.text_at("code")) else :refused
}
