// The requests that scenes send. Each is the admin's, unless it's given another client.
import json
import sql
import server/db { Db }
import server/scenarios { Reply, TestClient, as_user }
import server/test_db
import /src/access { Role }
import /src/main { admin_token }
import /src/movement { Movement }

// ## Callers

pub fn with_token(name: Str, token: Str) -> TestClient {
  as_user(name).with_header("authorization", "Bearer {token}")
}

pub fn admin() -> TestClient { with_token("admin", admin_token) }

pub fn add_account(name: Str, role: Role) -> TestClient {
  body = json.object().put("name", name).put("role", role).finish()
  id = admin().post("/accounts", body).int_at("id")
  with_token(name, admin().post("/accounts/{id}/token", "").text_at("token"))
}

// ## Registers

pub fn add_bin(code: Str) -> Reply {
  admin().post("/bins", json.object().put("code", code).put("name", "Bin {code}").finish())
}

pub fn add_lot(code: Str, grams: Int) -> Reply {
  body = json.object().put("code", code).put("ingredient", "paprika").put("supplier", "Vega")
  admin().post("/lots", body.put("grams", grams).finish())
}

pub fn add_batch(code: Str) -> Reply {
  admin().post("/batches", json.object().put("code", code).put("product", "Rub").finish())
}

pub fn add_customer(code: Str) -> Reply {
  admin().post("/customers", json.object().put("code", code).put("name", "{code} Ltd").finish())
}

// ## Movements

// Tests give a time such as "08:30". It's on this day, which is before a scene's clock starts.
pub fn on_the_day(time: Str) -> Text { "2026-05-04T{time}:00Z" }

// For a time that's worked out or drawn.
pub fn minute(number: Int) -> Text { "08:{number.zero_pad(2)}" }

pub fn movement_body(at: Str, movement: Movement) -> Text {
  "\{\"at\":\"{at}\",{json.encode(movement).trim_prefix("\{")}"
}

pub fn record(time: Str, movement: Movement, client: TestClient = admin()) -> Reply {
  client.post("/movements", movement_body(on_the_day(time), movement))
}

pub type Timed = (Str, Movement)

// Enters them in the order that they're given, whatever their times.
pub fn record_each(movements: [Timed], client: TestClient = admin()) {
  for (time, movement) in movements { expect record(time, movement, client).status() == 201 }
}

// ## Shipments

pub fn shipment_body(note: Str, customer: Str, batch: Str, grams: Int) -> Text {
  body = json.object().put("note", note).put("customer", customer).put("batch", batch)
  body.put("grams", grams).put("shipped_on", "2027-03-01").finish()
}

pub fn ship(note: Str, customer: Str, batch: Str, grams: Int) -> Reply {
  admin().post("/shipments", shipment_body(note, customer, batch, grams))
}

// ## Corrections

pub fn path_of(added: Reply) -> Text { "/movements/{added.int_at("id")}" }

pub fn void(path: Str, client: TestClient = admin()) -> Reply {
  client.post("{path}/void", `{"reason":"Typo"}`)
}

pub fn replace_with(id: Int, time: Str, movement: Movement, client: TestClient = admin()) -> Reply {
  replace_with_body(id, movement_body(on_the_day(time), movement), client)
}

pub fn replace_with_body(id: Int, new: Str, client: TestClient = admin()) -> Reply {
  replacement = json.decode<json.RawJson>(new)
  body = json.object().put("reason", "Typo").put("replacement", replacement).finish()
  client.post("/movements/{id}/replace", body)
}

// ## Recalls

pub fn withdraw(lot: Str, client: TestClient = admin()) -> Reply {
  client.post("/recalls", json.object().put("lot", lot).put("reason", "Salmonella").finish())
}

pub fn try_cleanout_at(bin: Str, time: Str, lot: Str = "L") -> Reply {
  admin().get("/recalls/{lot}/extra-cleanout?bin={bin}&at={on_the_day(time)}")
}

// ## Going round the server

// Sends a statement as another program might.
pub fn is_accepted(statement: Sql) -> Bool {
  with db.Pool = db.new_pool(), Db = test_db.of_scene() {
    db.transaction(tx => tx.execute(db.unchecked(statement))) catch _ { return false }
  }

  true
}
