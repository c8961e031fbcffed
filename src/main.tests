// These tests run the real server beside an empty database, on a simulated network and clock.
import json
import keys { FakeKeys }
import server/db { Schema }
import server/scenarios { Reply, TestClient, anonymous, as_user }
import server/test_db

with scenarios

const admin_token: Str = "the admin's token for tests"

// The test database accepts any client, so its password is empty.
with Keys, KeyChecks =
  FakeKeys.with_keys([("DATABASE_URL", "".bytes), ("ADMIN_TOKEN", admin_token.bytes)])

fn with_server(scene: fn()) { test_db.run(main, database.Migrations.steps, scene) }

fn with_token(name: Str, token: Str) -> TestClient {
  as_user(name).with_header("authorization", "Bearer {token}")
}

fn admin() -> TestClient { with_token("admin", admin_token) }

fn add_account(name: Str, role: Role) -> TestClient {
  body = json.object().put("name", name).put("role", role).finish()
  id = admin().post("/accounts", body).int_at("id")
  with_token(name, admin().post("/accounts/{id}/token", "").text_at("token"))
}

// ## Accounts

test "only a manager hands out tokens, and a new token ends the last one" {
  with_server(() => {
    ann = add_account("ann", :operator)
    expect ann.get("/bins").status() == 200 and anonymous().get("/bins").status() == 401
    expect ann.post("/accounts/2/token", "").status() == 403
    expect add_account("bo", :manager).post("/accounts/2/token", "").status() == 201
    expect ann.get("/bins").status() == 401
  })
}

// ## Registers

fn add_bin(code: Str) -> Reply {
  admin().post("/bins", json.object().put("code", code).put("name", "Bin {code}").finish())
}

fn add_lot(code: Str, grams: Int) -> Reply {
  body = json.object().put("code", code).put("ingredient", "paprika").put("supplier", "Vega")
  admin().post("/lots", body.put("grams", grams).finish())
}

fn add_batch(code: Str) -> Reply {
  admin().post("/batches", json.object().put("code", code).put("product", "Rub").finish())
}

test "a bin is registered once, under one spelling" {
  with_server(() => {
    expect add_bin("A").status() == 201
    expect add_bin("A").text_at("code") == "code_taken"
    expect add_bin("a").status() == 400
    expect admin().get("/bins").json_at("items") == `[{"code":"A","name":"Bin A"}]`
  })
}

test "a lot is registered once, with a weight that's in range" {
  with_server(() => {
    for grams in [-1, 0, 1_000_000_001] { expect add_lot("L", grams).status() == 400 }
    expect add_lot("L", 100).status() == 201 and add_lot("L", 5).status() == 409
    expect admin().get("/lots").json_at("items")
      == `[{"code":"L","ingredient":"paprika","supplier":"Vega","grams":100}]`
  })
}

test "batches are listed a page at a time, in order of their codes" {
  with_server(() => {
    for code in ["B2", "B1"] { expect add_batch(code).status() == 201 }
    expect add_batch("B1").status() == 409
    first = admin().get("/batches?limit=1")
    expect first.json_at("items") == `[{"code":"B1","product":"Rub"}]`
    expect admin().get("/batches?after={first.text_at("next")}").text_at("items.0.code") == "B2"
  })
}
