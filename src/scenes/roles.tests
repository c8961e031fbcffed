// Who may call each route, including one that's added later.
import server/access_test { Customer }
import server/request_search
import server/scenarios { anonymous }
import server/test_db
import /src/fixtures { cleanout, draw, pour, rework, transfer }
import /src/main { with_server }
import ./calls {
  add_account, add_batch, add_bin, add_customer, add_lot, admin, minute, on_the_day, record,
  replace_with, ship, shipment_body, void, withdraw,
}
import ./plants { ship_everything, with_recall }

with main

test "an operator records, but doesn't correct others' records, withdraw or read a recall" {
  with_recall(() => {
    ship_everything()
    ana = add_account("Ana", :operator)
    for path in [
      "",
      "/L",
      "/L/batches",
      "/L/customers",
      "/L/extra-cleanout?bin=A&at={on_the_day("08:01")}",
    ] {
      expect admin().get("/recalls{path}").status() == 200
      expect ana.get("/recalls{path}").status() == 403
      expect anonymous().get("/recalls{path}").status() == 401
    }

    expect void("/movements/1", ana).status() == 403
    for path in ["/movements/1/replace", "/shipments/1/void", "/accounts"] {
      expect ana.post(path, "\{}").status() == 403
    }

    expect ana.put("/lots/L/weight", `{"grams":2000}`).status() == 403
    for path in ["/bins", "/lots", "/batches", "/customers", "/movements", "/shipments"] {
      expect ana.get(path).status() == 200
      expect anonymous().get(path).status() == 401 and anonymous().post(path, "\{}").status() == 401
    }
  })
}

// Adds an operator and a manager, and one of each kind of record and correction. Everyone
// shares one plant, so what the library calls a customer is only a shift.
fn set_up_shift(name: Str) -> Customer {
  (operator, manager) =
    (add_account("{name} operator", :operator), add_account("{name} manager", :manager))
  code = name.upper_ascii()
  for reply in [add_bin(code), add_lot(code, 1000), add_batch(code), add_customer(code)] {
    expect reply.status() == 201
  }

  expect add_bin("{code}-2").status() == 201
  for index, movement in [
    pour(code, code, 50),
    draw(code, code, 400),
    transfer(code, "{code}-2", 50),
    cleanout(code),
  ] {
    id = record(minute(index), movement, operator).int_at("id")
    expect replace_with(id, minute(10 + index), movement).status() == 201
  }

  expect record("08:14", pour(code, code, 1000), operator).status() == 409
  expect record("08:15", rework(code, "{code}-2", 10), operator).status() == 201

  expect void("/shipments/{ship(code, code, code, 10).int_at("id")}", manager).status() == 204
  expect void("/movements/{record("08:20", cleanout(code)).int_at("id")}", manager).status() == 204
  slip = record("08:21", cleanout(code), operator).int_at("id")
  expect void("/movements/{slip}", operator).status() == 204
  expect operator.post("/shipments", shipment_body(code, code, code, 10)).status() == 201
  expect withdraw(code, manager).status() == 201
  account = operator.get("/movements?bin={code}").int_at("items.0.recorded_by")
  Customer {
    people: [manager, operator],
    refused: [
      (
        operator,
        "/* except /bins /lots /batches /customers /movements /shipments /movements/:id/void",
      ),
    ],
    never_changes: [
      ([operator], "select account::text from account"),
      ([operator], "select recall::text from recall"),
      ([operator], "select grams from lot where code = {code}"),
      (
        [operator],
        "select id from movement where voided_at is not null and recorded_by <> {account}",
      ),
      ([operator], "select id from movement where replaces is not null"),
      ([operator], "select id from shipment where voided_at is not null"),
    ],
  }
}

test "every route, even a new one, keeps an operator to recording and a stranger out" {
  set_time_limit(5m)
  access_test.run(with_server, set_up_shift, [:shared("/*")], read_rows: test_db.rows)
}

test "no request makes the server panic or answer 500" (seed: request_search.Seed) {
  set_time_limit(5m)
  request_search.run(with_server, seed, set_up_shift, requests: 100)
}
