// The registers of bins, lots, batches and customers.
import json
import tasks
import /src/fixtures { pour }
import /src/main { with_server }
import ./calls { add_batch, add_bin, add_customer, add_lot, admin, record }
import ./plants { with_plant, with_recall }

with main

test "a bin is registered once, under one spelling" {
  with_server(() => {
    expect add_bin("A").status() == 201
    expect add_bin("A").text_at("code") == "code_taken"
    expect add_bin("a").status() == 400
    expect admin().get("/bins").json_at("items") == `[{"code":"A","name":"Bin A"}]`
  })
}

test "a name has up to 200 characters, however many bytes those take" {
  with_server(() => {
    [too_long, longest] = [201, 200].map(count => {
      admin().post("/bins", json.object().put("code", "A").put("name", "é".repeat(count)).finish())
    }) else panic("there are two")

    expect too_long.status() == 400 and too_long.text_at("field") == "name"
    expect longest.status() == 201
  })
}

test "a lot is registered once, with a weight that's in range" {
  with_server(() => {
    for grams in [-1, 0, 1_000_000_001] { expect add_lot("L", grams).status() == 400 }
    expect add_lot("L", 100).status() == 201 and add_lot("L", 5).status() == 409
    expect admin().get("/lots").json_at("items")
      == `[{"code":"L","ingredient":"paprika","supplier":"Vega","grams":100}]`
  })
}

test "batches are listed a page at a time, in order of their codes" {
  with_server(() => {
    for code in ["B2", "B1"] { expect add_batch(code).status() == 201 }
    expect add_batch("B1").status() == 409
    first = admin().get("/batches?limit=1")
    expect first.json_at("items") == `[{"code":"B1","product":"Rub"}]`
    expect admin().get("/batches?after={first.text_at("next")}").text_at("items.0.code") == "B2"
  })
}

test "a customer is registered once" {
  with_server(() => {
    expect add_customer("DELI").status() == 201 and add_customer("DELI").status() == 409
    expect admin().get("/customers").json_at("items") == `[{"code":"DELI","name":"DELI Ltd"}]`
  })
}

test "a lot's weight can be corrected, but not to less than was poured" {
  with_recall(() => {
    expect admin().put("/lots/L/weight", `{"grams":399}`).status() == 409
    expect admin().put("/lots/Q/weight", `{"grams":400}`).status() == 404
    expect record("08:55", pour("L", "B", 601)).status() == 409
    expect admin().put("/lots/L/weight", `{"grams":1001}`).int_at("grams") == 1001
    expect record("08:55", pour("L", "B", 601)).status() == 201
  })
}

test "a lot's weight isn't lowered while it's being poured" {
  with_plant(() => {
    statuses = simulate(only: [], () => tasks.map_index(2, i => {
      if i == 0 {
        admin().put("/lots/L/weight", `{"grams":100}`).status()
      } else {
        record("08:01", pour("L", "A", 101)).status()
      }
    }))

    expect statuses == [200, 409] or statuses == [409, 201]
  })
}
