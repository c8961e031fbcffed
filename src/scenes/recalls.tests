// Withdrawing a lot, and the reports on it.
import /src/fixtures { cleanout, draw, pour, transfer }
import /src/main
import ./calls {
  add_account, add_lot, admin, record, record_each, ship, shipment_body, void, withdraw,
}
import ./plants {
  b1_drawn, p1_poured, ship_everything, with_paprika, with_plant, with_recall, with_rework,
}
import ./replies {
  batch_stocks, in_summary, marked_batches, quantities_at, shortfall, status_of_b1, stock_at,
}

with main

test "a manager withdraws a registered lot, once" {
  with_plant(() => {
    expect admin().get("/recalls/L").status() == 404
    expect withdraw("L", add_account("Ana", :operator)).status() == 403
    expect withdraw("Q").status() == 400
    expect withdraw("L").status() == 201 and withdraw("L").status() == 409
    expect admin().get("/recalls").text_at("items.0.reason") == "Salmonella"
    expect admin().get("/recalls/M").status() == 404

    // No batch has a draw yet.
    expect marked_batches().is_empty()
    expect admin().get("/recalls/L").int_at("totals.clear.batches") == 0
  })
}

test "a recall marks each batch" {
  with_recall(() => {
    expect marked_batches() == [
      "X clear 0..0 of 200",
      "Y certainly_affected 350..400 of 450",
      "Z possibly_affected 0..400 of 600",
    ]
    expect marked_batches("?status=clear") == ["X clear 0..0 of 200"]

    summary = admin().get("/recalls/L")
    expect summary.int_at("poured_grams") == 400 and summary.int_at("unpoured_grams") == 600
    for (status, grams) in [
      ("clear", 200),
      ("certainly_affected", 450),
      ("possibly_affected", 600),
    ] {
      expect summary.int_at("totals.{status}.batches") == 1
      expect summary.int_at("totals.{status}.grams") == grams
    }
  })
}

test "a bin is listed as suspect, even with no balance, until it's cleaned out" {
  with_recall(() => {
    expect record("08:55", draw("A", "Z", 150)).status() == 201
    expect admin().get("/recalls/L").json_at("suspect_bins")
      == `[{"bin":"A","balance_grams":0,"at_most_grams":400}]`
    expect record("08:56", cleanout("A")).status() == 201
    expect admin().get("/recalls/L").json_at("suspect_bins") == "[]"
  })
}

test "records that come after the withdrawal widen the recall" {
  with_recall(() => {
    expect record("08:05", transfer("B", "A", 50)).status() == 201
    expect marked_batches()[0] == "X clear 0..0 of 200"
    expect record("08:04", pour("L", "B", 20)).status() == 201
    expect marked_batches()[0] == "X possibly_affected 0..20 of 200"
  })
}

test "an operator's late pour can make a certainly affected batch only possibly affected" {
  with_paprika(p1_poured, withdrawn: ["P1"], ana => {
    expect record("09:00", draw("A", "B1", 20_000), ana).status() == 201
    expect ana.post("/shipments", shipment_body("N1", "DELI", "B1", 10_000)).status() == 201
    expect status_of_b1() == "certainly_affected"
    expect quantities_at(admin().get("/recalls/P1/customers"), "items.0") == (10_000, 0, 10_000)

    expect record("08:30", pour("P2", "A", 20_000), ana).status() == 201
    expect marked_batches(lot: "P1") == ["B1 possibly_affected 0..20000 of 20000"]
    expect quantities_at(admin().get("/recalls/P1/customers"), "items.0") == (0, 10_000, 10_000)
  })
}

test "movements of two bins at one moment give the same limits, whichever is entered first" {
  tied = [pour("L", "B", 10), draw("A", "X", 100)]
  first = each(0, 1)
  with_plant(() => {
    record_each([
      ("08:30", draw("A", "X", 100)),
      ("08:20", pour("L", "A", 10)),
      ("08:10", pour("M", "A", 900)),
    ])
    expect record("08:40", tied[first]).status() == 201
      and record("08:40", tied[1 - first]).status() == 201
    expect withdraw("L").status() == 201
    expect marked_batches() == ["X possibly_affected 0..10 of 200"]
  })
}

test "a recall gives each customer's quantities, and a limit for each shipment" {
  with_recall(() => {
    ship_everything()
    reply = admin().get("/recalls/L/customers")
    expect reply.int_at("items.size") == 2 and reply.text_at("items.0.name") == "DELI Ltd"
    expect quantities_at(reply, "items.0") == (50, 100, 150)
    expect quantities_at(reply, "items.1") == (0, 500, 400)
    expect reply.json_at("items.1.shipments")
      == `[{"id":4,"note":"N3","shipped_on":"2027-03-01",`
        + `"batch":"Z","batch_status":"possibly_affected","grams":500,"at_most_grams":400}]`
  })
}

test "a recall accounts for each gram as shipped, reworked or on hand" {
  with_rework((_, _) => {
    expect ship("N1", "DELI", "B1", 15_000).status() == 201
    expect ship("N1", "DELI", "B3", 9000).status() == 201
    expect batch_stocks("P1") == [[15_000, 4000, 1000], [0, 0, 10_000], [9000, 0, 3000]]
    expect stock_at(admin().get("/recalls/P1"), "affected_stock") == [24_000, 4000, 4000]
    expect quantities_at(admin().get("/recalls/P1/customers"), "items.0") == (15_000, 9000, 19_000)

    expect add_lot("P3", 10).status() == 201 and withdraw("P3").status() == 201
    expect stock_at(admin().get("/recalls/P3"), "affected_stock") == [0, 0, 0]
    expect batch_stocks("P3") == batch_stocks("P1")
  })
}

// ## Shortfalls

test "the summary lists what took more than its bin had, until the records are put right" {
  with_paprika(b1_drawn, withdrawn: ["P1"], _ => {
    last = record("12:00", draw("H", "B3", 2000)).int_at("id")
    expect record("11:00", draw("H", "B2", 8000)).status() == 201
    moved = record("10:00", transfer("A", "H", 8000)).int_at("id")
    short_draw = shortfall(last, "12:00", "H", "B3", 2000)
    expect in_summary("P1", "shortfalls")
      == [shortfall(moved, "10:00", "A", none, 3000), short_draw]

    expect record("09:30", pour("P2", "A", 3000)).status() == 201
    expect in_summary("P1", "shortfalls") == [short_draw]
    expect void("/movements/{last}").status() == 204
    expect in_summary("P1", "shortfalls").is_empty()
  })
}

test "shortfalls of one moment go by id, and are listed for a lot that never reached their bins" {
  with_paprika(b1_drawn, withdrawn: ["P2"], _ => {
    expect record("07:00", draw("H", "B2", 1)).int_at("id") == 3
    expect record("07:00", draw("A", "B3", 2)).int_at("id") == 4
    expect in_summary("P2", "shortfalls")
      == [shortfall(3, "07:00", "H", "B2", 1), shortfall(4, "07:00", "A", "B3", 2)]
  })
}
