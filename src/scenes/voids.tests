// Voiding and replacing movements.
import json
import tasks
import server/scenarios { TestClient, anonymous, move_clock }
import /src/fixtures { cleanout, draw, pour, rework, transfer }
import /src/main
import ./calls {
  add_account, admin, minute, path_of, record, record_each, replace_with, ship, shipment_body,
  try_cleanout_at, void, withdraw,
}
import ./plants {
  b1_drawn, both_poured, p1_poured, ship_everything, with_paprika, with_plant, with_recall,
}
import ./replies {
  count_movements, is_too_heavy, marked_batches, quantities_at, stock_at, suspect_bins,
}

with main

// ## By a manager

test "a voided cleanout stays on record, and no longer clears anything" {
  with_recall(() => {
    path = "/movements/{record("08:35", cleanout("A")).int_at("id")}"
    expect marked_batches()[2] == "Z clear 0..0 of 600"
    expect void(path, add_account("Ana", :operator)).status() == 403
    expect void(path).status() == 204 and void(path).status() == 404
    expect marked_batches()[2] == "Z possibly_affected 0..400 of 600"
    expect admin().get("/movements").text_at("items.4.void_reason") == "Typo"

    // It doesn't take up a place in the history either.
    expect try_cleanout_at("A", "08:36").int_at("discarded_grams") == 50
  })
}

test "a shipped batch's draw can be replaced, but not taken away" {
  with_recall(() => {
    ship_everything()
    id = admin().get("/movements?batch=Z").int_at("items.0.id")
    expect void("/movements/{id}").status() == 409
    expect replace_with(id, "08:50", draw("A", "Z", 599)).status() == 409
    expect replace_with(id, "08:50", draw("Q", "Z", 600)).status() == 400
    expect marked_batches()[2] == "Z possibly_affected 0..400 of 600"

    expect replace_with(id, "08:50", draw("A", "Z", 610)).status() == 201
    expect marked_batches()[2] == "Z possibly_affected 0..400 of 610"
    expect admin().get("/movements?batch=Z").int_at("items.1.replaces") == id
  })
}

// ## By an operator

// Whether a void is refused with an error that has `why` in it, and changes nothing.
fn is_left_to_manager(path: Str, operator: TestClient, why: Str) -> Bool {
  before = operator.get("/movements").json_at("items")
  reply = void(path, operator)
  reply.status() == 403
    and reply.text_at("code") == "needs_manager"
    and reply.text_at("error").contains(why)
    and operator.get("/movements").json_at("items") == before
}

test "an operator takes back a pour into the wrong bin, which stays on record" {
  with_paprika(b1_drawn, ana => {
    ben = add_account("Ben", :operator)
    wrong = path_of(record("10:00", pour("P2", "A", 50_000), ana))
    expect record("10:00", pour("P2", "H", 50_000), ana).status() == 409
    expect ana.post("{wrong}/void", `{"reason":"Wrong bin"}`).status() == 204
    expect record("10:00", pour("P2", "H", 50_000), ana).status() == 201

    listed = ana.get("/movements?lot=P2")
    expect listed.int_at("items.size") == 2 and not listed.json_at("items.1").contains("void")
    expect listed.int_at("items.0.voided_by") == 2
    expect listed.text_at("items.0.voided_at").starts_with("2027-03-01T09:0")
    expect listed.text_at("items.0.void_reason") == "Wrong bin"
    for client in [ana, ben] { expect void(wrong, client).status() == 404 }
  })
}

test "an operator doesn't void another's movement, or a manager's replacement of their own" {
  with_paprika(b1_drawn, ana => {
    ben = add_account("Ben", :operator)
    expect is_left_to_manager("/movements/2", ben, "Another account")
    replaced = replace_with(2, "09:00", draw("A", "B1", 19_000))
    expect is_left_to_manager(path_of(replaced), ana, "Another account")
    expect void("/movements/2", ana).status() == 404
  })
}

test "an operator has 15 minutes from when a movement was recorded, and a manager has longer" {
  (first_age, second_age) = each((16m, 14m), (15m + 1s, 15m - 1s))
  with_paprika(b1_drawn, ana => {
    first = path_of(record("10:00", pour("P2", "H", 1000), ana))
    move_clock(first_age - second_age)
    second = path_of(record("10:05", pour("P2", "H", 1000), ana))
    move_clock(second_age)

    expect is_left_to_manager(first, ana, "more than 15 minutes ago")
    expect void(second, ana).status() == 204
    expect void(first, add_account("Cy", :manager)).status() == 204
    expect void(first, ana).status() == 404
  })
}

test "an operator doesn't void a draw that was shipped, or the shipment, or replace the draw" {
  is_withdrawn = each(false, true)
  with_paprika(b1_drawn, ana => {
    if is_withdrawn { expect withdraw("P1").status() == 201 }
    shipped = ana.post("/shipments", shipment_body("N1", "DELI", "B1", 15_000)).int_at("id")
    refused = void("/movements/2", ana)
    expect refused.status() == 409 and refused.contains("shipments would add up to more")
    expect void("/shipments/{shipped}", ana).status() == 403
    expect replace_with(2, "09:00", draw("A", "B1", 19_000), ana).status() == 403
    expect not ana.get("/movements").contains("voided_at")
  })
}

test "an operator takes back a rework, and not the draw that it needs" {
  with_paprika(b1_drawn, ana => {
    tipped = path_of(record("10:00", rework("B1", "H", 4000), ana))
    expect is_too_heavy(void("/movements/2", ana))
    expect void(tipped, ana).status() == 204 and withdraw("P1").status() == 201

    summary = admin().get("/recalls/P1")
    expect summary.json_at("reworks") == "[]"
    expect stock_at(summary, "affected_stock") == [0, 0, 20_000]
    expect suspect_bins("P1") == ["A"]
  })
}

test "an operator's void takes a reason, a token and a movement that exists" {
  with_paprika(b1_drawn, ana => {
    blank = ana.post("/movements/2/void", `{"reason":""}`)
    expect blank.status() == 400 and blank.text_at("field") == "reason"
    expect void("/movements/2", anonymous()).status() == 401
    expect void("/movements/999999", ana).status() == 404
  })
}

test "a void's reason has up to 2,000 characters, however many bytes those take" {
  with_paprika(p1_poured, withdrawn: ["P1"], ana => {
    path = "{path_of(record("09:00", cleanout("H"), ana))}/void"
    too_long = ana.post(path, json.object().put("reason", "é".repeat(2001)).finish())
    expect too_long.status() == 400 and too_long.text_at("field") == "reason"
    expect ana.post(path, json.object().put("reason", "é".repeat(2000)).finish()).status() == 204
  })
}

// ## By an operator, during a recall

test "an operator takes back a cleanout, which widens a recall" {
  with_paprika(b1_drawn, ana => {
    wrong = path_of(record("09:30", cleanout("A"), ana))
    record_each([("10:00", pour("P2", "A", 50_000)), ("11:00", draw("A", "B2", 40_000))], ana)
    expect withdraw("P1").status() == 201
    expect marked_batches(lot: "P1")[1] == "B2 clear 0..0 of 40000"
    expect void(wrong, ana).status() == 204
    expect marked_batches(lot: "P1")[1] == "B2 possibly_affected 0..25000 of 40000"
  })
}

test "during a recall, an operator takes back what couldn't have carried the lot" {
  with_paprika(both_poured, withdrawn: ["P1"], ana => {
    [moved, drawn, cleaned, drawn_later] = [
      ("08:30", transfer("H", "A", 1000)),
      ("09:00", draw("H", "B1", 1000)),
      ("09:30", cleanout("A")),
      ("10:00", draw("A", "B2", 100)),
    ].map(((time, slip)) => path_of(record(time, slip, ana))) else panic("there are four")

    for path in [drawn_later, cleaned, drawn, moved, "/movements/1"] {
      expect void(path, ana).status() == 204
    }

    expect suspect_bins("P1") == ["A"]
  })
}

test "an operator's void of a draw from a clean bin leaves a recalled batch lighter" {
  with_paprika(p1_poured, withdrawn: ["P1"], ana => {
    record_each([("07:00", pour("P2", "H", 50_000)), ("09:00", draw("A", "B1", 20_000))], ana)
    clean = path_of(record("09:10", draw("H", "B1", 30_000), ana))
    expect marked_batches(lot: "P1") == ["B1 certainly_affected 20000..20000 of 50000"]
    expect stock_at(admin().get("/recalls/P1"), "affected_stock") == [0, 0, 50_000]

    expect void(clean, ana).status() == 204
    expect marked_batches(lot: "P1") == ["B1 certainly_affected 20000..20000 of 20000"]
    expect stock_at(admin().get("/recalls/P1"), "affected_stock") == [0, 0, 20_000]
  })
}

test "it takes a manager to void any step of a withdrawn lot's way to a batch" {
  with_paprika(b1_drawn, ana => {
    record_each(
      [
        ("10:00", rework("B1", "H", 4000)),
        ("10:30", cleanout("A")),
        ("11:00", transfer("H", "A", 4000)),
        ("12:00", draw("A", "B2", 4000)),
      ],
      ana,
    )
    expect withdraw("P1").status() == 201
    for id in [1, 3, 5, 6] {
      expect is_left_to_manager("/movements/{id}", ana, "narrow a recall")
    }

    // Once a manager has taken B2 out, the steps that led to it still made their bins suspect.
    expect void("/movements/6").status() == 204
    for id in [5, 3, 2] {
      expect is_left_to_manager("/movements/{id}", ana, "narrow a recall")
      expect void("/movements/{id}").status() == 204
    }
  })
}

test "it takes a manager to void what made a bin suspect, even before any draw" {
  with_paprika(both_poured, withdrawn: ["P1"], ana => {
    expect is_left_to_manager("/movements/2", ana, "narrow a recall")
    moved = path_of(record("08:30", transfer("A", "H", 5000), ana))
    expect is_left_to_manager(moved, ana, "narrow a recall")
    expect suspect_bins("P1") == ["A", "H"]

    expect record("09:00", draw("H", "B1", 20_000), ana).status() == 201
    expect marked_batches(lot: "P1") == ["B1 possibly_affected 0..5000 of 20000"]
    expect void(moved).status() == 204
    expect marked_batches(lot: "P1") == ["B1 clear 0..0 of 20000"]
  })
}

test "it takes a manager to void a draw or a rework of a withdrawn lot, even if no limit would fall" {
  with_paprika(both_poured, withdrawn: ["P1"], ana => {
    first = path_of(record("09:00", draw("A", "B1", 25_000), ana))
    second = path_of(record("09:10", draw("A", "B1", 100), ana))
    expect is_left_to_manager(second, ana, "narrow a recall")
    tipped = path_of(record("10:00", rework("B1", "H", 1000), ana))
    expect is_left_to_manager(tipped, ana, "narrow a recall")
    expect is_too_heavy(void(first, ana))
  })
}

test "a void needs a manager for whichever withdrawn lot its movement could have carried" {
  with_paprika(b1_drawn, withdrawn: ["P1", "P2"], ana => {
    expect void(path_of(record("10:00", draw("H", "B1", 10), ana)), ana).status() == 204
    for (time, slip) in [
      ("10:00", pour("P2", "H", 50_000)),
      ("10:10", draw("H", "B2", 10)),
      ("10:20", transfer("A", "H", 10)),
    ] {
      expect is_left_to_manager(path_of(record(time, slip, ana)), ana, "narrow a recall")
    }
  })
}

// A is cleaned out at minutes 10, 20 and 30, and feeds B at 5, 25 and 35, by way of a transfer or
// of batch X. So it feeds nothing between the first two cleanouts.
test "a void needs a manager just if the lot was in a source when that fed the bin" {
  (poured_at, status) = each((1, 403), (6, 204), (15, 204), (21, 403), (26, 204), (31, 403))
  is_reworked = each(false, true)
  with_plant(() => {
    ana = add_account("Ana", :operator)
    for at in [10, 20, 30] { expect record(minute(at), cleanout("A")).status() == 201 }
    for at in [5, 25, 35] {
      fed = if is_reworked { draw("A", "X", 1) } else { transfer("A", "B", 1) }
      expect record(minute(at), fed).status() == 201
    }

    if is_reworked { expect record("08:40", rework("X", "B", 1)).status() == 201 }
    expect record(minute(poured_at), pour("L", "A", 10)).status() == 201
      and withdraw("L").status() == 201
    expect void(path_of(record("08:50", draw("B", "Y", 1), ana)), ana).status() == status
  })
}

// ## Races and failures

test "a draw isn't voided while it's being shipped" {
  with_plant(() => {
    id = record("08:01", draw("A", "X", 100)).int_at("id")
    statuses = simulate(only: [], () => tasks.map_index(2, i => {
      if i == 0 { void("/movements/{id}").status() } else { ship("N", "DELI", "X", 50).status() }
    }))

    expect statuses == [204, 409] or statuses == [409, 201]
  })
}

test "of an operator's void and a manager's void or a shipment that races it, one is kept" {
  is_shipment = each(false, true)
  with_paprika(b1_drawn, ana => {
    statuses = simulate(only: [], () => tasks.map_index(2, i => {
      if i == 0 { return void("/movements/2", ana).status() }
      if is_shipment {
        ship("N1", "DELI", "B1", 10).status()
      } else {
        void("/movements/2").status()
      }
    }))

    expect if is_shipment {
      statuses == [204, 409] or statuses == [409, 201]
    } else {
      statuses.sorted() == [204, 404]
        and ana.get("/movements").int_at("items.1.voided_by")
          == if statuses[0] == 204 { 2 } else { 1 }
    }
  })
}

test "operators' voids that race are both refused, if each draw could have carried a withdrawn lot" {
  with_paprika(b1_drawn, withdrawn: ["P1"], ana => {
    ben = add_account("Ben", :operator)
    operators = [ana, ben]
    paths = [0, 1].map(i => path_of(record("10:0{i}", draw("A", "B2", 25_000), operators[i])))
    statuses =
      simulate(only: [], () => tasks.map_index(2, i => void(paths[i], operators[i]).status()))
    expect statuses == [403, 403]
    expect marked_batches(lot: "P1")[1].ends_with("..25000 of 50000")
  })
}

test "of two replacements that race, one is kept" {
  with_plant(() => {
    id = record("08:01", pour("L", "A", 1000)).int_at("id")
    statuses =
      tasks.map_index(2, i => replace_with(id, minute(2 + i), pour("L", "B", 400)).status())
    expect statuses.sorted() == [201, 404] and count_movements() == 2
  })
}

test "a report never sees the gap between a pour and its replacement" {
  with_recall(() => {
    id = admin().get("/movements?lot=L").int_at("items.0.id")
    simulate(only: [], () => {
      _ = tasks.map_index(3, i => if i == 0 {
        expect replace_with(id, "08:20", pour("L", "A", 390)).status() == 201
      } else {
        expect admin().get("/recalls/L").int_at("poured_grams") is 390 | 400
      })
    })
  })
}

test "an operator's void that's retried gets its first answer, even after the 15 minutes" {
  with_paprika(b1_drawn, ana => {
    client = ana.with_header("idempotency-key", "k")
    _ = simulate(only: [:lost_reply], () => void("/movements/2", client))
    expect void("/movements/2", client).status() == 204
    move_clock(16m)
    expect void("/movements/2", client).status() == 204
  })
}

test "whatever fails, a shipment and a replacement that are retried each count once" {
  with_recall(() => {
    id = admin().get("/movements?lot=L").int_at("items.0.id")
    (packer, manager) =
      (admin().with_header("idempotency-key", "s"), admin().with_header("idempotency-key", "r"))
    body = shipment_body("N1", "DELI", "Z", 10)
    simulate(() => {
      _ = packer.post("/shipments", body)
      _ = replace_with(id, "08:20", pour("L", "A", 390), manager)
    })

    expect admin().get("/recalls/L").int_at("poured_grams") is 390 | 400
    expect packer.post("/shipments", body).status() == 201
    expect replace_with(id, "08:20", pour("L", "A", 390), manager).status() == 201
    expect admin().get("/recalls/L").int_at("poured_grams") == 390 and count_movements() == 7
    expect quantities_at(admin().get("/recalls/L/customers"), "items.0") == (0, 10, 10)
  })
}
