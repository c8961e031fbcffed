// Which of an operator's cleanouts need a manager.
import tasks
import /src/fixtures { cleanout, draw, pour, rework, transfer }
import /src/main
import ./calls { add_account, admin, record, record_each, void }
import ./plants { b1_drawn, p1_poured, with_paprika, with_rework }
import ./replies { count_movements, marked_batches, status_of_b1, suspect_bins }

with main

test "it takes a manager to record a cleanout that clears a recalled batch" {
  with_paprika(b1_drawn, withdrawn: ["P1"], ana => {
    refused = record("08:30", cleanout("A"), ana)
    expect refused.status() == 403 and refused.text_at("error").contains("manager has to record")
    expect count_movements() == 2 and status_of_b1() == "certainly_affected"
    expect admin().get("/recalls/P1").json_at("shortfalls") == "[]"

    expect record("08:30", cleanout("A"), add_account("Ben", :manager)).status() == 201
    expect status_of_b1() == "clear"
    expect admin().get("/recalls/P1").json_at("shortfalls")
      == `[{"id":2,"at":"2026-05-04T09:00:00.000Z","bin":"A","batch":"B1","short_grams":20000}]`
  })
}

test "a cleanout needs a manager for whichever lot is withdrawn, and for no other" {
  cases: List<(List<Str>, Int)> = [
    ([], 201),
    (["P2"], 201),
    (["P1", "P2"], 403),
    (["P2", "P1"], 403),
  ]
  (withdrawn, status) = cases[each(0..4)]
  with_paprika(b1_drawn, withdrawn, ana => {
    expect record("08:30", cleanout("A"), ana).status() == status
  })
}

test "an operator records a cleanout from before the lot came, or after the last draw" {
  with_paprika(b1_drawn, withdrawn: ["P1"], ana => {
    for time in ["07:00", "10:00"] { expect record(time, cleanout("A"), ana).status() == 201 }
    expect status_of_b1() == "certainly_affected"
    expect admin().get("/recalls/P1").json_at("suspect_bins") == "[]"
  })
}

test "a cleanout needs a manager before a transfer, and in a bin that one made suspect" {
  with_paprika(b1_drawn, withdrawn: ["P1"], ana => {
    expect record("10:00", transfer("A", "H", 5000)).status() == 201
    id = record("11:00", draw("H", "B2", 5000)).int_at("id")
    expect record("09:30", cleanout("A"), ana).status() == 403
    expect record("10:30", cleanout("H"), ana).status() == 403
    expect record("09:30", cleanout("H"), ana).status() == 201
    expect void("/movements/{id}").status() == 204
    expect record("10:30", cleanout("H"), ana).status() == 201
  })
}

test "a cleanout needs no manager for a draw that's after the bin's next one" {
  with_paprika(b1_drawn, withdrawn: ["P1"], ana => {
    expect record("10:00", cleanout("A")).status() == 201
    expect record("11:00", pour("P2", "A", 1000)).status() == 201
    expect record("12:00", draw("A", "B2", 1000)).status() == 201
    expect record("09:30", cleanout("A"), ana).status() == 201
  })
}

test "a late cleanout needs no manager if it's entered before the draw that follows it" {
  is_entered_first = each(true, false)
  with_paprika(p1_poured, withdrawn: ["P1"], ana => {
    expect record("10:00", pour("P2", "A", 50_000), ana).status() == 201
    if is_entered_first {
      record_each([("09:00", cleanout("A")), ("11:00", draw("A", "B1", 40_000))], ana)
      expect status_of_b1() == "clear" and suspect_bins("P1").is_empty()
    } else {
      expect record("11:00", draw("A", "B1", 40_000), ana).status() == 201
      refused = record("09:00", cleanout("A"), ana)
      expect refused.status() == 403 and refused.text_at("code") == "needs_manager"
      expect marked_batches(lot: "P1") == ["B1 possibly_affected 0..25000 of 40000"]
    }
  })
}

test "a voided cleanout or pour doesn't count toward needing a manager" {
  with_paprika(b1_drawn, withdrawn: ["P1"], ana => {
    expect record("12:00", draw("A", "B2", 1000)).status() == 201
    expect void("/movements/{record("10:00", cleanout("A")).int_at("id")}").status() == 204
    for time in ["09:30", "11:00"] { expect record(time, cleanout("A"), ana).status() == 403 }

    expect void("/movements/1").status() == 204  // That's the pour.
    expect record("08:30", cleanout("A"), ana).status() == 201
  })
}

test "an operator's cleanout needs a manager in a bin that a rework made suspect" {
  with_rework((ana, id) => {
    expect record("11:30", cleanout("H"), ana).text_at("code") == "needs_manager"
    expect record("10:45", cleanout("H"), ana).status() == 201

    // B2 is clear, and B3 has the lot only by way of B1.
    record_each([("13:00", rework("B2", "K", 100)), ("14:00", rework("B3", "K", 100))], ana)
    expect record("15:00", transfer("K", "A", 100), ana).status() == 201
    expect record("13:30", cleanout("K"), ana).status() == 201
    expect record("14:30", cleanout("K"), ana).status() == 403

    expect void("/movements/{id}").status() == 204
    expect record("14:30", cleanout("K"), ana).status() == 201
  })
}

test "a cleanout at another movement's time is judged as if it came just after that" {
  with_paprika(b1_drawn, withdrawn: ["P1"], ana => {
    expect record("08:00", cleanout("A"), ana).status() == 403
    expect record("09:00", cleanout("A"), ana).status() == 409
    expect record("08:30", cleanout("A")).status() == 201
    expect record("08:30", cleanout("A"), ana).status() == 409
  })
}

test "operators' late cleanouts that race are each judged as they would be alone" {
  with_paprika(b1_drawn, withdrawn: ["P1"], ana => {
    expect record("11:00", draw("H", "B2", 10)).status() == 201
    wanted = [("07:00", "A"), ("08:30", "A"), ("10:00", "A"), ("10:00", "H")]
    statuses = simulate(only: [], () => tasks.map_index(4, i => {
      record(wanted[i].0, cleanout(wanted[i].1), ana).status()
    }))

    expect statuses == [201, 403, 201, 201] and status_of_b1() == "certainly_affected"
  })
}
