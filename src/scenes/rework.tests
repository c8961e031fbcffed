// Tipping some of a batch back into a bin.
import json
import tasks
import /src/fixtures { draw, pour, rework }
import /src/main
import /src/movement { Movement }
import ./calls { admin, record, record_each, replace_with, ship, void, withdraw }
import ./plants { with_b1_packed, with_plant, with_rework }
import ./replies {
  batch_stocks, count_movements, in_summary, is_out_of_order, is_too_heavy, items_at,
  marked_batches, marked_rework,
}

with main

// ## How it spreads a recall

test "a rework takes a recall on to the next batch from its bin, until it's voided" {
  with_rework(each(false, true), (_, id) => {
    expect marked_batches(lot: "P1") == [
      "B1 certainly_affected 20000..20000 of 20000",
      "B2 clear 0..0 of 10000",
      "B3 possibly_affected 0..4000 of 12000",
    ]

    summary = admin().get("/recalls/P1")
    expect summary.json_at("suspect_bins")
      == `[{"bin":"H","balance_grams":12000,"at_most_grams":4000}]`
    expect summary.int_at("poured_grams") == 25_000 and summary.json_at("shortfalls") == "[]"
    expect in_summary("P1", "reworks") == [marked_rework(id, "11:00", "B1", "H", 4000, 4000)]

    expect void("/movements/{id}").status() == 204
    expect marked_batches(lot: "P1")[2] == "B3 clear 0..0 of 12000"
    expect admin().get("/recalls/P1").json_at("reworks") == "[]"
  })
}

test "a rework is listed under its batch and its bin, and under no lot" {
  with_rework((ana, _) => {
    for (query, path) in [("batch=B1", "items.1"), ("bin=H", "items.2")] {
      entry = ana.get("/movements?{query}").json_at(path)
      expect json.try_decode<Movement>(entry) == rework("B1", "H", 4000)
    }

    for query in ["lot=P1", "batch=B3", "bin=A"] {
      expect not ana.get("/movements?{query}").contains("rework")
    }
  })
}

test "a lot is followed through two generations of rework" {
  with_b1_packed(ana => {
    record_each(
      [
        ("10:00", rework("B1", "H", 20_000)),
        ("11:00", draw("H", "B2", 10_000)),
        ("12:00", rework("B2", "K", 6000)),
        ("12:30", pour("P2", "K", 2000)),
        ("13:00", draw("K", "B3", 8000)),
      ],
      ana,
    )
    expect marked_batches(lot: "P1") == [
      "B1 certainly_affected 20000..20000 of 20000",
      "B2 certainly_affected 10000..10000 of 10000",
      "B3 certainly_affected 6000..6000 of 8000",
    ]

    expect batch_stocks("P1")[0] == [0, 20_000, 0]
    expect in_summary("P1", "reworks") == [
      marked_rework(4, "10:00", "B1", "H", 20_000, 20_000),
      marked_rework(6, "12:00", "B2", "K", 6000, 6000),
    ]

    expect withdraw("P2").status() == 201 and in_summary("P2", "reworks").is_empty()
    expect marked_batches(lot: "P2") == [
      "B1 clear 0..0 of 20000",
      "B2 clear 0..0 of 10000",
      "B3 certainly_affected 2000..2000 of 8000",
    ]
  })
}

test "a lower limit takes a batch's reworks together" {
  cases: List<(List<Str>, Str)> = [
    (["10:00", "10:30"], "B2 certainly_affected 3000..8000 of 8000"),
    (["10:00"], "B2 possibly_affected 0..4000 of 4000"),
  ]
  (times, marked) = cases[each(0..2)]
  with_b1_packed(ana => {
    record_each([("08:00", pour("P2", "K", 5000)), ("09:10", draw("K", "B1", 5000))], ana)
    record_each(times.map(time => (time, rework("B1", "H", 4000))), ana)
    expect record("11:00", draw("H", "B2", 4000 * times.size), ana).status() == 201
    expect marked_batches(lot: "P1")[1] == marked
  })
}

test "a draw that was missed takes a recall through a rework that had been clear" {
  with_b1_packed(ana => {
    record_each(
      [
        ("08:00", pour("P2", "H", 10_000)),
        ("09:00", draw("H", "B2", 10_000)),
        ("10:00", rework("B2", "K", 3000)),
        ("11:00", draw("K", "B3", 3000)),
      ],
      ana,
    )
    expect marked_batches(lot: "P1")[1..] == ["B2 clear 0..0 of 10000", "B3 clear 0..0 of 3000"]
    expect in_summary("P1", "reworks").is_empty()

    expect record("09:15", draw("A", "B2", 1000), ana).status() == 201
    expect marked_batches(lot: "P1")[1..]
      == ["B2 certainly_affected 1000..1000 of 11000", "B3 possibly_affected 0..1000 of 3000"]
    expect admin().get("/recalls/P1").json_at("suspect_bins")
      == `[{"bin":"K","balance_grams":0,"at_most_grams":1000}]`
    expect in_summary("P1", "reworks") == [marked_rework(6, "10:00", "B2", "K", 3000, 1000)]
  })
}

test "the summary's reworks go by time, and by id within one moment" {
  with_b1_packed(ana => {
    entered = [("11:00", "K"), ("11:00", "H"), ("10:00", "K")]
    record_each(entered.map(((time, bin)) => (time, rework("B1", bin, 1))), ana)
    summary = admin().get("/recalls/P1")
    expect items_at(summary, "reworks", path => summary.int_at("{path}.id")) == [6, 4, 5]
  })
}

test "as with a transfer, a pour elsewhere at the same moment doesn't raise a rework's bin's limit" {
  with_plant(() => {
    record_each([("08:20", draw("C", "X", 10)), ("08:10", pour("L", "C", 10))])
    expect record("08:30", rework("X", "C", 5)).status() == 201
    expect record("08:40", pour("L", "A", 100)).status() == 201
    expect record("08:40", rework("X", "C", 5)).status() == 201 and withdraw("L").status() == 201
    expect admin().get("/recalls/L").json_at("suspect_bins.1")
      == `{"bin":"C","balance_grams":10,"at_most_grams":10}`
  })
}

// ## A batch's two rules

test "a rework has to follow its batch's draws, and have a moment of its own in its bin" {
  with_b1_packed(ana => {
    for time in ["08:30", "09:00"] {
      expect is_out_of_order(record(time, rework("B1", "H", 1000), ana))
    }

    expect record("09:30", rework("B1", "A", 1000), ana).status() == 409
    expect is_too_heavy(record("10:00", rework("B2", "H", 1000), ana))
    expect count_movements() == 3
  })
}

test "a reworked batch takes no later draw, and keeps the draws that its reworks need" {
  with_b1_packed(ana => {
    id = record("10:00", rework("B1", "H", 4000), ana).int_at("id")
    for time in ["10:00", "11:00"] {
      expect is_out_of_order(record(time, draw("K", "B1", 100), ana))
    }

    expect is_too_heavy(void("/movements/2"))
    expect is_too_heavy(replace_with(2, "09:00", draw("A", "B1", 3999)))
    expect is_out_of_order(replace_with(2, "10:15", draw("A", "B1", 20_000)))
    expect marked_batches(lot: "P1") == ["B1 certainly_affected 20000..20000 of 20000"]

    expect replace_with(2, "09:00", draw("A", "B1", 4000)).status() == 201
    expect void("/movements/{id}").status() == 204
    expect record("11:00", draw("K", "B1", 100), ana).status() == 201
  })
}

test "a batch's shipments and reworks share its weight, even when they're sent at once" {
  with_rework((ana, _) => {
    expect ship("N1", "DELI", "B1", 15_000).status() == 201
    expect is_too_heavy(ship("N2", "DELI", "B1", 1001))
    expect is_too_heavy(record("13:00", rework("B1", "K", 1001), ana))

    statuses = simulate(only: [], () => tasks.map_index(3, i => {
      if i == 0 { return ship("N2", "DELI", "B1", 1000).status() }
      record("13:0{i}", rework("B1", ["A", "K"][i - 1], 1000), ana).status()
    }))

    expect statuses.sorted() == [201, 409, 409]
  })
}

test "of a rework and a draw or a correction that would clash with it, one is kept" {
  rival = each(0..3)
  with_b1_packed(ana => {
    statuses = simulate(only: [], () => tasks.map_index(2, i => {
      if i == 0 {
        return record("10:00", rework("B1", "H", 4000), ana).status()
      }

      match rival {
        0 => record("11:00", draw("K", "B1", 100), ana).status()
        1 => replace_with(2, "10:15", draw("A", "B1", 20_000)).status()
        else => void("/movements/2").status()
      }
    }))

    expect statuses == [201, 409] or statuses == [409, if rival == 2 { 204 } else { 201 }]
  })
}
