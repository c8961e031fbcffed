// Pours that are refused for exceeding their lot, and kept for its summary.
import tasks
import server/scenarios { Reply, kill, start }
import /src/fixtures { draw, pour }
import /src/main
import ./calls {
  add_account, admin, minute, movement_body, path_of, record, replace_with, void, withdraw,
}
import ./plants { both_poured, p1_poured, with_paprika, with_plant }
import ./replies { count_movements, in_summary, marked_batches, refused_pour }

with main

fn is_over_its_lot(reply: Reply) -> Bool {
  reply.status() == 409 and reply.text_at("error").contains("manager can correct the lot's weight")
}

test "a pour that's refused for exceeding its lot is in the summary, until it's recorded" {
  with_paprika(both_poured, ana => {
    ben = add_account("Ben", :operator)
    (keyed, second_sack) = (ana.with_header("idempotency-key", "k"), pour("P1", "H", 25_000))
    for client in [keyed, ben] { expect is_over_its_lot(record("08:30", second_sack, client)) }

    expect record("09:00", draw("H", "B1", 40_000), ana).status() == 201
    for lot in ["P1", "P2"] { expect withdraw(lot).status() == 201 }
    kill()
    start([])

    listed = [refused_pour("08:30", "H", 25_000, by: 2)]
    expect marked_batches(lot: "P1") == ["B1 clear 0..0 of 40000"]
    expect in_summary("P1", "refused_pours") == listed
      and in_summary("P2", "refused_pours").is_empty()
    expect admin().put("/lots/P1/weight", `{"grams":50000}`).status() == 200
    expect in_summary("P1", "refused_pours") == listed

    added = record("08:30", second_sack, keyed)
    expect added.status() == 201 and in_summary("P1", "refused_pours").is_empty()
    expect marked_batches(lot: "P1") == ["B1 possibly_affected 0..25000 of 40000"]
    expect record("08:30", second_sack, keyed).int_at("id") == added.int_at("id")
    expect void(path_of(added)).status() == 204 and in_summary("P1", "refused_pours") == listed
  })
}

test "refused pours are listed in time order and don't count, and no other refusal is listed" {
  with_paprika(both_poured, withdrawn: ["P1"], ana => {
    expect is_over_its_lot(record("11:00", pour("P1", "H", 300), ana))
    expect is_over_its_lot(record("10:00", pour("P1", "H", 200), ana))

    expect record("12:00", pour("P1", "Q", 1), ana).text_at("field") == "bin"
    too_early = movement_body("1999-05-04T12:00:00Z", pour("P1", "H", 1))
    expect ana.post("/movements", too_early).text_at("field") == "at"
    expect record("07:00", pour("P1", "H", 1), ana).contains("already has a movement")
    expect replace_with(2, "12:00", pour("P1", "H", 25_001)).status() == 409

    expect in_summary("P1", "refused_pours")
      == [refused_pour("10:00", "H", 200, by: 2), refused_pour("11:00", "H", 300, by: 2)]
    expect count_movements("?lot=P1") == 1
    expect admin().get("/recalls/P1").int_at("poured_grams") == 25_000
  })
}

test "a pour under another's idempotency key is refused for that, and isn't listed" {
  with_paprika(p1_poured, withdrawn: ["P1"], ana => {
    keyed = ana.with_header("idempotency-key", "k")
    first = record("09:00", pour("P2", "H", 1000), keyed)
    expect first.status() == 201
    reused = record("10:00", pour("P2", "H", 50_000), keyed)
    expect reused.status() == 409 and reused.text_at("code") == "key_reused"
    repeated = record("09:00", pour("P2", "H", 1000), keyed)
    expect repeated.status() == 201 and repeated.int_at("id") == first.int_at("id")

    expect count_movements("?lot=P2") == 1
    expect withdraw("P2").status() == 201 and in_summary("P2", "refused_pours").is_empty()
  })
}

test "of pours that race for the rest of a lot, each one that's refused is listed once" {
  with_plant(() => {
    expect withdraw("L").status() == 201
    statuses = simulate(only: [], () => tasks.map_index(4, i => {
      record(minute(min(i, 2)), pour("L", "A", 600)).status()
    }))

    expect statuses.sorted() == [201, 409, 409, 409]
    kept = min(statuses.find(201) else panic("one is kept"), 2)
    expect in_summary("L", "refused_pours")
      == [0, 1, 2].filter(at => at != kept).map(at => refused_pour(minute(at), "A", 600, by: 1))
  })
}

test "whatever fails, a pour that's told that it exceeds its lot is listed" {
  with_plant(() => {
    expect withdraw("L").status() == 201
    client = admin().with_header("idempotency-key", "k")
    reply = simulate(() => record("08:01", pour("L", "A", 1001), client))
    listed = [refused_pour("08:01", "A", 1001, by: 1)]
    if reply.end is :status(409) { expect in_summary("L", "refused_pours") == listed }
    expect is_over_its_lot(record("08:01", pour("L", "A", 1001), client))
    expect in_summary("L", "refused_pours") == listed
  })
}
