// Recording movements, and listing them.
import tasks
import server/scenarios { kill, start }
import server/test_db
import /src/books { Deed }
import /src/fixtures { cleanout, draw, pour, rework, transfer }
import /src/main
import ./calls {
  add_account, admin, is_accepted, minute, movement_body, on_the_day, record, record_each,
  replace_with, replace_with_body, void,
}
import ./plants { b1_drawn, p1_poured, with_paprika, with_plant }
import ./replies { count_movements, in_summary, items_at, status_of_b1 }

with main

test "movements are listed in the order that they happened, with who recorded them" {
  with_plant(() => {
    ana = add_account("Ana", :operator)
    expect record("08:04", cleanout("B"), ana).status() == 201
    expect record("08:02", transfer("A", "B", 30), ana).status() == 201
    expect record("08:03", draw("B", "X", 20), ana).status() == 201
    expect record("08:01", pour("L", "A", 100), ana).status() == 201

    listed = ana.get("/movements")
    for index, kind in ["pour", "transfer", "draw", "cleanout"] {
      expect listed.text_at("items.{index}.kind") == kind
      expect listed.int_at("items.{index}.recorded_by") == 2
    }

    expect listed.json_at("items.1").contains(`"from":"A","to":"B","grams":30`)
    expect count_movements("?bin=A") == 2 and count_movements("?bin=B") == 3
    expect count_movements("?lot=L") == 1 and count_movements("?batch=X") == 1
  })
}

test "movements are paged with the voided ones among them, and filters narrow each other" {
  with_paprika(p1_poured, withdrawn: ["P1"], ana => {
    record_each([("08:00", pour("P2", "H", 1000)), ("07:00", pour("P2", "A", 1000))], ana)
    expect void("/movements/2", ana).status() == 204

    var page = ana.get("/movements?limit=1")
    for id in [3, 1] {
      expect items_at(page, "items", path => page.int_at("{path}.id")) == [id]
      page = ana.get("/movements?limit=1&after={page.text_at("next")}")
    }

    expect items_at(page, "items", path => page.int_at("{path}.id")) == [2]
    expect page.contains("voided_at") and not page.body.contains(`"next"`)

    narrowed = ana.get("/movements?bin=A&lot=P2")
    expect items_at(narrowed, "items", path => narrowed.int_at("{path}.id")) == [3]
  })
}

test "a filter that's blank or unknown is refused, and says which field" {
  with_paprika(p1_poured, withdrawn: ["P1"], ana => {
    for (reply, field) in [
      (ana.get("/movements?bin="), "bin"),
      (ana.get("/shipments?customer="), "customer"),
      (admin().get("/recalls/P1/batches?status=affected"), "status"),
    ] {
      expect reply.status() == 400 and reply.text_at("field") == field
    }
  })
}

test "a movement that names something unregistered is refused, and says which field" {
  with_plant(() => {
    for (movement, field) in [
      (pour("Q", "A", 1), "lot"),
      (pour("L", "Q", 1), "bin"),
      (draw("Q", "X", 1), "bin"),
      (draw("A", "Q", 1), "batch"),
      (transfer("Q", "A", 1), "from"),
      (transfer("A", "Q", 1), "to"),
      (cleanout("Q"), "bin"),
      (rework("Q", "A", 1), "batch"),
      (rework("X", "Q", 1), "bin"),
    ] {
      reply = record("08:01", movement)
      expect reply.status() == 400 and reply.text_at("field") == field
    }
  })
}

test "a movement that makes no sense is refused" {
  with_plant(() => {
    for rest in [
      `"kind":"transfer","from":"A","to":"A","grams":1`,
      `"kind":"draw","bin":"A","batch":"X","grams":0`,
      `"kind":"cleanout","bin":"A","grams":5`,  // It would be taken for a complete one.
      `"kind":"rework","batch":"X","bin":"A","grams":0`,
      `"kind":"rework","batch":"X","bin":"A","lot":"L","grams":1`,
      `"kind":"spill","bin":"A"`,
    ] {
      expect admin().post("/movements", "\{\"at\":\"{on_the_day("08:01")}\",{rest}}").status()
        == 400
    }

    future = admin().post("/movements", movement_body("2027-03-01T09:10:00Z", cleanout("A")))
    expect future.status() == 400 and future.text_at("field") == "at"
    expect count_movements() == 0
  })
}

// A scene's clock starts just after 09:00.
test "a movement can be dated up to 5 minutes ahead of the server's clock" {
  with_paprika(p1_poured, withdrawn: ["P1"], ana => {
    expect ana.post("/movements", movement_body("2027-03-01T09:04:00Z", cleanout("H"))).status()
      == 201
    refused = ana.post("/movements", movement_body("2027-03-01T09:06:00Z", cleanout("H")))
    expect refused.status() == 400 and refused.text_at("field") == "at"
  })
}

test "a bin has one movement at a time" {
  with_plant(() => {
    expect record("08:01", transfer("A", "B", 5)).status() == 201
    for movement in [cleanout("A"), cleanout("B"), pour("L", "A", 1), transfer("C", "B", 1)] {
      expect record("08:01", movement).status() == 409
    }

    expect record("08:01", cleanout("C")).status() == 201
  })
}

test "of two movements that race for a bin's moment, one is kept" {
  with_plant(() => {
    movements = [pour("L", "A", 5), cleanout("A")]
    expect tasks.map_index(2, i => record("08:01", movements[i]).status()).sorted() == [201, 409]
  })
}

test "pours that race can't add up to more than their lot" {
  with_plant(() => {
    statuses = tasks.map_index(3, i => record(minute(i), pour("L", "A", 500)).status())
    expect statuses.sorted() == [201, 201, 409]
    expect record("08:09", pour("L", "B", 1)).status() == 409
  })
}

test "a retry records a movement once, and it outlasts a kill" {
  with_plant(() => {
    client = admin().with_header("idempotency-key", "k")
    _ = simulate(only: [:lost_reply], () => record("08:01", pour("L", "A", 5), client))
    expect record("08:01", pour("L", "A", 5), client).status() == 201
    kill()
    start([])
    expect count_movements() == 1
  })
}

// ## Mistyped years

test "a draw dated before 2000 is refused, as a new movement or as a replacement" {
  with_paprika(b1_drawn, withdrawn: ["P1"], ana => {
    for at in ["0026-05-04T09:30:00Z", "1999-12-31T23:59:59Z", "2000-01-01T00:30:00+01:00"] {
      body = movement_body(at, draw("A", "B1", 20_000))
      for reply in [ana.post("/movements", body), replace_with_body(2, body)] {
        expect reply.status() == 400 and reply.text_at("field") == "at"
      }
    }

    expect count_movements() == 2 and status_of_b1() == "certainly_affected"
    earliest = movement_body("2000-01-01T00:00:00Z", draw("A", "B2", 1000))
    expect ana.post("/movements", earliest).status() == 201
  })
}

// As the server once would have, stores a draw of 100 g from bin A for B2 in the year 26.
fn store_misdated_draw() {
  expect is_accepted("""
    insert into movement (at, kind, from_bin, batch, grams, recorded_by)
    values ('0026-05-04T09:30:00Z', 'draw', 'A', 'B2', 100, 1)
    """)
}

test "a movement that was stored with an earlier date counts until it's voided or replaced" {
  with_paprika(b1_drawn, withdrawn: ["P1"], _ => {
    store_misdated_draw()
    expect admin().get("/recalls/P1").int_at("totals.clear.grams") == 100
    expect in_summary("P1", "shortfalls")
      == [`{"id":3,"at":"0026-05-04T09:30:00.000Z","bin":"A","batch":"B2","short_grams":100}`]
    expect void("/movements/3").status() == 204
    expect admin().get("/recalls/P1").int_at("totals.clear.grams") == 0

    store_misdated_draw()
    expect replace_with(4, "09:30", draw("A", "B2", 100)).status() == 201
    expect admin().get("/recalls/P1").int_at("totals.certainly_affected.grams") == 20_100
  })
}

type Year = Int where 0 <= it <= 9999
type HoursAhead = Int where -23 <= it <= 23

// Each time is the first or the last instant of a year, on a clock that's some hours from UTC.
test "a movement of any kind is taken just if it's dated from 2000 until now" (
  dated: [(Year, Bool, HoursAhead, Deed); 4],
) {
  with_plant(() => {
    // Each batch has a draw for a rework to follow, however early that is.
    expect is_accepted("""
      insert into movement (at, kind, from_bin, batch, grams, recorded_by)
      values ('1990-01-01Z', 'draw', 'A', 'X', 6, 1), ('1990-01-01Z', 'draw', 'B', 'Y', 6, 1),
        ('1990-01-01Z', 'draw', 'C', 'Z', 6, 1)
      """)

    id = record("08:01", cleanout("A")).int_at("id")
    for (drawn_year, is_start, ahead, deed) in dated {
      if deed.is_nonsense() { continue }
      for year in [drawn_year, 1999, 2000] {
        day = if is_start { "01-01T00:00:00" } else { "12-31T23:59:59.999999" }
        zone = "{if ahead < 0 { "-" } else { "+" }}{ahead.abs().zero_pad(2)}:00"
        body = movement_body("{year.zero_pad(4)}-{day}{zone}", deed.movement())

        year_in_utc = year
          + if is_start and ahead > 0 { -1 } else if not is_start and ahead < 0 { 1 } else { 0 }
        is_past = year <= if is_start { 2027 } else { 2026 }
        if year_in_utc >= 2000 and is_past {
          added = admin().post("/movements", body).int_at("id")
          expect void("/movements/{replace_with_body(added, body).int_at("id")}").status() == 204
        } else {
          for reply in [admin().post("/movements", body), replace_with_body(id, body)] {
            expect reply.status() == 400 and reply.text_at("field") == "at"
          }
        }
      }
    }

    expect test_db.rows("select id from movement where voided_at is null and id >= {id}")
      == [["{id}"]]
  })
}
