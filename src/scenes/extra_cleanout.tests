// Trying what one more cleanout would have done.
import server/scenarios { Reply }
import /src/fixtures { draw }
import /src/main
import ./calls { admin, try_cleanout_at }
import ./plants { b1_drawn, ship_everything, with_paprika, with_recall, with_rework }
import ./replies { count_movements, finding_at, items_at, marked_batches, quantities_at }

with main

test "an extra cleanout shows what it would have spared and cost, and records nothing" {
  with_recall(() => {
    ship_everything()
    before = marked_batches()

    reply = try_cleanout_at("A", "08:30")  // That's when Y was drawn.
    expect reply.int_at("discarded_grams") == 50
    expect reply.int_at("as_recorded.clear.grams") == 200
    expect reply.int_at("with_cleanout.clear.grams") == 800
    expect reply.int_at("batches.size") == 1 and reply.text_at("batches.0.batch") == "Z"
    expect finding_at(reply, "batches.0.as_recorded") == "possibly_affected 0..400 of 600"
    expect finding_at(reply, "batches.0.with_cleanout") == "clear 0..0 of 600"
    expect quantities_at(reply, "customers.0.with_cleanout") == (50, 0, 50)
    expect quantities_at(reply, "customers.1.as_recorded") == (0, 500, 400)
    expect quantities_at(reply, "customers.1.with_cleanout") == (0, 0, 0)

    expect marked_batches() == before and count_movements() == 6
  })
}

test "an extra cleanout of another bin, or after the last draw, spares nothing" {
  with_recall(() => {
    ship_everything()
    for reply in [
      try_cleanout_at("B", "08:30"),
      try_cleanout_at("A", "08:50"),
      try_cleanout_at("A", "08:00"),
    ] {
      expect reply.json_at("batches") == "[]" and reply.json_at("customers") == "[]"
    }

    expect try_cleanout_at("Q", "08:30").status() == 400
  })
}

// The batches that the reply lists, each of which would have to be clear.
fn cleared_by(reply: Reply) -> Text {
  items_at(reply, "batches", path => {
    expect reply.text_at("{path}.with_cleanout.status") == "clear"
    reply.text_at("{path}.batch")
  }).join(" ")
}

test "an extra cleanout follows a rework" {
  with_rework((_, _) => {
    for (bin, time, discarded, cleared) in [
      ("H", "11:30", 24_000, "B3"),
      ("A", "08:30", 25_000, "B1 B3"),
    ] {
      reply = try_cleanout_at(bin, time, lot: "P1")
      expect reply.int_at("discarded_grams") == discarded and cleared_by(reply) == cleared
    }
  })
}

test "an extra cleanout's time can be in any zone, and goes just after a draw at that time" {
  with_paprika(b1_drawn + [("10:00", draw("A", "B2", 5000))], withdrawn: ["P1"], _ => {
    for (time, discarded, cleared) in [("11:00:00", 5000, "B2"), ("10:59:59", 25_000, "B1 B2")] {
      reply = admin().get("/recalls/P1/extra-cleanout?bin=A&at=2026-05-04T{time}%2B02:00")
      expect reply.int_at("discarded_grams") == discarded and cleared_by(reply) == cleared
    }
  })
}
