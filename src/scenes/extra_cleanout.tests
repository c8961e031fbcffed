// Trying what one more cleanout would have done.
import /src/main { with_server }
import ./calls { try_cleanout_at }
import ./plants { ship_everything, with_recall, with_rework }
import ./replies { count_movements, finding_at, items_at, marked_batches, quantities_at }

with main

test "an extra cleanout shows what it would have spared and cost, and records nothing" {
  with_recall(() => {
    ship_everything()
    before = marked_batches()

    reply = try_cleanout_at("A", "08:30")  // That's when Y was drawn.
    expect reply.int_at("discarded_grams") == 50
    expect reply.int_at("as_recorded.clear.grams") == 200
    expect reply.int_at("with_cleanout.clear.grams") == 800
    expect reply.int_at("batches.size") == 1 and reply.text_at("batches.0.batch") == "Z"
    expect finding_at(reply, "batches.0.as_recorded") == "possibly_affected 0..400 of 600"
    expect finding_at(reply, "batches.0.with_cleanout") == "clear 0..0 of 600"
    expect quantities_at(reply, "customers.0.with_cleanout") == (50, 0, 50)
    expect quantities_at(reply, "customers.1.as_recorded") == (0, 500, 400)
    expect quantities_at(reply, "customers.1.with_cleanout") == (0, 0, 0)

    expect marked_batches() == before and count_movements() == 6
  })
}

test "an extra cleanout of another bin, or after the last draw, spares nothing" {
  with_recall(() => {
    ship_everything()
    for reply in [
      try_cleanout_at("B", "08:30"),
      try_cleanout_at("A", "08:50"),
      try_cleanout_at("A", "08:00"),
    ] {
      expect reply.json_at("batches") == "[]" and reply.json_at("customers") == "[]"
    }

    expect try_cleanout_at("Q", "08:30").status() == 400
  })
}

test "an extra cleanout follows a rework" {
  with_rework((_, _) => {
    for (bin, time, discarded, cleared) in [
      ("H", "11:30", 24_000, "B3"),
      ("A", "08:30", 25_000, "B1 B3"),
    ] {
      reply = try_cleanout_at(bin, time, lot: "P1")
      expect reply.int_at("discarded_grams") == discarded
      expect items_at(reply, "batches", path => {
        expect reply.text_at("{path}.with_cleanout.status") == "clear"
        reply.text_at("{path}.batch")
      }).join(" ") == cleared
    }
  })
}
