// Recording and voiding shipments.
import tasks
import /src/fixtures { draw }
import /src/main
import ./calls { admin, record, ship, void }
import ./plants { with_plant, with_recall }

with main

test "a shipment is recorded once, for a customer and a batch that are registered" {
  with_plant(() => {
    expect record("08:01", draw("A", "X", 100)).status() == 201
    expect ship("N1", "Q", "X", 10).text_at("field") == "customer"
    expect ship("N1", "DELI", "Q", 10).text_at("field") == "batch"
    expect ship("N1", "DELI", "X", 10).status() == 201
    expect ship("N1", "DELI", "X", 10).text_at("code") == "shipped"
    expect ship("N2", "MART", "X", 20).status() == 201
    expect admin().get("/shipments?customer=MART").int_at("items.0.grams") == 20
    expect admin().get("/shipments?batch=X").int_at("items.size") == 2
    expect admin().get("/shipments?batch=Y").int_at("items.size") == 0
  })
}

test "shipments that race can't add up to more than was drawn" {
  with_plant(() => {
    expect ship("N", "DELI", "X", 1).status() == 409
    expect ship("N", "DELI", "X", 1).contains("shipments would add up to more than its draws")
    expect record("08:01", draw("A", "X", 100)).status() == 201
    statuses = tasks.map_index(3, i => ship("N{i}", "DELI", "X", 50).status())
    expect statuses.sorted() == [201, 201, 409]
  })
}

test "a voided shipment leaves the recall, and can be entered again" {
  with_recall(() => {
    path = "/shipments/{ship("N1", "DELI", "Z", 600).int_at("id")}"
    expect void(path).status() == 204 and void(path).status() == 404
    expect admin().get("/recalls/L/customers").json_at("items") == "[]"
    expect ship("N1", "MART", "Z", 600).status() == 201
    expect admin().get("/shipments").int_at("items.0.voided_by") == 1
  })
}
