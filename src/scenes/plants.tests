// The plants that scenes begin on.
import server/scenarios { TestClient }
import /src/fixtures { cleanout, draw, pour, rework }
import /src/main { with_server }
import ./calls {
  Timed, add_account, add_batch, add_bin, add_customer, add_lot, record, record_each, ship,
  withdraw,
}

// ## A small plant, whose lots are L and M

// Has bins A, B and C, lots L and M of 1,000 g each, batches X, Y and Z, and two customers.
pub fn with_plant(scene: fn()) {
  with_server(() => {
    for code in ["A", "B", "C"] { expect add_bin(code).status() == 201 }
    for code in ["L", "M"] { expect add_lot(code, 1000).status() == 201 }
    for code in ["X", "Y", "Z"] { expect add_batch(code).status() == 201 }
    for code in ["DELI", "MART"] { expect add_customer(code).status() == 201 }
    scene()
  })
}

// Lot L is withdrawn. X was drawn before it came, Y is mostly made of it, and Z followed a top-up.
pub fn with_recall(scene: fn()) {
  with_plant(() => {
    expect record("08:01", pour("M", "A", 300)).status() == 201
    rest: List<Timed> = [
      ("08:10", draw("A", "X", 200)),
      ("08:20", pour("L", "A", 400)),
      ("08:30", draw("A", "Y", 450)),
      ("08:40", pour("M", "A", 700)),
      ("08:50", draw("A", "Z", 600)),
    ]
    record_each(rest.reversed())
    expect withdraw("L").status() == 201
    scene()
  })
}

pub fn ship_everything() {
  expect ship("N1", "MART", "X", 200).status() == 201
  expect ship("N2", "DELI", "Y", 50).status() == 201
  expect ship("N2", "DELI", "Z", 100).status() == 201
  expect ship("N3", "MART", "Z", 500).status() == 201
}

// ## README.md's plant, whose lots are P1 and P2

pub const p1_poured: List<Timed> = [("08:00", pour("P1", "A", 25_000))]

// All of P1 goes into A, and B1 draws most of it.
pub const b1_drawn: List<Timed> = [
  ("08:00", pour("P1", "A", 25_000)),
  ("09:00", draw("A", "B1", 20_000)),
]

pub const both_poured: List<Timed> = [
  ("07:00", pour("P2", "H", 50_000)),
  ("08:00", pour("P1", "A", 25_000)),
]

// Has bins A, H and K, lots P1 of 25,000 g and P2 of 50,000 g, batches B1, B2 and B3, and customer
// DELI. The scene is given Ana, an operator whose account is 2. She has just recorded `history`, as
// movements 1, 2 and so on.
pub fn with_paprika(history: [Timed], withdrawn: [Str] = [], scene: fn(TestClient)) {
  with_server(() => {
    for code in ["A", "H", "K"] { expect add_bin(code).status() == 201 }
    expect add_lot("P1", 25_000).status() == 201 and add_lot("P2", 50_000).status() == 201
    for code in ["B1", "B2", "B3"] { expect add_batch(code).status() == 201 }
    expect add_customer("DELI").status() == 201
    ana = add_account("Ana", :operator)
    record_each(history, ana)
    for lot in withdrawn { expect withdraw(lot).status() == 201 }
    scene(ana)
  })
}

// P1 is withdrawn, and A was cleaned out once B1 was drawn. So only a rework can take it further.
pub fn with_b1_packed(scene: fn(TestClient)) {
  with_paprika(b1_drawn + [("09:30", cleanout("A"))], withdrawn: ["P1"], scene)
}

// H is filled with P2 for B2, and then takes 4,000 g of B1 before B3 is drawn. The scene is given
// an operator and the rework's id.
pub fn with_rework(is_entered_last: Bool = false, scene: fn(TestClient, Int)) {
  with_b1_packed(ana => {
    record_each([("10:00", pour("P2", "H", 30_000)), ("10:30", draw("H", "B2", 10_000))], ana)
    last_draw: List<Timed> = [("12:00", draw("H", "B3", 12_000))]
    if is_entered_last { record_each(last_draw, ana) }
    id = record("11:00", rework("B1", "H", 4000), ana).int_at("id")
    if not is_entered_last { record_each(last_draw, ana) }
    scene(ana, id)
  })
}
