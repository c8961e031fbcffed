// An operator's late cleanout or void that has passed its check, and races a change that widens the
// recall.
import tasks
import server/scenarios { TestClient }
import /src/fixtures { cleanout, draw, pour, rework }
import /src/main
import ./calls { record, record_each, void, withdraw }
import ./plants { b1_drawn, with_paprika }
import ./replies { marked_batches }

with main

type Widening = withdrawal | pouring | drawing | voiding | packing | reworking | taking_back

// Once all of one of these lists are done, in any order, B2 is in the recall of P2.
const widenings: List<List<Widening>> = [
  [:withdrawal, :pouring, :drawing, :voiding],
  [:withdrawal, :packing, :reworking, :drawing, :voiding],
  [:withdrawal, :pouring, :drawing, :taking_back],
]

fn widen(step: Widening, wrong_cleanout: Int, operator: TestClient) {
  match step {
    :withdrawal => expect withdraw("P2").status() == 201
    :pouring => expect record("11:00", pour("P2", "H", 1000), operator).status() == 201
    :drawing => expect record("12:00", draw("H", "B2", 1000), operator).status() == 201
    :voiding => expect void("/movements/{wrong_cleanout}").status() == 204
    :packing => expect record("10:00", draw("K", "B3", 1000)).status() == 201
    :reworking => expect record("11:00", rework("B3", "H", 10)).status() == 201
    :taking_back => expect void("/movements/{wrong_cleanout}", operator).status() == 204
  }
}

fn is_b2_recalled() -> Bool {
  marked_batches(lot: "P2").any(line => line.starts_with("B2 ") and line.contains("affected"))
}

// Does all of a list but `last`, and races that against an operator's try at keeping B2 out of the
// recall, which returns whether it was refused.
fn race_with_widening(last: Widening, narrow: fn(TestClient) -> Bool) {
  steps = widenings.first_where(list => list.has(last)) else panic("each step is in a list")
  with_paprika(b1_drawn, ana => {
    // B3 has a draw from before P2 came, so that it can be reworked before it's packed with P2.
    record_each([("07:00", draw("K", "B3", 10)), ("08:00", pour("P2", "K", 1000))], ana)
    wrong_cleanout = record("11:15", cleanout("H"), ana).int_at("id")
    for step in steps.filter(step => step != last) { widen(step, wrong_cleanout, ana) }

    [is_refused, was_recalled] = simulate(only: [], () => tasks.map_index(2, i => {
      if i == 0 { return narrow(ana) }
      widen(last, wrong_cleanout, ana)
      is_b2_recalled()
    })) else panic("there are two tasks")

    expect is_b2_recalled() == was_recalled and is_refused == was_recalled
  })
}

test "a batch that a report has shown isn't cleared by an operator's cleanout that was under way" {
  race_with_widening(each(Widening.all), ana => record("11:30", cleanout("H"), ana).status() == 403)
}

test "a batch that a report has shown isn't taken out by an operator's void that was under way" {
  last = each(Widening.all)

  // The slip is B2's draw, or if that's still to come, the pour before it.
  race_with_widening(last, ana => {
    query = if last == :drawing { "bin=H&lot=P2" } else { "batch=B2" }
    void("/movements/{ana.get("/movements?{query}").int_at("items.0.id")}", ana).status() == 403
  })
}
