// Plays drawn records on the real server and on the plain model in src/books.tests, and compares
// them.
import json
import sim
import server/scenarios { Reply, TestClient, move_clock }
import /src/access { Role }
import /src/books { Books, Deed, Done, Kept, Lot, Minute, Recall, Sale }
import /src/main
import /src/movement { Movement }
import /src/plant { Bin, Buyer, Few, Made }
import ./calls {
  add_account, admin, minute, record, replace_with, ship, try_cleanout_at, void, withdraw,
}
import ./plants { with_plant }
import ./replies {
  batch_stocks, finding_at, in_summary, items_at, marked_batches, marked_rework, quantities_at,
  refused_pour, shortfall, stock_at,
}

with main

// ## Taking a step in both

// Picks one of the records so far, whether or not it's void.
type Pick = u8
type Weight = Int where 1 <= it <= 30

type Correction =
  | void_movement(Pick)
  | replace_movement(Pick, Done)
  | void_sale(Pick)
  | reweigh(Lot, Weight)

// A request is accepted just when the books would still be valid, and otherwise changes nothing.
fn settle(edit books: Books, take wanted: Books, reply: Reply, accepted: Int) {
  expect reply.status() == if wanted.are_valid() { accepted } else { 409 }
  if wanted.are_valid() { books = wanted }
}

fn id_in(reply: Reply) -> Int {
  if reply.status() == 201 { reply.int_at("id") } else { 0 }
}

// The operator is account 2, and the manager is account 3.
fn enter(edit books: Books, done: Done, role: Role, client: TestClient) {
  if done.deed.is_nonsense() { return }
  reply = record(minute(done.at), done.deed.movement(), client)
  if role == :operator and books.needs_manager(done) {
    expect reply.status() == 403
    return
  }

  if books.is_over_its_lot(done) { books.refused.push((done, 2 + Int(role))) }
  var wanted = copy books
  wanted.movements.push(Kept { id: id_in(reply), record: done, is_slip: role == :operator })
  settle(edit books, wanted, reply, 201)
}

fn withdraw_in(edit books: Books, lot: Lot) {
  expect withdraw(lot.code()).status() == if books.withdrawn.has(lot) { 409 } else { 201 }
  books.withdrawn.push_unique(lot)
}

fn sell(edit books: Books, sale: Sale) {
  reply = ship(sale.note.name.upper_ascii(), sale.buyer.code(), sale.made.code(), sale.grams)
  var wanted = copy books
  wanted.sales.push(Kept { id: id_in(reply), record: sale })
  settle(edit books, wanted, reply, 201)
}

// Returns an id that no record has if there's none to pick, and whether that record counted.
fn strike<T>(edit records: List<Kept<T>>, pick: Pick) -> (Int, Bool) {
  if records.is_empty() { return (0, false) }
  edit picked = records[Int(pick) % records.size]
  (picked.id, not replace(edit picked.is_void, true))
}

fn correct(edit books: Books, correction: Correction) {
  var wanted = copy books
  (reply, is_found, accepted) = match correction {
    :void_movement(pick) => {
      (id, counted) = strike(edit wanted.movements, pick)
      (void("/movements/{id}"), counted, 204)
    }
    :replace_movement(pick, done) => {
      if done.deed.is_nonsense() { return }
      (id, counted) = strike(edit wanted.movements, pick)
      replaced = replace_with(id, minute(done.at), done.deed.movement())
      wanted.movements.push(Kept { id: id_in(replaced), record: done })
      (replaced, counted, 201)
    }
    :void_sale(pick) => {
      (id, counted) = strike(edit wanted.sales, pick)
      (void("/shipments/{id}"), counted, 204)
    }
    :reweigh(lot, grams) => {
      wanted.weights[Int(lot)] = grams
      (
        admin().put("/lots/{lot.code()}/weight", json.object().put("grams", grams).finish()),
        true,
        200,
      )
    }
  }

  if is_found { settle(edit books, wanted, reply, accepted) } else { expect reply.status() == 404 }
}

fn take_back(edit books: Books, pick: Pick, operator: TestClient) {
  var wanted = copy books
  (id, counted) = strike(edit wanted.movements, pick)
  reply = void("/movements/{id}", operator)
  slip = books.movements.first_where(kept => kept.id == id and kept.is_slip)?.record
  if not counted {
    expect reply.status() == 404
  } else if slip is not some(done)
      or (wanted.are_valid() and books.could_carry_a_withdrawn_lot(done)) {
    expect reply.status() == 403 and reply.text_at("code") == "needs_manager"
  } else {
    settle(edit books, wanted, reply, 204)
  }
}

fn take_a_break(edit books: Books) {
  move_clock(16m)
  for edit kept in books.movements { kept.is_slip = false }
}

// ## Comparing the reports

fn check_records(books: Books) {
  listed = admin().get("/movements")
  in_order = books.movements.sorted_by(kept => kept.record.at)
  expect listed.int_at("items.size") == in_order.size
  for index, kept in in_order {
    entry = listed.json_at("items.{index}")
    expect listed.int_at("items.{index}.id") == kept.id
    expect json.try_decode<Movement>(entry) == kept.record.deed.movement()
    expect entry.contains("voided_at") == kept.is_void
  }

  sold = admin().get("/shipments")
  expect items_at(sold, "items", path => {
    (
      sold.int_at("{path}.id"),
      sold.int_at("{path}.grams"),
      sold.json_at(path).contains("voided_at"),
    )
  }) == books.sales.map(kept => (kept.id, Int(kept.record.grams), kept.is_void))
}

fn check_batches(recall: Recall) {
  drawn = Made.all.filter(made => recall.batch(made).grams > 0)
  expect marked_batches() == drawn.map(made => "{made.code()} {recall.finding(made)}")

  summary = admin().get("/recalls/L")
  expect summary.int_at("poured_grams") == recall.books.poured(:l)
  expect summary.int_at("unpoured_grams") == recall.books.weights[0] - recall.books.poured(:l)
  check_totals(summary, "totals", recall)
  expect summary.int_at("batches_cut_short") == 0
  expect items_at(summary, "suspect_bins", path => {
    (
      summary.text_at("{path}.bin"),
      summary.int_at("{path}.balance_grams"),
      summary.int_at("{path}.at_most_grams"),
    )
  })
    == Bin.all.filter(bin => recall.has_path(bin, 60)).map(bin => {
      (Text(bin.code()), recall.held(bin, 60).grams, recall.held(bin, 60).most)
    })
}

fn check_stock(recall: Recall) {
  drawn = Made.all.filter(made => recall.batch(made).grams > 0)
  expect batch_stocks("L") == drawn.map(made => recall.books.stock([made]))

  summary = admin().get("/recalls/L")
  stock = stock_at(summary, "affected_stock")
  expect stock == recall.books.stock(drawn.filter(made => recall.status(made) != "clear"))
  expect stock.sum()
    == summary.int_at("totals.certainly_affected.grams")
      + summary.int_at("totals.possibly_affected.grams")
}

fn check_reworks(recall: Recall) {
  expect in_summary("L", "reworks") == recall.reworks().map(((id, at, made, bin, grams, most)) => {
    marked_rework(id, minute(at), made.code(), bin.code(), grams, most)
  })
}

fn check_shortfalls(recall: Recall) {
  expect in_summary("L", "shortfalls") == recall.shortfalls().map(((id, at, bin, made, grams)) => {
    shortfall(id, minute(at), bin.code(), made?.code(), grams)
  })
}

fn check_refused_pours(books: Books) {
  for lot in books.withdrawn {
    expect in_summary(lot.code(), "refused_pours")
      == books.refused_pours(lot)
        .map(((at, bin, grams, by)) => { refused_pour(minute(at), bin.code(), grams, by) })
  }
}

fn check_totals(reply: Reply, path: Str, recall: Recall) {
  for status in ["certainly_affected", "possibly_affected", "clear"] {
    weights =
      Made.all.filter(made => recall.status(made) == status).map(made => recall.batch(made).grams)
    expect reply.int_at("{path}.{status}.batches") == weights.count(grams => grams > 0)
    expect reply.int_at("{path}.{status}.grams") == weights.sum()
  }
}

fn check_customers(recall: Recall) {
  reply = admin().get("/recalls/L/customers")
  affected = Buyer.all.filter(buyer => not recall.to_return(buyer).is_empty())
  expect reply.int_at("items.size") == affected.size
  for index, buyer in affected {
    expect reply.text_at("items.{index}.name") == "{buyer.code()} Ltd"
    expect quantities_at(reply, "items.{index}") == recall.quantities(buyer)
    expect items_at(reply, "items.{index}.shipments", path => {
      (reply.int_at("{path}.id"), reply.int_at("{path}.at_most_grams"))
    })
      == recall.to_return(buyer).map(kept => {
        (kept.id, min(Int(kept.record.grams), recall.batch(kept.record.made).most))
      })
  }
}

fn check_extra_cleanout(recall: Recall, bin: Bin, at: Minute) {
  cleaned = Recall { books: recall.books, extra: (bin, at) }
  reply = try_cleanout_at(bin.code(), minute(at))
  expect reply.int_at("discarded_grams") == recall.held(bin, at + 1).grams
  check_totals(reply, "with_cleanout", cleaned)
  expect items_at(reply, "batches", path => {
    "{reply.text_at("{path}.batch")} {finding_at(reply, "{path}.with_cleanout")}"
  })
    == Made.all
      .filter(made => cleaned.finding(made) != recall.finding(made))
      .map(made => "{made.code()} {cleaned.finding(made)}")
  expect items_at(reply, "customers", path => quantities_at(reply, "{path}.with_cleanout"))
    == Buyer.all
      .filter(buyer => cleaned.quantities(buyer) != recall.quantities(buyer))
      .map(buyer => cleaned.quantities(buyer))
}

// ## Any records

data Round {
  done: [(Done, Role); 6],
  sales: [Sale; 2],
  correction: Correction,
  taken_back: [Pick; 2],
  is_followed_by_a_break: Bool,
  extra: (Bin, Minute),
}

fn play(edit books: Books, round: Round, staff: [TestClient]) {
  for (done, role) in round.done { enter(edit books, done, role, staff[Int(role)]) }
  for sale in round.sales { sell(edit books, sale) }
  correct(edit books, round.correction)
  for pick in round.taken_back { take_back(edit books, pick, staff[Int(Role.operator)]) }
  if round.is_followed_by_a_break { take_a_break(edit books) }

  recall = Recall { books }
  check_extra_cleanout(recall, round.extra.0, round.extra.1)
  check_batches(recall)
  check_stock(recall)
  check_reworks(recall)
  check_shortfalls(recall)
  check_refused_pours(books)
  check_customers(recall)
  check_records(books)
}

test "each report agrees with a plain model, in whatever order records come and are corrected" (
  rounds: [Round; 6],
) {
  set_time_limit(5m)
  with_plant(() => {
    var books = Books { weights: [1000, 1000] }
    correct(edit books, :reweigh(:l, 15))  // It's light enough for its pours to reach that.
    withdraw_in(edit books, :l)
    staff = Role.all.map(role => add_account(role.name, role))
    for round in rounds { play(edit books, round, staff) }
  })
}

// ## Refused pours

// There are few of these, so that drawn pours often repeat one, or take its place.
type Slot = Int where 0 <= it <= 1
data Sack { lot: Lot, bin: Bin, at: Slot, grams: Few, role: Role }

test "each pour that's refused for its weight is listed until one counts, and changes no limit" (
  rounds: [([Sack; 5], Correction); 4],
) {
  set_time_limit(5m)
  with_plant(() => {
    var books = Books { weights: [1000, 1000] }
    staff = Role.all.map(role => add_account(role.name, role))
    for lot in Lot.all { correct(edit books, :reweigh(lot, 3)) }
    for bin in Bin.all {
      enter(edit books, Done { at: 5, deed: :fill(bin, Made.all[Int(bin)], 3) }, :manager, staff[1])
    }

    for index, (sacks, correction) in rounds {
      for Sack { lot, bin, at, grams, role } in sacks {
        enter(edit books, Done { at, deed: :add(lot, bin, grams) }, role, staff[Int(role)])
      }

      correct(edit books, correction)
      withdraw_in(edit books, Lot.all[index % 2])
      check_refused_pours(books)
      check_batches(Recall { books })
    }
  })
}

// ## Rework

// A batch's two draws, and then its two reworks.
type Generation = [(Bin, Few); 4]

// Few drawn reworks follow all of their batch's draws. So this packs and reworks each batch in
// turn.
fn pack_and_rework(edit books: Books, generations: [Generation; 3], client: TestClient) {
  enter(edit books, Done { at: 0, deed: :add(:l, :a, 6) }, :operator, client)
  enter(edit books, Done { at: 0, deed: :add(:m, :b, 6) }, :operator, client)
  for made in Made.all {
    for index, (bin, grams) in generations[Int(made)] {
      deed: Deed = if index < 2 { :fill(bin, made, grams) } else { :tip(made, bin, grams) }
      enter(edit books, Done { at: 6 * Int(made) + [1, 2, 4, 6][index], deed }, :operator, client)
    }
  }
}

test "each report agrees with the plain model on a plant that reworks every batch" (
  generations: [Generation; 3],
  rounds: [Round; 3],
) {
  set_time_limit(5m)
  with_plant(() => {
    var books = Books { weights: [1000, 1000] }
    withdraw_in(edit books, :l)
    staff = Role.all.map(role => add_account(role.name, role))
    pack_and_rework(edit books, generations, staff[0])
    for round in rounds { play(edit books, round, staff) }
  })
}

// ## An operator never narrows a recall

// The upper limit of each batch that has a draw, for each withdrawn lot. A clear batch's is 0.
fn upper_limits(books: Books) -> Map<(Lot, Text), Int> {
  Map.of_pairs(books.withdrawn.flat_map(lot => {
    reply = admin().get("/recalls/{lot.code()}/batches")
    items_at(reply, "items", path => {
      ((lot, reply.text_at("{path}.batch")), reply.int_at("{path}.at_most_grams"))
    })
  }))
}

// Enters a record as an operator, and expects that no batch's upper limit falls.
fn enter_without_narrowing(edit books: Books, done: Done, operator: TestClient) {
  before = upper_limits(books)
  enter(edit books, done, :operator, operator)
  after = upper_limits(books)
  for batch, limit in before { expect after.get(batch) is some(now) and now >= limit }
}

// The upper limit of each suspect bin, for each withdrawn lot.
fn bins_limits(books: Books) -> Map<(Lot, Text), Int> {
  Map.of_pairs(books.withdrawn.flat_map(lot => {
    reply = admin().get("/recalls/{lot.code()}")
    items_at(reply, "suspect_bins", path => {
      ((lot, reply.text_at("{path}.bin")), reply.int_at("{path}.at_most_grams"))
    })
  }))
}

// Has an operator try to void every movement, and expects that no bin's or batch's upper limit
// falls. A clear batch may lose its last draw, and so not be listed.
fn take_all_back(edit books: Books, operator: TestClient) {
  count = books.movements.size
  first = Sim.below(count)
  var before = [upper_limits(books), bins_limits(books)]
  for step in 0..count {
    take_back(edit books, u8((first + step) % count), operator)
    after = [upper_limits(books), bins_limits(books)]
    for index, limits in before {
      for place, limit in limits { expect (after[index].get(place) else 0) >= limit }
    }

    before = after
  }

  check_records(books)
}

// Most of the late records are cleanouts, which are the ones that could narrow a recall.
fn enter_late(edit books: Books, others: [Deed], operator: TestClient) {
  for other in others {
    for deed in Bin.all.map(bin => Deed.clean(bin)) + [other] {
      enter_without_narrowing(edit books, Done { at: Sim.below(20), deed }, operator)
    }
  }

  check_records(books)
}

// Drawn minutes often tie, and few drawn histories take a lot as far as a batch. So each lot is
// poured first, and each deed has a minute of its own.
test "nothing that an operator records or voids narrows a recall, and each is refused just by the rule" (
  deeds: [Deed; 9],
  withdrawn: [Lot; 2],
  late: [Deed; 6],
) {
  set_time_limit(5m)
  with_plant(() => {
    ana = add_account("Ana", :operator)
    var books = Books { weights: [1000, 1000] }
    for lot in Lot.all {
      enter(edit books, Done { at: 0, deed: :add(lot, Bin.all[Int(lot)], 6) }, :operator, ana)
    }

    for index, deed in deeds {
      enter(edit books, Done { at: 2 * index + 2, deed }, :operator, ana)
    }

    for lot in withdrawn { withdraw_in(edit books, lot) }
    enter_late(edit books, late, ana)
    take_all_back(edit books, ana)
  })
}

test "nothing that an operator records or voids narrows a recall that has spread by rework" (
  generations: [Generation; 3],
  withdrawn: [Lot; 2],
  late: [Deed; 3],
) {
  set_time_limit(5m)
  with_plant(() => {
    ana = add_account("Ana", :operator)
    var books = Books { weights: [1000, 1000] }
    pack_and_rework(edit books, generations, ana)
    for lot in withdrawn { withdraw_in(edit books, lot) }
    enter_late(edit books, late, ana)
    take_all_back(edit books, ana)
  })
}
