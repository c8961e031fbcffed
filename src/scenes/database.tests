// The rules that the database keeps, whichever program writes to it, and an upgrade.
import sql
import server/scenarios { move_clock }
import server/test_db
import /src/fixtures { cleanout, draw, rework, transfer }
import /src/main { with_server, with_upgraded_server }
import /src/plant { Bin }
import ./calls { add_account, admin, is_accepted, minute, record, record_each, ship, withdraw }
import ./plants { with_plant, with_recall }
import ./replies { count_movements, marked_batches }

with main

// ## Records are kept

test "the database refuses to lose or rewrite a record" {
  with_recall(() => {
    expect ship("N1", "DELI", "Z", 10).status() == 201
    expect record("08:59", cleanout("A")).status() == 201
    expect is_accepted("""
      update movement set voided_by = 1, voided_at = now(), void_reason = 'Typo'
      where kind = 'cleanout'
      """)

    expect not is_accepted("update movement set void_reason = 'Other' where kind = 'cleanout'")
    expect not is_accepted("update movement set at = at + interval '1 second' where lot = 'L'")
    expect not is_accepted("delete from movement where lot = 'L'")
    expect not is_accepted("update shipment set customer = 'MART'")
    expect not is_accepted("delete from shipment")
  })
}

// Voids the one record that `which` picks, and in the same statement sets a column to `value`.
fn can_void_with(table: Literal, which: Sql, column: Literal, value: Sql) -> Bool {
  is_accepted("""
    update {Sql.name(table)} set voided_by = 1, voided_at = now(), void_reason = 'Typo',
      {Sql.name(column)} = {value}
    where {which}
    """)
}

// Tries a change to each column that isn't about voiding. A new column fails this until it has one.
fn check_columns_are_kept(table: Literal, changes: [(Sql, Literal, Sql)]) {
  columns = test_db.rows("""
    select column_name::text from information_schema.columns
    where table_name = {table} and column_name not like 'void%' order by ordinal_position
    """)
  expect columns.map(row => row[0] else "").join(" ")
    == changes.map(change => "{change.1}").join(" ")
  for (which, column, value) in changes { expect not can_void_with(table, which, column, value) }

  // It's the change that was refused, and not the voiding.
  for which in changes.map(change => change.0) {
    expect can_void_with(table, "{which} and voided_at is null", "id", "id")
  }
}

test "no column of a record can be rewritten under cover of voiding it" {
  with_recall(() => {
    _ = add_account("Ana", :operator)
    expect record("08:58", transfer("A", "B", 5)).status() == 201
    expect ship("N1", "DELI", "Z", 10).status() == 201
    check_columns_are_kept("shipment", [
      ("true", "id", "id + 100"),
      ("true", "note", "'N2'"),
      ("true", "customer", "'MART'"),
      ("true", "batch", "'Y'"),
      ("true", "grams", "9"),
      ("true", "shipped_on", "shipped_on - 1"),
      ("true", "recorded_by", "2"),
      ("true", "recorded_at", "recorded_at - interval '1 second'"),
    ])

    check_columns_are_kept("movement", [
      ("lot = 'L'", "id", "id + 100"),
      ("lot = 'L'", "at", "at + interval '1 second'"),
      ("lot = 'L'", "kind", "'draw'"),
      ("lot = 'L'", "lot", "'M'"),
      ("kind = 'transfer'", "from_bin", "'C'"),
      ("kind = 'transfer'", "to_bin", "'C'"),
      ("batch = 'X'", "batch", "'Y'"),
      ("lot = 'L'", "grams", "399"),
      ("lot = 'L'", "recorded_by", "2"),
      ("lot = 'L'", "recorded_at", "recorded_at - interval '1 second'"),
      ("lot = 'L'", "replaces", "1"),
    ])
  })
}

test "the database refuses to empty a table of records" {
  with_recall(() => {
    expect ship("N1", "DELI", "Z", 10).status() == 201
    expect is_accepted("truncate recall")  // That table has no such rule.
    expect not is_accepted("truncate shipment")
    expect not is_accepted("truncate movement, shipment")
    expect not is_accepted("truncate bin, batch cascade")
    expect count_movements() == 6 and admin().get("/shipments").int_at("items.size") == 1
  })
}

// ## What a row may be

// Stores a row of that kind, which has just the columns that are true.
fn can_store(kind: Str, lot: Bool, from_bin: Bool, to_bin: Bool, batch: Bool, grams: Bool) -> Bool {
  is_accepted("""
    insert into movement (at, kind, lot, from_bin, to_bin, batch, grams, recorded_by)
    select max(at) + interval '1 second', {kind}, case when {lot} then 'L' end,
      case when {from_bin} then 'A' end, case when {to_bin} then 'B' end,
      case when {batch} then 'X' end, case when {grams} then 1 end, 1
    from movement
    """)
}

test "the database takes each kind of movement with just its own columns" {
  with_plant(() => {
    expect record("08:01", draw("A", "X", 100)).status() == 201
    for (kind, wanted) in [
      ("pour", "10101"),
      ("draw", "01011"),
      ("transfer", "01101"),
      ("cleanout", "01000"),
      ("rework", "00111"),
      ("spill", ""),
    ] {
      for number in 0..32 {
        given = number.to_radix(2, 5)
        has = given.bytes.map(digit => digit == '1')
        expect can_store(kind, has[0], has[1], has[2], has[3], has[4]) == (given == wanted)
      }
    }
  })
}

fn can_void_as(account: Int, id: Int) -> Bool {
  is_accepted("""
    update movement set voided_by = {account}, voided_at = now(), void_reason = 'Typo'
    where id = {id}
    """)
}

test "the database lets an operator void only their own movement, and only for 15 minutes" {
  with_plant(() => {
    (ana, _) = (add_account("Ana", :operator), add_account("Ben", :operator))
    for id in 1..=2 {
      expect record(minute(id), cleanout("A"), ana).int_at("id") == id
    }

    move_clock(15m - 1s)
    expect not can_void_as(account: 3, id: 1) and can_void_as(account: 2, id: 1)
    move_clock(2s)
    expect not can_void_as(account: 2, id: 2) and can_void_as(account: 1, id: 2)
  })
}

// ## Upgrading

test "a database from before rework keeps its records, and takes a rework" {
  inserts: List<Sql> = [
    "insert into bin values ('A', 'Bin'), ('B', 'Bin')",
    "insert into lot values ('L', 'paprika', 'Vega', 100)",
    "insert into batch values ('X', 'Rub'), ('Y', 'Rub')",
    "insert into customer values ('DELI', 'Deli')",
    """
      insert into movement (at, kind, lot, from_bin, to_bin, batch, grams, recorded_by) values
        ('2026-05-04T08:00Z', 'pour', 'L', null, 'A', null, 100, 1),
        ('2026-05-04T08:30Z', 'transfer', null, 'A', 'B', null, 90, 1),
        ('2026-05-04T09:00Z', 'draw', null, 'B', null, 'X', 80, 1),
        ('2026-05-04T09:30Z', 'cleanout', null, 'B', null, null, null, 1)
      """,
    """
      insert into shipment (note, customer, batch, grams, shipped_on, recorded_by)
      values ('N1', 'DELI', 'X', 50, '2026-05-05', 1)
      """,
  ]

  // The first 19 steps are those from before rework.
  with_upgraded_server(steps: 19, inserts, () => {
    expect count_movements() == 4 and withdraw("L").status() == 201
    record_each([("10:20", draw("B", "Y", 40)), ("10:10", rework("X", "B", 30))])
    expect marked_batches()
      == ["X certainly_affected 80..80 of 80", "Y certainly_affected 30..30 of 40"]
  })
}
