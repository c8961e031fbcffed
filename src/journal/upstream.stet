// Reads just the part of the history that could have brought a lot to one bin. The checks on an
// operator have to be quick on a plant of any age, since one that takes over 2 s loses to every
// other write, however often it's tried.
part of journal

// The movements that decide whether any of the lots is in the bin at `at`, in time order.
//
// A stretch is the time between two cleanouts of a bin. This goes back from the bin's own to each
// that may have fed it, and takes a stretch's fills together, so that a long one is still quick.
// Nothing matters before the first pour of the lots into one of them, and usually there's none.
fn ways_into(
  operator: Operator,
  edit tx: Tx,
  lots: [Code],
  bin: Code,
  at: Moment,
) -> List<Movement> {
  if lots.is_empty() { return [] }

  // Postgres takes a recursive query to be huge, and would spend most of the time compiling it.
  tx.execute("set local jit = off")
  movements = access.movements(operator)
  cleanouts = movements.where("kind = 'cleanout' and at <= {at}")
  rows = tx.all<Columns>("""
    with recursive stretch (bin, since, until) as (
      select {bin}::text, coalesce(max(at), '-infinity'), {at}::timestamptz
      from {cleanouts} where from_bin = {bin}
      union
      select source.bin, start.at,
        (select coalesce(min(at), {at}) from {cleanouts}
          where from_bin = source.bin and at > start.at)
      from stretch,
        -- The first and last transfer from each bin, and each batch that was reworked into it.
        lateral (
          select from_bin, batch, min(at) as first, max(at) as last from {movements}
          where kind <> 'pour' and to_bin = stretch.bin
            and at between stretch.since and stretch.until
          group by from_bin, batch) fills,
        -- Those bins, and the ones that those batches were drawn from.
        lateral (
          select fills.from_bin as bin, fills.first, fills.last where fills.batch is null
          union all
          select from_bin, min(at), max(at) from {movements}
          where kind = 'draw' and batch = fills.batch group by from_bin) source,
        -- The start of each of their stretches over that time.
        lateral (
          select coalesce(max(at), '-infinity') as at from {cleanouts}
          where from_bin = source.bin and at < source.first
          union all
          select at from {cleanouts}
          where from_bin = source.bin and at between source.first and source.last) start
    ), first_pour as materialized (
      select min(pours.at) as at from stretch, lateral (
        select min(at) as at from {movements}
        where kind = 'pour' and lot = any({lots}) and to_bin = stretch.bin
          and at between stretch.since and stretch.until) pours
    ), fill as (
      select found.* from first_pour, stretch, lateral (
        select * from {movements}
        where (kind <> 'pour' or lot = any({lots})) and to_bin = stretch.bin
          and at between greatest(stretch.since, first_pour.at) and stretch.until
        order by at) found
      where first_pour.at <= stretch.until
    )
    select at, kind, lot, from_bin, to_bin, batch, grams from fill
    union all
    select at, kind, lot, from_bin, to_bin, batch, grams from {movements}
    where kind = 'draw' and batch = any(array(select batch from fill where kind = 'rework'))
    union all
    select since, 'cleanout', null, bin, null, null, null from stretch, first_pour
    where first_pour.at < since
    order by at
    """)
  rows.map(columns => columns.stored_movement())
}
