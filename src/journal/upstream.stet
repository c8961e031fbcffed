// Reads just the part of the history that could have brought a lot to one bin. The checks on an
// operator have to be quick on a plant of any age, since one that takes over 2 s loses to every
// other write, however often it's tried.
//
// A stretch is the time between two cleanouts of a bin. The query goes back from the bin's own to
// each that may have fed it, and then reads what went into those.
part of journal

// The movements that decide whether any of the lots is in the bin at `at`, in time order.
//
// Sorting by `at` is enough, since the checks only ask where a lot could have reached. Movements of
// one moment share no bin, and a rework is later than its batch's draws, so none of them can bring
// the lot to another. A report needs `time_order` because it also works out limits, and those
// depend on how much of the lot has been poured anywhere so far.
fn ways_into(
  operator: Operator,
  edit tx: Tx,
  lots: [Code],
  bin: Code,
  at: Moment,
) -> List<Movement> {
  if lots.is_empty() { return [] }

  // Postgres takes a recursive query to be huge, and would spend most of the time compiling it.
  tx.execute("set local jit = off")
  movements = access.movements(operator).read_only()
  rows = tx.all<Columns>("""
    with stretch as (select * from {stretches_feeding(movements, bin, at)}),
      -- Nothing matters before one of the lots is first poured into a stretch, and usually none is.
      first_pour as materialized (
        select min(pours.at) as at from stretch, lateral (
          select min(at) as at from {movements}
          where kind = 'pour' and lot = any({lots}) and to_bin = stretch.bin
            and at between stretch.since and stretch.until) pours),
      -- The transfers, the reworks and the lots' pours that went into each stretch from then on.
      inflow as (
        select found.* from first_pour, stretch, lateral (
          select * from {movements}
          where (kind <> 'pour' or lot = any({lots})) and to_bin = stretch.bin
            and at between greatest(stretch.since, first_pour.at) and stretch.until
          order by at) found
        where first_pour.at <= stretch.until)
    select at, kind, lot, from_bin, to_bin, batch, grams from inflow
    union all
    -- The draws of the batches that were reworked.
    select at, kind, lot, from_bin, to_bin, batch, grams from {movements}
    where kind = 'draw' and batch = any(array(select batch from inflow where kind = 'rework'))
    union all {opening_cleanouts}
    order by at
    """)
  rows.map(columns => columns.stored_movement())
}

// Several stretches may be of one bin, and without the cleanouts between them, the lot would seem
// to stay on from one to the next. A stretch already has the bin and the time of the cleanout that
// began it, which is all that there is to one, so its row is made up here and not read again.
const opening_cleanouts: Sql = """
  select since, 'cleanout', null, bin, null, null, null from stretch, first_pour
  where first_pour.at < since
  """

// One with no cleanout before it is since minus infinity.
data Stretch is Row { bin: Code, since: Moment, until: Moment }

// The bin's own stretch, and each that may have fed it. None goes on past `at`.
//
// A `feeder` is a bin that was transferred from, or a batch that was reworked. Taking all of its
// movements into a stretch together keeps a long stretch quick.
fn stretches_feeding(
  movements: sql.Rows<access.Movements>,
  bin: Code,
  at: Moment,
) -> sql.Rows<Stretch> {
  cleanouts = movements.where("kind = 'cleanout' and at <= {at}")
  """
    with recursive found (bin, since, until) as (
      select {bin}::text, coalesce(max(at), '-infinity'), {at}::timestamptz
      from {cleanouts} where from_bin = {bin}
      union
      select source.bin, start.at,
        (select coalesce(min(at), {at}) from {cleanouts}
          where from_bin = source.bin and at > start.at)
      from found,
        -- Each feeder, with its first and last movement into the stretch.
        lateral (
          select from_bin, batch, min(at) as first, max(at) as last from {movements}
          where kind <> 'pour' and to_bin = found.bin and at between found.since and found.until
          group by from_bin, batch) feeder,
        -- The feeder itself if it's a bin, and otherwise each bin that it was drawn from.
        lateral (
          select feeder.from_bin as bin, feeder.first, feeder.last where feeder.batch is null
          union all
          select from_bin, min(at), max(at) from {movements}
          where kind = 'draw' and batch = feeder.batch group by from_bin) source,
        -- The start of each of that bin's stretches over that time.
        lateral (
          select coalesce(max(at), '-infinity') as at from {cleanouts}
          where from_bin = source.bin and at < source.first
          union all
          select at from {cleanouts}
          where from_bin = source.bin and at between source.first and source.last) start)
    select bin, since, until from found
    """
}
